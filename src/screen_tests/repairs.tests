// Applying a repair, by digits or by name, and taking it back.
import io
import system { FakeDisk, FakeLog }
import ../fixtures { game, gray, hint, price, teams }
import ../suggest
import ./tester {
  Tester, down, erase_line, has_row, question, renamed, saved_palette, skirmish_colors,
  typical_scores,
}

with Fs, Disk, FileInfo, FileControl = FakeDisk.new(), Log = FakeLog.new()

test "Enter applies a safe repair, and the next pair comes up" {
  var tester = Tester.new(game())
  expect tester.press("").contains("[Change shared: ")
  expect tester.press("\r").contains("Fixed Map: Teams")
  expect not tester.app.review.queue.has(teams) and tester.app.place_in_queue() == 0
}

test "the repair that's applied is the one that's selected" {
  var tester = Tester.new(game())
  second = suggest.suggestions(game(), teams, :shared)[1]
  _ = tester.press("{down}\r")
  expect tester.app.palette() == second.repair.applied_to(game())
}

test "a split is offered first if no shared change is safe, and needs a free name" {
  var tester = Tester.new(game())
  expect tester.press("nn").contains("[Split for screen: 3 safe]")
  expect tester.press("\r").contains("gray-hud")
  expect tester.press("{erase_line} \r").contains("needs a name")
  expect tester.press("{erase_line}paper\r").contains("Another color has that name")
  expect tester.press("{erase_line}quiet\r").contains("Split quiet")
  after = tester.app.palette()
  expect after.colors[after.pairs[hint].front].name == "quiet" and after.pairs[price].front == gray
}

test "a split is named after its screen, and its record has the open pair first" {
  var tester = Tester.open(renamed(fixtures.skirmish, [("HUD", "Main Menu")]))
  tester.go_to("Main Menu: Empty slots", "Split for screen")
  expect question(tester.press("f#999999\r\r")).contains(" muted-main-menu ")
  _ = tester.press("\r")
  expect tester.last_record()
    == "Split muted-main-menu #999999 off muted #5f6678 for Main Menu."
      + " Fixed Main Menu: Empty slots; Main Menu: Key hints."
}

test "u takes a repair back, and returns to its pair" {
  var tester = Tester.new(game())
  expect tester.press("nn\r\ru").contains("HUD: Hint · 3 of 4") and tester.app.palette() == game()
  expect tester.press("u").contains("nothing to undo")
}

// The names of a pair's colors in the saved file, as in "snow on panel".
fn saved_colors(title: Str) -> Text {
  saved = saved_palette()
  pair = saved.pairs.first_where(each => each.title() == title) else panic("no such pair")
  "{saved.colors[pair.front].name} on {saved.colors[pair.back].name}"
}

test "a name is previewed, applied at once, saved and undone" {
  var tester = Tester.open(fixtures.skirmish)
  tester.go_to("HUD: Key hints", "Split for screen")
  screen = tester.press("f{each("snow", "  snow ")}\r")
  expect has_row(screen, ["✓ safe", "muted", "snow #f4f6fa Δ"]) and screen.contains("8 to review")
  expect typical_scores(screen) == "2.76→14.66"
  expect has_row(screen, ["fixed", "HUD: Empty slots", "2.75→14.78"])

  expect tester.press("\rs").contains("6 to review") and saved_palette().colors == skirmish_colors()
  expect saved_colors(each("HUD: Key hints", "HUD: Empty slots")) == "snow on panel"
  expect saved_colors("Shop: Item details") == "muted on parchment"
  expect io.read_text("game.json")
    .contains("\"Used snow #f4f6fa in place of muted #5f6678 for HUD.")
  expect tester.press("u").contains("8 to review")
}

test "uses that were moved by name are that color's like any other" {
  var tester = Tester.open(fixtures.skirmish)
  tester.go_to("HUD: Key hints", "Split for screen")
  _ = tester.press("fsnow\r\r")
  tester.go_to("HUD: Score", "Change shared")
  screen = tester.press("f#808080\r")
  expect has_row(screen, ["BREAKS", "HUD: Key hints", "14.48→3.95", "Protanopia"])
  expect has_row(screen, ["passes", "HUD: Empty slots", "14.48→3.95", "Protanopia"])
}

test "a name may take a color's last use, and digits may not" {
  var tester = Tester.open(fixtures.skirmish)
  tester.go_to("Map: Green on terrain", "Split for screen")
  expect tester.press("b#1b2233\r").contains("That would leave the color with no use")
  screen = tester.press("{erase_line}panel\r")
  expect has_row(screen, ["✓ safe", "panel #1b2233"])
  expect has_row(screen, ["passes", "Map: Blue on terrain", "4.22→4.82"])
  _ = tester.press("\rs")
  expect saved_palette().colors == skirmish_colors()
  expect not io.read_text("game.json").contains(each(`"front":"terrain"`, `"back":"terrain"`))
}

test "a scene can be retired for another of the same pair, and the file opens again" {
  var tester = Tester.open(fixtures.overlay)
  tester.go_to("Map: Tracks", "Change shared")
  _ = tester.press("bnight\r\rys")
  expect io.read_text("game.json").contains(each(`"over":["night"]`, `"over":["night","forest"]`))
  expect saved_colors("Map: Tracks") == "mud on night"
  expect saved_palette().queue() == tester.app.review.queue
}

test "a scene that's replaced by another of the pair's is recorded in the file's order" {
  var tester = Tester.open(fixtures.overlay)
  tester.go_to("Map: Tracks", "Change shared")
  expect has_row(tester.press("bnight\r"), ["fixed", "HUD: Score", "3.19→19.35", "snow→night"])
  _ = tester.press("\ry")
  expect tester.last_record()
    .ends_with(". Replaced the scene snow with night in HUD: Score; HUD: Key hints; Map: Zones.")
}
