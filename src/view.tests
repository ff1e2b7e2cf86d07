import io
import system { FakeDisk, FakeLog }
import ./check { Vision }
import ./fixtures { Paint, digits_of, game, gray, hint, price, teams }
import ./palette_file { Document }
import ./suggest
import ./screen_tests/tester {
  Tester, all_locked, dim_hints, down, erase_line, escape, has_row, hud_with_tracks, left, question,
  renamed, right, saved_palette, screen_after, skirmish_colors, typical_scores, up, zones_on_snow,
}

with Fs, Disk, FileInfo, FileControl = FakeDisk.new(), Log = FakeLog.new()

test "the worst pair is shown first, with its colors and its target" {
  screen = screen_after("")
  expect screen.contains("4 to review · 0 with a symbol · 1 passing")
  expect screen.contains("Map: Teams · 1 of 4")
  expect screen.contains("red #ff2020 on green #40b030") and screen.contains("distance ≥ 15.00")
}

test "n and p go along the queue, and around its ends" {
  expect screen_after("n").contains("HUD: Health · 2 of 4")
  expect screen_after("p").contains("HUD: Ammo · 4 of 4")
  expect screen_after("nnnn").contains("Map: Teams · 1 of 4")
}

test "with nothing to review, the screen says so" {
  var tester = Tester.new(Palette.new([], fixtures.visions, []))
  expect tester.press("np").contains("The queue is empty")
}

test "Enter applies a safe repair, and the next pair comes up" {
  var tester = Tester.new(game())
  expect tester.press("").contains("[Change shared: ")
  expect tester.press("\r").contains("Fixed Map: Teams")
  expect not tester.app.review.queue.has(teams) and tester.app.place_in_queue() == 0
}

test "the repair that's applied is the one that's selected" {
  var tester = Tester.new(game())
  second = suggest.suggestions(game(), teams, :shared)[1]
  _ = tester.press("{down}\r")
  expect tester.app.palette() == second.repair.applied_to(game())
}

test "a repair shows the screens that it harms and helps, and each other use" {
  screen = screen_after("nn{left}")
  expect has_row(screen, ["✗ unsafe", "harms Shop · helps HUD"])
  expect has_row(screen, ["BREAKS", "Shop: Price"])
  expect has_row(screen, ["fixed", "HUD: Ammo"])
}

test "the rows show the selected preview's value, outcomes, scores and visions" {
  var tester = Tester.new(palette_file.parse(fixtures.skirmish).palette, (120, 40))
  screen = tester.press(each("", "n", "nnn{left}") + down.repeat(each(0..4)))
  current = tester.app.palette()
  chosen = tester.app.chosen() else panic("each of these pairs has repairs")
  verdict = if chosen.is_safe { "✓ safe" } else { "✗ unsafe" }
  expect has_row(screen, [verdict, "{digits_of(chosen.repair)} Δ{chosen.step}"])

  pair = chosen.own.pair
  (was, now) = (current.scores(pair), chosen.repair.applied_to(current).scores(pair))
  scores = palette.positions(was.size).flat_map(vision => ["{was[vision]}", "{now[vision]}"])
  lines = screen.lines()
  expect lines.any(line => line.words().filter(word => word.has('.')).join(" ") == scores.join(" "))

  rows = lines.filter(line => line.contains("→") and line.contains("≥"))
  expect rows.size == chosen.others.size
  for at, effect in chosen.others {
    expect rows[at].contains(effect.outcome.label)
    expect rows[at].contains(current.pairs[effect.pair].title())
    expect rows[at].contains("{effect.before}→{effect.after}")
    expect rows[at].contains(current.visions[effect.viewing.vision].name)
  }
}

test "a split is offered first if no shared change is safe, and needs a free name" {
  var tester = Tester.new(game())
  expect tester.press("nn").contains("[Split for screen: 3 safe]")
  expect tester.press("\r").contains("gray-hud")
  expect tester.press("{erase_line} \r").contains("needs a name")
  expect tester.press("{erase_line}paper\r").contains("Another color has that name")
  expect tester.press("{erase_line}quiet\r").contains("Split quiet")
  after = tester.app.palette()
  expect after.colors[after.pairs[hint].front].name == "quiet" and after.pairs[price].front == gray
}

test "a scope with nothing to offer says why" {
  locked = all_locked(game().colors)
  var tester = Tester.new(Palette.new(locked, fixtures.visions, [game().pairs[teams]]))
  expect tester.press("\r").contains("red: That color is locked.")
  expect tester.press("{right}\r").contains("green: That would leave the color with no use")
}

test "u takes a repair back, and returns to its pair" {
  var tester = Tester.new(game())
  expect tester.press("nn\r\ru").contains("HUD: Hint · 3 of 4") and tester.app.palette() == game()
  expect tester.press("u").contains("nothing to undo")
}

test "a short terminal still has room for the repairs and their effects" {
  var tester = Tester.new(game(), (80, 17))
  screen = tester.press("nn{left}")
  expect screen.contains("Aa 12") and screen.contains("✗ unsafe") and screen.contains("BREAKS")
  expect screen.contains("≥4.5")
}

test "the list of all pairs opens one that isn't in the queue" {
  var tester = Tester.new(game())
  screen = tester.press("r\ra")
  expect has_row(screen, ["Map: Teams", "needs its symbol"])
  expect has_row(screen, ["HUD: Hint", "✗ 3.31 < 4.50"])
  expect tester.press("{up}\r").contains("Shop: Price · passes")
  expect tester.press("r").contains("needs no symbol")
  expect tester.press("{escape}n").contains("HUD: Health · 1 of 3")
}

test "? explains the keys and the words" {
  expect screen_after("?").contains("A safe repair makes")
}

test "a name from the file can't send codes to the terminal" {
  sly = palette.Pair { ..game().pairs[teams], name: "\x1b]0;title\x07" }
  var tester = Tester.new(Palette.new(game().colors, fixtures.visions, [sly]))
  expect not tester.press(each("", "a", "\r")).contains(escape)
}

test "every screen can be drawn at any size" {
  var tester = Tester.new(game(), each((1, 1), (16, 6), (40, 12), (300, 90)))
  _ = tester.press("v?{escape}a{escape}r\rq{escape}")
  expect tester.app.review.queue.size == 3
}

test "the arrows choose a color again after a dialog, or a visit to the effects" {
  var tester = Tester.new(game())
  _ = tester.press(each("?{escape}", "\t\t", "\t{right}", "\tn", "\tr\r"))
  _ = tester.press(down)
  expect tester.app.open?.selected == 1
}

// The worst pair of `game`, with these names for its colors. The back one is locked.
fn teams_named(front: Str, back: Str) -> Tester {
  var colors = copy game().colors
  colors[fixtures.red].name = front
  colors[fixtures.green] = NamedColor { ..colors[fixtures.green], name: back, is_locked: true }
  Tester.new(Palette.new(colors, fixtures.visions, [game().pairs[teams], game().pairs[teams]]))
}

test "long names don't hide a lock, or which color a repair replaces" {
  var tester = teams_named("minimap.marker.team-red", "minimap.marker.team-green")
  screen = tester.press("{left}b#123456\r")
  expect screen.contains(each("#40b030 (locked)", "minimap.marker.team-green"))
}

test "whatever the names, the screen has both values, the lock and the side that's replaced" {
  letter = each("x", "色")
  var tester =
    teams_named(letter.repeat(each(1, 30, 90)) + "1", letter.repeat(each(1, 30, 90)) + "2")
  (key, replaced, kept) = each(("f", "front", "back"), ("b", "back", "front"))
  screen = tester.press("{left}{key}#123456\r")
  expect screen.contains("#ff2020 on ") and screen.contains("#40b030 (locked)")
  expect screen.contains("{replaced} color") and not screen.contains("{kept} color")
}

test "a pair opens on a safe repair of an unlocked color, and a locked color's come after" {
  var tester = Tester.open(fixtures.skirmish)
  expect tester.press("\r\r").contains(each("Shop: Prices · 1 of", "[Split for pair"))
  for name in ["parchment", "brand-gold"] {
    for _ in 0..3 {
      chosen = copy tester.app.chosen() else panic("it has six offers")
      row = tester.press("")
          .lines()
          .first_where(line => line.contains("{digits_of(chosen.repair)} Δ"))
        else panic("the selected offer isn't in sight")
      expect row.contains(name) and row.contains("locked") == (name == "brand-gold")
      _ = tester.press(down)
    }
  }
}

test "if only a locked color has a safe repair, a pair opens on the widest scope with one" {
  locked = all_locked(game().colors)
  var tester = Tester.new(Palette.new(locked, fixtures.visions, game().pairs))
  expect tester.press("").contains("[Split for screen") and tester.app.chosen()?.is_safe == true
  expect tester.press("\r").contains("red is locked")
}

test "a row that says better shows a score that rose" {
  var tester = Tester.open(`
    {
      "colors": [{"name": "mana", "value": "#000040"}, {"name": "night", "value": "#000000"}],
      "visions": [{"name": "Red only", "matrix": [[1, 0, 0], [1, 0, 0], [1, 0, 0]]}],
      "pairs": [
        {"screen": "HUD", "name": "Mana", "front": "mana", "back": "night", "contrast": 4.5},
        {"screen": "Map", "name": "Wells", "front": "mana", "back": "night", "contrast": 3}
      ]
    }
    `)
  expect tester.press("").contains("HUD: Mana · 1 of 2")
  tester.go_to("HUD: Mana", "Change shared")
  expect has_row(tester.press("f#0000ff\r"), ["better", "Map: Wells", "1.07→2.44", "Typical"])
}

test "visions whose names differ only at the end read differently in the effects' rows" {
  file = renamed(fixtures.skirmish, [
    ("Protanopia", "Deuteranomaly 40%"),
    ("Deuteranopia", "Protanomaly 40%"),
    ("Tritanopia", "Deuteranomaly 80%"),
  ])
  var tester = Tester.open(file), screens = ""
  for _ in 0..8 {
    for key in ["n", down, down, down] { screens.add(tester.press(key)) }
  }

  for name in ["Deuter…y 40%", "Protan…y 40%", "Deuter…y 80%"] { expect screens.contains(name) }
}

test "wherever a vision is named, it keeps its start and its end, and is whole if it fits" {
  name = "St" + each("x", "色").repeat(each(0, 4, 7, 8, 9, 10, 90)) + "9%"
  visions = List.filled_by(each(1, 3), at => Vision { ..fixtures.protanopia, name: "{name}{at}" })
  current = Palette.new(game().colors, [check.typical] + visions, [
    game().pairs[fixtures.health],
    game().pairs[fixtures.health],
  ])
  var tester = Tester.new(current, (each(80, 81, 133), 24))
  words = tester.press("").words().filter(word => word.starts_with("St"))

  // Each has a tile, and the first is in the effect's row too.
  expect words.size == visions.size + 1
  expect words.all(word => word.contains("9%"))
  if unicode.display_width(name) < 12 { expect words.all(word => word.starts_with(name)) }
}

test "apply and symbol are offered only while a pair is open" {
  var tester = Tester.new(Palette.new(game().colors, fixtures.visions, [game().pairs[hint]]))
  empty = tester.press("r\r")
  expect empty.contains("The queue is empty") and empty.contains("u undo")
  expect not empty.contains(each("enter apply", "r symbol"))
  expect tester.press("a\r").contains("enter apply  r symbol")
}

test "a repair that breaks a pair through its scene isn't safe, unless it's split off" {
  var tester = hud_with_tracks()
  tester.go_to("Map: Tracks", "Change shared")
  screen = tester.press("b#ffffff\r")
  expect has_row(screen, ["✗ unsafe", "#ffffff Δ"])
  expect has_row(screen, ["BREAKS", "HUD: Score", "4.54→4.11", "Typical", "snow"])

  expect tester.press("{right}b#ffffff\r").contains("[Split for screen")
  expect tester.press("\r\rs").contains("0 to review")
  expect io.read_text("game.json").contains(each(`"over":["night","snow"]`, `"back":"snow-map"`))
}

// The names of a pair's colors in the saved file, as in "snow on panel".
fn saved_colors(title: Str) -> Text {
  saved = saved_palette()
  pair = saved.pairs.first_where(each => each.title() == title) else panic("no such pair")
  "{saved.colors[pair.front].name} on {saved.colors[pair.back].name}"
}

test "a name is previewed, applied at once, saved and undone" {
  var tester = Tester.open(fixtures.skirmish)
  tester.go_to("HUD: Key hints", "Split for screen")
  screen = tester.press("f{each("snow", "  snow ")}\r")
  expect has_row(screen, ["✓ safe", "muted", "snow #f4f6fa Δ"]) and screen.contains("8 to review")
  expect typical_scores(screen) == "2.76→14.66"
  expect has_row(screen, ["fixed", "HUD: Empty slots", "2.75→14.78"])

  expect tester.press("\rs").contains("6 to review") and saved_palette().colors == skirmish_colors()
  expect saved_colors(each("HUD: Key hints", "HUD: Empty slots")) == "snow on panel"
  expect saved_colors("Shop: Item details") == "muted on parchment"
  expect io.read_text("game.json")
    .contains("\"Used snow #f4f6fa in place of muted #5f6678 for HUD.")
  expect tester.press("u").contains("8 to review")
}

test "uses that were moved by name are that color's like any other" {
  var tester = Tester.open(fixtures.skirmish)
  tester.go_to("HUD: Key hints", "Split for screen")
  _ = tester.press("fsnow\r\r")
  tester.go_to("HUD: Score", "Change shared")
  screen = tester.press("f#808080\r")
  expect has_row(screen, ["BREAKS", "HUD: Key hints", "14.48→3.95", "Protanopia"])
  expect has_row(screen, ["passes", "HUD: Empty slots", "14.48→3.95", "Protanopia"])
}

test "a name may take a color's last use, and digits may not" {
  var tester = Tester.open(fixtures.skirmish)
  tester.go_to("Map: Green on terrain", "Split for screen")
  expect tester.press("b#1b2233\r").contains("That would leave the color with no use")
  screen = tester.press("{erase_line}panel\r")
  expect has_row(screen, ["✓ safe", "panel #1b2233"])
  expect has_row(screen, ["passes", "Map: Blue on terrain", "4.22→4.82"])
  _ = tester.press("\rs")
  expect saved_palette().colors == skirmish_colors()
  expect not io.read_text("game.json").contains(each(`"front":"terrain"`, `"back":"terrain"`))
}

test "a scene can be retired for another of the same pair, and the file opens again" {
  var tester = Tester.open(fixtures.overlay)
  tester.go_to("Map: Tracks", "Change shared")
  _ = tester.press("bnight\r\rys")
  expect io.read_text("game.json").contains(each(`"over":["night"]`, `"over":["night","forest"]`))
  expect saved_colors("Map: Tracks") == "mud on night"
  expect saved_palette().queue() == tester.app.review.queue
}

test "a long name in an offer's row hides neither its value, a lock nor harm to its pair" {
  name = each("x", "色").repeat(90) + "9"
  file = renamed(fixtures.overlay, [("zone-red", name)]).replace(`b3"`, `b3", "locked": true`)
  var tester = Tester.open(file)
  tester.go_to("HUD: Key hints", "Split for pair")
  expect has_row(tester.press("f{name}\r"), ["9 #e5534b80 Δ", "locked", "harms HUD"])
}

test "a row that helps other pairs still says that it harms the open one" {
  var tester = Tester.open(fixtures.overlay)
  tester.go_to("Map: Tracks", "Change shared")
  expect has_row(tester.press("bforest\r"), ["✓ safe", "forest #3d5a36", "harms Map · helps HUD"])
  expect question(tester.press("\r"))
    .contains("Map: Tracks falls from 3.98 to 1.66 under Protanopia.")
}

test "a scene that's replaced by another of the pair's is recorded in the file's order" {
  var tester = Tester.open(fixtures.overlay)
  tester.go_to("Map: Tracks", "Change shared")
  expect has_row(tester.press("bnight\r"), ["fixed", "HUD: Score", "3.19→19.35", "snow→night"])
  _ = tester.press("\ry")
  expect tester.last_record()
    .ends_with(". Replaced the scene snow with night in HUD: Score; HUD: Key hints; Map: Zones.")
}
