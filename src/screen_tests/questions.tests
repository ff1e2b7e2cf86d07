// The question before a repair. The tests take its reasons in turn: a pair that breaks, a lock,
// harm to the open pair and a scene that's replaced. Then they combine them.
import io
import system { FakeDisk, FakeLog }
import ../fixtures { game, price }
import ../palette { NamedColor, Palette }
import ../palette_file
import ./tester {
  Tester, all_locked, down, escape, has_row, hud_with_tracks, left, question, right, saved_palette,
  skirmish_colors, typical_scores, up, zones_on_snow,
}

with Fs, Disk, FileInfo, FileControl = FakeDisk.new(), Log = FakeLog.new()

test "an unsafe repair waits for a y, and then queues the pair that it broke" {
  var tester = Tester.new(game())
  expect tester.press("nn{left}\r\r").contains("✗ Shop: Price")
  _ = tester.press(escape)
  expect tester.app.palette() == game()
  expect tester.press("\ry").contains("Broke Shop: Price")
  expect tester.app.review.queue.has(price)
}

test "no key but y gets an unsafe repair past its warning, or changes which it is" {
  var tester = Tester.new(game())
  _ = tester.press("nn{left}\r")
  warned = copy tester.app.chosen() else panic("the hint has repairs")
  for key in [up, down, left, right, "\t", "\r", " ", "n", "u", "Y"] { _ = tester.press(key) }
  expect tester.app.palette() == game()
  _ = tester.press("y")
  expect tester.app.palette() == warned.repair.applied_to(game())
}

test "an unsafe split is confirmed before it's named, and again if its name is abandoned" {
  var tester = Tester.new(game())
  expect tester.press("a{up}{up}\r{left}f#ffffff\r\r\r").contains("This repair isn't safe")
  expect tester.press("y").contains("Name the new color")
  expect tester.press("{escape}\r\r").contains("This repair isn't safe")
  expect tester.app.palette() == game()
  expect tester.press("y\r").contains("Split gray-shop #ffffff")
    and tester.app.review.queue.has(price)
}

test "an unsafe name waits for a y, and the color that it retires stays in the palette" {
  var tester = Tester.open(fixtures.skirmish)
  tester.go_to("HUD: Key hints", "Change shared")
  screen = tester.press("fsnow\r")
  expect has_row(screen, ["✗ unsafe", "snow #f4f6fa"])
  expect has_row(screen, ["BREAKS", "Shop: Item details", "4.73→1.13", "Deuteranopia"])
  expect tester.press("\r\r").contains("This repair isn't safe")
  expect tester.press("ys").contains("6 to review") and saved_palette().colors == skirmish_colors()

  saved = io.read_text("game.json")
  expect not saved.contains(each(`"front":"muted"`, `"back":"muted"`))
  expect saved.contains("\"Used snow #f4f6fa in place of muted #5f6678 everywhere.")
}

test "a color that passes over one scene and fails over another isn't safe" {
  var tester = Tester.open(fixtures.hud)
  tester.go_to("HUD: Score", "Change shared")
  screen = tester.press("f#000000\r")
  expect has_row(screen, ["✗ unsafe", "#000000 Δ"])
  expect tester.press("\r\r").contains("This repair isn't safe")
  expect tester.app.palette().scores(0) == [19.35, 3.19]
  expect tester.press("y").contains("Broke HUD: Score")
  expect tester.app.palette().scores(0) == [1.08, 6.57]
}

test "a split off a locked color waits for a y before its name" {
  var tester = Tester.open(fixtures.skirmish)
  tester.go_to("Shop: Prices")
  before = copy tester.app.palette()
  screen = tester.press(each(down.repeat(3), down.repeat(5), "f#000000\r") + "\r\r")
  expect screen.contains("brand-gold is locked") and screen.contains("y split anyway")
  expect not screen.contains("isn't safe") and not screen.contains("Name the new color")
  expect not tester.press(escape).contains("is locked") and tester.app.palette() == before

  expect tester.press("\ry").contains("Name the new color")
  expect tester.press("\r").contains("Split brand-gold-shop")
  after = tester.app.palette()
  logo = after.pairs.first_where(pair => pair.title() == "Title: Logo") else panic("it's gone")
  expect after.colors[logo.front]
    == NamedColor { name: "brand-gold", value: fixtures.rgba("#e8b030"), is_locked: true }
}

test "a split off a locked scene waits for a y" {
  var tester = hud_with_tracks(fixtures.hud.replace(`"#f0f0f0"`, `"#f0f0f0", "locked": true`))
  expect tester.press("b").contains("snow is locked.")
  expect tester.press("{escape}{right}b#ffffff\r\r").contains("snow is locked")
}

test "a name takes a locked color's uses only after a y, and never its last" {
  var tester = Tester.open(fixtures.skirmish)
  tester.go_to("Shop: Prices", "Split for pair")
  expect has_row(tester.press("fpanel\r"), ["✓ safe", "panel #1b2233", "locked"])
  screen = tester.press("\r\r")
  expect screen.contains("brand-gold is locked") and screen.contains("y move anyway")
  expect not tester.app.has_unsaved_work()
  expect tester.press("y").contains("Used panel #1b2233 in place of brand-gold")

  (scope, reason) = each(("Change shared", "is locked."), ("Split for pair", "its last use"))
  tester.go_to("Title: Logo", scope)
  expect tester.press("fsnow\r").contains(reason) and tester.app.dialog == :type_color(:front)
}

test "a locked color can be named without a question" {
  var tester = Tester.open(fixtures.skirmish)
  tester.go_to("Shop: Prices", "Split for pair")
  screen = tester.press("bpanel\r")
  expect has_row(screen, ["✓ safe", "panel #1b2233"]) and typical_scores(screen) == "1.58→8.07"
  expect not has_row(screen, ["panel #1b2233", "locked"])
  expect tester.press("\r").contains("7 to review")
}

test "a name that makes the open pair worse is safe, but says so and waits for a y" {
  var tester = Tester.open(fixtures.skirmish)
  tester.go_to("HUD: Key hints", "Split for screen")
  expect has_row(tester.press("fpanel\r"), ["✓ safe", "panel #1b2233", "harms HUD"])
  expect question(tester.press("\r\r"))
    .contains("HUD: Key hints falls from 2.76 to 1.00 under Typical.")
  expect not tester.app.has_unsaved_work()
  expect tester.press("y").contains("Used panel")
}

test "digits that make the open pair worse wait for a y before their name" {
  var tester = Tester.open(fixtures.skirmish)
  tester.go_to("HUD: Key hints", "Split for pair")
  expect has_row(tester.press("f#404040\r"), ["✓ safe", "#404040 Δ", "harms HUD"])
  expect question(tester.press("\r\r")).contains("falls from 2.77 to 1.50 under Protanopia.")
  expect tester.press("y").contains("Name the new color")
}

test "digits that still fail, but lower nothing, go straight to their name" {
  var tester = Tester.open(fixtures.skirmish)
  tester.go_to("HUD: Key hints", "Split for pair")
  screen = tester.press("f#707070\r")
  expect typical_scores(screen) == "2.76→3.20" and not has_row(screen, ["#707070", "harms"])
  expect tester.press("\r").contains("Name the new color")
}

test "a name that replaces a scene says so in its row, waits for a y, and is recorded" {
  var tester = Tester.open(fixtures.overlay)
  tester.go_to("Map: Tracks", "Split for screen")
  screen = tester.press("btext\r")
  expect has_row(screen, ["✓ safe", "text #ffffff"]) and typical_scores(screen) == "3.98→4.54"
  expect has_row(screen, ["better", "Map: Zones", "1.50→1.59", "Deuteranopia", "snow→text"])
  expect question(tester.press("\r\r"))
    .contains("text replaces snow as a scene in 1 pair: Map: Zones")
  expect tester.press(escape).contains("4 to review") and not tester.app.has_unsaved_work()
  expect tester.press("\ry").contains("3 to review")
  expect tester.last_record()
    == "Used text #ffffff in place of snow #f0f0f0 for Map. Fixed Map: Tracks."
      + " Replaced the scene snow with text in Map: Zones."
}

test "a name for one pair replaces no scene, and nor do digits" {
  (scope, typed) = each(("Split for pair", "text\r"), ("Split for screen", "#ffffff\r\r"))
  var tester = Tester.open(fixtures.overlay)
  tester.go_to("Map: Tracks", scope)
  expect tester.press("b{typed}\r").contains("3 to review")
  expect tester.last_record().ends_with("Fixed Map: Tracks.")
}

test "one question says that a split is of a locked color and isn't safe" {
  var tester = Tester.new(game())
  screen = tester.press("n{left}b#ff2020\r\r")
  expect screen.contains("panel is locked") and screen.contains("This repair isn't safe")
  expect screen.contains("✗ HUD: Health")
  expect tester.press("y").contains("Name the new color")
}

test "one question says that a name harms the open pair and replaces a scene" {
  var tester = Tester.open(fixtures.overlay)
  tester.go_to("Map: Tracks", "Change shared")
  screen = tester.press("bforest\r")
  expect has_row(screen, ["fixed", "HUD: Score", "3.19→12.90", "Typical", "snow→forest"])
  expect question(tester.press("\r")).contains(
    each(
      "Map: Tracks falls from 3.98 to 1.66 under Protanopia.",
      "forest replaces snow as a scene in 3 pairs: HUD: Score HUD: Key hints Map: Zones",
    )
  )
  expect tester.press("ys").contains("2 to review")
  saved = saved_palette()
  expect saved.pairs[0].scenes.map(scene => saved.colors[scene].name) == ["night", "forest"]
}

test "harm to the open pair titles the question ahead of a lock, and both are in it" {
  var tester = Tester.open(fixtures.skirmish)
  tester.go_to("Shop: Prices", "Split for pair")
  expect tester.press("f#000000\r\r").contains("Split off a locked color?")
  expect tester.press("{escape}fpanel\r\r").contains("Move uses off a locked color?")
  asked = question(tester.press("{escape}fsnow\r\r"))
  expect asked.contains("Make this pair worse?") and asked.contains("y apply anyway")
  expect asked.contains("brand-gold is locked")
  expect asked.contains("Shop: Prices falls from 1.51 to 1.13 under Deuteranopia.")
}

test "a lock titles the question ahead of a scene that's replaced, and both are in it" {
  (is_locked, title, key) = each(
    (false, "Replace a scene?", "y replace it"),
    (true, "Move uses off a locked color?", "y move anyway"),
  )
  file = fixtures.overlay.utf8_lossy().replace(`"#f0f0f0"`, `"#f0f0f0", "locked": ` + "{is_locked}")
  var tester = Tester.open(file)
  tester.go_to("Map: Tracks", "Split for screen")
  asked = question(tester.press("btext\r\r"))
  expect asked.contains(title) and asked.contains(key)
  expect asked.contains("snow is locked") == is_locked
  expect asked.contains("text replaces snow as a scene in 1 pair: Map: Zones")
}

test "a question with every reason gives them all in 24 rows" {
  current = palette_file.parse(zones_on_snow()).palette
  locked = all_locked(current.colors)
  chat = palette.Pair { ..current.pairs[0], screen: "Map", front: 0, back: 2 }
  pairs = current.pairs + List.filled(20, chat)
  var tester = Tester.new(Palette.new(locked, current.visions, pairs))
  tester.go_to("Map: Tracks", "Split for screen")
  screen = question(tester.press("bforest\r\r"))
  expect screen.contains(
    each(
      "This repair isn't safe",
      "snow is locked",
      "Map: Tracks falls from 3.98",
      "✗ Map: Score",
      "forest replaces snow as a scene in 21 pairs: Map: Zones",
      "y apply anyway",
    )
  )
}
