// Small terminals, and long or odd names.
import system { FakeDisk, FakeLog }
import unicode
import ../check { Vision }
import ../fixtures { game, teams }
import ../palette { NamedColor, Palette }
import ./tester { Tester, down, escape, has_row, left, renamed }

with Fs, Disk, FileInfo, FileControl = FakeDisk.new(), Log = FakeLog.new()

test "every screen can be drawn at any size" {
  var tester = Tester.new(game(), each((1, 1), (16, 6), (40, 12), (300, 90)))
  _ = tester.press("v?{escape}a{escape}r\rq{escape}")
  expect tester.app.review.queue.size == 3
}

test "a short terminal still has room for the repairs and their effects" {
  var tester = Tester.new(game(), (80, 17))
  screen = tester.press("nn{left}")
  expect screen.contains("Aa 12") and screen.contains("✗ unsafe") and screen.contains("BREAKS")
  expect screen.contains("≥4.5")
}

test "a name from the file can't send codes to the terminal" {
  sly = palette.Pair { ..game().pairs[teams], name: "\x1b]0;title\x07" }
  var tester = Tester.new(Palette.new(game().colors, fixtures.visions, [sly]))
  expect not tester.press(each("", "a", "\r")).contains(escape)
}

// The worst pair of `game`, with these names for its colors. The back one is locked.
fn teams_named(front: Str, back: Str) -> Tester {
  var colors = copy game().colors
  colors[fixtures.red].name = front
  colors[fixtures.green] = NamedColor { ..colors[fixtures.green], name: back, is_locked: true }
  Tester.new(Palette.new(colors, fixtures.visions, [game().pairs[teams], game().pairs[teams]]))
}

test "long names don't hide a lock, or which color a repair replaces" {
  var tester = teams_named("minimap.marker.team-red", "minimap.marker.team-green")
  screen = tester.press("{left}b#123456\r")
  expect screen.contains(each("#40b030 (locked)", "minimap.marker.team-green"))
}

test "whatever the names, the screen has both values, the lock and the side that's replaced" {
  letter = each("x", "色")
  var tester =
    teams_named(letter.repeat(each(1, 30, 90)) + "1", letter.repeat(each(1, 30, 90)) + "2")
  (key, replaced, kept) = each(("f", "front", "back"), ("b", "back", "front"))
  screen = tester.press("{left}{key}#123456\r")
  expect screen.contains("#ff2020 on ") and screen.contains("#40b030 (locked)")
  expect screen.contains("{replaced} color") and not screen.contains("{kept} color")
}

test "a long name in an offer's row hides neither its value, a lock nor harm to its pair" {
  name = each("x", "色").repeat(90) + "9"
  file = renamed(fixtures.overlay, [("zone-red", name)]).replace(`b3"`, `b3", "locked": true`)
  var tester = Tester.open(file)
  tester.go_to("HUD: Key hints", "Split for pair")
  expect has_row(tester.press("f{name}\r"), ["9 #e5534b80 Δ", "locked", "harms HUD"])
}

test "visions whose names differ only at the end read differently in the effects' rows" {
  file = renamed(fixtures.skirmish, [
    ("Protanopia", "Deuteranomaly 40%"),
    ("Deuteranopia", "Protanomaly 40%"),
    ("Tritanopia", "Deuteranomaly 80%"),
  ])
  var tester = Tester.open(file), screens = ""
  for _ in 0..8 {
    for key in ["n", down, down, down] { screens.add(tester.press(key)) }
  }

  for name in ["Deuter…y 40%", "Protan…y 40%", "Deuter…y 80%"] { expect screens.contains(name) }
}

test "wherever a vision is named, it keeps its start and its end, and is whole if it fits" {
  name = "St" + each("x", "色").repeat(each(0, 4, 7, 8, 9, 10, 90)) + "9%"
  visions = List.filled_by(each(1, 3), at => Vision { ..fixtures.protanopia, name: "{name}{at}" })
  current = Palette.new(game().colors, [check.typical] + visions, [
    game().pairs[fixtures.health],
    game().pairs[fixtures.health],
  ])
  var tester = Tester.new(current, (each(80, 81, 133), 24))
  words = tester.press("").words().filter(word => word.starts_with("St"))

  // Each has a tile, and the first is in the effect's row too.
  expect words.size == visions.size + 1
  expect words.all(word => word.contains("9%"))
  if unicode.display_width(name) < 12 { expect words.all(word => word.starts_with(name)) }
}
