// Getting around: the queue, the list of all pairs and the help.
import system { FakeDisk, FakeLog }
import ../fixtures { game, hint }
import ../palette { Palette }
import ./tester { Tester, escape, has_row, screen_after, up }

with Fs, Disk, FileInfo, FileControl = FakeDisk.new(), Log = FakeLog.new()

test "the worst pair is shown first, with its colors and its target" {
  screen = screen_after("")
  expect screen.contains("4 to review · 0 with a symbol · 1 passing")
  expect screen.contains("Map: Teams · 1 of 4")
  expect screen.contains("red #ff2020 on green #40b030") and screen.contains("distance ≥ 15.00")
}

test "n and p go along the queue, and around its ends" {
  expect screen_after("n").contains("HUD: Health · 2 of 4")
  expect screen_after("p").contains("HUD: Ammo · 4 of 4")
  expect screen_after("nnnn").contains("Map: Teams · 1 of 4")
}

test "with nothing to review, the screen says so" {
  var tester = Tester.new(Palette.new([], fixtures.visions, []))
  expect tester.press("np").contains("The queue is empty")
}

test "apply and symbol are offered only while a pair is open" {
  var tester = Tester.new(Palette.new(game().colors, fixtures.visions, [game().pairs[hint]]))
  empty = tester.press("r\r")
  expect empty.contains("The queue is empty") and empty.contains("u undo")
  expect not empty.contains(each("enter apply", "r symbol"))
  expect tester.press("a\r").contains("enter apply  r symbol")
}

test "the list of all pairs opens one that isn't in the queue" {
  var tester = Tester.new(game())
  screen = tester.press("r\ra")
  expect has_row(screen, ["Map: Teams", "needs its symbol"])
  expect has_row(screen, ["HUD: Hint", "✗ 3.31 < 4.50"])
  expect tester.press("{up}\r").contains("Shop: Price · passes")
  expect tester.press("r").contains("needs no symbol")
  expect tester.press("{escape}n").contains("HUD: Health · 1 of 3")
}

test "a pair that passes has nothing to apply, and p goes from it to the worst pair" {
  hints = `"muted", "back": "panel", "contrast": `
  minimum = each("4.5", "21")
  var tester = Tester.open(fixtures.skirmish.utf8_lossy().replace(hints + "4.5", hints + minimum))
  tester.go_to("HUD: Score")
  screen = tester.press("")
  expect screen.contains("This pair passes under every vision.")
  expect tester.press("\r") == screen and not tester.app.has_unsaved_work()
  expect tester.press("p").contains("Map: Red and green teams · 1 of 8")
}

test "? explains the keys and the words" {
  expect screen_after("?").contains("A safe repair makes")
}

test "f, b and r do nothing behind the help or the list of all pairs" {
  (key, title) = each(("?", "Help"), ("a", "All pairs"))
  var tester = Tester.open(fixtures.skirmish)
  first = tester.press("")
  dialog = tester.press(key)
  expect dialog.contains(title)
  for ignored in ["f", "b", "r"] { expect tester.press(ignored) == dialog }
  expect tester.press(escape) == first and not tester.app.has_unsaved_work()
}
