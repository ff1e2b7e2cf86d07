// A Session runs the view with no terminal.
import ./check { Vision }
import ./fixtures { game }
import ./palette_file { Document }

type Tester { app: App, session: ui.Session }

fn Tester.new(opened: Palette, size: (Int, Int) = (80, 24)) -> Tester {
  Tester { app: App.new(Document { palette: opened }), session: ui.Session.new(size) }
}

fn Tester.frame(edit self) -> tui.Frame {
  @session.render((edit provider) => with ui.View = edit provider { show(edit @app, true) })
}

// Returns the text on the screen after these keys are typed.
fn Tester.press(edit self, keys: Str) -> Text {
  @session.send_keys(keys, uses_alt: false)
  @frame().text()
}

fn screen_after(keys: Str) -> Text {
  var tester = Tester.new(game())
  tester.press(keys)
}

test "the worst pair is shown first, with its colors and its target" {
  screen = screen_after("")
  expect screen.contains("4 to review · 0 with a symbol · 1 passing")
  expect screen.contains("Map: Teams · 1 of 4")
  expect screen.contains("red #ff2020 on green #40b030") and screen.contains("distance ≥ 15.00")
}

test "n and p go along the queue, and around its ends" {
  expect screen_after("n").contains("HUD: Health · 2 of 4")
  expect screen_after("p").contains("HUD: Ammo · 4 of 4")
  expect screen_after("nnnn").contains("Map: Teams · 1 of 4")
}

test "each swatch is drawn as its vision sees it, above its score" {
  var tester = Tester.new(game())
  screen = tester.press("n")
  expect screen.contains("✓ 4.96") and screen.contains("✗ 3.20")
  samples = tester.frame().runs().flat_map(row => row.filter(run => run.text.contains("Aa 12")))
  expect samples[0].style == Style { color: :rgb(255, 32, 32), background: :rgb(16, 16, 16) }
  expect samples.any(run => run.style.color == :rgb(113, 100, 26))
}

test "visions that don't fit are on further pages, and the worst is on the first" {
  copies = List.filled_by(4, at => Vision { ..check.typical, name: "Copy {at}" })
  var tester = Tester.new(Palette.new(game().colors, copies + fixtures.visions, game().pairs))
  expect tester.press("").contains("Deuteranopia") and not tester.press("").contains("Copy 3")
  expect tester.press("v").contains("Copy 3")
  expect tester.press("v").contains("more visions (1 of 2)")
}

test "with nothing to review, the screen says so" {
  var tester = Tester.new(Palette.new([], fixtures.visions, []))
  expect tester.press("np").contains("The queue is empty")
}
