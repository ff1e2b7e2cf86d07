// The prompts at f, b and r: what they accept, and what they say when they refuse.
import io
import system { FakeDisk, FakeLog }
import ../fixtures { game, gray }
import ../palette { Palette }
import ./tester {
  Tester, dim_hints, down, erase_line, escape, has_row, hud_with_tracks, left, right, screen_after,
  skirmish_colors, up,
}

with Fs, Disk, FileInfo, FileControl = FakeDisk.new(), Log = FakeLog.new()

test "a color that's typed in is previewed like any other, and isn't applied yet" {
  var tester = Tester.new(game())
  expect tester.press("nn{left}fsilver\r")
    .contains("neither a color's name nor #rrggbb or #rrggbbaa.")
  screen = tester.press("{erase_line}999999\r")
  expect has_row(screen, ["✗ unsafe", "#999999"])
  expect tester.app.palette() == game()
  _ = tester.press("\ry")
  expect tester.app.palette().colors[gray].value == fixtures.rgba("#999999")
}

test "a color that's typed in is selected, whichever was before" {
  var tester = Tester.new(game())
  _ = tester.press("{down}{down}f#123456\r")
  expect tester.chosen_value() == fixtures.rgba("#123456")
}

test "a typed color is taken as written, so six digits are opaque" {
  (typed, opacity) = each(("#000000", 255), ("000000ff", 255), ("#000000C0", 0xc0))
  var tester = Tester.open(fixtures.hud)
  tester.go_to("HUD: Score", "Change shared")
  _ = tester.press("b{typed}\r")
  expect tester.press("\r").contains("0 to review")
  expect tester.app.palette().colors[1].value.opacity == opacity
}

test "a name that looks like digits is a name" {
  (typed, value) = each(("facade", "#ffffff"), ("#facade", "#facade"))
  facade = `"colors": [{"name": "facade", "value": "#ffffff"},`
  file = fixtures.skirmish.utf8_lossy().replace(`"colors": [`, facade)
  var tester = Tester.open(file)
  tester.go_to("HUD: Key hints", "Change shared")
  expect tester.press("f{typed}\r").contains("{value} Δ")
  expect tester.chosen_value() == fixtures.rgba(value)
}

test "each dialog that takes text says that Enter confirms" {
  expect screen_after(each("f", "b", "r", "nn\r")).contains("enter confirm")
}

test "the prompt and the help mention names" {
  expect screen_after(each("f", "b")).contains("a color's name")
  expect screen_after("?").contains("by its name or its digits")
}

test "text that's no color, or the side's own, is refused, and can be typed again" {
  (typed, reason) =
    each(("fog", "neither"), ("Snow", "neither"), ("muted", "has that color already"))
  var tester = Tester.open(fixtures.skirmish)
  tester.go_to("HUD: Key hints", "Change shared")
  expect tester.press("f{typed}\r").contains(reason)
  expect has_row(tester.press("{erase_line}snow\r"), ["snow #f4f6fa Δ"])
}

test "a typed color that can't be blended is refused in every scope, by its pair's name" {
  (shifts, pair) = each((0, "HUD: Score"), (1, "Map: Tracks"), (2, "Map: Tracks"))
  var tester = hud_with_tracks()
  before = copy tester.app.palette()
  screen = tester.press("{right.repeat(shifts)}b#ffffff80\r\r")
  expect screen.contains("That color is refused") and screen.contains(pair)
  expect not tester.press(escape).contains("#ffffff80") and tester.app.palette() == before
}

test "a name that can't be blended is refused as its digits are" {
  (scope, pair) = each(
    ("Change shared", "HUD: Score"),
    ("Split for screen", "Map: Zones"),
    ("Split for pair", "Map: Tracks"),
  )
  var tester = Tester.open(fixtures.overlay)
  tester.go_to("Map: Tracks", scope)
  screen = tester.press("b{each("panel", "#00000066")}\r")
  expect has_row(screen, ["That color is refused", pair])
    and tester.app.dialog == :type_color(:back)
}

test "a value can't be typed for a locked color" {
  expect screen_after("nn{left}b#123456\r").contains("panel is locked.")
}

test "a lock doesn't keep the prompt shut, so a name isn't taken for commands" {
  var tester = Tester.open(fixtures.skirmish)
  expect tester.press("r\r").contains("7 to review")
  tester.go_to("Shop: Prices", "Change shared")
  for keys in ["f", "muted\r"] {
    expect tester.press(keys).contains(each("Try a front color", "brand-gold is locked."))
  }

  expect tester.press(escape).contains("7 to review · 1 with a symbol")
  expect tester.app.dialog is none and tester.app.palette().colors == skirmish_colors()
}

test "the prompt for a locked color's last use says so, and refuses names and digits" {
  var tester = Tester.open(fixtures.skirmish)
  tester.go_to("Shop: Prices", "Split for pair")
  expect tester.press("fmuted\r\ry").contains("Used muted")
  tester.go_to("Title: Logo", "Split for pair")
  for keys in ["f", "snow\r", "{erase_line}#ffffff\r"] {
    expect tester.press(keys).contains("brand-gold is locked, and this is its last use.")
    expect tester.app.dialog == :type_color(:front) and tester.app.chosen() is none
  }
}

test "the prompt says at once if a last use has no other color to go to" {
  var tester =
    Tester.open(dim_hints.replace("#525252", "#52525280").replace("#000001", "#00000180"))
  tester.go_to("HUD: Hints", "Split for screen")
  expect not tester.press("b").contains("last use")

  current = copy tester.app.palette()
  var alone = Tester.new(Palette.new(current.colors, current.visions, [current.pairs[0]]))
  alone.go_to("HUD: Hints", "Split for screen")
  expect alone.press("b").contains("This is the last use of panel")
  alone.expect_prompt("{escape}b", ["hint", "ink", "#123456"])
}

test "a pair that passes has a prompt for a symbol too, which refuses one" {
  var tester = Tester.open(fixtures.skirmish)
  tester.go_to("HUD: Score", "Change shared")
  for keys in ["r", "cross\r"] {
    expect tester.press(keys).contains(each("Request a symbol", "needs no symbol"))
  }

  expect not tester.press(escape).contains("Request a symbol")
  expect not tester.app.has_unsaved_work() and io.read("game.json") == fixtures.skirmish
}

// Opens a prompt, and types the key of every command into it, and then each answer until one is
// accepted. It has to say why at once just if none is.
fn Tester.expect_prompt(edit self, key: Str, answers: [Text]) {
  (before, file) = (copy @app, io.read("game.json"))
  _ = @press(key)
  (prompt, reason) = (@app.dialog, copy @app.notice)
  _ = @press("unpasvfbry?qd{up}{down}{left}{right}\t")
  expect prompt is not none and @app.dialog == prompt and @app.open == before.open
  for answer in answers {
    expect @app.review == before.review and io.read("game.json") == file
    _ = @press("{erase_line}{answer}\r")
    if @app.dialog is none {
      expect reason.is_empty()
      return
    }

    expect @app.dialog == prompt and (reason.is_empty() or @app.notice == reason)
  }

  _ = @press(escape)
  expect not reason.is_empty() and @app.dialog is none and @app.review == before.review
}

test "f, b and r always open a prompt, and nothing that's typed there runs as a command" (
  sketch: fixtures.Sketch,
  pick: fixtures.Pick,
  shifts: fixtures.Pick,
) {
  set_time_limit(120s)
  var tester = Tester.new(sketch.palette())
  tester.app.open_pair(pick.among(sketch.pairs.size))
  _ = tester.press(right.repeat(shifts.among(3)))
  answers = sketch.palette().colors.map(each => each.name) + ["#123456"]
  for key in ["f", "b", "r"] { tester.expect_prompt(key, answers) }
}
