// The repairs on offer, and the rows of their effects.
import io
import system { FakeDisk, FakeLog }
import ../effect { Outcome }
import ../fixtures { digits_of, game, teams }
import ../palette { Palette }
import ../palette_file
import ./tester {
  Tester, all_locked, down, escape, has_row, hud_with_tracks, left, question, right, screen_after,
  typical_scores,
}

with Fs, Disk, FileInfo, FileControl = FakeDisk.new(), Log = FakeLog.new()

test "a pair opens on a safe repair of an unlocked color, and a locked color's come after" {
  var tester = Tester.open(fixtures.skirmish)
  expect tester.press("\r\r").contains(each("Shop: Prices · 1 of", "[Split for pair"))
  for name in ["parchment", "brand-gold"] {
    for _ in 0..3 {
      chosen = copy tester.app.chosen() else panic("it has six offers")
      row = tester.press("")
          .lines()
          .first_where(line => line.contains("{digits_of(chosen.repair)} Δ"))
        else panic("the selected offer isn't in sight")
      expect row.contains(name) and row.contains("locked") == (name == "brand-gold")
      _ = tester.press(down)
    }
  }
}

test "if only a locked color has a safe repair, a pair opens on the widest scope with one" {
  locked = all_locked(game().colors)
  var tester = Tester.new(Palette.new(locked, fixtures.visions, game().pairs))
  expect tester.press("").contains("[Split for screen") and tester.app.chosen()?.is_safe == true
  expect tester.press("\r").contains("red is locked")
}

test "a scope with nothing to offer says why" {
  locked = all_locked(game().colors)
  var tester = Tester.new(Palette.new(locked, fixtures.visions, [game().pairs[teams]]))
  expect tester.press("\r").contains("red: That color is locked.")
  expect tester.press("{right}\r").contains("green: That would leave the color with no use")
}

test "each side has its own reason for having no offers" {
  hints = `"muted", "back": "panel", "contrast": `
  var tester = Tester.open(fixtures.skirmish.utf8_lossy().replace(hints + "4.5", hints + "21"))
  tester.go_to("HUD: Key hints", "Change shared")
  screen = tester.press("")
  expect tester.app.chosen() is none
  expect screen.contains("muted: No value was found that fixes this pair.")
  expect screen.contains("panel: That color is locked.")
}

test "a color that was tried stays on offer until another pair is opened" {
  var tester = Tester.open(fixtures.skirmish)
  tester.go_to("HUD: Key hints")
  expect tester.press("").contains("[Split for screen: 3 safe]")
  expect tester.press("fsnow\r").contains("[Split for screen: 4 safe]")

  back_again = tester.press("{down}{right}{left}")
  expect tester.app.open?.selected == 0 and tester.chosen_value() == fixtures.rgba("#f4f6fa")
  expect has_row(back_again, ["✓ safe", "snow #f4f6fa"])
  expect typical_scores(back_again) == "2.76→14.66"

  reopened = tester.press("np")
  expect reopened.contains("HUD: Key hints · ") and reopened.contains("[Split for screen: 3 safe]")
  expect not reopened.contains("snow")
}

test "the arrows choose a color again after a dialog, or a visit to the effects" {
  var tester = Tester.new(game())
  _ = tester.press(each("?{escape}", "\t\t", "\t{right}", "\tn", "\tr\r"))
  _ = tester.press(down)
  expect tester.app.open?.selected == 1
}

test "a repair shows the screens that it harms and helps, and each other use" {
  screen = screen_after("nn{left}")
  expect has_row(screen, ["✗ unsafe", "harms Shop · helps HUD"])
  expect has_row(screen, ["BREAKS", "Shop: Price"])
  expect has_row(screen, ["fixed", "HUD: Ammo"])
}

table expected_label(outcome: Outcome) -> Str {
  :breaks       => "✗ BREAKS"
  :worsens      => "✗ worse"
  :fixes        => "✓ fixed"
  :improves     => "✗ better"
  :still_fails  => "✗ same"
  :still_passes => "✓ passes"
}

test "the rows show the selected preview's value, outcomes, scores and visions" {
  var tester = Tester.new(palette_file.parse(fixtures.skirmish).palette, (120, 40))
  screen = tester.press(each("", "n", "nnn{left}") + down.repeat(each(0..4)))
  current = tester.app.palette()
  chosen = tester.app.chosen() else panic("each of these pairs has repairs")
  verdict = if chosen.is_safe { "✓ safe" } else { "✗ unsafe" }
  expect has_row(screen, [verdict, "{digits_of(chosen.repair)} Δ{chosen.step}"])

  pair = chosen.own.pair
  (was, now) = (current.scores(pair), chosen.repair.applied_to(current).scores(pair))
  scores = palette.positions(was.size).flat_map(vision => ["{was[vision]}", "{now[vision]}"])
  lines = screen.lines()
  expect lines.any(line => line.words().filter(word => word.has('.')).join(" ") == scores.join(" "))

  rows = lines.filter(line => line.contains("→") and line.contains("≥"))
  expect rows.size == chosen.others.size
  for at, effect in chosen.others {
    expect rows[at].contains(expected_label(effect.outcome))
    expect rows[at].contains(current.pairs[effect.pair].title())
    expect rows[at].contains("{effect.before}→{effect.after}")
    expect rows[at].contains(current.visions[effect.viewing.vision].name)
  }
}

test "a row that says better shows a score that rose" {
  var tester = Tester.open(`
    {
      "colors": [{"name": "mana", "value": "#000040"}, {"name": "night", "value": "#000000"}],
      "visions": [{"name": "Red only", "matrix": [[1, 0, 0], [1, 0, 0], [1, 0, 0]]}],
      "pairs": [
        {"screen": "HUD", "name": "Mana", "front": "mana", "back": "night", "contrast": 4.5},
        {"screen": "Map", "name": "Wells", "front": "mana", "back": "night", "contrast": 3}
      ]
    }
    `)
  expect tester.press("").contains("HUD: Mana · 1 of 2")
  tester.go_to("HUD: Mana", "Change shared")
  expect has_row(tester.press("f#0000ff\r"), ["better", "Map: Wells", "1.07→2.44", "Typical"])
}

test "a row that helps other pairs still says that it harms the open one" {
  var tester = Tester.open(fixtures.overlay)
  tester.go_to("Map: Tracks", "Change shared")
  expect has_row(tester.press("bforest\r"), ["✓ safe", "forest #3d5a36", "harms Map · helps HUD"])
  expect question(tester.press("\r"))
    .contains("Map: Tracks falls from 3.98 to 1.66 under Protanopia.")
}

test "a repair that breaks a pair through its scene isn't safe, unless it's split off" {
  var tester = hud_with_tracks()
  tester.go_to("Map: Tracks", "Change shared")
  screen = tester.press("b#ffffff\r")
  expect has_row(screen, ["✗ unsafe", "#ffffff Δ"])
  expect has_row(screen, ["BREAKS", "HUD: Score", "4.54→4.11", "Typical", "snow"])

  expect tester.press("{right}b#ffffff\r").contains("[Split for screen")
  expect tester.press("\r\rs").contains("0 to review")
  expect io.read_text("game.json").contains(each(`"over":["night","snow"]`, `"back":"snow-map"`))
}
