// The colors that are drawn, and the scores under them.
import io
import system { FakeDisk, FakeLog }
import extra/tui { Style }
import ../check { Vision }
import ../color
import ../fixtures { game, hint }
import ../palette { NamedColor, Palette }
import ../palette_file
import ./tester { Tester, has_row, hud_with_tracks, left }

with Fs, Disk, FileInfo, FileControl = FakeDisk.new(), Log = FakeLog.new()

// The colors of each large swatch, from left to right, as in "#ffffff on #000000".
fn Tester.swatches(edit self, sample: Str = "Aa 12") -> List<Text> {
  runs = @frame().runs().flat_map(row => row.filter(run => run.text.contains(sample)))
  runs.map(run => "{written(run.style.color)} on {written(run.style.background)}")
}

fn written(ink: tui.Color) -> Text {
  :rgb(red, green, blue) = ink else panic("a swatch has exact colors")
  "{color.Rgb { red, green, blue }}"
}

test "each swatch is drawn as its vision sees it, above its score" {
  var tester = Tester.new(game())
  screen = tester.press("n")
  expect screen.contains("✓ 4.96") and screen.contains("✗ 3.20")
  samples = tester.frame().runs().flat_map(row => row.filter(run => run.text.contains("Aa 12")))
  expect samples[0].style == Style { color: :rgb(255, 32, 32), background: :rgb(16, 16, 16) }
  expect samples.any(run => run.style.color == :rgb(113, 100, 26))
}

test "a score that equals its target is shown as passing" {
  exact = palette.Pair {
    ..game().pairs[hint],
    target: check.Target { metric: :contrast, minimum: 3.31 },
  }

  var tester = Tester.new(Palette.new(game().colors, [check.typical], [exact]))
  expect tester.press("a").contains("✓ 3.31 ≥ 3.31")
  screen = tester.press("\r")
  expect screen.contains("HUD: Hint · passes") and screen.contains("✓ 3.31")
}

test "the previewed color is drawn after the old one, for the pair, the repair and each effect" {
  var tester = Tester.new(Palette.new(game().colors, [check.typical], game().pairs))
  _ = tester.press("{left}f#999999\r")
  runs = tester.frame().runs().flat_map(row => row)
  inks: List<tui.Color> = [:rgb(0x66, 0x66, 0x66), :rgb(0x99, 0x99, 0x99)]
  expect runs.filter(run => run.text.contains("Aa 12")).map(run => run.style.color) == inks
  expect runs.filter(run => run.text == " Aa ").map(run => run.style.color) == inks + inks
  expect runs.any(run => run.style.background == inks[1])
}

test "visions that don't fit are on further pages, and the worst is on the first" {
  copies = List.filled_by(4, at => Vision { ..check.typical, name: "Copy {at}" })
  var tester = Tester.new(Palette.new(game().colors, copies + fixtures.visions, game().pairs))
  expect tester.press("").contains("Deuteranopia") and not tester.press("").contains("Copy 3")
  expect tester.press("v").contains("Copy 3")
  expect tester.press("v").contains("more visions (1 of 2)")
}

test "a swatch shows the blend over the scene that scores lowest, its score and its name" {
  (text, look, score) = each(("#ffffff", "#ffffff", "3.19"), ("#ffffff80", "#c8c8c8", "1.90"))
  var tester = Tester.open(fixtures.hud.replace("#ffffff", text))
  expect tester.press("").contains(each("1 to review", "text {text} on panel #00000066"))
  expect tester.swatches()[0] == "{look} on #909090" and tester.captions()[0] == "{score} snow"
}

test "the swatch after a repair has its own lowest scene, and the first on a tie" {
  var tester = Tester.open(fixtures.hud)
  tester.go_to("HUD: Score", "Change shared")
  _ = tester.press("f#000000\r")
  expect tester.swatches() == ["#ffffff on #909090", "#000000 on #0a0e13"]
  expect tester.captions() == ["3.19 snow", "1.08 night"]
  _ = tester.press("b#000000\r")
  expect tester.captions() == ["3.19 snow", "21.00 night"]
}

test "a name is previewed over the pair's scenes" {
  var tester = Tester.open(fixtures.overlay)
  tester.go_to("HUD: Key hints", "Split for pair")
  expect has_row(tester.press("ftext\r"), ["✓ safe", "text #ffffff"])
  expect tester.captions()[..2] == ["2.37 snow", "3.19 snow"]
}

test "each vision has its own lowest scene, and the finding has every failing one" {
  colors = [
    ("red", "#e5534b80"),
    ("green", "#57a33e80"),
    ("night", "#101820"),
    ("snow", "#f0f0f0"),
  ].map(((name, value)) => NamedColor { name, value: fixtures.rgba(value) })
  target = check.Target { metric: :distance, minimum: 12 }
  zones = palette.Pair {
    screen: "Map",
    name: "Zones",
    front: 0,
    back: 1,
    scenes: [2, 3],
    target,
    sample: :markers,
  }

  deuteranopia = palette_file.parse(fixtures.skirmish).palette.visions[2]
  var tester = Tester.new(Palette.new(colors, [check.typical, deuteranopia], [zones]))
  expect tester.swatches("████")[0] == "#eaa19d on #a3c997"
  expect tester.captions()[0] == "14.28 snow" and tester.captions()[2] == "0.93 night"
  _ = tester.press("s")
  expect io.read_text("game.json")
    .contains(`"scene_scores":{"Deuteranopia":{"night":0.93,"snow":1.50}}}`)
}

test "the small swatches and the chips show blends too" {
  var tester = hud_with_tracks()
  tester.go_to("Map: Tracks", "Change shared")
  _ = tester.press("b#ffffff\r")
  small = tester.frame().runs().flat_map(row => row.filter(run => run.text == " Aa "))
  expect small.map(run => written(run.style.background)) == ["#767676", "#7d7d7d"]

  var hud = Tester.open(fixtures.hud)
  _ = hud.press(each("", "a"))
  chips =
    hud.frame().runs().flat_map(row => row.filter(run => run.style.color == run.style.background))
  expect chips.any(run => run.style.color == :rgb(0x90, 0x90, 0x90))
  expect not chips.any(run => run.style.color == :rgb(0, 0, 0))
}
