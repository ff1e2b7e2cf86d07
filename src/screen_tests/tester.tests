// What the tests in this folder share: a Tester, who types keys into the view with no terminal,
// ways to read what it shows, and palettes to open.
import io
import unicode
import extra/term_ui as ui
import extra/tui
import ../app { App }
import ../color
import ../fixtures { game }
import ../palette { NamedColor, Palette }
import ../palette_file { Document }
import ../site { Scope }
import ../source { Source }
import ../view

pub const up = "\x1b[A"
pub const down = "\x1b[B"
pub const right = "\x1b[C"
pub const left = "\x1b[D"
const home = "\x1b[H"
pub const escape = "\x1b"
pub const erase_line = "\x15"

const usual_size = (80, 24)

pub data Tester { app: App, session: ui.Session }

pub fn Tester.new(opened: Palette, size: (Int, Int) = usual_size) -> Tester {
  Tester.open(Document { palette: opened }.to_json(), size)
}

pub fn Tester.open(file: [u8], size: (Int, Int) = usual_size) -> Tester {
  io.save("game.json", file)
  Tester { app: App.new(Source.open("game.json")), session: ui.Session.new(size) }
}

pub fn Tester.frame(edit self) -> tui.Frame {
  @session.render((edit provider) => with ui.View = edit provider { view.show(edit @app, true) })
}

// Returns the text on the screen after these keys are typed.
pub fn Tester.press(edit self, keys: Str) -> Text {
  @session.send_keys(keys, uses_alt: false)
  @frame().text()
}

// Opens the pair with this title from the list of all pairs, and then turns to the scope with that
// one. Without a scope, it stays on the one that the pair opens on.
pub fn Tester.go_to(edit self, title: Str, scope: Str? = none) {
  pair = @app.palette().pairs.find_where(each => each.title() == title) else panic("no such pair")
  _ = @press("a{home}{down.repeat(pair)}\r")
  expect @app.open?.pair == pair
  tab = scope else return
  for _ in Scope.all {
    if @press("").contains("[{tab}") { return }
    _ = @press(left)
  }

  panic("no such scope")
}

pub fn screen_after(keys: Str) -> Text {
  var tester = Tester.new(game())
  tester.press(keys)
}

// Whether one line of the screen has all of these.
pub fn has_row(screen: Str, parts: [Str]) -> Bool {
  screen.lines().any(line => parts.all(part => line.contains(part)))
}

// The lines from the large swatches' scores on. Nothing above those has a verdict's mark.
fn from_scores_on(screen: Str) -> List<Text> {
  lines = screen.lines()
  first =
    lines.find_where(line => line.contains("✓") or line.contains("✗")) else panic("no pair is open")
  lines[first..].map(line => "{line}")
}

// The scores under the first vision's swatches, before and after.
pub fn typical_scores(screen: Str) -> Text {
  from_scores_on(screen)[0].words().filter(word => word.has('.'))[..2].join("→")
}

// The score and the scene's name that are under each large swatch, from left to right.
pub fn Tester.captions(edit self) -> List<Text> {
  lines = from_scores_on(@press(""))
  words = lines.map(line => line.words().filter(word => not "│✓✗".contains(word)))
  (scores, scenes) = (words[0], words[1])
  expect scores.size == scenes.size
  List.filled_by(scores.size, at => "{scores[at]} {scenes[at]}")
}

// What the dialog says, with its lines joined. It's centered, and what's beside it is left out.
pub fn question(screen: Str) -> Text {
  (dialog_columns, border) = (64, 1)
  right_edge = (usual_size.0 + dialog_columns) / 2 - border
  inside = screen.lines().map(line => {
    left_part = unicode.truncate(line, right_edge, ellipsis: "")
    unicode.truncate_start(left_part, dialog_columns - 2 * border, ellipsis: "")
  })

  inside.join(" ").words().list().join(" ")
}

pub fn Tester.chosen_value(self) -> color.Rgba? { (try @app.chosen()).repair.value(@app.palette()) }

pub fn Tester.last_record(self) -> Text { @app.review.document.repairs.last() else "" }

pub fn saved_palette() -> Palette { Source.open("game.json").saved.palette }

// The file with new names for some of its colors or visions.
pub fn renamed(file: [u8], names: [(Str, Str)]) -> Text {
  var text = file.utf8_lossy()
  for (from, to) in names { text = text.replace("\"{from}\"", "\"{to}\"") }
  text
}

pub fn all_locked(colors: [NamedColor]) -> List<NamedColor> {
  colors.map(each => NamedColor { ..each, is_locked: true })
}

pub fn skirmish_colors() -> List<NamedColor> {
  palette_file.parse(fixtures.skirmish).palette.colors
}

// HUD: Hints has a contrast of 2.68.
pub const dim_hints = `
  {
    "colors": [
      {"name": "panel", "value": "#000000"},
      {"name": "hint", "value": "#525252"},
      {"name": "ink", "value": "#000001", "locked": true}
    ],
    "pairs": [
      {"screen": "HUD", "name": "Hints", "front": "hint", "back": "panel", "contrast": 4.5},
      {"screen": "Shop", "name": "Prices", "front": "ink", "back": "panel", "contrast": 2.5}
    ]
  }
  `

// HUD: Score passes, and Map: Tracks is on the color of one of its scenes.
pub fn hud_with_tracks(file: Str = fixtures.hud) -> Tester {
  tracks = `{"screen": "Map", "name": "Tracks", "front": "mud", "back": "snow", "contrast": 4.5}`
  var tester = Tester.open(
    file
      .replace("#00000066", "#00000082")
      .replace(`"colors": [`, `"colors": [{"name": "mud", "value": "#767676"},`)
      .replace(`"snow"]}`, `"snow"]}, ` + tracks)
  )
  expect tester.press("").contains(each("Map: Tracks · 1 of 1", "✗ 3.98"))
  tester
}

// The overlay, but Map: Zones has its own back color, snow, as a scene, and fails everywhere.
pub fn zones_on_snow() -> Text {
  fixtures.overlay.utf8_lossy()
    .replace(`"back": "zone-green"`, `"back": "snow"`)
    .replace(`"distance": 12`, `"distance": 90`)
}
