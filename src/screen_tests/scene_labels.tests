// Which scene each score is labeled with, and how a long name is cut.
import system { FakeDisk, FakeLog }
import ../fixtures
import ../palette { NamedColor, Palette }
import ../palette_file
import ../site { Scope }
import ./tester {
  Tester, all_locked, escape, has_row, hud_with_tracks, question, renamed, right, up, zones_on_snow,
}

with Fs, Disk, FileInfo, FileControl = FakeDisk.new(), Log = FakeLog.new()

const desert_names = [("night", "level-desert-night"), ("snow", "level-desert-daylight")]

const numbered_names = [
  ("night", "background1_night"),
  ("snow", "background11_night"),
  ("mud", "background2_night"),
]

test "at 80 by 24, every digit shows, and a scene's name keeps its start and its end" {
  (repeats, start) = each((0, "St"), (2, "St"), (90, "2:St"))
  scene = "St" + each("x", "色").repeat(repeats) + "9%"
  hud = palette_file.parse(
    fixtures.hud.replace("snow", scene).replace("#ffffff", "#fffffffe")
  ).palette
  locked = all_locked(hud.colors)
  visions = palette_file.parse(fixtures.skirmish).palette.visions
  var tester =
    Tester.new(Palette.new(locked, visions, List.filled(3, hud.pairs[0])).with_symbol(0, "star"))
  screen = tester.press("a{up}\rb#fffffffe\r")
  expect screen.contains("#fffffffe (locked) on panel #00000066 (locked)")
  expect screen.words().list().join(" ").contains("#fffffffe Δ83.52 locked")
  expect screen.words().list().count(word => word.starts_with(start) and word.ends_with("9%")) >= 4
}

test "an effect's row names its scene beside its vision, and cuts a long name's middle" {
  current = copy hud_with_tracks().app.palette()
  colors = current.colors.map(each => NamedColor { ..each, name: "{each.name}-field-at-noon" })
  var tester = Tester.new(Palette.new(colors, current.visions, current.pairs))
  tester.go_to("Map: Tracks", "Change shared")
  screen = tester.press("b#ffffff\r")
  expect has_row(screen, ["HUD: Score", "4.54→4.11", "≥4.5", "Typical", "2:sno…oon"])
}

test "scenes whose names have the same ends are told apart under the swatches" {
  var tester = Tester.open(renamed(fixtures.overlay, desert_names))
  tester.go_to("Map: Zones", "Change shared")
  expect tester.captions()[0] == "14.28 2:lev…ht" and tester.captions()[4] == "0.93 1:lev…ht"
}

test "scenes whose names have the same ends are told apart in the effects' rows too" {
  (value, label) = each(("#000000", "1:lev…ght"), ("#fefefe", "3:lev…ght"))
  var tester = Tester.open(renamed(fixtures.overlay, desert_names))
  tester.go_to("Chat: Messages", "Change shared")
  expect has_row(tester.press("f{value}\r"), ["HUD: Score", "≥4.5", label])
}

test "a scene's name that's cut begins with its place in that pair's scenes" {
  var tester = Tester.open(renamed(fixtures.overlay, numbered_names))
  tester.go_to("HUD: Score", "Change shared")
  lowest = tester.captions().filter(caption => caption.starts_with("3.19 "))
  expect lowest.size == 4 and lowest.all(caption => caption.starts_with("3.19 3:"))
  expect has_row(tester.press(""), ["HUD: Key hints", " 3:"])
  expect has_row(tester.press(""), ["Chat: Messages", " forest "])

  tester.go_to("Map: Zones", "Change shared")
  expect tester.captions()[0].starts_with("14.28 2:")
    and tester.captions()[4].starts_with("0.93 1:")
}

test "both names of a scene that's replaced are numbered if they're cut" {
  (typed, label) = each(
    ("background1_night", "3:ba…ht→1:ba…ht"),
    ("forest", "3:bac…ht→forest"),
    ("background2_night", "3:ba…ht→3:ba…ht"),
  )
  var tester = Tester.open(renamed(zones_on_snow(), numbered_names))
  tester.go_to("Map: Tracks", "Change shared")
  expect has_row(tester.press("b{typed}\r"), ["HUD: Score", label])
}

test "a swatch after a name is labeled with the scene that it's then over" {
  var tester = Tester.open(zones_on_snow())
  tester.go_to("Map: Zones", "Change shared")
  _ = tester.press("bmud\r")
  expect tester.captions()[..2].map(caption => copy caption.words().list()[1]) == ["snow", "mud"]
  expect question(tester.press("\r")).contains("over snow→mud.")
}

// Checks the selected preview's labels against the palette that it would make.
fn Tester.expect_true_scenes(edit self) {
  (screen, was) = (@press(""), copy @app.palette())
  offer = copy @app.chosen() else panic("a name was just tried")
  now = offer.repair.applied_to(was)
  for effect in offer.others {
    from = was.pairs[effect.pair].scene_name(was.colors, effect.viewing.scene) else continue
    to = now.pairs[effect.pair].scene_name(now.colors, effect.viewing.scene) else ""
    label = if to == from { " {from} " } else { " {from}→{to} " }
    expect has_row(screen, [was.pairs[effect.pair].title(), "→{effect.after}", label])
  }

  pair = offer.own.pair
  if was.pairs[pair].scenes.is_empty() { return }
  expect @captions() == palette.positions(was.visions.size).flat_map(vision => {
    [was, now].map(current => lowest_caption(current, pair, vision))
  })
}

fn lowest_caption(current: Palette, pair: Size, vision: Size) -> Text {
  viewings = current.viewings(pair).filter(each => each.vision == vision)
  lowest = viewings.min_by(each => current.score(pair, each)) else panic("it has scenes")
  name = current.pairs[pair].scene_name(current.colors, lowest.scene) else ""
  "{current.score(pair, lowest)} {name}"
}

test "whatever is named, and wherever, each score is labeled with the scene that it's over" {
  set_time_limit(120s)
  current = palette_file.parse(zones_on_snow()).palette
  var tester = Tester.new(current, (120, 50))
  for pair in current.pairs {
    tester.go_to(pair.title(), "Change shared")
    for _ in Scope.all {
      for keys in current.colors.flat_map(each => ["f{each.name}\r", "b{each.name}\r"]) {
        _ = tester.press(keys)
        if tester.app.dialog is none { tester.expect_true_scenes() }
        _ = tester.press(escape)
      }

      _ = tester.press(right)
    }
  }
}
