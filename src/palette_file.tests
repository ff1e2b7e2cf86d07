import ./fixtures { Sketch, rgba, hud, skirmish, under }

const small = `
  {
    "colors": [{"name": "ink", "value": "#FF0000"}, {"name": "sky", "value": "#000000", "locked": true}],
    "visions": [{"name": "Dim", "matrix": [[0.5, 0, 0], [0, 1, 0], [0, 0, 1]], "space": "srgb"}],
    "pairs": [{"screen": "HUD", "name": "Score", "front": "ink", "back": "sky", "contrast": 4.5}]
  }
  `

fn palette_in(bytes: [u8]) -> Palette { parse(bytes).palette }

// Why the file is refused after this edit.
fn refusal(from: Str, to: Str, file: Str = small) -> Text {
  _ = palette_in(file.replace(from, to)) catch e { return e.message }
  "accepted"
}

test "a file gives its colors and pairs, and its visions after typical vision" {
  parsed = palette_in(small)
  expect parsed.colors == [
    NamedColor { name: "ink", value: rgba("#ff0000") },
    NamedColor { name: "sky", value: rgba("#000000"), is_locked: true },
  ]
  expect parsed.visions.map(each => (each.name, each.space))
    == [("Typical", :linear), ("Dim", :srgb)]
  expect parsed.pairs
    == [Pair { screen: "HUD", name: "Score", front: 0, back: 1, target: fixtures.readable }]
  expect parsed.failures(0) == under([1])
}

test "a pair with a distance is drawn as markers" {
  pair = palette_in(small.replace(`"contrast": 4.5`, `"distance": 15`)).pairs[0]
  expect pair.target == fixtures.far_apart and pair.sample is :markers
}

test "a symbol in the file doesn't excuse a vision that it doesn't name" {
  marked = small.replace("4.5", `4.5, "symbol": {"note": "star", "excuses": ["Dim"]}`)
  expect palette_in(marked).queue().is_empty()
  expect palette_in(marked.replace(`["Dim"]`, `["Gone"]`)).queue() == [0]
  expect palette_in(marked.replace("#FF0000", "#800000")).queue() == [0]
}

test "a symbol's scores are saved, and a vision that's missing from them isn't excused" {
  saved = Document { palette: palette_in(small).with_symbol(0, "star") }.to_json()
  symbol = `{"note":"star","metric":"contrast","excuses":["Dim"],"scores":{"Dim":1.91}}`
  expect saved.contains(symbol) and palette_in(saved).queue().is_empty()

  edited = symbol.replace(`"Dim":1.91`, each(`"Dim":1.92`, `"Gone":1.91`, ""))
  expect palette_in(saved.replace(symbol, edited)).queue() == [0]
}

test "a symbol's excuses end if its pair's kind of target is changed, but not its number" {
  (kind, other) = each((`"contrast":`, `"distance":`), (`"distance":`, `"contrast":`))
  dim = small.replace("#FF0000", "#100000").replace(`"contrast": 4.5`, "{kind}20")
  saved = Document { palette: palette_in(dim).with_symbol(0, "star") }.to_json()
  expect palette_in(saved.replace("{kind}20", "{kind}21")).relies_on_symbol(0)

  // With nothing accepted above 0, it can't be a lower score that ends the excuses.
  scores = json.encode(json.decode<PaletteFile>(saved).findings[0].scores)
  lenient = saved.replace(scores, `{"Typical":0,"Dim":0}`)
  expect palette_in(lenient).relies_on_symbol(0)
  changed = parse(lenient.replace(kind, other))
  expect changed.palette.pairs[0].symbol == Symbol { note: "star", excused: Map() }
  expect palette_in(changed.to_json().replace(other, kind)).queue() == [0]
}

test "an older file's symbol takes the kind of target that it opens with" {
  scores = each("", `, "scores": {"Dim": 1.91}`)
  symbol = `"symbol": {"note": "star", "excuses": ["Dim"]` + scores + "}"
  older = parse(small.replace(`"contrast": 4.5`, `"distance": 50, ` + symbol))
  expect older.palette.relies_on_symbol(0)
  expect older.to_json().contains(`"note":"star","metric":"distance"`)
}

test "a mistake in the names is explained" {
  expect refusal(`"name": "sky"`, `"name": "ink"`) == `two colors are named "ink"`
  twin = `{"name": "Dim", "matrix": [[1, 0, 0], [0, 1, 0], [0, 0, 1]]}`
  expect refusal(`"srgb"}`, `"srgb"}, ` + twin) == `two visions are named "Dim"`
  expect refusal("Dim", "Typical") == `the vision "Typical" is built in, so leave it out`
  expect refusal(`"back": "sky"`, `"back": "sea"`)
    == `the pair "HUD: Score" uses an unknown color, "sea"`
  expect refusal(`"contrast": 4.5`, each(`"sample": "text"`, `"contrast": 3, "distance": 9`))
    == `the pair "HUD: Score" needs either a contrast or a distance`
}

test "a pair's scenes are colors of the palette, and are saved only if it has some" {
  expect palette_in(hud).pairs[0].scenes == [2, 3]
  expect parse(hud).to_json().contains(`"over":["night","snow"]`)
  expect not parse(small.replace("4.5", each("4.5", `4.5, "over": []`))).to_json().contains("over")
}

test "a mistake in a pair's scenes names the pair" {
  (over, problem) = each(
    (`, "over": ["night", "fog"]`, `has an unknown scene, "fog"`),
    (`, "over": ["snow", "snow"]`, `has the scene "snow" twice`),
    (`, "over": ["panel"]`, `can't have a translucent scene, "panel"`),
    (`, "over": []`, `needs scenes in "over" for a translucent color to lie on`),
    ("", `needs scenes in "over" for a translucent color to lie on`),
  )
  expect refusal(`, "over": ["night", "snow"]`, over, hud) == `the pair "HUD: Score" ` + problem
}

test "a translucent front needs no scenes on an opaque back, but does beside one" {
  file = hud
    .replace(`, "over": ["night", "snow"]`, "")
    .replace("#00000066", "#000000ff")
    .replace("#ffffff", "#ffffff80")
  expect palette_in(file).scores(0) == [5.31] and palette_in(file).queue().is_empty()
  expect parse(file)
    .to_json()
    .contains(each(`"panel","value":"#000000"`, `"text","value":"#ffffff80"`))
  expect refusal("contrast", "distance", file).contains(`"HUD: Score" needs scenes`)
}

test "a finding has just the scenes that its pair fails over" {
  expect palette_in(hud).scores(0) == [19.35, 3.19]
  expect parse(hud).to_json().contains(`"target":4.50,"scene_scores":{"Typical":{"snow":3.19}}}`)
}

test "a mistake in a field says which one" {
  expect refusal("#FF0000", "#FF00008")
    == `"colors[0].value": must be a color written as #rrggbb or #rrggbbaa`
  expect refusal("locked", "lokced").contains("lokced")
  expect refusal("4.5", each("0.9", "22", "4.505")).contains("pairs[0].contrast")
  expect refusal("0.5", each("1e308", `"NaN"`, "0.5, 0")).contains("visions[0].matrix[0]")
}

test "a lock can't be canceled by a second field of that name" {
  expect refusal(`"locked": true`, `"locked": true, "locked": false`).contains("colors[1]")
}

test "a file's findings have no say in its review" {
  saved = parse(small).to_json()
  expect saved.contains("needs_review")
  expect parse(saved.replace("needs_review", "needs_symbol")) == parse(small)
}

test "a damaged file is refused or can be checked, and never panics" (position: u16, byte: u8?) {
  var bytes = copy small.bytes
  at = Int(position) % bytes.size
  if byte is some(other) { bytes[at] = other } else { bytes.truncate(at) }
  parsed = palette_in(bytes) catch _ { return }
  expect parsed.queue().size <= 1
}

test "the skirmish example's queue and scores match a separate calculation" {
  expect palette_in(skirmish).queue() == [4, 11, 10, 2, 6, 1, 3, 9]
  expect palette_in(skirmish).scores(9) == [4.62, 4.46, 4.73, 4.58]
  expect palette_in(skirmish).scores(11) == [12.58, 4.19, 1.91, 13.06]
}

test "what's saved reads back the same" (
  sketch: Sketch,
  vision: Vision,
  note: Text,
  repairs: List<Text>,
) {
  plain = sketch.palette().with_symbol(0, note)
  visions = plain.visions + [Vision { ..vision, name: "Other {vision.name}" }]
  saved = Document { palette: Palette.new(plain.colors, visions, plain.pairs), repairs }
  expect parse(saved.to_json()) == saved
}

test "any names survive a save" (sketch: Sketch, name: Text) {
  plain = sketch.palette()
  colors = plain.colors.map(each => NamedColor { ..each, name: each.name + name })
  pairs = plain.pairs.map(pair => Pair { ..pair, screen: name, name })
  saved = Document { palette: Palette.new(colors, plain.visions, pairs) }
  expect parse(saved.to_json()) == saved
}

test "a save lists what still fails, and the symbols that were asked for" {
  open = Document { palette: palette_in(small) }
  expect open.to_json().contains(
    `{"pair":"HUD: Score","status":"needs_review","metric":"contrast","target":4.50,"scores":{"Dim":1.91}}`
  )
  marked = Document { palette: open.palette.with_symbol(0, "star") }
  expect marked.to_json().contains(`"status":"needs_symbol","symbol":"star"`)
  expect parse(small.replace("4.5", "1.5")).to_json().contains(`"findings": []`)
}

test "the findings have each failing pair once, and none that passes" (sketch: Sketch) {
  current = sketch.palette()
  queue = current.queue()
  excused = palette.positions(current.pairs.size).filter(pair => {
    not queue.has(pair) and not current.failures(pair).is_empty()
  })

  saved = json.decode<PaletteFile>(Document { palette: current }.to_json())
  expect saved.findings.map(each => (each.pair, each.status))
    == queue.map(pair => (current.pairs[pair].title(), FindingStatus.needs_review))
      + excused.map(pair => (current.pairs[pair].title(), FindingStatus.needs_symbol))
}

// The small file with these scenes, as it's saved after a request for a symbol.
fn marked_over(scenes: Str) -> Text {
  current = palette_in(small.replace("4.5", `4.5, "over": ` + scenes))
  Document { palette: current.with_symbol(0, "star") }.to_json()
}

test "a pair with scenes saves its findings and its accepted scores by vision and scene" {
  saved = marked_over(`["sky", "ink"]`)
  scores = `"scene_scores":{"Dim":{"sky":1.91,"ink":1.91}}`
  expect saved.contains(`"excuses":["Dim"],` + scores) and saved.contains(`"target":4.50,` + scores)
  expect palette_in(saved).queue().is_empty()
}

test "a symbol excuses no scene that it wasn't requested over, nor the lack of one" {
  (requested, edited) =
    each((`["sky"]`, `["sky","ink"]`), (`["sky"]`, `["ink"]`), (`["sky"]`, "[]"))
  expect palette_in(marked_over(requested).replace(requested, edited)).queue() == [0]

  older = small.replace("4.5", `4.5, "symbol": {"note": "star", "excuses": ["Dim"]}`)
  plain = each(older, marked_over("[]"))
  expect palette_in(plain).queue().is_empty()
  expect palette_in(plain.replace(`"front":`, `"over": ["sky"], "front":`)).queue() == [0]
}

// HUD: Score has a symbol with these scores. Then its first scene, the color of Map: Tracks's back,
// goes to its second.
fn with_scenes_merged(accepted: Str) -> Palette {
  symbol = `"symbol": {"note": "star", "excuses": ["Typical"], "scene_scores": {"Typical": `
    + accepted
    + "}}"
  tracks = `{"screen": "Map", "name": "Tracks", "front": "text", "back": "night", "contrast": 1}`
  file = hud.replace("#101820", "#f1f1f1").replace(`"snow"]}`, `"snow"], ` + "{symbol}}, {tracks}")
  fixtures.moved(palette_in(file), 1, :back, :shared, 3)
}

test "two scenes that a name has made one are saved once, and excused only as far as both were" {
  (accepted, kept) = each(
    (`{"night": 3.1, "snow": 2}`, some(Score.units(310))),
    (`{"night": 2, "snow": 3.1}`, some(Score.units(310))),
    (`{"night": 2}`, none),
    (`{"snow": 2}`, none),
  )
  merged = with_scenes_merged(accepted)
  reopened = palette_in(Document { palette: merged }.to_json())
  expect reopened.pairs[0].scenes.map(scene => reopened.colors[scene].name) == ["snow"]
  expect reopened.pairs[0].accepted(Viewing { vision: 0 }) == kept
  expect reopened.queue() == merged.queue() and reopened.queue().is_empty() == (kept is not none)
}

test "after any name, what's saved reads back with the same colors, uses and findings" (
  sketch: Sketch,
  pick: fixtures.Pick,
) {
  before = sketch.palette()
  for site in fixtures.all_sites(before) {
    named = pick.among(before.colors.size)
    after = fixtures.moved(before, site.pair, site.side, site.scope, named) catch _ { continue }
    reopened = palette_in(Document { palette: after }.to_json())
    expect reopened.colors == before.colors and findings(reopened) == findings(after)
    for at, pair in after.pairs {
      (read_back, scenes) = (reopened.pairs[at], Set.of(pair.scenes).keys())
      symbol = if scenes == pair.scenes { pair.symbol } else { read_back.symbol }
      expect read_back == Pair { ..pair, scenes, symbol }
    }
  }
}
