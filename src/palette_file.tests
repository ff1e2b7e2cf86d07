import ./fixtures { example, hex }

const small = `
  {
    "colors": [{"name": "ink", "value": "#FF0000"}, {"name": "sky", "value": "#000000", "locked": true}],
    "visions": [{"name": "Dim", "matrix": [[0.5, 0, 0], [0, 1, 0], [0, 0, 1]], "space": "srgb"}],
    "pairs": [{"screen": "HUD", "name": "Score", "front": "ink", "back": "sky", "contrast": 4.5}]
  }
  `

// Why the small file is refused after this edit.
fn refusal(from: Str, to: Str) -> Text {
  _ = parse(small.replace(from, to)) catch e { return e.message }
  "accepted"
}

test "a file gives its colors and pairs, and its visions after typical vision" {
  parsed = parse(small)
  expect parsed.colors == [
    NamedColor { name: "ink", value: hex("#ff0000") },
    NamedColor { name: "sky", value: color.black, is_locked: true },
  ]
  expect parsed.visions.map(each => (each.name, each.space))
    == [("Typical", :linear), ("Dim", :srgb)]
  expect parsed.pairs
    == [Pair { screen: "HUD", name: "Score", front: 0, back: 1, target: fixtures.readable }]
  expect parsed.failing_visions(0) == [1]
}

test "a pair with a distance is drawn as markers" {
  pair = parse(small.replace(`"contrast": 4.5`, `"distance": 15`)).pairs[0]
  expect pair.target == fixtures.far_apart and pair.sample is :markers
}

test "a symbol in the file doesn't excuse a vision that it doesn't name" {
  marked = small.replace("4.5", `4.5, "symbol": {"note": "star", "excuses": ["Dim"]}`)
  expect parse(marked).queue().is_empty()
  expect parse(marked.replace(`["Dim"]`, `["Gone"]`)).queue() == [0]
  expect parse(marked.replace("#FF0000", "#800000")).queue() == [0]
}

test "a mistake in the names is explained" {
  expect refusal(`"name": "sky"`, `"name": "ink"`) == `two colors are named "ink"`
  expect refusal("Dim", "Typical") == `the vision "Typical" is built in, so leave it out`
  expect refusal(`"back": "sky"`, `"back": "sea"`)
    == `the pair "HUD: Score" uses an unknown color, "sea"`
  expect refusal(`"contrast": 4.5`, each(`"sample": "text"`, `"contrast": 3, "distance": 9`))
    == `the pair "HUD: Score" needs either a contrast or a distance`
}

test "a mistake in a field says which one" {
  expect refusal("#FF0000", "#FF000080") == `"colors[0].value": must be a color written as #rrggbb`
  expect refusal("locked", "lokced").contains("lokced")
  expect refusal("4.5", each("0.9", "22", "4.505")).contains("pairs[0].contrast")
  expect refusal("0.5", each("1e308", `"NaN"`, "0.5, 0")).contains("visions[0].matrix[0]")
}

test "a damaged file is refused or can be checked, and never panics" (position: u16, byte: u8?) {
  var bytes = copy small.bytes
  at = Int(position) % bytes.size
  if byte is some(other) { bytes[at] = other } else { bytes.truncate(at) }
  parsed = parse(bytes) catch _ { return }
  expect parsed.queue().size <= 1
}

test "the example's queue and scores match a separate calculation" {
  expect parse(example).queue() == [4, 11, 10, 2, 6, 1, 3, 9]
  expect parse(example).scores(9) == [4.62, 4.46, 4.73, 4.58]
  expect parse(example).scores(11) == [12.58, 4.19, 1.91, 13.06]
}
