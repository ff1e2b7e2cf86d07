// Values that several modules' tests share.
import ./check { Layers, Matrix, Metric, Score, Space, Target, Vision }
import ./color { Rgb, Rgba }
import ./palette { NamedColor, Pair, Palette, Sample, Symbol, Viewing }
import ./refusal
import ./repair { Repair }
import ./site { Scope, Side, Site }

pub const skirmish: [u8] = embed "../examples/skirmish.json"
pub const overlay: [u8] = embed "../examples/overlay.json"

pub fn hex(text: Str) -> Rgb { Rgb.parse(text) else panic("{text} isn't a color") }

pub fn rgba(text: Str) -> Rgba { Rgba.parse(text) else panic("{text} isn't a color") }

pub const readable = Target { metric: :contrast, minimum: 4.5 }
pub const far_apart = Target { metric: :distance, minimum: 15 }

// These two are from Machado, Oliveira and Fernandes (2009).
pub const protanopia = Vision {
  name: "Protanopia",
  matrix: [
    [0.152286, 1.052583, -0.204868],
    [0.114503, 0.786281, 0.099216],
    [-0.003882, -0.048116, 1.051998],
  ],
}

pub const deuteranopia = Vision {
  name: "Deuteranopia",
  matrix: [
    [0.367322, 0.860646, -0.227968],
    [0.280085, 0.672501, 0.047413],
    [-0.011820, 0.042940, 0.968881],
  ],
}

pub const visions: List<Vision> = [check.typical, protanopia, deuteranopia]

// The viewings under these visions, of a pair that has no scenes.
pub fn under(positions: [Size]) -> List<Viewing> { positions.map(vision => Viewing { vision }) }

// The positions of the colors in `game`.
pub const panel = 0
pub const paper = 1
pub const gray = 2
pub const red = 3
pub const green = 4

// The positions of its pairs.
pub const hint = 0    // fails under every vision
pub const price = 1   // passes, but no longer if gray gets light enough for the hint
pub const health = 2  // fails only under protanopia
pub const teams = 3   // fails only under deuteranopia, and is the worst
pub const ammo = 4    // is the hint's twin

pub fn game() -> Palette {
  colors: List<NamedColor> = [
    NamedColor { name: "panel", value: rgba("#101010"), is_locked: true },
    NamedColor { name: "paper", value: rgba("#f0f0f0") },
    NamedColor { name: "gray", value: rgba("#666666") },
    NamedColor { name: "red", value: rgba("#ff2020") },
    NamedColor { name: "green", value: rgba("#40b030") },
  ]
  Palette.new(colors, visions, [
    Pair { screen: "HUD", name: "Hint", front: gray, back: panel, target: readable },
    Pair { screen: "Shop", name: "Price", front: gray, back: paper, target: readable },
    Pair { screen: "HUD", name: "Health", front: red, back: panel, target: readable },
    Pair {
      screen: "Map",
      name: "Teams",
      front: red,
      back: green,
      target: far_apart,
      sample: :markers,
    },
    Pair { screen: "HUD", name: "Ammo", front: gray, back: panel, target: readable },
  ])
}

// A panel that reads well at night, and not on snow.
pub const hud = `
  {
    "colors": [
      {"name": "text", "value": "#ffffff"},
      {"name": "panel", "value": "#00000066"},
      {"name": "night", "value": "#101820"},
      {"name": "snow", "value": "#f0f0f0"}
    ],
    "pairs": [
      {"screen": "HUD", "name": "Score", "front": "text", "back": "panel", "contrast": 4.5, "over": ["night", "snow"]}
    ]
  }
  `

pub fn repaired(before: Palette, pair: Size, side: Side, scope: Scope, value: Str) -> Palette {
  Repair.new(before, Site { pair, side, scope }, :digits(rgba(value))).applied_to(before)
}

// The palette once the uses in this scope have gone to that color.
pub fn moved(before: Palette, pair: Size, side: Side, scope: Scope, color: Size) -> Palette {
  Repair.new(before, Site { pair, side, scope }, :named(color)).applied_to(before)
}

// The value of a repair that was suggested, or typed as digits.
pub fn digits_of(repair: Repair) -> Rgba {
  :digits(value) = repair.replacement else panic("it names a color")
  value
}

pub fn all_sites(current: Palette) -> List<Site> {
  palette.positions(current.pairs.size).flat_map(pair => {
    Side.all.flat_map(side => Scope.all.map(scope => Site { pair, side, scope }))
  })
}

// Every site where digits are allowed.
pub fn open_sites(current: Palette) -> List<Site> {
  all_sites(current).filter(site => refusal.of_any_digits(current, site) is none)
}

// A generated choice from a list whose size is generated too.
pub data Pick { number: u8 }

pub fn Pick.among(self, count: Size) -> Size { Int(@number) % count }

// Generated bytes lean toward zero, so half of the colors are scattered, or most would be dark.
pub type Paint = exactly(Rgb) | scattered(u32) | translucent(u32, opacity: u8)

pub fn Paint.value(self) -> Rgba {
  match self {
    :exactly(rgb) => Rgba { rgb }
    :scattered(seed) => Rgba { rgb: scatter(seed) }
    :translucent(seed, opacity) => Rgba { rgb: scatter(seed), opacity: opacity *% 101 }
  }
}

fn scatter(seed: u32) -> Rgb {
  bytes = (seed *% 0x9e3779b1).be_bytes()
  Rgb { red: bytes[0], green: bytes[1], blue: bytes[2] }
}

// A wild matrix clips nearly every color, so a mild one has weights from -1 to 2, in tenths.
pub type MatrixSketch = red_blind | green_blind | mild([[Tenths; 3]; 3]) | wild(Matrix)
pub type Tenths = Int where -10 <= it <= 20

fn weights_of(row: [Tenths; 3]) -> [check.Weight; 3] {
  [F64(row[0]) / 10.0, F64(row[1]) / 10.0, F64(row[2]) / 10.0]
}

fn MatrixSketch.matrix(self) -> Matrix {
  match self {
    :red_blind => protanopia.matrix
    :green_blind => deuteranopia.matrix
    :mild(rows) => [weights_of(rows[0]), weights_of(rows[1]), weights_of(rows[2])]
    :wild(matrix) => matrix
  }
}

// A target that's just met, or just missed, is so under typical vision, over the first scene.
pub type Strictness = usual | just_met | just_missed | anywhere(u16)

fn Strictness.target(self, metric: Metric, layers: Layers) -> Target {
  (usual, highest) = if metric is :contrast { (readable, 2100) } else { (far_apart, 10_000) }
  score = metric.score_blend(check.typical, layers)
  hundredths = match self {
    :usual => return usual
    :just_met => score.units
    :just_missed => score.units + 1
    :anywhere(above) => metric.lowest.units + above
  }

  Target { metric, minimum: Score.units(min(hundredths, highest)) }
}

pub type Screen = hud | map | shop

// `excuses` gives the pair a symbol, and says which visions and scenes that excuses. Each was
// accepted at a score that's so many hundredths below the present one.
pub data PairSketch {
  screen: Screen,
  front: Pick,
  back: Pick,
  scenes: [Pick?; 3]?,
  metric: Metric,
  strictness: Strictness,
  sample: Sample,
  excuses: [[u8?; 3]; 5]?,
}

fn PairSketch.pair(self, name: Str, colors: [NamedColor], all_visions: [Vision]) -> Pair {
  (front, back) = (@front.among(colors.size), @back.among(colors.size))
  opaque = palette.positions(colors.size).filter(at => colors[at].value.is_opaque())
  var scenes = Set.of(
    (@scenes else [none; 3]).filter_map(pick => opaque[(try pick).among(opaque.size)])
  ).keys()
  if scenes.is_empty() and @metric.needs_scene(colors[front].value, colors[back].value) {
    scenes.push(opaque[0])
  }

  place = Pair {
    screen: @screen.name,
    name,
    front,
    back,
    scenes,
    target: readable,
    sample: @sample,
  }

  plain = Pair { ..place, target: @strictness.target(@metric, place.layers(colors, 0)) }
  excuses = @excuses else return plain
  var excused = Map<Viewing, Score>()
  for vision in 0..all_visions.size {
    for scene in 0..plain.scene_count() {
      margin = excuses[vision][scene] else continue
      viewing = Viewing { vision, scene }
      excused[viewing] =
        Score.units(max(plain.score(colors, all_visions, viewing).units - margin, 0))
    }
  }

  Pair { ..plain, symbol: Symbol { note: "icon", excused } }
}

pub type ColorSketches = List<(Paint, Bool)> where 1 <= it.size <= 6
pub type VisionSketches = List<(MatrixSketch, Space)> where it.size <= 4
pub type PairSketches = List<PairSketch> where 1 <= it.size <= 10

// A generated palette. It has few colors and screens, so that its pairs often share them.
pub data Sketch { colors: ColorSketches, visions: VisionSketches, pairs: PairSketches }

pub fn Sketch.palette(self) -> Palette {
  var colors = List.filled_by(@colors.size, at => {
    (paint, is_locked) = @colors[at]
    NamedColor { name: "color {at}", value: paint.value(), is_locked }
  })

  // A scene has to be opaque.
  if colors.all(each => not each.value.is_opaque()) { colors[0].value.opacity = 255 }

  supplied = List.filled_by(@visions.size, at => {
    (weights, space) = @visions[at]
    Vision { name: "vision {at}", matrix: weights.matrix(), space }
  })

  all_visions = [check.typical] + supplied
  pairs = List.filled_by(@pairs.size, at => @pairs[at].pair("pair {at}", colors, all_visions))
  Palette.new(colors, all_visions, pairs)
}
