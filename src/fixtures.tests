// Values that several modules' tests share.
import ./check { Target, Vision }
import ./color { Rgb }
import ./palette { NamedColor, Pair, Palette }
import ./repair { Repair, Scope, Side, Site }

pub const example: [u8] = embed "../examples/skirmish.json"

pub fn hex(text: Str) -> Rgb { Rgb.parse(text) else panic("{text} isn't a color") }

pub const readable = Target { metric: :contrast, minimum: 4.5 }
pub const far_apart = Target { metric: :distance, minimum: 15 }

// These two are from Machado, Oliveira and Fernandes (2009).
pub const protanopia = Vision {
  name: "Protanopia",
  matrix: [
    [0.152286, 1.052583, -0.204868],
    [0.114503, 0.786281, 0.099216],
    [-0.003882, -0.048116, 1.051998],
  ],
}

pub const deuteranopia = Vision {
  name: "Deuteranopia",
  matrix: [
    [0.367322, 0.860646, -0.227968],
    [0.280085, 0.672501, 0.047413],
    [-0.011820, 0.042940, 0.968881],
  ],
}

pub const visions: List<Vision> = [check.typical, protanopia, deuteranopia]

// The positions of the colors in `game`.
pub const panel = 0
pub const paper = 1
pub const gray = 2
pub const red = 3
pub const green = 4

// The positions of its pairs.
pub const hint = 0    // fails under every vision
pub const price = 1   // passes, but no longer if gray gets light enough for the hint
pub const health = 2  // fails only under protanopia
pub const teams = 3   // fails only under deuteranopia, and is the worst
pub const ammo = 4    // is the hint's twin

pub fn game() -> Palette {
  colors: List<NamedColor> = [
    NamedColor { name: "panel", value: hex("#101010"), is_locked: true },
    NamedColor { name: "paper", value: hex("#f0f0f0") },
    NamedColor { name: "gray", value: hex("#666666") },
    NamedColor { name: "red", value: hex("#ff2020") },
    NamedColor { name: "green", value: hex("#40b030") },
  ]
  Palette.new(colors, visions, [
    Pair { screen: "HUD", name: "Hint", front: gray, back: panel, target: readable },
    Pair { screen: "Shop", name: "Price", front: gray, back: paper, target: readable },
    Pair { screen: "HUD", name: "Health", front: red, back: panel, target: readable },
    Pair {
      screen: "Map",
      name: "Teams",
      front: red,
      back: green,
      target: far_apart,
      sample: :markers,
    },
    Pair { screen: "HUD", name: "Ammo", front: gray, back: panel, target: readable },
  ])
}

pub fn repaired(before: Palette, pair: Size, side: Side, scope: Scope, value: Str) -> Palette {
  Repair.new(before, Site { pair, side, scope }, hex(value)).applied_to(before)
}

pub type OneOfFour = Int where 0 <= it < 4

pub data PairSketch {
  is_on_map: Bool,
  front: OneOfFour,
  back: OneOfFour,
  is_text: Bool,
  has_symbol: Bool,
}

// A generated palette. It has few colors and screens, so that its pairs often share them.
pub data Sketch { colors: [(Rgb, Bool); 4], pairs: [PairSketch; 4] }

pub fn Sketch.palette(self) -> Palette {
  colors = List.filled_by(4, at => NamedColor {
    name: "color {at}",
    value: @colors[at].0,
    is_locked: @colors[at].1,
  })

  pairs = List.filled_by(4, at => Pair {
    screen: if @pairs[at].is_on_map { "Map" } else { "HUD" },
    name: "pair {at}",
    front: @pairs[at].front,
    back: @pairs[at].back,
    target: if @pairs[at].is_text { readable } else { far_apart },
    symbol: if @pairs[at].has_symbol {
      palette.Symbol { note: "icon", excused: [0, 1, 2] }
    } else {
      none
    },
  })

  Palette.new(colors, visions, pairs)
}
