// Values that several modules' tests share.
import ./check { Target, Vision }
import ./color { Rgb }

pub fn hex(text: Str) -> Rgb { Rgb.parse(text) else panic("{text} isn't a color") }

pub const readable = Target { metric: :contrast, minimum: 4.5 }
pub const far_apart = Target { metric: :distance, minimum: 15 }

// These two are from Machado, Oliveira and Fernandes (2009).
pub const protanopia = Vision {
  name: "Protanopia",
  matrix: [
    [0.152286, 1.052583, -0.204868],
    [0.114503, 0.786281, 0.099216],
    [-0.003882, -0.048116, 1.051998],
  ],
}

pub const deuteranopia = Vision {
  name: "Deuteranopia",
  matrix: [
    [0.367322, 0.860646, -0.227968],
    [0.280085, 0.672501, 0.047413],
    [-0.011820, 0.042940, 0.968881],
  ],
}
