// One check: whether two stored colors meet a target, as one kind of vision sees them. Nothing here
// can reach the terminal, so what that can display has no say in a score.
import json { Json }
import ./color { Light, Rgb, Rgba }

// Real matrices have weights near 1. The bound keeps infinities and NaN out of every score.
pub type Weight = F64 where -1000.0 <= it <= 1000.0, "must be from -1000 to 1000"

// Each row gives one of red, green and blue, as a mix of the three.
pub type Matrix = [[Weight; 3]; 3]

// What a matrix multiplies: amounts of light, or the stored values.
pub type Space = linear | srgb

pub data Vision { name: Text, matrix: Matrix, space: Space = :linear }

pub Vision is Json

pub const typical = Vision {
  name: "Typical",
  matrix: [[1.0, 0.0, 0.0], [0.0, 1.0, 0.0], [0.0, 0.0, 1.0]],
}

pub fn Vision.sees(self, stored: Rgb) -> Light {
  match @space {
    :srgb => Light.from_srgb(transform(@matrix, stored.channels()))
    :linear => {
      light = stored.light()
      [red, green, blue] = transform(@matrix, [light.red, light.green, light.blue])
      Light { red, green, blue }
    }
  }
}

fn transform(matrix: Matrix, channels: [F64; 3]) -> [F64; 3] {
  [mix(matrix[0], channels), mix(matrix[1], channels), mix(matrix[2], channels)]
}

// A screen can't show less than none of a channel, or more than all of it.
fn mix(row: [Weight; 3], channels: [F64; 3]) -> F64 {
  (row[0] * channels[0] + row[1] * channels[1] + row[2] * channels[2]).clamp(0.0, 1.0)
}

pub type Score = Decimal(2) where 0 <= it <= 200

// `lowest` is the score of a color against itself.
pub table Metric | lowest: Score {
  contrast       | 1
  distance       | 0
}

// A pair's two colors, and a scene that's behind them.
pub data Layers { front: Rgba, back: Rgba, scene: Rgb }

// How the front and the back look. For a contrast, the front lies on the back. For a distance they
// stand side by side.
pub fn Metric.blend(self, layers: Layers) -> (Rgb, Rgb) {
  back = layers.back.laid_on(layers.scene)
  match self {
    :contrast => (layers.front.laid_on(back), back)
    :distance => (layers.front.laid_on(layers.scene), back)
  }
}

// Whether a translucent color would lie directly on the scene.
pub fn Metric.needs_scene(self, front: Rgba, back: Rgba) -> Bool {
  claim if not result {
    every scene: Rgb {
      @blend(Layers { front, back, scene }) == @blend(Layers { front, back, scene: color.black })
    }
  }

  not back.is_opaque() or (self is :distance and not front.is_opaque())
}

// Floats can put an exact 7 just below 7, which would round down to 6.99. This is several times
// their error, and a fifth of the least by which two stored colors miss a WCAG target.
const float_allowance = 1.0 + 16.0 * F64.epsilon()

fn Metric.hundredths(self, vision: Vision, front: Rgb, back: Rgb) -> F64 uses nothing {
  100.0 * float_allowance * match self {
    :contrast => color.contrast(vision.sees(front), vision.sees(back))
    :distance => color.distance(vision.sees(front), vision.sees(back))
  }
}

// The score is rounded down, so that 4.499 doesn't look as if it met a target of 4.5. No measure
// needs the clamp, as a test checks, but proofs can't follow the floats that far.
pub fn Metric.score(self, vision: Vision, front: Rgb, back: Rgb) -> Score {
  Score.units(@hundredths(vision, front, back).to_int_clamped(0, 20_000))
}

// A vision sees the finished blends.
pub fn Metric.score_blend(self, vision: Vision, layers: Layers) -> Score {
  (front, back) = @blend(layers)
  @score(vision, front, back)
}

pub data Target { metric: Metric, minimum: Score }

pub fn Target.is_met(self, vision: Vision, front: Rgb, back: Rgb) -> Bool {
  @metric.score(vision, front, back) >= @minimum
}

// Two different shares are at least 1 / 20,000² apart, so billionths never make a tie of them.
const whole_way = 1_000_000_000

// How far a score gets from two equal colors toward this target, out of `whole_way`. It lets pairs
// with different targets be ranked together.
pub fn Target.progress(self, score: Score) -> Int {
  claim if score < @minimum { result == @share(score).rounded() }

  if score >= @minimum { return whole_way }
  if score <= @metric.lowest { return 0 }
  whole_way * (score.units - @metric.lowest.units) / (@minimum.units - @metric.lowest.units)
}

// The exact fraction that `progress` stands for, if the score misses the target.
pub data Share { part: Int, whole: Int } where 0 <= part <= 20_000, 1 <= whole <= 20_000

pub spec fn Target.share(self, score: Score) -> Share {
  Share {
    part: max(score.units - @metric.lowest.units, 0),
    whole: max(@minimum.units - @metric.lowest.units, 1),
  }
}

pub spec fn Share.is_below(self, other: Share) -> Bool { @part * other.whole < other.part * @whole }

pub spec fn Share.rounded(self) -> Int { whole_way * @part / @whole }

pub proof fn rounding_keeps_order(one: Share, other: Share) {
  claim (one.rounded() < other.rounded()) == one.is_below(other)

  // Over their common denominator, two different shares are more than one rounding step apart.
  both = one.whole * other.whole
  prove one.rounded() * both <= whole_way * one.part * other.whole < (one.rounded() + 1) * both
  prove other.rounded() * both <= whole_way * other.part * one.whole < (other.rounded() + 1) * both
}
