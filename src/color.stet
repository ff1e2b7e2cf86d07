// Colors as the palette stores them, and the two ways to measure how far apart they look.
import colors

// An opaque sRGB color.
pub data Rgb { red: u8, green: u8, blue: u8 }

pub const black = Rgb { red: 0, green: 0, blue: 0 }
pub const white = Rgb { red: 255, green: 255, blue: 255 }

// Reads #rrggbb. CSS's other forms are refused, since most would have to be rounded.
pub fn Rgb.parse(text: Str) -> Rgb? {
  if text.size != 7 or not text.starts_with("#") { return none }
  from_std(try colors.parse(text))
}

pub Rgb is Shown {
  fn text(self) -> Text { "#{@red.hex(2)}{@green.hex(2)}{@blue.hex(2)}" }
}

// A color of the palette, exactly as it's stored.
pub data Rgba { rgb: Rgb, opacity: u8 = 255 }

pub fn Rgba.is_opaque(self) -> Bool { @opacity == 255 }

// Reads #rrggbb, which is opaque, or #rrggbbaa.
pub fn Rgba.parse(text: Str) -> Rgba? {
  rgb = try Rgb.parse(try text.slice(0, 7))
  match text.size {
    7 => Rgba { rgb }
    9 => Rgba { rgb, opacity: u8(try text[7..].parse_digits(16)) }
    else => none
  }
}

pub Rgba is Shown {
  fn text(self) -> Text {
    if @is_opaque() { "{@rgb}" } else { "{@rgb}{@opacity.hex(2)}" }
  }
}

pub Rgba is FromText {
  misfit = "must be a color written as #rrggbb or #rrggbbaa"
  fn read(text: Str) -> Rgba? { Rgba.parse(text) }
}

// How it looks on top of another color. As in most games, the stored values are mixed, not light.
pub fn Rgba.laid_on(self, under: Rgb) -> Rgb {
  claim if @is_opaque() { result == @rgb }

  Rgb {
    red: mix(@opacity, @rgb.red, under.red),
    green: mix(@opacity, @rgb.green, under.green),
    blue: mix(@opacity, @rgb.blue, under.blue),
  }
}

fn mix(opacity: Int, top: Int, under: Int) -> u8 {
  require 0 <= opacity <= 255, 0 <= top <= 255, 0 <= under <= 255

  // It's less than half a step from the exact mix, so it's the nearest whole value.
  claim 2 * (255 * Int(result) - (opacity * top + (255 - opacity) * under)).abs() < 255

  u8((opacity * top + (255 - opacity) * under + 127) / 255)
}

fn from_std(color: colors.Color) -> Rgb {
  Rgb { red: color.red(), green: color.green(), blue: color.blue() }
}

// The red, green and blue values, from 0 to 1, still on sRGB's curve.
pub fn Rgb.channels(self) -> [F64; 3] {
  [F64(@red) / 255.0, F64(@green) / 255.0, F64(@blue) / 255.0]
}

pub fn Rgb.light(self) -> Light { Light.from_srgb(@channels()) }

// Amounts of light, from 0 to 1. A transformed color stays in this form, so that it isn't rounded
// before it's measured.
pub data Light { red: F64, green: F64, blue: F64 }

pub fn Light.from_srgb(channels: [F64; 3]) -> Light {
  Light {
    red: colors.srgb_to_linear(channels[0]),
    green: colors.srgb_to_linear(channels[1]),
    blue: colors.srgb_to_linear(channels[2]),
  }
}

// The nearest color that can be drawn.
pub fn Light.rounded(self) -> Rgb {
  Rgb { red: to_byte(@red), green: to_byte(@green), blue: to_byte(@blue) }
}

fn to_byte(light: F64) -> u8 {
  u8((colors.linear_to_srgb(light) * 255.0).round().to_int_clamped(0, 255))
}

fn Light.luminance(self) -> F64 { 0.2126 * @red + 0.7152 * @green + 0.0722 * @blue }

// WCAG 2's contrast ratio, from 1 to 21.
pub fn contrast(first: Light, second: Light) -> F64 {
  (one, other) = (first.luminance() + 0.05, second.luminance() + 0.05)
  if one > other { one / other } else { other / one }
}

// A point in Oklab, a space in which equal steps look about equally large.
pub data Oklab { lightness: F64, a: F64, b: F64 }

// std's conversion starts from bytes, which would round a transformed color.
pub fn Light.oklab(self) -> Oklab {
  long = (0.4122214708 * @red + 0.5363325363 * @green + 0.0514459929 * @blue).cbrt()
  medium = (0.2119034982 * @red + 0.6806995451 * @green + 0.1073969566 * @blue).cbrt()
  short = (0.0883024619 * @red + 0.2817188376 * @green + 0.6299787005 * @blue).cbrt()
  Oklab {
    lightness: 0.2104542553 * long + 0.7936177850 * medium - 0.0040720468 * short,
    a: 1.9779984951 * long - 2.4285922050 * medium + 0.4505937099 * short,
    b: 0.0259040371 * long + 0.7827717662 * medium - 0.8086757660 * short,
  }
}

// A point outside sRGB is brought to its edge.
pub fn Oklab.rounded(self) -> Rgb { from_std(colors.oklab(@lightness, @a, @b)) }

// The distance in Oklab, scaled so that black and white are about 100 apart. Unlike contrast, it
// counts a difference of hue.
pub fn distance(first: Light, second: Light) -> F64 {
  (one, other) = (first.oklab(), second.oklab())
  (lightness, a, b) = (one.lightness - other.lightness, one.a - other.a, one.b - other.b)
  100.0 * (lightness * lightness + a * a + b * b).sqrt()
}
