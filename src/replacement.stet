// What a repair puts in a color's place, and how a tester types that.
import ./color { Rgba }
import ./palette { Palette }

// What the uses get. Digits change a shared color, and otherwise split a new color off it. `named`
// is the position of a color that the palette already has, which the uses move to.
pub type Replacement = digits(Rgba) | named(Size)

// What a tester means by this text. A name comes first, since it may look like digits.
pub fn Replacement.parse(current: Palette, typed: Str) -> Replacement? {
  text = typed.trim()
  if current.colors.find_where(each => each.name == text) is some(color) { return :named(color) }
  :digits(try Rgba.parse("#{text.trim_prefix("#")}"))
}
