import ./fixtures { hex, rgba }

test "a color reads back as it was written" (color: Rgb) { expect Rgb.parse("{color}") == color }

test "only #rrggbb is a color" {
  expect Rgb.parse("#FF8000") == Rgb { red: 255, green: 128, blue: 0 }
  expect Rgb.parse(each("", "#", "ff8000", "#f80", "#ff800080", "#gg0000", "#+12345", "crimson"))
    is none
}

test "a stored color reads back as it was written" (color: Rgba) {
  expect Rgba.parse("{color}") == color
}

test "an older file's color reads as it did, and is written as it was" (rgb: Rgb) {
  expect Rgba.parse("{rgb}") == Rgba { rgb, opacity: 255 } and "{Rgba { rgb }}" == "{rgb}"
}

test "a stored color may have an opacity, and is written without it if it's opaque" {
  expect rgba("#FF80000A") == Rgba { rgb: hex("#ff8000"), opacity: 10 }
  expect "{rgba("#FF80000A")}" == "#ff80000a" and "{rgba("#ff800000")}" == "#ff800000"
  expect "{rgba(each("#ff8000", "#ff8000FF"))}" == "#ff8000"
  expect Rgba.parse(
    each("", "#f808", "#ff80008", "#ff8000800", "#ff8000+8", "#ff8000 8", "#ff8000é")
  ) is none
  expect Rgba.parse(each("#ff800é8", "#gg000080", "ff800080")) is none
}

test "each channel of a laying is the nearest to the exact mix" (top: Rgba, under: Rgb) {
  share = F64(top.opacity) / 255.0
  for at, channel in top.laid_on(under).channels() {
    exact = share * top.rgb.channels()[at] + (1.0 - share) * under.channels()[at]
    expect 255.0 * (channel - exact).abs() < 0.5
  }
}

test "a color survives the trip through light and through Oklab" (color: Rgb) {
  expect color.light().rounded() == color
  expect color.light().oklab().rounded() == color
}

test "contrast matches WCAG's well-known ratios on white" {
  (text, ratio) =
    each(("#000000", 21.0), ("#767676", 4.542), ("#ff0000", 3.998), ("#0000ff", 8.592))
  expect (contrast(hex(text).light(), white.light()) - ratio).abs() < 0.001
}

test "red is where CSS Color 4 puts it in Oklab" {
  red = hex("#ff0000").light().oklab()
  expect (red.lightness - 0.62796).abs() < 0.0001
  expect (red.a - 0.22486).abs() < 0.0001 and (red.b - 0.12585).abs() < 0.0001
}

test "neither measure cares which color is in front" (one: Rgb, other: Rgb) {
  expect contrast(one.light(), other.light()) == contrast(other.light(), one.light())
  expect distance(one.light(), other.light()) == distance(other.light(), one.light())
}
