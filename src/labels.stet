// Fits the names of visions and scenes into a few columns.
import unicode

// A name that's too wide loses its middle, since it often starts with a kind of vision or a place,
// and ends with a strength or a time of day.
pub fn short_name(name: Str, columns: Size) -> Text {
  if fits(name, columns) { return name }
  start = unicode.truncate(name, columns / 2, ellipsis: "")
  start + unicode.truncate_start(name, columns - unicode.display_width(start))
}

fn fits(name: Str, columns: Size) -> Bool { unicode.display_width(name) <= columns }

// Shortens one name out of a list. However it's cut, it might read as another, so then it begins
// with its number in that list.
pub fn numbered_name(name: Str, number: Size, columns: Size) -> Text {
  if fits(name, columns) { return name }
  prefix = "{number}:"
  prefix + short_name(name, max(columns - prefix.size, 0))
}
