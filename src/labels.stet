// Fits the names of visions and scenes into a few columns.
import unicode

// A name that's too wide loses its middle, since it often starts with a kind of vision or a place,
// and ends with a strength or a time of day.
pub fn short_name(name: Str, columns: Size) -> Text {
  if fits(name, columns) { return name }
  start = unicode.truncate(name, columns / 2, ellipsis: "")
  start + unicode.truncate_start(name, columns - unicode.display_width(start))
}

fn fits(name: Str, columns: Size) -> Bool { unicode.display_width(name) <= columns }

// Shortens one of these names, which are all different. However it's cut, it might read as another,
// so then it begins with its place among them.
pub fn distinct_name(name: Str, among: [Text], columns: Size) -> Text {
  if fits(name, columns) { return name }
  at = among.find_where(each => each == name) else panic("it's one of the names")
  place = "{at + 1}:"
  place + short_name(name, max(columns - place.size, 0))
}
