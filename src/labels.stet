// Fits the names of visions and scenes into a few columns.
import unicode

// A name that's too wide loses its middle, since it often starts with a kind of vision or a place,
// and ends with a strength or a time of day.
pub fn short_name(name: Str, columns: Size) -> Text {
  if fits(name, columns) { return name }
  start = unicode.truncate(name, columns / 2, ellipsis: "")
  start + unicode.truncate_start(name, columns - unicode.display_width(start))
}

fn fits(name: Str, columns: Size) -> Bool { unicode.display_width(name) <= columns }

// What a name that's too wide keeps, from the most readable to the least.
type Keep = ends | differing_words | differing_letters

// Shortens one of these names, which are all different, so that it can be told from the rest.
pub fn distinct_name(name: Str, among: [Text], columns: Size) -> Text {
  if fits(name, columns) { return name }
  at = among.find_where(each => each == name) else panic("it's one of the names")
  too_wide = among.filter(each => not fits(each, columns))
  for keep in Keep.all {
    labels = among.map(each => shortened(each, too_wide, keep, columns))
    if Set.of(labels).size == labels.size { return labels[at] }
  }

  place = "{at + 1}:"
  place + short_name(name, max(columns - place.size, 0))
}

fn shortened(name: Str, too_wide: [Text], keep: Keep, columns: Size) -> Text {
  if keep is :ends or fits(name, columns) { return short_name(name, columns) }
  starts = too_wide.filter(other => other != name).map(other => {
    shared = shared_start(name, other)
    if keep is :differing_words { word_start(name, shared) } else { shared }
  })

  excerpts(name, Set.of(starts).keys().sorted(), columns)
}

// How many bytes of whole characters the two begin with.
fn shared_start(name: Str, other: Str) -> Size {
  var size = 0
  for character in unicode.graphemes(name) {
    if not other.bytes[size..].starts_with(character) { break }
    size += character.size
  }

  size
}

const separators = ascii_set(" -_./:")

// Where the word at this position begins.
fn word_start(name: Str, at: Size) -> Size {
  (name.bytes[..at].find_last_where(byte => separators.has(byte)) else return 0) + 1
}

// The name from each of these positions on, with an even share of the columns for each.
fn excerpts(name: Str, starts: [Size], columns: Size) -> Text {
  var label = ""
  for at, start in starts {
    room = (columns - unicode.display_width(label)) / (starts.size - at)
    label.add(unicode.truncate(name[start..(starts.get(at + 1) else name.size)], room))
  }

  if starts.first() != 0 and fits("…{label}", columns) { "…{label}" } else { label }
}
