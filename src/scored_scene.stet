// Which scene a score is over, and how the screen writes that.
import unicode
import ./labels { numbered_name }
import ./palette { Palette }
import ./repair { Repair }

// One of a pair's scenes. `color` is its position in the palette's colors, and `new_color` is that
// of the color which a name would put in its place.
pub data ScoredScene { pair: Size, color: Size, new_color: Size? }

// It's none if the pair has no scenes. `repair` is the one that's previewed, if any.
pub fn ScoredScene.of(
  current: Palette,
  pair: Size,
  scene: Size,
  repair: read Repair?,
) -> ScoredScene? {
  scenes = current.pairs[pair].scenes
  if scenes.is_empty() { return none }
  ScoredScene { pair, color: scenes[scene], new_color: repair?.new_scene(current, pair, scene) }
}

// "snow", or "snow→night" if a name replaces it.
pub fn ScoredScene.in_full(self, current: Palette) -> Text {
  name = current.colors[@color].name
  with_arrow(name, current.colors[@new_color else return name].name)
}

// The same in so many columns. Each of two names has half of the room, and any that the other
// doesn't need.
pub fn ScoredScene.fitted(self, current: Palette, columns: Size) -> Text {
  new_color = @new_color else return @label(current, @color, columns)
  room = columns - unicode.display_width(arrow)
  spare = room - unicode.display_width(current.colors[new_color].name)
  from = @label(current, @color, max(room / 2, spare))
  with_arrow(from, @label(current, new_color, max(room - unicode.display_width(from), 0)))
}

// Only the scene that's there once the repair is made.
pub fn ScoredScene.fitted_after(self, current: Palette, columns: Size) -> Text {
  @label(current, @new_color else @color, columns)
}

const arrow = "→"

fn with_arrow(from: Str, to: Str) -> Text { "{from}{arrow}{to}" }

// A color that isn't among the pair's scenes yet has the place of the one that it replaces.
fn ScoredScene.label(self, current: Palette, color: Size, columns: Size) -> Text {
  scenes = current.pairs[@pair].distinct_scenes()
  place = scenes.find(color) else scenes.find(@color) else panic("it's one of the pair's scenes")
  numbered_name(current.colors[color].name, place + 1, columns)
}
