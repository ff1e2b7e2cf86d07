// The JSON file that a tester supplies. It names colors and visions, where a Palette has positions.
import json { Json }
import ./check { Score, Target, Vision }
import ./color { Rgb }
import ./palette { NamedColor, Pair, Palette, Sample, Symbol }

data PaletteFile { colors: List<ColorEntry>, visions: List<Vision> = [], pairs: List<PairEntry> }

PaletteFile is Json

data ColorEntry { name: Text, value: Rgb, locked: Bool = false }

type Contrast = Score where 1 <= it <= 21
type Distance = Score where 0 <= it <= 100

data PairEntry {
  screen: Text,
  name: Text,
  front: Text,
  back: Text,
  contrast: Contrast?,
  distance: Distance?,
  sample: Sample?,
  symbol: SymbolEntry?,
}

data SymbolEntry { note: Text, excuses: List<Text> }

pub data Invalid { message: Text }

// An unknown field is refused, since a misspelled "locked" would leave its color free to change.
pub fn parse(bytes: [u8]) -> Palette {
  file = json.decode_strict<PaletteFile>(bytes) catch e { fail Invalid { message: "{e}" } }
  if file.visions.any(vision => vision.name == check.typical.name) {
    fail Invalid { message: "the vision \"{check.typical.name}\" is built in, so leave it out" }
  }

  var visions: List<Vision> = [check.typical]
  visions.extend(file.visions)
  names = Names {
    colors: index_names("colors", file.colors.map(entry => entry.name)),
    visions: index_names("visions", visions.map(vision => vision.name)),
  }

  colors = file.colors.map(entry => NamedColor {
    name: entry.name,
    value: entry.value,
    is_locked: entry.locked,
  })

  Palette.new(colors, visions, file.pairs.map(entry => entry.resolve(names)))
}

// The position that each name stands for.
data Names { colors: Map<Text, Size>, visions: Map<Text, Size> }

fn index_names(kind: Str, names: [Text]) -> Map<Text, Size> {
  var index = Map<Text, Size>()
  for at, name in names {
    if index.has(name) { fail Invalid { message: "two {kind} are named \"{name}\"" } }
    index[name] = at
  }

  index
}

fn PairEntry.resolve(self, names: Names) -> Pair {
  target = match (@contrast, @distance) {
    (some(minimum), none) => Target { metric: :contrast, minimum }
    (none, some(minimum)) => Target { metric: :distance, minimum }
    else => fail @invalid("needs either a contrast or a distance")
  }

  Pair {
    screen: @screen,
    name: @name,
    front: names.colors.get(@front) else fail @invalid("uses an unknown color, \"{@front}\""),
    back: names.colors.get(@back) else fail @invalid("uses an unknown color, \"{@back}\""),
    target,
    sample: @sample else if target.metric is :distance { :markers } else { :text },
    symbol: @symbol.map(symbol => symbol.resolve(names)),
  }
}

fn PairEntry.invalid(self, problem: Str) -> Invalid {
  Invalid { message: "the pair \"{@screen}: {@name}\" {problem}" }
}

// A vision that has since been taken out of the file has nothing left to excuse.
fn SymbolEntry.resolve(self, names: Names) -> Symbol {
  Symbol { note: @note, excused: @excuses.filter_map(name => names.visions.get(name)) }
}
