// The JSON file that a tester supplies, and that a save replaces. The findings are in the same file
// as the palette, so that one is never saved without the other.
import json { Json }
import ./check { Score, Target, Vision }
import ./color { Rgba }
import ./palette { NamedColor, Pair, Palette, Sample, Symbol, Viewing }

// What a file holds. `repairs` has a sentence for each repair that has been made, in order.
pub data Document { palette: Palette, repairs: List<Text> = [] }

// The file names colors and visions, where a Palette has positions. Its findings are only for its
// readers: each save works them out again.
data PaletteFile {
  colors: List<ColorEntry>,
  visions: List<Vision> = [],
  pairs: List<PairEntry>,
  repairs: List<Text> = [],
  findings: List<Finding> = [],
}

PaletteFile is Json { is_saved = true }

data ColorEntry is Json { name: Text, value: Rgba, locked: Bool = false }

type Contrast = Score where 1 <= it <= 21
type Distance = Score where 0 <= it <= 100

data PairEntry is Json {
  screen: Text,
  name: Text,
  front: Text,
  back: Text,
  over: List<Text>?,
  contrast: Contrast?,
  distance: Distance?,
  sample: Sample?,
  symbol: SymbolEntry?,
}

// Scores by vision. A pair with scenes has `scene_scores` instead, by vision and then by scene.
type Scores = Map<Text, Score>
type SceneScores = Map<Text, Scores>

// The scores are those that were accepted under the visions in `excuses`, and `metric` says what
// they measure. Older files lack them.
data SymbolEntry {
  note: Text,
  metric: check.Metric?,
  excuses: List<Text>,
  scores: Scores?,
  scene_scores: SceneScores?,
}

// A pair that fails, with the score of each failure.
data Finding is Json {
  pair: Text,
  status: FindingStatus,
  symbol: Text?,
  metric: check.Metric,
  target: Score,
  scores: Scores?,
  scene_scores: SceneScores?,
}

type FindingStatus = needs_review | needs_symbol

pub data Invalid { message: Text }

// An unknown field is refused, since a misspelled "locked" would leave its color free to change.
pub fn parse(bytes: [u8]) -> Document {
  file = json.decode_strict<PaletteFile>(bytes) catch e { fail Invalid { message: "{e}" } }
  if file.visions.any(vision => vision.name == check.typical.name) {
    fail Invalid { message: "the vision \"{check.typical.name}\" is built in, so leave it out" }
  }

  var visions: List<Vision> = [check.typical]
  visions.extend(file.visions)
  names = Names {
    colors: index_names("colors", file.colors.map(entry => entry.name)),
    visions: index_names("visions", visions.map(vision => vision.name)),
  }

  colors = file.colors.map(entry => NamedColor {
    name: entry.name,
    value: entry.value,
    is_locked: entry.locked,
  })

  pairs = file.pairs.map(entry => {
    pair = entry.resolve(names)
    if not pair.can_blend(colors) { fail Invalid { message: pair.flaw(colors).message } }
    symbol = entry.symbol else return pair
    Pair { ..pair, symbol: symbol.resolve(names, pair, colors, visions) }
  })

  Document { palette: Palette.new(colors, visions, pairs), repairs: file.repairs }
}

// The position that each name stands for.
data Names { colors: Map<Text, Size>, visions: Map<Text, Size> }

fn index_names(kind: Str, names: [Text]) -> Map<Text, Size> {
  var index = Map<Text, Size>()
  for at, name in names {
    if index.has(name) { fail Invalid { message: "two {kind} are named \"{name}\"" } }
    index[name] = at
  }

  index
}

fn PairEntry.resolve(self, names: Names) -> Pair {
  target = match (@contrast, @distance) {
    (some(minimum), none) => Target { metric: :contrast, minimum }
    (none, some(minimum)) => Target { metric: :distance, minimum }
    else => fail @invalid("needs either a contrast or a distance")
  }

  Pair {
    screen: @screen,
    name: @name,
    front: names.colors.get(@front) else fail @invalid("uses an unknown color, \"{@front}\""),
    back: names.colors.get(@back) else fail @invalid("uses an unknown color, \"{@back}\""),
    scenes: @scenes(names),
    target,
    sample: @sample else if target.metric is :distance { :markers } else { :text },
  }
}

fn PairEntry.scenes(self, names: Names) -> List<Size> {
  var scenes = Set<Size>()
  for name in @over else return [] {
    scene = names.colors.get(name) else fail @invalid("has an unknown scene, \"{name}\"")
    if scenes.has(scene) { fail @invalid("has the scene \"{name}\" twice") }
    scenes.add(scene)
  }

  scenes.keys()
}

fn PairEntry.invalid(self, problem: Str) -> Invalid {
  Invalid { message: "the pair \"{@screen}: {@name}\" {problem}" }
}

// A vision or a scene that has since been taken out of the file, or out of the scores, isn't
// excused. Nor is any, if the scores are for another kind of target than the pair has now.
fn SymbolEntry.resolve(
  self,
  names: Names,
  pair: Pair,
  colors: [NamedColor],
  visions: [Vision],
) -> Symbol {
  var symbol = Symbol { note: @note, excused: Map() }
  if @metric is some(metric) and metric != pair.target.metric { return symbol }
  for name in @excuses {
    vision = names.visions.get(name) else continue
    for scene in 0..pair.scene_count() {
      viewing = Viewing { vision, scene }
      accepted = if pair.scene_name(colors, scene) is some(scene_name) {
        @scene_scores?.get(name)?.get(scene_name)
      } else if @scores is none and @scene_scores is none {
        some(pair.score(colors, visions, viewing))
      } else {
        @scores?.get(name)
      }

      if accepted is some(score) { symbol.excused[viewing] = score }
    }
  }

  symbol
}

// Each entry gets one line, so that a repair makes a small diff.
pub fn Document.to_json(self) -> Text {
  current = @palette
  colors = current.colors.map(each => ColorEntry {
    name: each.name,
    value: each.value,
    locked: each.is_locked,
  })

  sections = [
    section("colors", colors),
    section("visions", current.visions.filter(vision => vision.name != check.typical.name)),
    section("pairs", current.pairs.map(pair => pair_entry(current, pair))),
    section("repairs", @repairs),
    section("findings", findings(current)),
  ]
  "\{\n{sections.join(",\n")}\n}\n"
}

fn section<T: Json>(name: Str, entries: [T]) -> Text {
  if entries.is_empty() { return "  \"{name}\": []" }
  lines = entries.map(entry => "    {json.encode(entry)}")
  "  \"{name}\": [\n{lines.join(",\n")}\n  ]"
}

fn pair_entry(current: Palette, pair: Pair) -> PairEntry {
  over = pair.distinct_scenes().map(scene => current.colors[scene].name)
  PairEntry {
    screen: pair.screen,
    name: pair.name,
    front: current.colors[pair.front].name,
    back: current.colors[pair.back].name,
    over: if over.is_empty() { none } else { over },
    contrast: if pair.target.metric is :contrast { pair.target.minimum } else { none },
    distance: if pair.target.metric is :distance { pair.target.minimum } else { none },
    sample: pair.sample,
    symbol: pair.symbol.map(symbol => symbol_entry(current, pair, symbol)),
  }
}

fn symbol_entry(current: Palette, pair: Pair, symbol: Symbol) -> SymbolEntry {
  var excused = copy symbol.excused
  excused.retain((viewing, accepted) => is_strictest(pair, viewing, accepted))
  excuses = Set.of(excused.map((viewing, _) => current.visions[viewing.vision].name)).keys()
  (scores, scene_scores) = by_name(current, pair, excused)
  SymbolEntry { note: symbol.note, metric: pair.target.metric, excuses, scores, scene_scores }
}

// The file has one accepted score for scenes that have become one color, and it mustn't excuse what
// any of them doesn't.
fn is_strictest(pair: Pair, viewing: Viewing, accepted: Score) -> Bool {
  every scene, used in pair.scenes {
    used != pair.scenes[viewing.scene]
      or (pair.accepted(Viewing { ..viewing, scene }) is some(other) and other <= accepted)
  }
}

fn by_name(current: Palette, pair: Pair, scores: Map<Viewing, Score>) -> (Scores?, SceneScores?) {
  if pair.scenes.is_empty() {
    named = scores.map((viewing, score) => (current.visions[viewing.vision].name, score))
    return (Map.of_pairs(named), none)
  }

  var by_vision = SceneScores()
  for viewing, score in scores {
    edit by_scene = by_vision.get_or_insert(current.visions[viewing.vision].name, Map())
    by_scene[current.colors[pair.scenes[viewing.scene]].name] = score
  }

  (none, by_vision)
}

// The queue, and then the pairs that are waiting for a symbol.
fn findings(current: Palette) -> List<Finding> {
  excused = palette.positions(current.pairs.size).filter(pair => current.relies_on_symbol(pair))
  current.queue().map(pair => finding(current, pair, :needs_review))
    + excused.map(pair => finding(current, pair, :needs_symbol))
}

fn finding(current: Palette, at: Size, status: FindingStatus) -> Finding {
  pair = current.pairs[at]
  (scores, scene_scores) = by_name(current, pair, current.failing_scores(at))
  Finding {
    pair: pair.title(),
    status,
    symbol: pair.symbol?.note,
    metric: pair.target.metric,
    target: pair.target.minimum,
    scores,
    scene_scores,
  }
}
