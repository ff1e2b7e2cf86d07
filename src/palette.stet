// A game's colors, the places where they meet, and the queue of those that need a decision.
import ./check { Layers, Score, Target, Vision }
import ./color { Rgb, Rgba }

pub data NamedColor { name: Text, value: Rgba, is_locked: Bool = false }

// How a pair's swatches are drawn.
pub type Sample = text | markers

// One of the ways that a pair is checked. `vision` is a position in the palette's visions, and
// `scene` in the pair's scenes. A pair that has none is checked once for each vision, as scene 0.
pub data Viewing { vision: Size, scene: Size = 0 }

// A tester's request that a pair be told apart by more than color. `excused` has the viewings whose
// failures the tester saw, each with the score that they accepted.
pub data Symbol { note: Text, excused: Map<Viewing, Score> }

// A place where two colors meet. `front`, `back` and the scenes that may be behind them are
// positions in the palette's colors. A scene keeps its place through every repair, so two may come
// to be one color. They're then named and saved as one.
pub data Pair {
  screen: Text,
  name: Text,
  front: Size,
  back: Size,
  scenes: List<Size> = [],
  target: Target,
  sample: Sample = :text,
  symbol: Symbol? = none,
}

pub fn Pair.title(self) -> Text { "{@screen}: {@name}" }

// Whether every color that it uses is one of these.
pub fn Pair.fits(self, colors: [NamedColor]) -> Bool {
  @front < colors.size and @back < colors.size and @scenes.all(scene => scene < colors.size)
}

// Whether they agree in all that no decision changes.
pub spec fn Pair.is_same_place(self, other: Pair) -> Bool {
  @screen == other.screen
    and @name == other.name
    and @scenes.size == other.scenes.size
    and @target == other.target
    and @sample == other.sample
}

pub fn Pair.scene_count(self) -> Size { max(@scenes.size, 1) }

pub fn Pair.scene_name(self, colors: [NamedColor], scene: Size) -> Text? {
  if @scenes.is_empty() { none } else { colors[@scenes[scene]].name }
}

// Each of its scenes once, in order, as the file's `over` has them.
pub fn Pair.distinct_scenes(self) -> List<Size> { Set.of(@scenes).keys() }

pub fn Pair.has_viewing(self, visions: [Vision], viewing: Viewing) -> Bool {
  viewing.vision < visions.size and viewing.scene < @scene_count()
}

// The lowest score that its symbol excuses in this viewing.
pub fn Pair.accepted(self, viewing: Viewing) -> Score? { (try @symbol).excused.get(viewing) }

pub fn Pair.is_excused(self, viewing: Viewing) -> Bool { @accepted(viewing) is not none }

pub fn Pair.has_excuse(self) -> Bool { @symbol is some(symbol) and not symbol.excused.is_empty() }

// Whether its scenes are opaque, and it has some if it needs them.
pub fn Pair.can_blend(self, colors: [NamedColor]) -> Bool {
  require @fits(colors)

  if @scenes.is_empty() {
    not @target.metric.needs_scene(colors[@front].value, colors[@back].value)
  } else {
    @scenes.all(scene => colors[scene].value.is_opaque())
  }
}

// Why a pair's colors can't be blended.
pub data Flaw { message: Text }

pub fn Pair.flaw(self, colors: [NamedColor]) -> Flaw {
  problem: Text = match @scenes.first_where(scene => not colors[scene].value.is_opaque()) {
    some(scene) => "can't have a translucent scene, \"{colors[scene].name}\""
    none => "needs scenes in \"over\" for a translucent color to lie on"
  }

  Flaw { message: "the pair \"{@title()}\" {problem}" }
}

// A pair that has no scenes hides whatever is behind it, so black will do for one.
pub fn Pair.layers(self, colors: [NamedColor], scene: Size) -> Layers {
  require @fits(colors), scene < @scene_count()

  Layers {
    front: colors[@front].value,
    back: colors[@back].value,
    scene: if @scenes.is_empty() { color.black } else { colors[@scenes[scene]].value.rgb },
  }
}

pub fn Pair.passes(self, colors: [NamedColor], visions: [Vision], viewing: Viewing) -> Bool {
  require @fits(colors), @has_viewing(visions, viewing)

  @score(colors, visions, viewing) >= @target.minimum
}

pub fn Pair.score(self, colors: [NamedColor], visions: [Vision], viewing: Viewing) -> Score {
  require @fits(colors), @has_viewing(visions, viewing)

  @target.metric.score_blend(visions[viewing.vision], @layers(colors, viewing.scene))
}

// An excuse ends as soon as its check passes or scores lower than was accepted, so that it can't
// hide a later failure or a worse one.
fn Pair.without_spent_excuses(self, colors: [NamedColor], visions: [Vision]) -> Pair {
  require @fits(colors)

  symbol = @symbol else return self
  var excused = copy symbol.excused
  excused.retain((viewing, accepted) => {
    @has_viewing(visions, viewing)
      and accepted <= @score(colors, visions, viewing) < @target.minimum
  })

  Pair { ..self, symbol: Symbol { note: symbol.note, excused } }
}

// Colors, visions and pairs are never removed or reordered, so a position names one for good.
pub type Palette {
  pub readonly colors: List<NamedColor>,
  pub readonly visions: List<Vision>,
  pub readonly pairs: List<Pair>,
} where visions.size > 0, pairs.all(pair => pair.fits(colors) and pair.can_blend(colors))
  // Only a check that exists, and fails now, but no worse than was accepted, can be excused.
  claim every pair in @pairs {
    every viewing: Viewing {
      if pair.accepted(viewing) is some(accepted) {
        pair.has_viewing(@visions, viewing)
          and not pair.passes(@colors, @visions, viewing)
          and pair.score(@colors, @visions, viewing) >= accepted
      }
    }
  }

pub fn Palette.new(
  take colors: List<NamedColor>,
  take visions: List<Vision>,
  pairs: [Pair],
) -> Palette {
  require visions.size > 0, pairs.all(pair => pair.fits(colors) and pair.can_blend(colors))
  claim result.colors == colors and identical(result.visions, visions)

  // It changes nothing about a pair but its excuses, and keeps just those that still stand.
  claim result.pairs.size == pairs.size
  claim every at, pair in pairs {
    kept = result.pairs[at]
    kept == Pair { ..pair, symbol: kept.symbol } and kept.symbol?.note == pair.symbol?.note
  }

  claim every at, pair in pairs {
    every viewing: Viewing {
      still_stands = pair.accepted(viewing) is some(accepted)
        and pair.has_viewing(visions, viewing)
        and pair.score(colors, visions, viewing) >= accepted
        and not pair.passes(colors, visions, viewing)
      result.pairs[at].accepted(viewing) == if still_stands { pair.accepted(viewing) } else { none }
    }
  }

  current = pairs.map(pair => pair.without_spent_excuses(colors, visions))
  Palette { colors, visions, pairs: current }
}

pub fn Palette.has_color(self, name: Str) -> Bool { @colors.any(each => each.name == name) }

pub fn Palette.has_viewing(self, pair: Size, viewing: Viewing) -> Bool {
  pair < @pairs.size and @pairs[pair].has_viewing(@visions, viewing)
}

// Each vision over each of the pair's scenes. A tie goes to the first, so they're in order of
// vision and then of scene.
pub fn Palette.viewings(self, pair: Size) -> List<Viewing> {
  require pair < @pairs.size
  claim every viewing: Viewing { result.has(viewing) == @has_viewing(pair, viewing) }

  every_viewing(@visions.size, @pairs[pair].scene_count())
}

fn every_viewing(visions: Size, scenes: Size) -> List<Viewing> {
  require scenes > 0
  claim every viewing: Viewing {
    result.has(viewing) == (viewing.vision < visions and viewing.scene < scenes)
  }

  all = List.filled_by(visions * scenes, at => Viewing { vision: at / scenes, scene: at % scenes })
  prove every viewing: Viewing {
    if viewing.vision < visions and viewing.scene < scenes {
      all.get(viewing.vision * scenes + viewing.scene) == viewing
    }
  }

  all
}

pub fn Palette.passes(self, pair: Size, viewing: Viewing) -> Bool {
  require @has_viewing(pair, viewing)

  @pairs[pair].passes(@colors, @visions, viewing)
}

// The values of the pair's colors, over each of its scenes.
pub fn Palette.values(self, pair: Size) -> List<Layers> {
  require pair < @pairs.size

  List.filled_by(@pairs[pair].scene_count(), scene => @pairs[pair].layers(@colors, scene))
}

pub fn Palette.score(self, pair: Size, viewing: Viewing) -> Score {
  require @has_viewing(pair, viewing)

  @pairs[pair].score(@colors, @visions, viewing)
}

// The pair's score in each of its viewings, in order.
pub fn Palette.scores(self, pair: Size) -> List<Score> {
  require pair < @pairs.size
  claim result.size == @viewings(pair).size
  claim every at, viewing in @viewings(pair) {
    result[at] == @score(pair, viewing)
      and @passes(pair, viewing) == (result[at] >= @pairs[pair].target.minimum)
  }

  @viewings(pair).map(viewing => @score(pair, viewing))
}

// The scene that the pair has its lowest score over.
pub fn Palette.worst_scene(self, pair: Size) -> Size {
  @viewings(pair).min_by(each => @score(pair, each))?.scene else panic("a palette has a vision")
}

pub fn Palette.worst_score(self, pair: Size) -> Score {
  require pair < @pairs.size
  claim @scores(pair).has(result) and every score in @scores(pair) { result <= score }

  @scores(pair).min() else panic("a palette has a vision")
}

pub fn Palette.failures(self, pair: Size) -> List<Viewing> {
  require pair < @pairs.size
  claim every viewing: Viewing {
    result.has(viewing) == (@has_viewing(pair, viewing) and not @passes(pair, viewing))
  }

  @viewings(pair).filter(viewing => not @passes(pair, viewing))
}

// The score of each of the pair's failures.
pub fn Palette.failing_scores(self, pair: Size) -> Map<Viewing, Score> {
  require pair < @pairs.size

  Map.of(@failures(pair), viewing => (viewing, @score(pair, viewing)))
}

pub fn Palette.needs_review(self, pair: Size) -> Bool {
  require pair < @pairs.size
  claim result == any viewing: Viewing {
    @has_viewing(pair, viewing)
      and not @passes(pair, viewing)
      and @pairs[pair].accepted(viewing) is none
  }

  any vision in 0..@visions.size {
    any scene in 0..@pairs[pair].scene_count() {
      @is_unexcused_failure(pair, Viewing { vision, scene })
    }
  }
}

fn Palette.is_unexcused_failure(self, pair: Size, viewing: Viewing) -> Bool {
  require @has_viewing(pair, viewing)

  not @passes(pair, viewing) and not @pairs[pair].is_excused(viewing)
}

// Whether the pair fails, but only in ways that its symbol excuses.
pub fn Palette.relies_on_symbol(self, pair: Size) -> Bool {
  require pair < @pairs.size

  @pairs[pair].has_excuse() and not @needs_review(pair)
}

// How near the pair comes to its target, where it's worst.
fn Palette.progress(self, pair: Size) -> Int { @pairs[pair].target.progress(@worst_score(pair)) }

spec fn Palette.share(self, pair: Size, worst: Score) -> check.Share {
  require pair < @pairs.size

  @pairs[pair].target.share(worst)
}

// The positions of the pairs that need review, the worst first. Ties keep the file's order.
pub fn Palette.queue(self) -> List<Size> {
  claim every pair in result { pair < @pairs.size }
  claim every pair in 0..@pairs.size { result.has(pair) == @needs_review(pair) }

  // No failure goes unseen: it's queued, or a symbol was requested for it at no higher a score.
  claim every at, pair in @pairs {
    every vision in 0..@visions.size {
      every scene in 0..max(pair.scenes.size, 1) {
        viewing = Viewing { vision, scene }
        @passes(at, viewing)
          or result.has(at)
          or (pair.accepted(viewing) is some(accepted) and @score(at, viewing) >= accepted)
      }
    }
  }

  // Each pair is worse than all that follow it, or else is as bad and comes first in the file.
  claim every later in 0..result.size {
    every earlier in 0..later {
      one = @share(result[earlier], @worst_score(result[earlier]))
      other = @share(result[later], @worst_score(result[later]))
      one.is_below(other) or (result[earlier] < result[later] and not other.is_below(one))
    }
  }

  waiting = positions(@pairs.size).filter(pair => @needs_review(pair))
  progress = positions(@pairs.size).map(pair => @progress(pair))
  prove every one in waiting {
    every other in waiting {
      (progress[one] < progress[other])
        == @share(one, @worst_score(one)).is_below(@share(other, @worst_score(other)))
    }
  } by {
    check.rounding_keeps_order(@share(one, @worst_score(one)), @share(other, @worst_score(other)))
  }

  waiting.sorted_by(pair => progress[pair])
}

// Records the request, which excuses the pair's present failures at their present scores.
pub fn Palette.with_symbol(self, pair: Size, note: Str) -> Palette {
  require pair < @pairs.size
  claim result.colors == @colors and identical(result.visions, @visions)

  // It changes nothing about any pair, apart from this one's symbol.
  claim result.pairs.size == @pairs.size
  claim every at, other in @pairs {
    result.pairs[at]
      == if at == pair { Pair { ..other, symbol: result.pairs[at].symbol } } else { other }
  }

  claim result.pairs[pair].symbol is some(symbol) and symbol.note == note
  claim every viewing in @viewings(pair) {
    result.pairs[pair].accepted(viewing)
      == if @passes(pair, viewing) { none } else { @score(pair, viewing) }
  }

  // It takes this pair off the queue, and neither hides another nor adds one.
  claim every at in 0..@pairs.size {
    result.needs_review(at) == (at != pair and @needs_review(at))
  }

  var pairs = copy @pairs
  pairs[pair].symbol = Symbol { note, excused: @failing_scores(pair) }
  Palette.new(@colors, @visions, pairs)
}

// Whatever becomes of the colors after a request, the symbol hides no lower score than it was for.
pub proof fn symbol_hides_nothing_worse(
  seen: Palette,
  pair: Size,
  note: Str,
  colors: [NamedColor],
) {
  require pair < seen.pairs.size, colors.size == seen.colors.size
  require seen.pairs.all(each => each.can_blend(colors))
  claim if Palette.new(colors, seen.visions, seen.with_symbol(pair, note).pairs) returns later {
    every viewing in seen.viewings(pair) {
      later.needs_review(pair)
        or later.score(pair, viewing) >= seen.score(pair, viewing)
        or later.passes(pair, viewing)
    }
  }
}

// No vision or scene goes unchecked, and each score is for the colors in the palette. A pair
// without scenes would score the same over any.
pub proof fn scores_every_scene(current: Palette, at: Size, vision: Size, anything: Rgb) {
  require at < current.pairs.size, vision < current.visions.size

  spec pair = current.pairs[at]
  spec (front, back) = (current.colors[pair.front].value, current.colors[pair.back].value)
  claim every scene, used in pair.scenes {
    layers = Layers { front, back, scene: current.colors[used].value.rgb }
    current.colors[used].value.opacity == 255
      and current.has_viewing(at, Viewing { vision, scene })
      and current.score(at, Viewing { vision, scene })
        == pair.target.metric.score_blend(current.visions[vision], layers)
  }

  claim if pair.scenes.is_empty() {
    layers = Layers { front, back, scene: anything }
    current.has_viewing(at, Viewing { vision })
      and current.score(at, Viewing { vision })
        == pair.target.metric.score_blend(current.visions[vision], layers)
  }
}

pub fn positions(count: Size) -> List<Size> { List.filled_by(count, at => at) }
