// What a repair does to one pair.
import ./check { Layers, Score }
import ./palette { Palette, Viewing, positions }
import ./rules { asks_the_same, is_broken }

pub type Influence = harms | helps | neither

// What happens to one pair, from the most pressing to the least.
pub table Outcome | influence: Influence {
  breaks          | :harms
  worsens         | :harms
  fixes           | :helps
  improves        | :helps
  still_fails     | :neither
  still_passes    | :neither
}

// `before` and `after` are scores in `viewing`, which is the one that best explains the outcome.
// `values` are the colors that the pair would have, over each scene. `returns_to_queue` says that
// it relies on a symbol now, and would need review again.
pub data Effect {
  pair: Size,
  outcome: Outcome,
  viewing: Viewing,
  before: Score,
  after: Score,
  values: List<Layers>,
  returns_to_queue: Bool,
}

spec fn passes_everywhere(current: Palette, pair: Size) -> Bool {
  every viewing: Viewing {
    if current.has_viewing(pair, viewing) { current.passes(pair, viewing) }
  }
}

// The rules for harm and help, as NOTES.md words them.
pub spec fn true_outcome(pair: Size, before: Palette, after: Palette) -> Outcome {
  require pair < before.pairs.size, asks_the_same(before, after)

  if any each: Viewing { is_broken(pair, each, before, after) } { return :breaks }
  if passes_everywhere(before, pair) { return :still_passes }
  if passes_everywhere(after, pair) { return :fixes }

  lowers_a_failure = any each: Viewing {
    before.has_viewing(pair, each)
      and not before.passes(pair, each)
      and after.score(pair, each) < before.score(pair, each)
  }

  raises_a_failure = any each: Viewing {
    before.has_viewing(pair, each)
      and not before.passes(pair, each)
      and after.score(pair, each) > before.score(pair, each)
  }

  if lowers_a_failure { :worsens } else if raises_a_failure { :improves } else { :still_fails }
}

// Whether all that it says of its pair is so.
pub spec fn Effect.is_true_of(self, before: Palette, after: Palette) -> Bool {
  before.has_viewing(@pair, @viewing)
    and asks_the_same(before, after)
    and @outcome == true_outcome(@pair, before, after)
    and @before == before.score(@pair, @viewing)
    and @after == after.score(@pair, @viewing)
    and @values == after.values(@pair)
    and @returns_to_queue == (before.relies_on_symbol(@pair) and after.needs_review(@pair))
    and @is_borne_out(before.pairs[@pair].target.minimum)
}

// Whether a reader of its row would find the scores in keeping with the outcome.
spec fn Effect.is_borne_out(self, minimum: Score) -> Bool {
  match @outcome {
    :breaks => @after < minimum <= @before
    :worsens => @after < @before < minimum
    :fixes => @before < minimum <= @after
    :improves => @before < @after and @before < minimum
    :still_fails => @before == @after and @after < minimum
    :still_passes => @before >= minimum and @after >= minimum
  }
}

pub spec fn Effect.warns_of(self, pair: Size) -> Bool {
  @pair == pair and (@outcome is :breaks or @returns_to_queue)
}

pub fn effect_on(pair: Size, before: Palette, after: Palette) -> Effect {
  require pair < before.pairs.size
  proved require asks_the_same(before, after)
  claim result.pair == pair and result.is_true_of(before, after)

  (viewings, minimum) = (before.viewings(pair), before.pairs[pair].target.minimum)
  (was, now) = (before.scores(pair), after.scores(pair))
  worst_was = was.find_min_by(score => score) else panic("a palette has a vision")
  worst_now = now.find_min_by(score => score) else panic("a palette has a vision")
  all = positions(viewings.size)
  newly_failing = all.filter(at => now[at] < minimum <= was[at])
  sinking = all.filter(at => now[at] < minimum and now[at] < was[at])
  rising = all.filter(at => was[at] < minimum and now[at] > was[at])

  prove after.viewings(pair) == viewings
  prove every each: Viewing {
    if before.has_viewing(pair, each) {
      any at in 0..viewings.size {
        viewings[at] == each
          and was[at] == before.score(pair, each)
          and now[at] == after.score(pair, each)
      }
    }
  }

  prove every at, each in viewings {
    before.has_viewing(pair, each)
      and was[at] == before.score(pair, each)
      and now[at] == after.score(pair, each)
  }

  prove (was[worst_was] >= minimum) == passes_everywhere(before, pair)
  prove (now[worst_now] >= minimum) == passes_everywhere(after, pair)
  prove every at, each in viewings {
    newly_failing.has(at) == is_broken(pair, each, before, after)
  }

  prove every at in 0..viewings.size {
    sinking.has(at) == (now[at] < minimum and now[at] < was[at])
  }

  prove every at in 0..viewings.size { rising.has(at) == (was[at] < minimum and now[at] > was[at]) }

  (outcome, shown) = if newly_failing.min_by(at => now[at]) is some(broken) {
    (Outcome.breaks, broken)
  } else if was[worst_was] >= minimum {
    (Outcome.still_passes, worst_now)
  } else if now[worst_now] >= minimum {
    (Outcome.fixes, worst_was)
  } else if sinking.min_by(at => now[at]) is some(lowered) {
    (Outcome.worsens, lowered)
  } else if rising.min_by(at => now[at]) is some(raised) {
    (Outcome.improves, raised)
  } else {
    (Outcome.still_fails, worst_now)
  }

  Effect {
    pair,
    outcome,
    viewing: viewings[shown],
    before: was[shown],
    after: now[shown],
    values: after.values(pair),
    returns_to_queue: before.relies_on_symbol(pair) and after.needs_review(pair),
  }
}
