// What a repair would do. It's worked out by making the repair on a copy, so that a preview can't
// differ from the real thing.
import ./check { Metric, Score }
import ./color { Rgb }
import ./palette { Palette, positions }
import ./repair { Repair, Side }

pub type Influence = harms | helps | neither

// What happens to one pair, from the most pressing to the least.
pub table Outcome | label: Str | influence: Influence {
  breaks          | "✗ BREAKS" | :harms
  worsens         | "✗ worse"  | :harms
  fixes           | "✓ fixed"  | :helps
  improves        | "✗ better" | :helps
  still_fails     | "✗ same"   | :neither
  still_passes    | "✓ passes" | :neither
}

// `before` and `after` are scores under `vision`, which is the one that best explains the outcome.
// `values` are the front and back colors that the pair would have.
pub data Effect {
  pair: Size,
  outcome: Outcome,
  vision: Size,
  before: Score,
  after: Score,
  values: (Rgb, Rgb),
}

fn effect_on(pair: Size, before: Palette, after: Palette) -> Effect {
  (was, now) = (before.scores(pair), after.scores(pair))
  worst_was = was.find_min_by(score => score) else panic("a palette has a vision")
  worst_now = now.find_min_by(score => score) else panic("a palette has a vision")
  newly_failing = after.failing_visions(pair).filter(each => before.passes(pair, each))
  sinking = after.failing_visions(pair).filter(each => now[each] < was[each])

  (outcome, vision) = if newly_failing.min_by(each => now[each]) is some(broken) {
    (Outcome.breaks, broken)
  } else if before.passes(pair, worst_was) {
    (Outcome.still_passes, worst_now)
  } else if after.passes(pair, worst_now) {
    (Outcome.fixes, worst_was)
  } else if sinking.min_by(each => now[each]) is some(lowered) {
    (Outcome.worsens, lowered)
  } else if before.failing_visions(pair).any(each => now[each] > was[each]) {
    (Outcome.improves, worst_now)
  } else {
    (Outcome.still_fails, worst_now)
  }

  Effect {
    pair,
    outcome,
    vision,
    before: was[vision],
    after: now[vision],
    values: after.values(pair),
  }
}

fn breaks_nothing(before: Palette, after: Palette) -> Bool {
  require after.pairs.size == before.pairs.size, after.visions.size == before.visions.size
  claim result == not some_passing_pair_fails(before, after)

  every pair in 0..before.pairs.size {
    every vision in 0..before.visions.size {
      after.passes(pair, vision) or not before.passes(pair, vision)
    }
  }
}

// The rule for a safe repair, as SPEC.md words it.
spec fn some_passing_pair_fails(before: Palette, after: Palette) -> Bool {
  require after.pairs.size == before.pairs.size, after.visions.size == before.visions.size

  any pair in 0..before.pairs.size {
    any vision in 0..before.visions.size {
      before.passes(pair, vision) and not after.passes(pair, vision)
    }
  }
}

// `step` is the distance from the old value to the new. `own` is the effect on the pair that's
// being repaired, and `others` has each other pair that the repair reaches, the harmed ones first.
pub type Preview {
  pub readonly repair: Repair,
  pub readonly is_safe: Bool,
  pub readonly step: Score,
  pub readonly own: Effect,
  pub readonly others: List<Effect>,
}

pub fn Preview.new(before: Palette, repair: Repair) -> Preview {
  require repair.site.pair < before.pairs.size
  claim if succeeds {
    result.repair == repair
      and result.is_safe == not some_passing_pair_fails(before, repair.applied_to(before))
  }

  // A safe repair never gives the tester more to review.
  claim if succeeds and result.is_safe {
    every pair in 0..before.pairs.size {
      if repair.applied_to(before).needs_review(pair) { before.needs_review(pair) }
    }
  }

  site = repair.site
  after = repair.applied_to(before)
  reached = positions(before.pairs.size).filter(pair => {
    pair != site.pair and Side.all.any(side => site.reaches(before, pair, side))
  })

  Preview {
    repair,
    is_safe: breaks_nothing(before, after),
    step: Metric.distance.score(
      check.typical,
      before.colors[site.color(before)].value,
      repair.value,
    ),
    own: effect_on(site.pair, before, after),
    others: reached
      .map(pair => effect_on(pair, before, after))
      .sorted_by(each => Int(each.outcome)),
  }
}

pub fn Preview.harms_others(self) -> Bool { @others.any(each => each.outcome.influence is :harms) }

// The screens of the other pairs that it helps, or of those that it harms.
pub fn Preview.screens(self, before: Palette, influence: Influence) -> List<Text> {
  affected = @others.filter(effect => effect.outcome.influence == influence)
  Set.of(affected.map(effect => before.pairs[effect.pair].screen)).keys()
}

// The titles of the pairs that would have this outcome, its own included.
pub fn Preview.titles(self, before: Palette, outcome: Outcome) -> List<Text> {
  matching = ([@own] + @others).filter(effect => effect.outcome == outcome)
  matching.map(effect => before.pairs[effect.pair].title())
}
