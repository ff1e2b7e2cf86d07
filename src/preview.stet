// What a repair would do. It's worked out by making the repair on a copy, so that a preview can't
// differ from the real thing.
import ./check { Metric, Score }
import ./effect { Effect, effect_on, true_outcome }
import ./palette { Palette, Viewing, positions }
import ./repair { Repair }
import ./rules { asks_the_same, is_broken, some_passing_pair_fails }
import ./site { Site }

// `leaves_lock` says that it takes uses from a locked color. `step` is how different the new
// value looks from the old. `own` is the effect on the pair that's being repaired, and `others` has
// each other pair that the repair reaches, the harmed ones first. `with_new_scene` has the pairs
// where a name would replace a scene.
pub type Preview {
  pub readonly repair: Repair,
  pub readonly is_safe: Bool,
  pub readonly leaves_lock: Bool,
  pub readonly step: Score,
  pub readonly own: Effect,
  pub readonly others: List<Effect>,
  pub readonly with_new_scene: List<Size>,
}

pub fn Preview.new(before: Palette, repair: Repair) -> Preview {
  require repair.fits(before)
  claim if succeeds {
    result.repair == repair
      and repair.applied_to(before) returns applied
      and result.is_safe == not some_passing_pair_fails(before, applied)
      and result.leaves_lock == before.colors[repair.site.color(before)].is_locked
  }

  // A safe repair queues only a pair that it takes below a score that was accepted.
  claim if succeeds and result.is_safe {
    applied = repair.applied_to(before)
    every pair in 0..before.pairs.size {
      if applied.needs_review(pair) and not before.needs_review(pair) {
        any viewing: Viewing {
          before.pairs[pair].accepted(viewing) is some(accepted)
            and applied.score(pair, viewing) < accepted
        }
      }
    }
  }

  // No pair joins the queue without a warning: it's listed as breaking, or as returning there.
  claim if succeeds {
    every pair in 0..before.pairs.size {
      if repair.applied_to(before).needs_review(pair) and not before.needs_review(pair) {
        result.own.warns_of(pair) or any effect in result.others { effect.warns_of(pair) }
      }
    }
  }

  // Each effect that it lists is what the repair does to that pair.
  claim if succeeds {
    applied = repair.applied_to(before)
    result.own.pair == repair.site.pair
      and result.own.is_true_of(before, applied)
      and every effect in result.others {
        effect.pair != repair.site.pair and effect.is_true_of(before, applied)
      }
  }

  // No pair's colors change without its being listed.
  claim if succeeds {
    every pair in 0..before.pairs.size {
      pair == repair.site.pair
        or repair.applied_to(before).values(pair) == before.values(pair)
        or any effect in result.others { effect.pair == pair }
    }
  }

  // It lists just the pairs where a name changes which colors are the scenes.
  claim if succeeds {
    applied = repair.applied_to(before)
    every at, pair in before.pairs {
      result.with_new_scene.has(at)
        == (repair.replacement is :named(_)
          and any scene, used in pair.scenes { applied.pairs[at].scenes[scene] != used })
    }
  }

  // It's unsafe exactly when it lists a pair that breaks, so a warning always has one to name.
  claim if succeeds {
    result.is_safe
      == (result.own.outcome is not :breaks
        and every effect in result.others { effect.outcome is not :breaks })
  }

  site = repair.site
  after = repair.applied_to(before)
  (own, others) = (effect_on(site.pair, before, after), effects_on_others(site, before, after))
  is_safe = own.outcome is not :breaks and others.all(effect => effect.outcome is not :breaks)
  prove every pair in 0..before.pairs.size {
    every viewing: Viewing {
      if is_broken(pair, viewing, before, after) {
        site.reaches_pair(before, pair) and true_outcome(pair, before, after) is :breaks
      }
    }
  }

  prove every pair in 0..before.pairs.size {
    if after.needs_review(pair) and not before.needs_review(pair) {
      site.reaches_pair(before, pair)
        and (true_outcome(pair, before, after) is :breaks or before.relies_on_symbol(pair))
    }
  }

  Preview {
    repair,
    is_safe,
    leaves_lock: site.is_locked(before),
    step: greatest_step(site, before, after),
    own,
    others,
    with_new_scene: repair.pairs_with_new_scene(before),
  }
}

pub fn Preview.harms_own(self) -> Bool { @own.outcome.influence is :harms }

pub fn Preview.harms_others(self) -> Bool { @others.any(each => each.outcome.influence is :harms) }

fn effects_on_others(site: Site, before: Palette, after: Palette) -> List<Effect> {
  require site.pair < before.pairs.size
  proved require asks_the_same(before, after)
  claim every effect in result {
    effect.pair != site.pair and effect.is_true_of(before, after)
  }

  claim every pair in 0..before.pairs.size {
    if pair != site.pair and site.reaches_pair(before, pair) {
      any effect in result { effect.pair == pair }
    }
  }

  positions(before.pairs.size)
    .filter(pair => pair != site.pair and site.reaches_pair(before, pair))
    .map(pair => effect_on(pair, before, after))
    .sorted_by(each => Int(each.outcome))
}

// The farthest that the repaired side's look moves in its own pair, over any scene.
fn greatest_step(site: Site, before: Palette, after: Palette) -> Score {
  metric = before.pairs[site.pair].target.metric
  (was, now) = (before.values(site.pair), after.values(site.pair))
  steps = positions(was.size).map(
    scene => Metric.distance.score(
      check.typical,
      site.side.look(metric.blend(was[scene])),
      site.side.look(metric.blend(now[scene])),
    )
  )

  steps.max() else panic("a pair is checked at least once")
}

// To a proof, this is none if the call doesn't return, which it can't rule out for long lists.
fn try_preview(current: Palette, repair: Repair) -> Preview? {
  require repair.fits(current)

  Preview.new(current, repair) catch _ { none }
}

// Whether this is what `Preview.new` gives for that palette, so that all of its claims apply.
pub spec fn Preview.is_of(self, current: Palette) -> Bool {
  opaque

  @repair.fits(current) and try_preview(current, @repair) is some(fresh) and fresh == self
}

// Where both are allowed, a name previews with the same verdict and scores as its color's digits.
pub proof fn name_previews_as_digits(
  by_name: Preview,
  by_digits: Preview,
  color: Size,
  before: Palette,
) {
  require by_name.is_of(before),
    by_digits.is_of(before),
    by_name.repair.site == by_digits.repair.site
  require by_name.repair.replacement == :named(color), color < before.colors.size
  require by_digits.repair.replacement == :digits(before.colors[color].value)
  claim by_name.is_safe == by_digits.is_safe and by_name.leaves_lock == by_digits.leaves_lock
  claim by_name.own.values == by_digits.own.values
  claim if by_name.repair.applied_to(before) returns named
      and by_digits.repair.applied_to(before) returns typed {
    every pair in 0..before.pairs.size {
      every viewing: Viewing {
        if before.has_viewing(pair, viewing) {
          named.score(pair, viewing) == typed.score(pair, viewing)
        }
      }
    }
  }

  repair.value_decides_checks(by_name.repair, by_digits.repair, before)
  prove by_name.repair.applied_to(before) returns named
    and asks_the_same(before, named)
    and by_name.is_safe == not some_passing_pair_fails(before, named)
  prove by_digits.repair.applied_to(before) returns typed
    and asks_the_same(before, typed)
    and by_digits.is_safe == not some_passing_pair_fails(before, typed)
  prove if by_name.repair.applied_to(before) returns named
      and by_digits.repair.applied_to(before) returns typed {
    every pair in 0..before.pairs.size {
      every viewing: Viewing {
        is_broken(pair, viewing, before, named) == is_broken(pair, viewing, before, typed)
      }
    }
  }
}
