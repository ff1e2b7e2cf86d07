// The terms in which claims compare a palette before and after a decision. None of this runs, and
// it's kept apart from the code that it judges, so that one slip can't change both.
import ./color { Rgba }
import ./palette { Palette, Viewing }
import ./site { Side }

// Whether they have the same visions, and the same target and number of scenes for each pair.
pub spec fn asks_the_same(before: Palette, after: Palette) -> Bool {
  identical(after.visions, before.visions)
    and after.pairs.size == before.pairs.size
    and every at, pair in before.pairs {
      after.pairs[at].target == pair.target and after.pairs[at].scenes.size == pair.scenes.size
    }
}

pub spec fn keeps_pair(before: Palette, after: Palette, pair: Size) -> Bool {
  require pair < before.pairs.size, asks_the_same(before, after)

  after.values(pair) == before.values(pair) and every viewing: Viewing {
    if before.has_viewing(pair, viewing) {
      after.score(pair, viewing) == before.score(pair, viewing)
    }
  }
}

pub spec fn value_at(current: Palette, pair: Size, side: Side) -> Rgba? {
  current.colors.get(side.of(try current.pairs.get(pair)))?.value
}

pub spec fn scene_at(current: Palette, pair: Size, scene: Size) -> Rgba? {
  current.colors.get(try (try current.pairs.get(pair)).scenes.get(scene))?.value
}

spec fn is_used(current: Palette, color: Int) -> Bool {
  any pair in current.pairs {
    pair.front == color or pair.back == color or any scene in pair.scenes { scene == color }
  }
}

// Each locked color is as it was, and still has a use if it had one.
pub spec fn keeps_locks(before: Palette, after: Palette) -> Bool {
  every at, named in before.colors {
    at < after.colors.size
      and if named.is_locked {
        after.colors[at] == named and if is_used(before, at) { is_used(after, at) }
      }
  }
}

// Each use of a locked color is still a use of that color.
pub spec fn keeps_locked_uses(before: Palette, after: Palette) -> Bool {
  after.pairs.size == before.pairs.size and every at, pair in before.pairs {
    every side: Side {
      if before.colors[side.of(pair)].is_locked { side.of(after.pairs[at]) == side.of(pair) }
    }
      and every scene, used in pair.scenes {
        if before.colors[used].is_locked { after.pairs[at].scenes.get(scene) == used }
      }
  }
}

// Each pair's scenes are the colors that they were, or else new ones that were split off them.
pub spec fn keeps_scenes(before: Palette, after: Palette) -> Bool {
  after.pairs.size == before.pairs.size and every at, pair in before.pairs {
    every scene, used in pair.scenes {
      after.pairs[at].scenes.get(scene) is some(now) and (now == used or now >= before.colors.size)
    }
  }
}

pub spec fn is_broken(pair: Size, viewing: Viewing, before: Palette, after: Palette) -> Bool {
  require asks_the_same(before, after)

  before.has_viewing(pair, viewing)
    and before.passes(pair, viewing)
    and not after.passes(pair, viewing)
}

// The rule for a safe repair, as NOTES.md words it.
pub spec fn some_passing_pair_fails(before: Palette, after: Palette) -> Bool {
  require asks_the_same(before, after)

  any pair in 0..before.pairs.size {
    any viewing: Viewing { is_broken(pair, viewing, before, after) }
  }
}

pub spec fn breaks_no_pair(before: Palette, after: Palette) -> Bool {
  asks_the_same(before, after) and not some_passing_pair_fails(before, after)
}

pub spec fn lowers_no_failure(before: Palette, after: Palette, pair: Size) -> Bool {
  asks_the_same(before, after) and every viewing: Viewing {
    if before.has_viewing(pair, viewing) and not before.passes(pair, viewing) {
      after.score(pair, viewing) >= before.score(pair, viewing)
    }
  }
}
