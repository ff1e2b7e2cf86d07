// The one way that a palette's colors or their uses change, and the rules that it keeps.
import ./color { Rgba }
import ./palette { NamedColor, Pair, Palette, Viewing }
import ./refusal
import ./replacement { Replacement }
import ./rules {
  asks_the_same, keeps_locked_uses, keeps_locks, keeps_pair, keeps_scenes, scene_at, value_at,
}
import ./site { Side, Site }

// `split_name` is for the color that a split adds. Any other repair ignores it.
pub data Repair { site: Site, replacement: Replacement, split_name: Text = "" }

// Names a split after its color and its screen, as in "gray-hud" or "gray-hud-2".
pub fn Repair.new(current: Palette, site: Site, replacement: Replacement) -> Repair {
  claim result.site == site and result.replacement == replacement

  unnamed = Repair { site, replacement }
  if not unnamed.is_split() { return unnamed }

  original = current.colors[site.color(current)].name
  stem = "{original}-{current.pairs[site.pair].screen.lower_ascii().replace(" ", "-")}"
  var name = stem, number = 1
  while current.has_color(name) {
    number += 1
    name = "{stem}-{number}"
  }

  Repair { site, replacement, split_name: name }
}

// Whether its pair, and any color that it names, are in this palette.
pub fn Repair.fits(self, current: Palette) -> Bool {
  @site.pair < current.pairs.size and match @replacement {
    :digits(_) => true
    :named(color) => color < current.colors.size
  }
}

pub fn Repair.is_split(self) -> Bool { @replacement is :digits(_) and @site.scope is not :shared }

pub fn Repair.value(self, current: Palette) -> Rgba {
  require @fits(current)

  match @replacement {
    :digits(value) => value
    :named(color) => current.colors[color].value
  }
}

// The color that it names, if that would take the place of this one of the pair's scenes.
pub fn Repair.new_scene(self, current: Palette, pair: Size, scene: Size) -> Size? {
  require @fits(current), pair < current.pairs.size

  :named(color) = @replacement else return none
  is_reached = scene < current.pairs[pair].scenes.size and @site.reaches_scene(current, pair, scene)
  if is_reached { color } else { none }
}

// The pairs where it would replace a scene by name, in the file's order.
pub fn Repair.pairs_with_new_scene(self, current: Palette) -> List<Size> {
  require @fits(current)
  claim every pair in 0..current.pairs.size {
    result.has(pair) == (@replacement is :named(_) and @site.reaches_a_scene(current, pair))
  }

  if @replacement is :digits(_) { return [] }
  palette.positions(current.pairs.size).filter(pair => @site.reaches_a_scene(current, pair))
}

// Whether a translucent value would become one of the pair's scenes, or lie on one that it lacks.
spec fn Repair.spoils(self, before: Palette, at: Size) -> Bool {
  require @fits(before), at < before.pairs.size

  pair = before.pairs[at]
  lies_on_scene = @site.reaches(before, at, :back)
    or (pair.target.metric is :distance and @site.reaches(before, at, :front))
  @value(before).opacity < 255
    and ((pair.scenes.size == 0 and lies_on_scene)
      or any scene in 0..pair.scenes.size { @site.reaches_scene(before, at, scene) })
}

pub fn Repair.applied_to(self, before: Palette) -> Palette {
  require @fits(before)
  spec is_ruled_out = match @replacement {
    :digits(_) => refusal.of_any_digits(before, @site) is not none
      or (@site.scope is not :shared and before.has_color(@split_name))
    :named(color) => color == @site.color(before) or refusal.of_any_name(before, @site) is not none
  }

  claim fails == (is_ruled_out or any pair in 0..before.pairs.size { @spoils(before, pair) })
  claim if succeeds { keeps_locks(before, result) }

  // The checks themselves stay as they were, so a repair can't pass by changing the question.
  claim if succeeds { asks_the_same(before, result) }

  // The uses in its scope get the new value, and all others keep theirs.
  claim if succeeds {
    every pair in 0..before.pairs.size {
      every side: Side {
        value_at(result, pair, side)
          == if @site.reaches(before, pair, side) {
            @value(before)
          } else {
            value_at(before, pair, side)
          }
      }
    }
  }

  claim if succeeds {
    every at, pair in before.pairs {
      every scene in 0..pair.scenes.size {
        scene_at(result, at, scene)
          == if @site.reaches_scene(before, at, scene) {
            @value(before)
          } else {
            scene_at(before, at, scene)
          }
      }
    }
  }

  // A pair that it doesn't reach has the same colors, and so the same scores.
  claim if succeeds {
    every pair in 0..before.pairs.size {
      if not @site.reaches_pair(before, pair) { keeps_pair(before, result, pair) }
    }
  }

  // A repair for a screen or a pair changes nothing on another screen.
  claim if succeeds and @site.scope is not :shared {
    every at, pair in before.pairs {
      if pair.screen != before.pairs[@site.pair].screen { result.values(at) == before.values(at) }
    }
  }

  // No use leaves a locked color, unless that's the color that it replaces.
  claim if succeeds and not before.colors[@site.color(before)].is_locked {
    keeps_locked_uses(before, result)
  }

  // Digits change one color's value, or add one unlocked color.
  claim if succeeds and @replacement is :digits(value) {
    changed = @site.color(before)
    result.colors
      == if @site.scope is :shared {
        before.colors.with_item_at(changed, NamedColor { ..before.colors[changed], value })
      } else {
        before.colors + [NamedColor { name: @split_name, value, is_locked: false }]
      }
  }

  claim if succeeds and @replacement is :digits(_) { keeps_scenes(before, result) }

  // A name changes no color. The uses in its scope become the named color's, and no others move.
  claim if succeeds and @replacement is :named(color) {
    result.colors == before.colors and every at, pair in before.pairs {
      every side: Side {
        side.of(result.pairs[at])
          == if @site.reaches(before, at, side) { color } else { side.of(pair) }
      }
        and every scene, used in pair.scenes {
          result.pairs[at].scenes[scene]
            == if @site.reaches_scene(before, at, scene) { color } else { used }
        }
    }
  }

  // Each pair keeps its description and its symbol.
  claim if succeeds {
    every at, pair in before.pairs {
      result.pairs[at].is_same_place(pair) and result.pairs[at].symbol?.note == pair.symbol?.note
    }
  }

  // It excuses nothing new, and ends just the excuses for checks that now pass, or that score lower
  // than was accepted.
  claim if succeeds {
    every at, pair in before.pairs {
      every viewing: Viewing {
        still_stands = pair.accepted(viewing) is some(accepted)
          and result.score(at, viewing) >= accepted
          and not result.passes(at, viewing)
        result.pairs[at].accepted(viewing)
          == if still_stands { pair.accepted(viewing) } else { none }
      }
    }
  }

  // A pair that it breaks needs review, whatever was decided about that pair before.
  claim if succeeds {
    every pair in 0..before.pairs.size {
      every viewing: Viewing {
        if before.has_viewing(pair, viewing)
            and before.passes(pair, viewing)
            and not result.passes(pair, viewing) {
          result.needs_review(pair)
        }
      }
    }
  }

  if refusal.of_repair(before, @site, @replacement, @split_name) is some(reason) { fail reason }
  var colors = copy before.colors
  match @replacement {
    :named(color) => blendable_palette(before, colors, @site.pairs_moved_to(before, color))
    :digits(value) if @site.scope is :shared => {
      colors[@site.color(before)].value = value
      blendable_palette(before, colors, before.pairs)
    }
    :digits(value) => {
      colors.push(NamedColor { name: @split_name, value })
      blendable_palette(before, colors, @site.pairs_moved_to(before, before.colors.size))
    }
  }
}

// Fails with a Flaw for the first pair whose colors couldn't be blended.
fn blendable_palette(before: Palette, take colors: List<NamedColor>, pairs: [Pair]) -> Palette {
  if pairs.first_where(pair => not pair.can_blend(colors)) is some(pair) { fail pair.flaw(colors) }
  Palette.new(colors, before.visions, pairs)
}

// Only the site and the value matter to the checks. So a split can be previewed before the tester
// names it, and a color's name scores as its digits do.
pub proof fn value_decides_checks(one: Repair, other: Repair, before: Palette) {
  require one.fits(before), other.fits(before)
  require one.site == other.site, one.value(before) == other.value(before)
  claim if one.applied_to(before) returns first and other.applied_to(before) returns second {
    every pair in 0..before.pairs.size {
      first.values(pair) == second.values(pair) and every viewing: Viewing {
        if before.has_viewing(pair, viewing) {
          first.score(pair, viewing) == second.score(pair, viewing)
            and first.passes(pair, viewing) == second.passes(pair, viewing)
        }
      }
    }
  }
}
