// Searches for nearby colors that fix a pair. The search only proposes: whether a repair is called
// safe is decided by its Preview.
import math { tau }
import ./check { Layers, Target, Vision }
import ./color { Oklab, Rgb, Rgba }
import ./palette { Palette, Viewing }
import ./preview { Preview }
import ./refusal
import ./repair { Repair }
import ./site { Scope, Side, Site }

// Candidates lie on lines from black to white in Oklab. One goes through the original color, and
// has steps finer than a stored channel's. The others stand in rings around it.
const own_line_steps = 400
const ring_line_steps = 100
const ring_radii = [0.02, 0.04, 0.07, 0.11, 0.16]
const lines_per_ring = 8

// These two are distances, as a Ruler gives them. A value that's much farther off than the
// nearest fix isn't a small repair, and one that's close to another suggestion isn't a real choice.
const max_detour = 15.0
const min_variety = 5.0

// A translucent side may get one more, which changes its opacity.
const suggestions_per_side = 3

// Repairs that make the pair pass in every viewing. Safe ones come first. Among those, and among
// the rest, splits off a locked color come last. After that, those that harm nothing are ahead of
// those that make a failing pair worse, and the smallest is first.
pub fn suggestions(current: Palette, pair: Size, scope: Scope) -> List<Preview> {
  require pair < current.pairs.size
  claim every offer in result {
    offer.is_of(current) and offer.repair.site.is_for(pair, scope)
  }

  var previews = List<Preview>()
  if current.failures(pair).is_empty() { return previews }
  for side in Side.all {
    invariant every offer in previews {
      offer.is_of(current) and offer.repair.site.is_for(pair, scope)
    }

    site = Site { pair, side, scope }
    if refusal.of_any_digits(current, site) is not none { continue }
    for value in best_values(current, site) {
      previews.push(Preview.new(current, Repair.new(current, site, :digits(value))) catch _ {
        panic("the site isn't refused, the name is free and the value is no less opaque")
      })
    }
  }

  previews.sorted_by(each => (not each.is_safe, each.leaves_lock, each.harms_others(), each.step))
}

fn best_values(current: Palette, site: Site) -> List<Rgba> {
  reached = reached_checks(current, site)
  own = reached.filter(each => each.pair == site.pair)
  original = current.colors[site.color(current)].value
  var values = recolorings(current, site.side, original, own, reached)
  if more_opaque(current.visions, original, own) is some(value) { values.push(value) }
  values
}

// The same color at the least higher opacity that passes. A score can fall and then rise as the
// opacity grows, so each is tried in turn.
fn more_opaque(visions: [Vision], original: Rgba, take own: List<Reached>) -> Rgba? {
  for opacity in Int(original.opacity) + 1..=255 {
    value = Rgba { ..original, opacity: u8(opacity) }
    if all_pass(edit own, visions, value) { return value }
  }

  none
}

// The nearest fix, the nearest that breaks nothing, and the nearest that also fixes all else that
// it reaches. Where those coincide, fixes that look different make up the number.
fn recolorings(
  current: Palette,
  side: Side,
  original: Rgba,
  take own: List<Reached>,
  take reached: List<Reached>,
) -> List<Rgba> {
  var passing = reached.filter(each => current.passes(each.pair, each.viewing))
  ruler = Ruler { side, scenes: own.filter(each => each.viewing.vision == 0) }

  all_fixes =
    candidates(original, ruler).filter(value => all_pass(edit own, current.visions, value))
  nearest = all_fixes.first() else return []
  limit = ruler.gap(original, nearest) + max_detour
  fixes = all_fixes[..all_fixes.partition_point(value => ruler.gap(original, value) <= limit)]

  var chosen: List<Rgba> = [nearest]
  harmless = fixes.first_where(value => all_pass(edit passing, current.visions, value))
  if harmless is some(value) { chosen.push_unique(value) }
  complete = fixes.first_where(value => all_pass(edit reached, current.visions, value))
  if complete is some(value) { chosen.push_unique(value) }

  for value in fixes {
    if chosen.size >= suggestions_per_side { break }
    if chosen.any(other => ruler.gap(other, value) < min_variety) { continue }
    if harmless is none or all_pass(edit passing, current.visions, value) { chosen.push(value) }
  }

  chosen
}

// Measures as Δ does, but without rounding. It has one of the pair's checks for each scene.
data Ruler { side: Side, scenes: List<Reached> }

fn Ruler.gap(self, one: Rgba, other: Rgba) -> F64 {
  var greatest = 0.0
  for scene in @scenes {
    (from, to) = (@side.look(scene.blend(one)), @side.look(scene.blend(other)))
    greatest = max(greatest, color.distance(from.light(), to.light()))
  }

  greatest
}

// Colors of the same opacity that can be stored exactly, the nearest first.
fn candidates(original: Rgba, ruler: Ruler) -> List<Rgba> {
  center = original.rgb.light().oklab()
  var found = Set.of([color.black, color.white])
  found.extend(line(center.a, center.b, own_line_steps))
  for radius in ring_radii {
    for spoke in 0..lines_per_ring {
      angle = tau * F64(spoke) / F64(lines_per_ring)
      found.extend(
        line(center.a + radius * angle.cos(), center.b + radius * angle.sin(), ring_line_steps)
      )
    }
  }

  values = found.map(rgb => Rgba { ..original, rgb })
  values
    .map(value => (ruler.gap(original, value), value))
    .sorted_by(each => each.0)
    .map(each => each.1)
}

fn line(a: F64, b: F64, steps: Size) -> List<Rgb> {
  List.filled_by(steps + 1, step => Oklab { lightness: F64(step) / F64(steps), a, b }.rounded())
}

// A check that a repair would affect. A color is none if it would get the new value.
data Reached {
  pair: Size,
  viewing: Viewing,
  target: Target,
  front: Rgba?,
  back: Rgba?,
  scene: Rgb?,
}

fn Reached.blend(self, value: Rgba) -> (Rgb, Rgb) {
  @target.metric.blend(Layers {
    front: @front else value,
    back: @back else value,
    scene: @scene else value.rgb,
  })
}

fn reached_checks(current: Palette, site: Site) -> List<Reached> {
  var checks = List<Reached>()
  for at, pair in current.pairs {
    if not site.reaches_pair(current, at) { continue }
    for viewing in current.viewings(at) {
      layers = pair.layers(current.colors, viewing.scene)
      is_scene = not pair.scenes.is_empty() and site.reaches_scene(current, at, viewing.scene)
      checks.push(Reached {
        pair: at,
        viewing,
        target: pair.target,
        front: if site.reaches(current, at, :front) { none } else { layers.front },
        back: if site.reaches(current, at, :back) { none } else { layers.back },
        scene: if is_scene { none } else { layers.scene },
      })
    }
  }

  checks
}

// A check that rules one value out usually rules out the next, so it's moved to the front. That
// keeps the search quick when a color has thousands of uses.
fn all_pass(edit checks: List<Reached>, visions: [Vision], value: Rgba) -> Bool {
  failed = checks.find_where(each => {
    (front, back) = each.blend(value)
    not each.target.is_met(visions[each.viewing.vision], front, back)
  }) else return true

  for at in reverse 0..failed { checks.swap(at, at + 1) }
  false
}
