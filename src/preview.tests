import ./color { Rgb }
import ./fixtures { Paint, Pick, Sketch, ammo, game, health, hex, hint, price, teams }
import ./repair { Scope, Site }

fn recolor_front(pair: Size, scope: Scope, value: Str) -> Preview {
  Preview.new(game(), Repair.new(game(), Site { pair, side: :front, scope }, hex(value)))
}

fn Preview.outcomes(self) -> List<(Size, Outcome)> {
  @others.map(each => (each.pair, each.outcome))
}

test "a repair that breaks another screen isn't safe, and says which" {
  lighter = recolor_front(hint, :shared, "#999999")
  expect not lighter.is_safe and lighter.own.outcome is :fixes
  expect lighter.outcomes() == [(price, :breaks), (ammo, :fixes)]
  expect lighter.screens(game(), :harms) == ["Shop"] and lighter.screens(game(), :helps) == ["HUD"]
}

test "the same value is safe when it's split off" {
  split = recolor_front(hint, :screen, "#999999")
  expect split.is_safe and split.outcomes() == [(ammo, :fixes)]
  expect recolor_front(hint, :pair, "#999999").others.is_empty()
}

test "pairs that stay on their side of the target are reported too" {
  expect recolor_front(hint, :shared, "#686868").outcomes()
    == [(ammo, :improves), (price, :still_passes)]
  expect recolor_front(hint, :shared, "#666666").outcomes()
    == [(ammo, :still_fails), (price, :still_passes)]
  darker = recolor_front(hint, :shared, "#555555")
  expect darker.is_safe and darker.outcomes() == [(ammo, :worsens), (price, :still_passes)]
}

test "it isn't safe to make a failing pair fail under one more vision" {
  darker = recolor_front(teams, :shared, "#e01010")
  expect not darker.is_safe
  expect darker.others[0] is Effect { outcome: :breaks, vision: 0, .. }
  expect darker.others[0].pair == health and darker.others[0].after < 4.5 <= darker.others[0].before
}

test "a failing pair that sinks under one vision is harmed, even if its worst score rises" {
  strict = palette.Pair {
    ..game().pairs[health],
    target: check.Target { metric: :contrast, minimum: 7 },
  }

  before = Palette.new(game().colors, fixtures.visions, [strict])
  grayed = Repair.new(before, Site { pair: 0, side: :front, scope: :shared }, hex("#777777"))
  expect grayed.applied_to(before).worst_score(0) > before.worst_score(0)
  expect Preview.new(before, grayed).own.outcome is :worsens
}

test "a repair that breaks only its own pair isn't safe" {
  expect not recolor_front(price, :pair, "#ffffff").is_safe
}

// Whether each check passes, as a row for each pair, with `recolor` choosing each use's value.
fn model_checks(before: Palette, recolor: fn(Size, Side, Size) -> Rgb) -> List<List<Bool>> {
  List.filled_by(before.pairs.size, at => {
    pair = before.pairs[at]
    (front, back) = (recolor(at, :front, pair.front), recolor(at, :back, pair.back))
    before.visions.map(vision => pair.target.is_met(vision, front, back))
  })
}

test "a preview agrees with a plain model" (
  sketch: Sketch,
  pick: Pick,
  side: Side,
  scope: Scope,
  paint: Paint,
) {
  (before, pair, value) = (sketch.palette(), pick.among(sketch.pairs.size), paint.value())
  site = Site { pair, side, scope }
  if site.refusal(before) is not none { return }

  chosen = if side is :front { before.pairs[pair].front } else { before.pairs[pair].back }
  was = model_checks(before, (_, _, used) => before.colors[used].value)
  now = model_checks(before, (at, at_side, used) => {
    is_on_screen = sketch.pairs[at].screen == sketch.pairs[pair].screen
    is_reached =
      scope is :shared or (scope is :screen and is_on_screen) or (at == pair and at_side == side)
    if used == chosen and is_reached { value } else { before.colors[used].value }
  })

  broken = positions(was.size)
    .filter(at => any vision, passed in was[at] { passed and not now[at][vision] })
  fixed = positions(was.size).filter(at => was[at].has(false) and not now[at].has(false))

  shown = Preview.new(before, Repair.new(before, site, value))
  effects = shown.others + [shown.own]
  expect shown.is_safe == broken.is_empty()
  expect effects.filter(each => each.outcome is :breaks).map(each => each.pair).sorted() == broken
  expect effects.filter(each => each.outcome is :fixes).map(each => each.pair).sorted() == fixed
}
