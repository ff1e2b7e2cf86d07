import ./affected
import ./check { Layers }
import ./color { Rgb, Rgba }
import ./effect { Outcome }
import ./fixtures { Paint, Sketch, ammo, game, health, rgba, hint, price, teams }
import ./palette_file
import ./refusal { Refusal }
import ./replacement { Replacement }
import ./site { Scope, Side }

fn recolor_front(pair: Size, scope: Scope, value: Str) -> Preview {
  Preview.new(game(), Repair.new(game(), Site { pair, side: :front, scope }, :digits(rgba(value))))
}

fn Preview.outcomes(self) -> List<(Size, Outcome)> {
  @others.map(each => (each.pair, each.outcome))
}

test "a repair that breaks another screen isn't safe, and says which" {
  lighter = recolor_front(hint, :shared, "#999999")
  expect not lighter.is_safe and lighter.own.outcome is :fixes
  expect lighter.outcomes() == [(price, :breaks), (ammo, :fixes)]
  expect affected.screens(lighter, game(), :harms) == ["Shop"]
    and affected.screens(lighter, game(), :helps) == ["HUD"]
}

test "the same value is safe when it's split off" {
  split = recolor_front(hint, :screen, "#999999")
  expect split.is_safe and split.outcomes() == [(ammo, :fixes)]
  expect recolor_front(hint, :pair, "#999999").others.is_empty()
}

test "pairs that stay on their side of the target are reported too" {
  expect recolor_front(hint, :shared, "#686868").outcomes()
    == [(ammo, :improves), (price, :still_passes)]
  expect recolor_front(hint, :shared, "#666666").outcomes()
    == [(ammo, :still_fails), (price, :still_passes)]
  darker = recolor_front(hint, :shared, "#555555")
  expect darker.is_safe and darker.outcomes() == [(ammo, :worsens), (price, :still_passes)]
}

test "it isn't safe to make a failing pair fail under one more vision" {
  darker = recolor_front(teams, :shared, "#e01010")
  expect not darker.is_safe
  expect darker.others[0] is Effect { outcome: :breaks, viewing: Viewing { vision: 0, .. }, .. }
  expect darker.others[0].pair == health and darker.others[0].after < 4.5 <= darker.others[0].before
}

test "a failing pair that sinks under one vision is harmed, even if its worst score rises" {
  strict = palette.Pair {
    ..game().pairs[health],
    target: check.Target { metric: :contrast, minimum: 7 },
  }

  before = Palette.new(game().colors, fixtures.visions, [strict])
  grayed =
    Repair.new(before, Site { pair: 0, side: :front, scope: :shared }, :digits(rgba("#777777")))
  expect grayed.applied_to(before).worst_score(0) > before.worst_score(0)
  expect Preview.new(before, grayed).own.outcome is :worsens
}

test "a repair that breaks only its own pair isn't safe" {
  expect not recolor_front(price, :pair, "#ffffff").is_safe
}

// One vision's view of a pair over one scene, before and after a repair.
data ModelCheck { viewing: Viewing, was: Score, now: Score, passed: Bool, passes: Bool }

fn model_outcome(checks: [ModelCheck]) -> Outcome {
  if checks.any(each => each.passed and not each.passes) { return :breaks }
  if checks.all(each => each.passed) { return :still_passes }
  if checks.all(each => each.passes) { return :fixes }
  if checks.any(each => not each.passed and each.now < each.was) { return :worsens }
  if checks.all(each => each.passed or each.now == each.was) { :still_fails } else { :improves }
}

// The values of a pair's colors.
data ModelPair { metric: Metric, front: Rgba, back: Rgba, scenes: List<Rgba> }

fn model_pair(current: Palette, at: Size) -> ModelPair {
  (pair, colors) = (current.pairs[at], current.colors)
  ModelPair {
    metric: pair.target.metric,
    front: colors[pair.front].value,
    back: colors[pair.back].value,
    scenes: pair.scenes.map(scene => colors[scene].value),
  }
}

fn ModelPair.is_refused(self) -> Bool {
  on_scene: List<Rgba> = if @metric is :contrast { [@back] } else { [@front, @back] }
  (if @scenes.is_empty() { on_scene } else { @scenes }).any(each => each.opacity < 255)
}

// Without scenes, it's tried over white, where the program uses black.
fn ModelPair.looks(self, scene: Size) -> (Rgb, Rgb) {
  behind = @scenes.get(scene)?.rgb else color.white
  back = @back.laid_on(behind)
  (@front.laid_on(if @metric is :contrast { back } else { behind }), back)
}

fn ModelPair.score(self, vision: check.Vision, scene: Size) -> Score {
  @metric.score(vision, @looks(scene).0, @looks(scene).1)
}

fn model_effect(before: Palette, at: Size, repaired: ModelPair) -> Effect {
  pair = before.pairs[at]
  minimum = pair.target.minimum
  var checks = List<ModelCheck>()
  for vision, seer in before.visions {
    for scene in 0..max(pair.scenes.size, 1) {
      was = model_pair(before, at).score(seer, scene)
      now = repaired.score(seer, scene)
      viewing = Viewing { vision, scene }
      checks.push(ModelCheck { viewing, was, now, passed: was >= minimum, passes: now >= minimum })
    }
  }

  outcome = model_outcome(checks)
  lowest_first = checks.sorted_by(each => if outcome is :fixes { each.was } else { each.now })
  shown = lowest_first.filter(each => match outcome {
    :breaks => each.passed
    :worsens => each.now < each.was
    :improves => not each.passed and each.now > each.was
    else => true
  })[0]

  failing = checks.filter(each => not each.passed)
  returns_to_queue = not failing.is_empty()
    and failing.all(each => pair.is_excused(each.viewing))
    and checks.any(
      each => not each.passes and each.now < (pair.accepted(each.viewing) else minimum)
    )
  scenes: List<Rgb> = if pair.scenes.is_empty() {
    [color.black]
  } else {
    repaired.scenes.map(each => each.rgb)
  }

  values = scenes.map(scene => Layers { front: repaired.front, back: repaired.back, scene })
  Effect {
    pair: at,
    outcome,
    viewing: shown.viewing,
    before: shown.was,
    after: shown.now,
    values,
    returns_to_queue,
  }
}

// Each pair that the repair reaches, as it would become, in the file's order.
fn model_repair(before: Palette, site: Site, value: Rgba) -> Map<Size, ModelPair> {
  own = before.pairs[site.pair]
  changed = if site.side is :front { own.front } else { own.back }
  var reached = Map<Size, ModelPair>()
  for at, pair in before.pairs {
    (covers_front, covers_back) = match site.scope {
      :shared => (true, true)
      :screen => (pair.screen == own.screen, pair.screen == own.screen)
      :pair => (at == site.pair and site.side is :front, at == site.pair and site.side is :back)
    }

    var repaired = model_pair(before, at)
    (gets_front, gets_back) =
      (covers_front and pair.front == changed, covers_back and pair.back == changed)
    gets_scene = if site.scope is not :pair and covers_back {
      pair.scenes.find(changed)
    } else {
      none
    }

    if gets_front { repaired.front = value }
    if gets_back { repaired.back = value }
    if gets_scene is some(scene) { repaired.scenes[scene] = value }
    if gets_front or gets_back or gets_scene is not none { reached[at] = repaired }
  }

  reached
}

fn model_step(side: Side, was: ModelPair, now: ModelPair) -> Score {
  var greatest: Score = 0
  for scene in 0..max(was.scenes.size, 1) {
    (one, other) = (was.looks(scene), now.looks(scene))
    (from, to) = if side is :front { (one.0, other.0) } else { (one.1, other.1) }
    greatest = max(greatest, Metric.distance.score(check.typical, from, to))
  }

  greatest
}

// A name is allowed unless that side has it already, or it would leave a locked color with no use.
fn allows_name(before: Palette, site: Site, named: Size) -> Bool {
  own = before.pairs[site.pair]
  replaced = if site.side is :front { own.front } else { own.back }
  uses = before.pairs.flat_map(pair => {
    (pair.scenes + [pair.front, pair.back]).filter(used => used == replaced).map(_ => pair.screen)
  })

  is_retired = match site.scope {
    :shared => true
    :screen => uses.all(screen => screen == own.screen)
    :pair => uses.size == 1
  }

  named != replaced and not (is_retired and before.colors[replaced].is_locked)
}

// Compares the previews at every site with the model, and returns the outcomes met.
fn compare_with_model(before: Palette, replacement: Replacement) -> Set<Outcome> {
  var outcomes = Set<Outcome>()
  for site in fixtures.all_sites(before) {
    tried = Repair.new(before, site, replacement)
    (value, is_allowed) = match replacement {
      :digits(digits) => (digits, refusal.of_any_digits(before, site) is none)
      :named(at) => (before.colors[at].value, allows_name(before, site, at))
    }

    if not is_allowed {
      expect Preview.new(before, tried) fails Refusal(_)
      continue
    }

    reached = model_repair(before, site, value)
    refused = reached.keys().first_where(at => reached[at].is_refused())
    shown = Preview.new(before, tried) catch palette.Flaw(flaw) {
      expect refused is some(at) and flaw.message.contains(before.pairs[at].title())
      continue
    }

    expect refused is none
    expect shown.step == model_step(site.side, model_pair(before, site.pair), reached[site.pair])
    effects = reached.map((at, repaired) => model_effect(before, at, repaired))
    others = effects.filter(each => each.pair != site.pair)
    expect [shown.own] == effects.filter(each => each.pair == site.pair)
    expect shown.others
      == Outcome.all.flat_map(outcome => others.filter(each => each.outcome == outcome))
    expect shown.is_safe == effects.all(each => each.outcome is not :breaks)

    harmed = others.filter(each => each.outcome is :breaks | :worsens)
    helped = others.filter(each => each.outcome is :fixes | :improves)
    expect shown.harms_others() == not harmed.is_empty()
    expect Set.of(affected.screens(shown, before, :harms))
      == screens_of(before, effects.filter(each => each.outcome is :breaks | :worsens))
    expect Set.of(affected.screens(shown, before, :helps)) == screens_of(before, helped)
    outcomes.extend(others.map(each => each.outcome))
  }

  outcomes
}

fn screens_of(before: Palette, effects: [Effect]) -> Set<Text> {
  Set.of(effects.map(each => before.pairs[each.pair].screen))
}

test "a preview agrees with a plain model" (sketch: Sketch, paint: Paint) {
  _ = compare_with_model(sketch.palette(), :digits(paint.value()))
}

test "a name's preview agrees with that model too" (sketch: Sketch, pick: fixtures.Pick) {
  _ = compare_with_model(sketch.palette(), :named(pick.among(sketch.colors.size)))
}

test "an example's previews agree with the model, and between them have every outcome" {
  example = palette_file.parse(each(fixtures.skirmish, fixtures.overlay)).palette
  var outcomes = Set<Outcome>()
  for named in example.colors {
    outcomes.add_all(compare_with_model(example, :digits(named.value)))
  }

  expect outcomes == Set.of(Outcome.all)
}

test "so do the previews of its colors' names" {
  example = palette_file.parse(each(fixtures.skirmish, fixtures.overlay)).palette
  var outcomes = Set<Outcome>()
  for at in 0..example.colors.size { outcomes.add_all(compare_with_model(example, :named(at))) }
  expect outcomes.has(:breaks) and outcomes.has(:fixes)
}

test "a repair's size is the distance from the old value, under typical vision" {
  expect recolor_front(hint, :shared, "#666666").step == 0
  expect recolor_front(teams, :shared, "#40b030").step == game().scores(teams)[0]
}
