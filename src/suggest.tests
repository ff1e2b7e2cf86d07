import ./fixtures {
  digits_of, Pick, Sketch, game, gray, rgba, hint, panel, paper, price, readable, teams,
}
import ./palette { NamedColor, Pair }
import ./palette_file
import ./refusal

// Text of this color on locked black and on locked white, which need these contrasts.
fn text_on_both(value: Str, on_black: check.Score, on_white: check.Score) -> Palette {
  Palette.new(
    [
      NamedColor { name: "panel", value: rgba("#000000"), is_locked: true },
      NamedColor { name: "paper", value: rgba("#ffffff"), is_locked: true },
      NamedColor { name: "gray", value: rgba(value) },
    ],
    [check.typical],
    [text_on(panel, on_black), text_on(paper, on_white)],
  )
}

fn text_on(back: Size, minimum: check.Score) -> Pair {
  Pair { screen: "Menu", name: "Text", front: gray, back, target: Target { ..readable, minimum } }
}

test "a color that just misses its target gets a tiny repair" {
  best = suggestions(text_on_both("#777777", 3, 4.5), 1, :shared)[0]
  expect digits_of(best.repair) == rgba("#767676") and best.is_safe
}

test "a safe repair comes before a smaller one that breaks a pair" {
  offered = suggestions(game(), teams, :shared)
  expect offered[0].is_safe
  expect offered.map(each => (not each.is_safe, each.step)).is_sorted()
  expect offered.any(each => not each.is_safe)
}

test "a safe repair that makes a failing pair worse comes after the harmless ones" {
  skirmish = palette_file.parse(fixtures.skirmish).palette
  safe = suggestions(skirmish, skirmish.queue()[0], :shared).filter(each => each.is_safe)
  expect safe.map(each => each.harms_others()) == [false, false, false, false, true]
}

test "a slightly larger repair is offered if it fixes the color's other uses too" {
  dim = text_on_both("#606060", 4.5, 1)
  both = Palette.new(dim.colors, dim.visions, [text_on(panel, 4.5), text_on(panel, 7)])
  offered = suggestions(both, 0, :shared)
  expect offered[0].others[0].outcome is :improves
  expect offered.any(each => each.others[0].outcome is :fixes)
}

test "when two uses pull apart, only a split is safe" {
  shared = suggestions(game(), hint, :shared)
  expect shared.size == 3 and shared.all(each => not each.is_safe)
  split = suggestions(game(), hint, :screen)
  expect split.size == 3 and split.all(each => each.is_safe)
}

test "nothing is offered for a pair that passes, or that no color can fix" {
  expect suggestions(game(), price, each(Scope.all)).is_empty()
  hopeless = Palette.new(game().colors, fixtures.visions, [text_on(panel, 21)])
  expect suggestions(hopeless, 0, :shared).is_empty()
}

test "pure white is found when nothing less will do" {
  expect suggestions(text_on_both("#0000ff", 21, 1), 0, :shared).map(each => digits_of(each.repair))
    == [rgba("#ffffff")]
}

// The one suggestion that changes an opacity, if there's to be one, found by making each repair.
fn least_more_opaque(before: Palette, site: Site) -> List<Rgba> {
  if refusal.of_any_digits(before, site) is not none or before.failures(site.pair).is_empty() {
    return []
  }

  original = before.colors[site.color(before)].value
  for opacity in 0..256 {
    if opacity <= original.opacity { continue }
    value = Rgba { rgb: original.rgb, opacity: u8(opacity) }
    if Repair.new(before, site, :digits(value)).applied_to(before).failures(site.pair).is_empty() {
      return [value]
    }
  }

  []
}

// The rules for suggestions in NOTES.md, with its numbers.
fn expect_good_suggestions(before: Palette, pair: Size, scope: Scope) {
  offered = suggestions(before, pair, scope)
  for offer in offered {
    expect offer.repair.applied_to(before).failures(pair).is_empty()
  }

  groups = offered.map(offer => {
    worsens = offer.others.any(each => each.outcome is :worsens)
    is_locked = before.colors[offer.repair.site.color(before)].is_locked
    (not offer.is_safe, is_locked, not offer.is_safe or worsens, offer.step)
  })

  expect groups.is_sorted()
  for side in Side.all {
    site = Site { pair, side, scope }
    original = before.colors[site.color(before)].value
    values =
      offered.filter(offer => offer.repair.site == site).map(offer => digits_of(offer.repair))
    expect values.filter(value => value.opacity != original.opacity)
      == least_more_opaque(before, site)

    on_side = offered.filter(
      offer => offer.repair.site == site and digits_of(offer.repair).opacity == original.opacity
    )
    expect on_side.size <= 3
      and Set.of(on_side.map(offer => digits_of(offer.repair))).size == on_side.size
    expect on_side.all(far => on_side.all(near => far.step.units <= near.step.units + 1500))
  }
}

test "suggestions fix their pair, and are few, near and in order" (
  sketch: Sketch,
  pick: Pick,
  scope: Scope,
) {
  set_time_limit(120s)
  expect_good_suggestions(sketch.palette(), pick.among(sketch.pairs.size), scope)
}

test "the examples' suggestions keep those rules too" {
  example = palette_file.parse(each(fixtures.skirmish, fixtures.overlay)).palette
  expect_good_suggestions(example, each(example.queue()), each(Scope.all))
}

// The shared repairs of the panel, in the HUD's file after these edits.
fn panel_offers(edits: [(Str, Str)]) -> List<Preview> {
  var file: Text = fixtures.hud
  for (from, to) in edits { file = file.replace(from, to) }
  current = palette_file.parse(file).palette
  expect_good_suggestions(current, 0, :shared)
  suggestions(current, 0, :shared).filter(each => each.repair.site.side is :back)
}

test "a translucent color is offered at the least opacity that passes, however far off that is" {
  [offer] = panel_offers([]) else panic("no color is darker than black")
  expect digits_of(offer.repair) == rgba("#00000082") and offer.is_safe and offer.step == 8.75
  expect offer.own.after == 4.54
  expect panel_offers([("4.5", "21")]).map(each => digits_of(each.repair)) == [rgba("#000000")]
}

test "its other suggestions keep its opacity, and all are in one order" {
  offered = panel_offers([("#00000066", "#404860a0")])
  expect offered.size == 4 and offered.count(each => digits_of(each.repair).opacity == 0xa0) == 3
  expect offered.map(each => each.step).is_sorted()
}

test "a color that can't be seen at all can only be made more opaque" {
  expect panel_offers([("#00000066", "#00000000")]).map(each => digits_of(each.repair))
    == [rgba("#00000082")]
}

test "an opacity is found that passes where both lower and higher ones fail" {
  // As the panel darkens it helps over night, but over snow it passes through the text's own gray.
  edits: List<(Str, Str)> = [
    ("#ffffff", "#767676"),
    ("#101820", "#585858"),
    ("#00000066", "#00000001"),
    ("4.5", "1.7"),
  ]
  raised = panel_offers(edits).filter(each => digits_of(each.repair).opacity > 1)
  expect raised.size == 1 and digits_of(raised[0].repair).opacity < 0x40
}
