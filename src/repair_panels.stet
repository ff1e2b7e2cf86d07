// The panels that list the repairs on offer, and what the selected one does to every other use.
import unicode
import extra/term_ui as ui
import extra/tui { Run, Style }
import ./affected
import ./app { App }
import ./effect { Effect, Influence, Outcome }
import ./labels
import ./open_pair { OpenPair }
import ./palette { Palette }
import ./preview { Preview }
import ./refusal
import ./scored_scene { ScoredScene }
import ./site { Scope, Side }
import ./swatches { bad, chip, good, marked, muted }

table scope_title(scope: Scope) -> Str {
  :shared => "Change shared"
  :screen => "Split for screen"
  :pair   => "Split for pair"
}

table outcome_label(outcome: Outcome) -> Str {
  :breaks       => "✗ BREAKS"
  :worsens      => "✗ worse"
  :fixes        => "✓ fixed"
  :improves     => "✗ better"
  :still_fails  => "✗ same"
  :still_passes => "✓ passes"
}

table influence_style(influence: Influence) -> Style {
  :harms   => bad
  :helps   => good
  :neither => muted
}

const arrow = Run { text: "→" }

// At 80 columns, this leaves room in an offer's row for its value, its Δ and "locked".
const max_name_columns = 20
const min_name_columns = 6

pub fn offers(edit app: App) {
  if ui.is_pressed(:left) { app.shift_scope(-1) }
  if ui.is_pressed(:right) { app.shift_scope(1) }
  ui.panel("Repairs · ↑↓ color · ←→ where", height: :weighted(7), padding: (1, 0), () => {
    open = app.open else return
    current = app.palette()
    scope_tabs(open)
    offered = open.offers(open.scope)
    if offered.is_empty() { explain_no_offers(current, open) }

    // There's room for "#rrggbb Δ100.00", and for two more digits if any value has them.
    value_columns = if offered.all(each => each.repair.value(current).is_opaque()) {
      15
    } else {
      17
    }

    selected = ui.list(
      "offers",
      offered.size,
      open.selected,
      at => offer_row(current, offered[at], value_columns),
    )
    app.select(selected)
  })
}

fn scope_tabs(open: OpenPair) {
  ui.row(gap: 1, () => {
    for scope in Scope.all {
      title = "{scope_title(scope)}: {open.offers(scope).count(each => each.is_safe)} safe"
      if scope == open.scope {
        ui.label("[{title}]", style: Style { bold: true })
      } else {
        ui.label(" {title} ", style: muted)
      }
    }
  })
}

fn explain_no_offers(current: Palette, open: OpenPair) {
  if current.failures(open.pair).is_empty() {
    return ui.label("This pair passes under every vision.")
  }

  for side in Side.all {
    site = open.site(side)
    reason =
      refusal.of_any_digits(current, site)?.message else "No value was found that fixes this pair."
    ui.label("{current.colors[site.color(current)].name}: {reason}")
  }
}

fn offer_row(current: Palette, offer: Preview, value_columns: Size) {
  site = offer.repair.site
  original = current.colors[site.color(current)]
  (metric, scene) = (current.pairs[site.pair].target.metric, current.worst_scene(site.pair))
  was = site.side.look(metric.blend(current.values(site.pair)[scene]))
  now = site.side.look(metric.blend(offer.own.values[scene]))
  ui.row(gap: 1, () => {
    ui.styled_text(
      [marked(if offer.is_safe { "safe" } else { "unsafe" }, offer.is_safe)],
      wraps: false,
      width: :fixed(8),
    )
    ui.with_size(width: :percent(16), height: :fit, (columns, _) => {
      ui.label(unicode.truncate_start(original.name, columns))
    })

    ui.styled_text([chip(was), arrow, chip(now)], wraps: false, width: :fixed(5))
    ui.with_size(height: :fit, (columns, _) => ui.row(gap: 1, () => {
      if offer.repair.replacement is :named(color) {
        room = name_columns(current, offer, columns - value_columns)
        ui.label(unicode.truncate_start(current.colors[color].name, room))
      }

      ui.label("{offer.repair.value(current)} Δ{offer.step}", width: :fixed(value_columns))
      if offer.leaves_lock { ui.label("locked", style: bad) }
      ui.label(summary(current, offer), width: :fill)
    }))
  })
}

// A long name gives way to the warning that the open pair is harmed, which has no row of its own.
fn name_columns(current: Palette, offer: Preview, columns: Int) -> Size {
  if not offer.harms_own() { return max_name_columns }
  lock = if offer.leaves_lock { " locked" } else { "" }
  rest = " {lock} harms {current.pairs[offer.own.pair].screen}…"
  (columns - unicode.display_width(rest)).clamp(min_name_columns, max_name_columns)
}

// Which screens the repair harms and which it helps.
fn summary(current: Palette, offer: Preview) -> Text {
  var parts = List<Text>()
  for influence in [Influence.harms, Influence.helps] {
    screens = affected.screens(offer, current, influence)
    if not screens.is_empty() { parts.push("{influence.name} {screens.join(", ")}") }
  }

  parts.join(" · ")
}

pub fn effects(app: App) {
  chosen = app.chosen() else return
  current = app.palette()
  site = chosen.repair.site
  original = current.colors[site.color(current)]
  other_uses = chosen.others.size.with_noun("other use", "other uses")
  ui.panel(
    "Effect on {other_uses} of the {site.side.name} color, {original.name}",
    height: :weighted(6),
    padding: (1, 0),
    () => {
      returning_pairs(current, chosen)
      if chosen.others.is_empty() { ui.label("No other pair would change.") }

      // A list with another name starts at its top, which is where the harm is.
      name = "effects of {chosen.repair}"
      ui.with_size((columns, _) => {
        scene_columns = scene_column_width(current, chosen, columns)
        ui.scroll_list(
          name,
          chosen.others.size,
          at => effect_row(current, chosen, chosen.others[at], scene_columns),
        )
      })
    },
  )
}

// This stays above the rows, which leave out the open pair and may not all fit. If the titles don't
// fit here, the count still does, and the rows have the same mark.
fn returning_pairs(current: Palette, offer: Preview) {
  titles = affected.titles(offer, current, each => each.returns_to_queue)
  if titles.is_empty() { return }
  ui.label(
    "◆ {titles.size} with a symbol would return to the queue: {titles.join("; ")}",
    style: bad,
  )
}

// The scenes' column takes its room from the titles, so it's no wider than it has to be. Out of a
// row's columns, it may have an eighth for one name, and a fifth for two.
fn scene_column_width(current: Palette, offer: Preview, columns: Size) -> Size {
  widths = offer.others.map(effect => {
    scene = ScoredScene.of(current, effect.pair, effect.viewing.scene, offer.repair) else return 0
    room = columns / if scene.new_color is none { 8 } else { 5 }
    min(unicode.display_width(scene.in_full(current)), room)
  })

  widths.max() else 0
}

fn effect_row(current: Palette, offer: Preview, effect: Effect, scene_columns: Size) {
  (pair, vision) = (current.pairs[effect.pair], current.visions[effect.viewing.vision])
  was = swatches.small(pair, vision, current.values(effect.pair)[effect.viewing.scene])
  now = swatches.small(pair, vision, effect.values[effect.viewing.scene])
  minimum = pair.target.minimum.text().without_trailing_zeros()
  ui.row(gap: 1, () => {
    ui.label(
      outcome_label(effect.outcome),
      style: influence_style(effect.outcome.influence),
      width: :fixed(8),
    )
    ui.label(if effect.returns_to_queue { "◆ {pair.title()}" } else { pair.title() }, width: :fill)
    ui.styled_text([was, arrow, now], wraps: false, width: :fixed(9))
    ui.label("{effect.before.text().pad_start(5)}→{effect.after}", width: :fixed(11))
    ui.label("≥{minimum.pad_end(3)}", style: muted)
    ui.with_size(width: :percent(18), height: :fit, (columns, _) => {
      ui.label(labels.short_name(vision.name, columns), style: muted)
    })

    if scene_columns > 0 {
      scene = ScoredScene.of(current, effect.pair, effect.viewing.scene, offer.repair)
      ui.label(
        scene?.fitted(current, scene_columns) else "",
        style: muted,
        width: :fixed(scene_columns),
      )
    }
  })
}
