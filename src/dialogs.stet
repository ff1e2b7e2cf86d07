// The questions and lists that open in front of the main screen.
import extra/term_ui as ui
import ./affected
import ./app { AfterSave, App }
import ./concern { Concern, concerns_about }
import ./palette { Palette }
import ./preview { Preview }
import ./review { Review }
import ./scored_scene { ScoredScene }
import ./swatches { bad, chip, muted }

const width = ui.Length.fixed(64)

const help_text = """
  ↑ ↓   choose a replacement color
  ← →   change the shared color, or split a new one off
  Enter apply the repair
  f b   try a front or a back color, by its name or its digits
  r     request a symbol instead
  Tab   move to the effects, to scroll them
  n p   go to the next or the previous pair in the queue
  a     list all pairs, and open any of them
  u s q undo, save, quit

  A safe repair makes no pair fail where it passed, under any vision or over any scene. It may still harm a pair that fails already, and so return one with a symbol to the queue.
  Δ is how different it looks. Black to white is about 100.
  """

pub fn show(edit app: App) {
  match app.dialog else return {
    :help => help(edit app)
    :all_pairs => all_pairs(edit app)
    :confirm_repair => confirm_repair(edit app)
    :confirm_quit => confirm_quit(edit app)
    :confirm_overwrite(next) => confirm_overwrite(edit app, next)
    :name_split => if ask_for_text(edit app, "Name the new color") { app.submit_split_name() }
    :type_color(side) => if ask_for_text(
      edit app,
      "Try a {side.name} color",
      "a color's name, #rrggbb or #rrggbbaa",
    ) {
      app.submit_color(side)
    }
    :describe_symbol => if ask_for_text(edit app, "Request a symbol", "what it should be") {
      app.submit_symbol()
    }
  }
}

fn help(edit app: App) {
  ui.dialog("help", "Help", width, () => {
    ui.text(help_text)
    footer(edit app)
  })
}

fn all_pairs(edit app: App) {
  count = app.palette().pairs.size
  ui.dialog("pairs", "All pairs, with their worst scores", :percent(95), :percent(90), () => {
    app.listed_pair = ui.list("pairs", count, app.listed_pair, at => pair_row(app.review, at))
    if count > 0 and ui.is_pressed(:enter, help: "open") { app.open_pair(app.listed_pair) }
    footer(edit app)
  })
}

fn pair_row(review: Review, at: Size) {
  current = review.document.palette
  (target, worst) = (current.pairs[at].target, current.worst_score(at))
  (front, back) = target.metric.blend(current.values(at)[current.worst_scene(at)])
  passes = worst >= target.minimum
  verdict = swatches.marked("{worst} {if passes { "≥" } else { "<" }} {target.minimum}", passes)
  ui.row(gap: 1, () => {
    ui.styled_text([chip(front), chip(back)], wraps: false, width: :fixed(4))
    ui.label(current.pairs[at].title(), width: :fill)
    ui.styled_text([verdict], wraps: false, width: :fixed(16))
    ui.label(review.standing(at), width: :fixed(16))
  })
}

// The question's title, and what y would do.
table heading(gravest: Concern, is_split: Bool) -> (Str, Str) {
  :breaks_a_pair   | _     => ("This repair isn't safe", "apply anyway")
  :harms_open_pair | _     => ("Make this pair worse?", "apply anyway")
  :leaves_lock     | true  => ("Split off a locked color?", "split anyway")
  :leaves_lock     | false => ("Move uses off a locked color?", "move anyway")
  :replaces_scene  | _     => ("Replace a scene?", "replace it")
}

fn confirm_repair(edit app: App) {
  chosen = app.chosen() else return
  concerns = concerns_about(chosen)
  gravest = concerns.max_by(each => each.gravity) else panic("a question has a reason")
  (title, action) = heading(gravest, chosen.repair.is_split())

  // With both lists, the question still fits in 24 rows.
  max_rows = if concerns.has(:breaks_a_pair) and concerns.has(:replaces_scene) { 6 } else { 8 }
  ui.dialog("confirm", title, width, () => {
    for concern in concerns { explain(app, concern, max_rows) }
    if ui.is_pressed(:char('y'), help: action) { app.confirm_repair() }
    footer(edit app)
  })
}

fn explain(app: App, concern: Concern, max_rows: Size) {
  (current, offer) = (app.palette(), app.chosen() else return)
  match concern {
    :leaves_lock => explain_lock(current, offer)
    :harms_open_pair => explain_fall(current, offer)
    :breaks_a_pair => list_broken_pairs(current, offer, max_rows)
    :replaces_scene => list_replaced_scenes(current, offer, max_rows)
  }
}

fn explain_lock(current: Palette, offer: Preview) {
  name = current.colors[offer.repair.site.color(current)].name
  ui.text("{name} is locked. Some of its uses would be recolored.")
}

// An open pair that breaks is listed as that instead.
fn explain_fall(current: Palette, offer: Preview) {
  own = offer.own
  if own.outcome is :breaks { return }
  (pair, vision) = (current.pairs[own.pair], current.visions[own.viewing.vision])
  scene = ScoredScene.of(current, own.pair, own.viewing.scene, offer.repair)
  over = scene.map(each => " over {each.in_full(current)}") else ""
  ui.text("{pair.title()} falls from {own.before} to {own.after} under {vision.name}{over}.")
}

fn list_broken_pairs(current: Palette, offer: Preview, max_rows: Size) {
  titles = affected.titles(offer, current, each => each.outcome is :breaks)
  ui.text("These pairs would fail where they pass now, and be queued:")
  ui.scroll_list(
    "broken",
    titles.size,
    height: :fixed(min(titles.size, max_rows)),
    at => ui.label("✗ {titles[at]}", style: bad),
  )
}

fn list_replaced_scenes(current: Palette, offer: Preview, max_rows: Size) {
  change = affected.scene_change(offer, current) else panic("it replaces a scene")
  count = change.titles.size
  ui.text("{change.to} replaces {change.from} as a scene in {count.with_noun("pair", "pairs")}:")
  ui.scroll_list(
    "scenes",
    count,
    height: :fixed(min(count, max_rows)),
    at => ui.label("  {change.titles[at]}"),
  )
}

fn confirm_quit(edit app: App) {
  ui.dialog("quit", "Save before you quit?", width, () => {
    ui.text("You've made decisions since the last save.")
    if ui.is_pressed(:char('s'), help: "save and quit") and app.save(:quit) { ui.quit() }
    if ui.is_pressed(:char('d'), help: "discard and quit") { ui.quit() }
    footer(edit app)
  })
}

fn confirm_overwrite(edit app: App, next: AfterSave) {
  ui.dialog("overwrite", "Not saved", width, () => {
    ui.text("Something else has changed the file. Saving over it would lose those changes.")
    if ui.is_pressed(
      :char('o'),
      help: if next is :quit { "overwrite and quit" } else { "overwrite" },
    ) {
      is_saved = app.save(next, overwrites: true)
      if is_saved and next is :quit { ui.quit() }
    }

    footer(edit app)
  })
}

// Returns true when the text is submitted.
fn ask_for_text(edit app: App, title: Str, placeholder: Str = "") -> Bool {
  var is_submitted = false
  ui.dialog(title, title, width, () => {
    is_submitted = ui.text_input("answer", edit app.typed, placeholder)
    footer(edit app, input_hint: "enter confirm")
  })

  is_submitted
}

// `key_help` leaves out the keys that an input takes, so those need a hint of their own.
fn footer(edit app: App, input_hint: Str = "") {
  ui.text(app.notice, style: bad)
  if ui.is_pressed(:escape, help: "go back") { app.close_dialog() }
  ui.row(gap: 2, () => {
    if not input_hint.is_empty() { ui.label(input_hint, style: muted) }
    ui.key_help()
  })
}
