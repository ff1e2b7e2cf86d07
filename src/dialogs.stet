// The questions and lists that open in front of the main screen.
import extra/term_ui as ui
import ./affected { SceneChange }
import ./app { AfterSave, App }
import ./palette { Palette }
import ./preview { Preview }
import ./review { Review }
import ./scored_scene { ScoredScene }
import ./swatches { bad, chip, muted }

const width = ui.Length.fixed(64)

const help_text = """
  ↑ ↓   choose a replacement color
  ← →   change the shared color, or split a new one off
  Enter apply the repair
  f b   try a front or a back color, by its name or its digits
  r     request a symbol instead
  Tab   move to the effects, to scroll them
  n p   go to the next or the previous pair in the queue
  a     list all pairs, and open any of them
  u s q undo, save, quit

  A safe repair makes no pair fail where it passed, under any vision or over any scene. It may still harm a pair that fails already, and so return one with a symbol to the queue.
  Δ is how different it looks. Black to white is about 100.
  """

pub fn show(edit app: App) {
  match app.dialog else return {
    :help => help(edit app)
    :all_pairs => all_pairs(edit app)
    :confirm_repair => confirm_repair(edit app)
    :confirm_quit => confirm_quit(edit app)
    :confirm_overwrite(next) => confirm_overwrite(edit app, next)
    :name_split => if ask_for_text(edit app, "Name the new color") { app.submit_split_name() }
    :type_color(side) => if ask_for_text(
      edit app,
      "Try a {side.name} color",
      "a color's name, #rrggbb or #rrggbbaa",
    ) {
      app.submit_color(side)
    }
    :describe_symbol => if ask_for_text(edit app, "Request a symbol", "what it should be") {
      app.submit_symbol()
    }
  }
}

fn help(edit app: App) {
  ui.dialog("help", "Help", width, () => {
    ui.text(help_text)
    footer(edit app)
  })
}

fn all_pairs(edit app: App) {
  count = app.palette().pairs.size
  ui.dialog("pairs", "All pairs, with their worst scores", :percent(95), :percent(90), () => {
    app.listed_pair = ui.list("pairs", count, app.listed_pair, at => pair_row(app.review, at))
    if count > 0 and ui.is_pressed(:enter, help: "open") { app.open_pair(app.listed_pair) }
    footer(edit app)
  })
}

fn pair_row(review: Review, at: Size) {
  current = review.document.palette
  (target, worst) = (current.pairs[at].target, current.worst_score(at))
  (front, back) = target.metric.blend(current.values(at)[current.worst_scene(at)])
  passes = worst >= target.minimum
  verdict = swatches.marked("{worst} {if passes { "≥" } else { "<" }} {target.minimum}", passes)
  ui.row(gap: 1, () => {
    ui.styled_text([chip(front), chip(back)], wraps: false, width: :fixed(4))
    ui.label(current.pairs[at].title(), width: :fill)
    ui.styled_text([verdict], wraps: false, width: :fixed(16))
    ui.label(review.standing(at), width: :fixed(16))
  })
}

fn confirm_repair(edit app: App) {
  chosen = app.chosen() else return
  current = app.palette()
  locked_name: Text? = if chosen.leaves_lock {
    current.colors[chosen.repair.site.color(current)].name
  } else {
    none
  }

  fall = describe_fall(current, chosen)
  broken = affected.titles(chosen, current, each => each.outcome is :breaks)
  scene_change = affected.scene_change(chosen, current)
  (title, action) = if not chosen.is_safe {
    ("This repair isn't safe", "apply anyway")
  } else if chosen.harms_own() {
    ("Make this pair worse?", "apply anyway")
  } else if not chosen.leaves_lock {
    ("Replace a scene?", "replace it")
  } else if chosen.repair.is_split() {
    ("Split off a locked color?", "split anyway")
  } else {
    ("Move uses off a locked color?", "move anyway")
  }

  // With both lists, the question still fits in 24 rows.
  max_rows = if broken.is_empty() or scene_change is none { 8 } else { 6 }
  ui.dialog("confirm", title, width, () => {
    if locked_name is some(name) {
      ui.text("{name} is locked. Some of its uses would be recolored.")
    }

    if fall is some(words) { ui.text(words) }
    if not broken.is_empty() { broken_pairs(broken, max_rows) }
    if scene_change is some(change) { replaced_scene(change, max_rows) }
    if ui.is_pressed(:char('y'), help: action) { app.confirm_repair() }
    footer(edit app)
  })
}

// An open pair that breaks is listed as that instead.
fn describe_fall(current: Palette, offer: Preview) -> Text? {
  own = offer.own
  if own.outcome is not :worsens { return none }
  (pair, vision) = (current.pairs[own.pair], current.visions[own.viewing.vision])
  scene = ScoredScene.of(current, own.pair, own.viewing.scene, offer.repair)
  over = scene.map(each => " over {each.in_full(current)}") else ""
  "{pair.title()} falls from {own.before} to {own.after} under {vision.name}{over}."
}

fn broken_pairs(titles: [Text], max_rows: Size) {
  ui.text("These pairs would fail where they pass now, and be queued:")
  ui.scroll_list(
    "broken",
    titles.size,
    height: :fixed(min(titles.size, max_rows)),
    at => ui.label("✗ {titles[at]}", style: bad),
  )
}

fn replaced_scene(change: SceneChange, max_rows: Size) {
  count = change.titles.size
  ui.text("{change.to} replaces {change.from} as a scene in {count.with_noun("pair", "pairs")}:")
  ui.scroll_list(
    "scenes",
    count,
    height: :fixed(min(count, max_rows)),
    at => ui.label("  {change.titles[at]}"),
  )
}

fn confirm_quit(edit app: App) {
  ui.dialog("quit", "Save before you quit?", width, () => {
    ui.text("You've made decisions since the last save.")
    if ui.is_pressed(:char('s'), help: "save and quit") and app.save(:quit) { ui.quit() }
    if ui.is_pressed(:char('d'), help: "discard and quit") { ui.quit() }
    footer(edit app)
  })
}

fn confirm_overwrite(edit app: App, next: AfterSave) {
  ui.dialog("overwrite", "Not saved", width, () => {
    ui.text("Something else has changed the file. Saving over it would lose those changes.")
    if ui.is_pressed(
      :char('o'),
      help: if next is :quit { "overwrite and quit" } else { "overwrite" },
    ) {
      is_saved = app.save(next, overwrites: true)
      if is_saved and next is :quit { ui.quit() }
    }

    footer(edit app)
  })
}

// Returns true when the text is submitted.
fn ask_for_text(edit app: App, title: Str, placeholder: Str = "") -> Bool {
  var is_submitted = false
  ui.dialog(title, title, width, () => {
    is_submitted = ui.text_input("answer", edit app.typed, placeholder)
    footer(edit app, input_hint: "enter confirm")
  })

  is_submitted
}

// `key_help` leaves out the keys that an input takes, so those need a hint of their own.
fn footer(edit app: App, input_hint: Str = "") {
  ui.text(app.notice, style: bad)
  if ui.is_pressed(:escape, help: "go back") { app.close_dialog() }
  ui.row(gap: 2, () => {
    if not input_hint.is_empty() { ui.label(input_hint, style: muted) }
    ui.key_help()
  })
}
