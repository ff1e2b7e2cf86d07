// What the screen shows, and what each key does.
import unicode
import extra/term_ui as ui
import extra/tui { Style }
import ./app { App }
import ./dialogs
import ./open_pair { OpenPair }
import ./palette { NamedColor }
import ./repair_panels
import ./review { Review }
import ./swatches { Comparison, muted }

const min_rows_for_tall_swatches = 20

// This runs again after every key, so change the state only inside a handler.
pub fn show(edit app: App, has_true_color: Bool) {
  // Only the y key confirms a repair.
  claim before App.confirm_repair(_) {
    last ui.is_pressed(key, _, _) returned true and key == :char('y')
  }

  header(app)
  if app.open is not none {
    workbench(edit app)
  } else {
    ui.panel("The queue is empty", height: :fill, padding: (2, 1), () => {
      ui.text("Every pair passes under every vision, or has a symbol requested.")
    })
  }

  status_line(app, has_true_color)
  handle_keys(edit app)
  ui.key_help()
  dialogs.show(edit app)
}

fn handle_keys(edit app: App) {
  if app.open is not none {
    if ui.is_pressed(:enter, help: "apply") { app.choose_repair() }
    if ui.is_pressed(:char('f')) { app.ask_for_color(:front) }
    if ui.is_pressed(:char('b')) { app.ask_for_color(:back) }
    if ui.is_pressed(:char('r'), help: "symbol") { app.ask_for_symbol() }
  }

  if ui.is_pressed(:char('n'), help: "next") { app.browse(1) }
  if ui.is_pressed(:char('p')) { app.browse(-1) }
  if ui.is_pressed(:char('a'), help: "all") { app.list_pairs() }
  if ui.is_pressed(:char('u'), help: "undo") { app.undo() }
  if ui.is_pressed(:char('s'), help: "save") { _ = app.save(:stay) }
  if ui.is_pressed(:char('?'), help: "help") { app.ask(:help) }
  if ui.is_pressed(:char('q'), help: "quit") {
    if app.has_unsaved_work() { app.ask(:confirm_quit) } else { ui.quit() }
  }
}

fn header(app: App) {
  (total, waiting) = (app.palette().pairs.size, app.review.queue.size)
  excused = app.review.excused_count()
  ui.row(gap: 1, padding: (1, 0), () => {
    ui.label("Colors Too Close to Call", style: Style { bold: true }, width: :fill)
    if app.has_unsaved_work() { ui.label("unsaved ·") }
    ui.label("{waiting} to review · {excused} with a symbol · {total - waiting - excused} passing")
  })
}

fn workbench(edit app: App) {
  ui.with_size((_, rows) => {
    open = app.open else return
    pair_panel(app.review, open, edit app.vision_page, is_flat: rows < min_rows_for_tall_swatches)
    repair_panels.offers(edit app)
    repair_panels.effects(app)
  })
}

fn pair_panel(review: Review, open: OpenPair, edit vision_page: Size, is_flat: Bool) {
  current = review.document.palette
  pair = current.pairs[open.pair]
  ui.panel("{pair.title()} · {review.standing(open.pair)}", padding: (1, 0), () => {
    ui.row(gap: 2, () => {
      ui.with_size(height: :fit, (columns, _) => {
        ui.label(describe(current.colors[pair.front], current.colors[pair.back], columns))
      })

      ui.label("{pair.target.metric.name} ≥ {pair.target.minimum}")
    })

    comparison = Comparison { pair: open.pair, proposed: open.chosen(), is_flat }
    comparison.show(current, edit vision_page)
    if pair.symbol is some(symbol) { ui.label("◆ Symbol requested: {symbol.note}") }
  })
}

// If there's too little room, only the names are cut, and at the start, which they often share.
fn describe(front: NamedColor, back: NamedColor, columns: Int) -> Text {
  (middle, end) = (" {value_and_lock(front)} on ", " {value_and_lock(back)}")
  room = columns - middle.size - end.size
  front_name =
    unicode.truncate_start(front.name, max(room / 2, room - unicode.display_width(back.name)))
  back_name = unicode.truncate_start(back.name, room - unicode.display_width(front_name))
  front_name + middle + back_name + end
}

fn value_and_lock(named: NamedColor) -> Text {
  "{named.value}{if named.is_locked { " (locked)" } else { "" }}"
}

fn status_line(app: App, has_true_color: Bool) {
  if app.dialog is none and not app.notice.is_empty() { return ui.label(app.notice) }
  warning = "This terminal's swatches aren't exact. Scores use the stored colors."
  ui.label(if has_true_color { "" } else { warning }, style: muted)
}
