// The questions that are asked in front of the main screen.
import extra/term_ui as ui
import ./app { App }
import ./swatches { bad }

const width = ui.Length.fixed(64)

pub fn show(edit app: App) {
  match app.dialog else return {
    :confirm_harm => confirm_harm(edit app)
    :confirm_quit => confirm_quit(edit app)
    :confirm_overwrite => confirm_overwrite(edit app)
    :name_split => if ask_for_text(edit app, "Name the new color") { app.submit_split_name() }
    :type_value(side) => if ask_for_text(edit app, "Try a {side.name} color", "#rrggbb") {
      app.submit_value(side)
    }
    :describe_symbol => if ask_for_text(edit app, "Request a symbol", "what it should be") {
      app.submit_symbol()
    }
  }
}

fn confirm_harm(edit app: App) {
  chosen = (app.open else return).chosen() else return
  broken = chosen.titles(app.palette(), :breaks)
  ui.dialog("harm", "This repair isn't safe", width, () => {
    ui.text("These pairs would fail where they pass now, and be queued:")
    ui.scroll_list(
      "broken",
      broken.size,
      height: :fixed(min(broken.size, 8)),
      at => ui.label("✗ {broken[at]}", style: bad),
    )
    if ui.is_pressed(:char('y'), help: "apply anyway") { app.accept_repair() }
    footer(edit app)
  })
}

fn confirm_quit(edit app: App) {
  ui.dialog("quit", "Save before you quit?", width, () => {
    ui.text("You've made decisions since the last save.")
    if ui.is_pressed(:char('s'), help: "save and quit") and app.save() { ui.quit() }
    if ui.is_pressed(:char('d'), help: "discard and quit") { ui.quit() }
    footer(edit app)
  })
}

fn confirm_overwrite(edit app: App) {
  ui.dialog("overwrite", "Not saved", width, () => {
    ui.text("Something else has changed the file. Saving over it would lose those changes.")
    if ui.is_pressed(:char('o'), help: "overwrite") { _ = app.save(overwrites: true) }
    footer(edit app)
  })
}

// Returns true when the text is submitted.
fn ask_for_text(edit app: App, title: Str, placeholder: Str = "") -> Bool {
  var is_submitted = false
  ui.dialog(title, title, width, () => {
    is_submitted = ui.text_input("answer", edit app.typed, placeholder)
    footer(edit app)
  })

  is_submitted
}

fn footer(edit app: App) {
  ui.text(app.notice, style: bad)
  if ui.is_pressed(:escape, help: "go back") { app.close_dialog() }
  ui.key_help()
}
