// The dialogs. While one is open, only its own keys work, and Ctrl-Q.
import extra/term_ui as ui
import extra/tui { Style }
import ./app { App }
import ./changes { Change }
import ./wording

pub fn show(edit app: App) {
  dialog = copy app.dialog
  match dialog else return {
    :find(draft) => find_dialog(edit app, draft)
    :confirm(change) if change.kind is :undo => undo_dialog(edit app)
    :confirm(change) => unassign_dialog(edit app, change.value)
    :alert(message) => alert_dialog(edit app, message)
  }
}

fn find_dialog(edit app: App, take draft: Text) {
  ui.dialog("find", "Find loads", () => {
    placeholder = "A load, a date, a loader or a stope"
    is_entered = ui.text_input("filter", edit draft, placeholder: placeholder)
    app.ask_for_filter(draft)
    if is_entered {
      app.set_filter(draft)
      app.close_dialog()
    }

    if ui.is_pressed(:escape) { app.close_dialog() }
  })
}

fn unassign_dialog(edit app: App, change: Change) {
  ui.dialog("unassign", "Unassign {wording.subject(change)}?", () => {
    ui.text(wording.foretell_unassignment(change))
    answer_keys(edit app, "unassign")
  })
}

fn undo_dialog(edit app: App) {
  ui.dialog("undo", "Undo your last change?", width: :percent(90), () => {
    ui.text(app.undo?.summary else panic("only a saved change can be undone"))
    answer_keys(edit app, "undo")
  })
}

fn answer_keys(edit app: App, action: Str) {
  if ui.is_pressed(:enter, help: action) { app.answer(true) }
  if ui.is_pressed(:escape, help: "keep") { app.answer(false) }
  ui.key_help()
}

fn alert_dialog(edit app: App, message: Str) {
  ui.dialog("alert", "Not done", width: :percent(90), () => {
    ui.text(message, Style { color: :red, bold: true })
    if ui.is_pressed(:escape, help: "go on") { app.close_dialog() }
    ui.key_help()
  })
}
