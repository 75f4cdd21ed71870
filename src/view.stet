// What the screen shows, and what each key does: the loads above, and the stopes below.
import idmap { Id }
import extra/term_ui as ui
import extra/tui { Style }
import ./app { App }
import ./ledger { Refusal }
import ./mine { Load, Stope, Tonnes, format_time, format_tonnes }

const load_columns = [
  ui.TableColumn { title: "Load", width: :at_most(14) },
  ui.TableColumn { title: "Drawn at", width: :fit },
  ui.TableColumn { title: "Loader", width: :at_most(14) },
  ui.TableColumn { title: "Tonnes", width: :fit, align: :right },
]

const stope_columns = [
  ui.TableColumn { title: "Stope" },
  ui.TableColumn { title: "Fired at", width: :fit },
  ui.TableColumn { title: "Fired t", width: :fit, align: :right },
  ui.TableColumn { title: "Drawn t", width: :fit, align: :right },
  ui.TableColumn { title: "Room t", width: :fit, align: :right },
  ui.TableColumn { title: "", width: :fixed(11) },
]

table refusal_label(refusal: Refusal) -> Str {
  :fired_later => "fired later"
  :no_room     => "no room"
}

// This runs again after every key, so the state changes only inside a handler.
pub fn show(edit app: App) {
  ui.panel("Loads", () => load_list(edit app))
  ui.panel("Stopes", () => stope_list(edit app))
  if ui.is_pressed(:char('q'), mods: :ctrl, help: "quit") { ui.quit() }
  ui.key_help()
}

fn load_list(edit app: App) {
  if app.loads.is_empty() { ui.label("Every load has a stope.") }
  app.load_row = ui.table_list(
    "loads",
    load_columns,
    app.loads.size,
    app.load_row,
    (row, column) => { load_cell(app, app.loads[row], column) },
  )
}

fn load_cell(app: App, id: Id<Load>, column: Size) {
  load = app.ledger().loads.at(id)
  match column {
    0 => ui.label(load.ticket)
    1 => ui.label(format_time(load.drawn_at))
    2 => ui.label(load.loader)
    else => tonnes_cell(app, load.tonnes)
  }
}

fn stope_list(edit app: App) {
  app.stope_row = ui.table_list(
    "stopes",
    stope_columns,
    app.stopes.size,
    app.stope_row,
    (row, column) => stope_cell(app, app.stopes[row], column),
  )
}

// A stope that the selected load can't go to is dimmed, and says why.
fn stope_cell(app: App, id: Id<Stope>, column: Size) {
  stope = app.ledger().stopes.at(id)
  refusal = app.refusal(id)
  style = Style { dim: refusal is not none }
  match column {
    0 => ui.label(stope.name, style)
    1 => ui.label(format_time(stope.fired_at), style)
    2 => tonnes_cell(app, stope.fired, style)
    3 => tonnes_cell(app, app.ledger().drawn(id), style)
    4 => tonnes_cell(app, app.ledger().room(id), style)
    else => if refusal is some(reason) { ui.label(refusal_label(reason), Style { color: :red }) }
  }
}

fn tonnes_cell(app: App, tonnes: Tonnes, style: Style = Style {}) {
  ui.label(format_tonnes(tonnes, app.places), style, align: :right)
}
