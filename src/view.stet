// What the screen shows, and what each key does.
import extra/term_ui as ui
import ./ledger { Ledger }
import ./mine { format_time, format_tonnes }

const stope_columns = [
  ui.TableColumn { title: "Stope" },
  ui.TableColumn { title: "Fired at", width: :fit },
  ui.TableColumn { title: "Fired t", width: :fit, align: :right },
  ui.TableColumn { title: "Drawn t", width: :fit, align: :right },
]

pub data App { ledger: Ledger, stope_row: Size = 0 }

// This runs again after every key, so the state changes only inside a handler.
pub fn show(edit app: App) {
  ui.panel("Stopes", () => {
    count = app.ledger.stopes.size()
    app.stope_row = ui.table_list("stopes", stope_columns, count, app.stope_row, (row, column) => {
      id = app.ledger.stopes.id_at(row)
      stope = app.ledger.stopes.at(id)
      match column {
        0 => ui.label(stope.name)
        1 => ui.label(format_time(stope.fired_at))
        2 => ui.label(format_tonnes(stope.fired), align: :right)
        else => ui.label(format_tonnes(app.ledger.drawn(id)), align: :right)
      }
    })
  })

  if ui.is_pressed(:char('q'), mods: :ctrl, help: "quit") { ui.quit() }
  ui.key_help()
}
