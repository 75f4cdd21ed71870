// What each key and click does. view.stet calls each handler in its own part of the screen.
//
// A key goes to these in turn, until one takes it:
// 1. `note_key`, which sees every key and takes none.
// 2. `take_key`, which gets ahead of the widgets.
// 3. The widget that has the focus: the list of loads, the search or a dialog's input.
// 4. The rest of that widget's panel: the tabs and `watch_loads`, or `watch_search` and the list of
//    stopes. While a dialog is open, just its own keys count here.
//
// A click goes to the widget that it's on, then to `watch_stopes` if it's in that list, and last to
// `watch_screen`.
import extra/term_ui as ui
import extra/tui
import ./app { App }
import ./clicks { Selection }

// The widgets that can have the focus while no dialog is open.
pub type Control = loads | search

pub fn focused() -> Control? {
  Control.all.first_where(control => ui.has_focus(control.name))
}

fn focus(control: Control) { ui.focus(control.name) }

pub fn watch_screen(edit app: App) {
  control = focused()
  ui.intercept_keys(event => {
    note_key(edit app, control, event)
    take_key(edit app, control, event)
  })

  selection = Selection { load_row: app.loads.row, stope_row: app.stopes.row }
  if app.clicks.watch_screen(selection) is some(first) {
    app.loads.row = first.load_row
    app.stopes.row = first.stope_row

    // The focus doesn't move until every handler has had the click, so this keeps it where it is.
    focus(control else :search)
  }
}

fn note_key(edit app: App, control: Control?, event: tui.Event) {
  app.clicks.interrupt()
  match (control, event) {
    (_, :key(:escape, _)) => app.dismiss_refusal()

    // These pick a stope even if the selection stays where it is, as it does for Up on the first.
    (some(:loads), :key(:tab, _)) => app.stopes.pick()
    (some(:search), :key(:up | :down | :page_up | :page_down, :plain)) => app.stopes.pick()
    else => {}
  }
}

// Returns false if the key is left for the widgets.
fn take_key(edit app: App, control: Control?, event: tui.Event) -> Bool {
  is_search_empty = app.stopes.typed.is_blank()
  match (control, event) {
    // An ordinary shortcut wouldn't work while a dialog is open.
    (_, :key(:char('q'), :ctrl)) => ui.quit()
    (some(:loads), :key(:char(char), :plain)) if char is not '/' | ' ' =>
      begin_search(edit app, "{char}")
    (some(:loads), :paste(text)) => begin_search(edit app, text.words().list().join(" "))

    // These have nothing to edit in an empty search, so they're meant for the loads.
    (some(:search), :key(:delete, :plain)) if is_search_empty => {
      leave_search(edit app)
      app.ask_to_unassign()
    }
    (some(:search), :key(:char('u'), :ctrl)) if is_search_empty => {
      leave_search(edit app)
      app.ask_to_undo()
    }
    else => return false
  }

  true
}

// Enter does nothing here, so holding it down can't assign a second load.
pub fn watch_loads(edit app: App) {
  if ui.is_pressed(:char(' ')) { app.toggle_mark() }
  if ui.is_pressed(:char('r'), mods: :ctrl) { app.mark_run() }
  if ui.is_pressed(:char('u'), mods: :ctrl) { app.ask_to_undo() }
  if ui.is_pressed(:delete) { app.ask_to_unassign() }
  if ui.is_pressed(:char('/')) { app.ask_for_filter("") }
  if ui.is_pressed(:escape) {
    if app.loads.marks.is_empty() { app.set_filter("") } else { app.loads.clear_marks() }
  }
}

// `typed` and `is_entered` are what the search's widget made of the key.
pub fn watch_search(edit app: App, typed: Str, is_entered: Bool) {
  if typed != app.stopes.typed { app.edit_search(typed) }
  if is_entered and app.assign() { focus(:loads) }
  if ui.is_pressed(:escape) { leave_search(edit app) }
}

// `selected` is the row that the list's widget has selected, and the rest is the size that it has.
pub fn watch_stopes(edit app: App, selected: Size, width: Size, visible_rows: Int) {
  // The headings are in row 0, and the last column is kept for a scroll bar.
  is_clicked = clicks.left_press() is some(mouse)
    and 1 <= mouse.row <= visible_rows
    and mouse.column < width - 1

  // The mouse can select a stope while the loads have the focus, and Enter should then choose it.
  if is_clicked or selected != app.stopes.row {
    app.stopes.row = selected
    app.stopes.pick()
    focus(:search)
  }
}

fn begin_search(edit app: App, typed: Str) {
  app.search(typed)
  focus(:search)
}

fn leave_search(edit app: App) {
  app.search("")
  focus(:loads)
}
