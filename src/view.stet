// What the screen shows: the loads above, and the stopes below. input.stet says what each key does.
import idmap { Id }
import extra/term_ui as ui
import extra/tui { Style }
import ./app { App }
import ./dialogs
import ./input { Control, focused }
import ./ledger { Refusal }
import ./load_list { Tab }
import ./marks { Tally }
import ./mine { Load, Stope, Tonnes, format_time, format_tonnes, format_total }
import ./underlining { underline }

// Keys that are typed ahead arrive together, and Esc and the next one mustn't be read as Alt.
pub const options = ui.Options { uses_alt: false }

table LoadColumn | layout: ui.TableColumn {
  mark           | ui.TableColumn { title: "", width: :fixed(1) }
  ticket         | ui.TableColumn { title: "Load", width: :at_most(14) }
  drawn_at       | ui.TableColumn { title: "Drawn at", width: :fit }
  loader         | ui.TableColumn { title: "Loader", width: :at_most(14) }
  tonnes         | ui.TableColumn { title: "Tonnes", width: :fit, align: :right }
  stope          | ui.TableColumn { title: "Stope" }
  aside_reason   | ui.TableColumn { title: "", width: :fit }
}

table StopeColumn | layout: ui.TableColumn {
  stope           | ui.TableColumn { title: "Stope" }
  fired_at        | ui.TableColumn { title: "Fired at", width: :fit }
  fired           | ui.TableColumn { title: "Fired t", width: :fit, align: :right }
  drawn           | ui.TableColumn { title: "Drawn t", width: :fit, align: :right }
  room            | ui.TableColumn { title: "Room t", width: :fit, align: :right }
  refusal         | ui.TableColumn { title: "", width: :fixed(11) }
}

table refusal_label(refusal: Refusal) -> Str {
  :not_fired   => "not fired"
  :fired_later => "fired later"
  :no_room     => "no room"
  :to_mend     => "to mend"
}

table empty_list_message(tab: Tab, is_filtered: Bool) -> Str {
  _            | true  => "No load in this tab matches."
  :unallocated | false => "Every load has a stope."
  :assigned    | false => "No load has a stope yet."
}

// This runs again after every key, so the state changes only inside a handler.
pub fn show(edit app: App) {
  input.watch_screen(edit app)
  ui.panel(loads_title(app), () => loads_panel(edit app))
  loader_lines(app)
  ui.panel(stopes_title(app), () => stopes_panel(edit app))
  status_lines(app)
  ui.label(key_help(app), ui.theme().muted)
  dialogs.show(edit app)
}

// Says where the selected load's loader was. A long name wraps, since its number is at the end.
fn loader_lines(app: App) {
  neighbors = app.neighbors(app.loads.selected() else return)
  ui.text("Same loader before: {stope_and_time(app, neighbors.before)}")
  ui.text("Same loader after:  {stope_and_time(app, neighbors.after)}")
}

fn stope_and_time(app: App, neighbor: Id<Load>?) -> Text {
  load = neighbor else return "none"
  stope = app.place_of(load).stope else panic("a neighbor is in a stope")
  "{stope} at {format_time(app.ledger().loads.at(load).drawn_at)}"
}

fn status_lines(app: App) {
  if app.overview.aside_count > 0 {
    count = app.overview.aside_count.with_noun("load is", "loads are")
    ui.text("{count} set aside. Look in Unallocated, with /aside.", Style { color: :yellow })
  }

  aside = aside_line(app)
  if aside is some(line) { ui.text(line, Style { color: :yellow }) }
  if app.loads.marks.tally is some(tally) {
    ui.text(marks_line(tally, app.loads.marks.unlisted_count), Style { bold: true })
  }

  stope = if focused() == :search { app.stopes.selected() } else { none }
  match app.notice {
    some(:done(message)) => ui.text(message, Style { color: :green })
    some(:refused(message)) => ui.text(message, Style { color: :red, bold: true })
    none => if stope is none and aside is none and app.loads.marks.is_empty() { ui.label("") }
  }

  // The list cuts off the end of a long name, which is where its number is.
  if stope is some(id) { ui.text("Selected: {app.ledger().stopes.at(id).name}") }
}

fn marks_line(tally: Tally, unlisted: Int) -> Text {
  "{tally.count.with_commas()} marked: {format_total(tally.kilograms)} t, "
    + "drawn {format_time(tally.first.drawn_at)} to {format_time(tally.last_drawn_at)}"
    + if unlisted > 0 { " ({unlisted.with_commas()} no longer listed)" } else { "" }
}

// Returns none unless the selected load is set aside. Its row may cut off the stope's name.
fn aside_line(app: App) -> Text? {
  load = try app.loads.selected()
  reason = refusal_label(try app.ledger().aside_reason(load))
  "This one is set aside ({reason}) from {try app.place_of(load).stope}"
}

// The library's own help can't list typing or the arrows.
fn key_help(app: App) -> Str {
  if focused() == :search {
    return "↑↓ stope · Enter choose it · Esc back to the loads · ^Q quit"
  }

  match app.loads.tab {
    _ if not app.loads.marks.is_empty() =>
      "Type a stope for the marked loads · Del unassign them · Esc unmark · ^Q quit"
    :unallocated if app.loads.selected() is some(load) and app.place_of(load).is_aside =>
      "Type a stope to assign · Del clear · → assigned · / find loads · ^Q quit"
    :unallocated => "Type a stope to assign · → assigned · / find loads · Tab stopes · ^Q quit"
    :assigned => "Type a stope to move · Del unassign · ← unallocated · / find loads · ^Q quit"
  }
}

fn loads_title(app: App) -> Text {
  if app.loads.filter.is_empty() { return "Loads" }
  "Loads with \"{app.loads.filter}\"{if app.loads.marks.is_empty() { " (Esc lists them all)" } else { "" }}"
}

fn load_tabs(edit app: App) {
  assigned_count = app.ledger().loads.size() - app.overview.unallocated_count
  unallocated = "Unallocated ({app.overview.unallocated_count.with_commas()})"
  assigned = "Assigned ({assigned_count.with_commas()})"
  var chosen = Size(Int(app.loads.tab))
  ui.tabs("tabs", [unallocated, assigned], edit chosen, takes_focus: false)
  if Tab.all[chosen] != app.loads.tab { app.open_tab(Tab.all[chosen]) }
  app.clicks.watch_tabs()
}

fn loads_panel(edit app: App) {
  ui.row(gap: 1, () => {
    load_tabs(edit app)

    // The line of keys at the bottom has no room for these.
    if focused() == :loads {
      ui.label("Space mark · ^R run · ^U undo", ui.theme().muted, align: :right, width: :fill)
    }
  })

  input.watch_loads(edit app)
  if app.loads.ids.is_empty() {
    ui.label(empty_list_message(app.loads.tab, not app.loads.filter.is_empty()))
  }

  load_table(edit app)
}

fn load_table(edit app: App) {
  columns = LoadColumn.all.filter(column => is_needed(app, column))
  app.loads.row = ui.table_list(
    Control.loads.name,
    columns.map(column => column.layout),
    app.loads.ids.size,
    app.loads.row,
    (row, column) => {
      load_cell(app, app.loads.ids[row], columns[column])
      app.clicks.watch_cell()
    },
  )
}

fn is_needed(app: App, column: LoadColumn) -> Bool {
  match column {
    :mark => not app.loads.marks.is_empty()
    :aside_reason => app.overview.aside_count > 0
    else => true
  }
}

fn load_cell(app: App, id: Id<Load>, column: LoadColumn) {
  load = app.ledger().loads.at(id)
  match column {
    :mark => if app.loads.marks.has(load) { ui.label("*", Style { bold: true }) }
    :ticket => ui.label(load.ticket)
    :drawn_at => ui.label(format_time(load.drawn_at))
    :loader => ui.label(load.loader)
    :tonnes => tonnes_cell(app, load.tonnes)
    :stope => ui.label(app.place_of(id).stope else "")
    :aside_reason => refusal_cell(app.ledger().aside_reason(id))
  }
}

fn stopes_title(app: App) -> Text {
  if not app.loads.marks.is_empty() { return "Stopes for the marked loads" }
  load = app.ledger().loads.at(app.loads.selected() else return "Stopes")
  "Stopes for {load.ticket}: {format_tonnes(load.tonnes)} t, drawn {format_time(load.drawn_at)}"
}

fn stopes_panel(edit app: App) {
  var typed = copy app.stopes.typed
  is_entered =
    ui.text_input(Control.search.name, edit typed, placeholder: "Type part of a stope's name")
  input.watch_search(edit app, typed, is_entered)
  if app.stopes.ids.is_empty() { ui.label("No stope matches.") }
  ui.with_size((width, _) => stope_table(edit app, width))
}

fn stope_table(edit app: App, width: Size) {
  selected = ui.table_list(
    "stopes",
    StopeColumn.all.map(column => column.layout),
    app.stopes.ids.size,
    app.stopes.row,
    takes_focus: false,
    (row, column) => {
      stope_cell(app, app.stopes.ids[row], StopeColumn.all[column])
      app.clicks.watch_cell()
    },
  )

  (first, end) = ui.visible_items("stopes")
  input.watch_stopes(edit app, selected, width, visible_rows: end - first)
}

// A stope that the loads can't go to is dimmed, and says why.
fn stope_cell(app: App, id: Id<Stope>, column: StopeColumn) {
  stope = app.ledger().stopes.at(id)
  refusal = app.refusal(id)
  style = Style { dim: refusal is not none }
  match column {
    :stope => name_cell(stope.name, app.stopes.typed, style)
    :fired_at => ui.label(stope.fired_at.map(moment => format_time(moment)) else "planned", style)
    :fired => tonnes_cell(app, stope.fired, style)
    :drawn => tonnes_cell(app, app.ledger().drawn(id), style)
    :room => tonnes_cell(app, app.ledger().room(id), style)
    :refusal => refusal_cell(refusal)
  }
}

fn refusal_cell(refusal: Refusal?) {
  if refusal is some(reason) { ui.label(refusal_label(reason), Style { color: :red }) }
}

fn name_cell(name: Str, typed: Str, style: Style) {
  runs = underline(name, typed).map(glyph => tui.Run {
    text: glyph.text,
    style: Style { ..style, bold: glyph.is_underlined, underline: glyph.is_underlined },
  })

  ui.styled_text(runs, wraps: false)
}

fn tonnes_cell(app: App, tonnes: Tonnes, style: Style = Style {}) {
  ui.label(format_tonnes(tonnes, app.overview.decimals), style, align: :right)
}
