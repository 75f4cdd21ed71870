// Reads the two CSV files that hold the mine's records. Nothing here touches the disk. Once a
// workbook has been read, only judging.stet changes it.
part judging

import csv
import idmap { Groups, Id, IdMap }
import unicode
import ./changes { Change, Conflict, Kind, Move, Moves }
import ./ledger { Ledger, Transfer, are_allowed, are_moved, are_well_formed }
import ./mine { Load, Place, Stope, Tonnage }
import ./sheet { BadLine, Sheet, cell_in, row_count, time_in, tonnage_in }

// Both files, and the ledger that they describe.
pub type Workbook {
  pub readonly stopes_text: Text,
  pub readonly loads_text: Text,
  pub readonly ledger: Ledger,
  stopes_by_key: Map<Text, Id<Stope>>,
  rows_by_ticket: Map<Text, LoadRow>,
}
  claim indexes_stopes(@stopes_by_key, @ledger.stopes)
  claim indexes_loads(@rows_by_ticket, @ledger.loads)
  claim @ledger.is_settled()

// True if each stope is found by its name, and nothing else is found. So no two share a name.
spec fn indexes_stopes(by_key: Map<Text, Id<Stope>>, stopes: IdMap<Stope>) -> Bool {
  (every key, id in by_key { stopes.has(id) and is_called(stopes.at(id), key) })
    and (every id: Id<Stope> {
      if stopes.has(id) { by_key.get(unicode.name_key(stopes.at(id).name)) == id }
    })
}

spec fn is_called(stope: Stope, key: Str) -> Bool { unicode.name_key(stope.name) == key }

// True if each load is found by its ticket, and nothing else is found. So no two share a ticket.
spec fn indexes_loads(by_ticket: Map<Text, LoadRow>, loads: IdMap<Load>) -> Bool {
  (every ticket, row in by_ticket { loads.has(row.id) and loads.at(row.id).ticket == ticket })
    and (every id: Id<Load> {
      if loads.has(id) { by_ticket.get(loads.at(id).ticket)?.id == id }
    })
}

// Where a load is in the loads file. `number` and `stope_column` locate its stope's cell.
type LoadRow { id: Id<Load>, line: Int, number: Size, stope_column: Size }

// A load that would break one of the mine's rules is set aside. Any other mistake fails.
pub fn Workbook.read(stopes_text: Str, loads_text: Str) -> Workbook {
  claim if succeeds { is_read_from(result, stopes_text, loads_text) }

  StopesFile { stopes, stopes_by_key } = read_stopes(stopes_text)
  LoadsFile { loads, rows_by_ticket, assignments } = read_loads(loads_text)
  var named = Groups<Stope, Load>.new()
  for at, (row, name) in assignments {
    invariant named.joins(stopes, loads)
    invariant every load: Id<Load> {
      if named.owner_of(load) is some(stope) {
        names_stope(loads_text, loads, load, stopes.at(stope))
      }
    }

    invariant every (done, _) in assignments[..at] { named.owner_of(done.id) is not none }

    stope = stopes_by_key.get(unicode.name_key(name))
      else fail BadLine { file: :loads, line: row.line, problem: "there's no stope called {name}" }
    named.put(stope, row.id)
  }

  ledger = Ledger.new(stopes, loads, named)
  Workbook { stopes_text, loads_text, ledger, stopes_by_key, rows_by_ticket }
}

// True if the book has just the stopes and the loads in these files, and each load is where they
// say.
pub spec fn is_read_from(book: Workbook, stopes_text: Str, loads_text: Str) -> Bool {
  opaque

  claim if result {
    book.stopes_text == stopes_text and book.loads_text == loads_text
  }

  book.stopes_text == stopes_text
    and book.loads_text == loads_text
    and lists_stopes(stopes_text, book.ledger.stopes)
    and lists_loads(loads_text, book.ledger.loads)
    and every load: Id<Load> {
      if book.ledger.loads.has(load) { is_as_written(book.ledger, load, loads_text) }
    }
}

// True if the load is in, or set aside from, the stope that its cell names, or has none and that's
// blank.
spec fn is_as_written(ledger: Ledger, load: Id<Load>, loads_text: Str) -> Bool {
  stope = ledger.named_stope(load) else return stope_cell(loads_text, ledger.loads, load) == ""
  names_stope(loads_text, ledger.loads, load, ledger.stopes.at(stope))
}

spec fn names_stope(loads_text: Str, loads: IdMap<Load>, load: Id<Load>, stope: Stope) -> Bool {
  name = stope_cell(loads_text, loads, load) else return false
  name != "" and is_called(stope, unicode.name_key(name))
}

// What's set aside follows from the stopes, the loads and the stopes that are named for them. So
// it's the same after any changes as it would be if those were read afresh.
pub proof fn sets_aside_by_the_rule(book: Workbook, load: Id<Load>) {
  claim book.ledger.stope_of(load) == ledger.stope_by_rule(book.ledger, load)

  ledger.follows_rule(book.ledger, load)
}

// Case doesn't matter in a stope's name.
pub fn Workbook.find_stope(self, name: Str) -> Id<Stope>? {
  @stopes_by_key.get(unicode.name_key(name))
}

pub fn Workbook.find_load(self, ticket: Str) -> Id<Load>? { @rows_by_ticket.get(ticket)?.id }

pub fn Workbook.place_of(self, load: Id<Load>) -> Place {
  stope = @ledger.named_stope(load) else return Place {}
  Place { stope: @ledger.stopes.at(stope).name, is_aside: @ledger.stope_of(load) is none }
}

data StopesFile { stopes: IdMap<Stope>, stopes_by_key: Map<Text, Id<Stope>> }

fn read_stopes(text: Str) -> StopesFile {
  claim if succeeds {
    indexes_stopes(result.stopes_by_key, result.stopes) and lists_stopes(text, result.stopes)
  }

  var sheet = Sheet.new(:stopes, text, ["stope", "fired_at", "fired_tonnes", "tolerance_tonnes"])
  var stopes = IdMap<Stope>.new(), by_key = Map<Text, Id<Stope>>()
  while sheet.next() {
    invariant indexes_stopes(by_key, stopes)
    invariant sheet.is_at(text, stopes.size())
    invariant every at, stope in stopes.values { is_stope_row(text, at + 1, stope) }

    name = sheet.name("stope")
    key = unicode.name_key(name)
    if by_key.has(key) { fail sheet.bad_line("{name} is listed twice") }
    is_planned = sheet.cell("fired_at").is_empty()
    stope = Stope {
      name,
      fired_at: if is_planned { none } else { sheet.time("fired_at") },
      fired: stope_tonnage(sheet, "fired_tonnes", is_planned),
      tolerance: stope_tonnage(sheet, "tolerance_tonnes", is_planned),
    }

    prove is_stope_row(text, stopes.size() + 1, stope)
    by_key[key] = stopes.add(stope)
  }

  StopesFile { stopes, stopes_by_key: by_key }
}

// Only a planned stope may leave a tonnage blank.
fn stope_tonnage(sheet: Sheet, column: Str, is_planned: Bool) -> Tonnage {
  if is_planned and sheet.cell(column).is_empty() { 0 } else { sheet.tonnage(column) }
}

// True if there's one stope for each row of the file, and it's what that row says.
spec fn lists_stopes(text: Str, stopes: IdMap<Stope>) -> Bool {
  row_count(text) == stopes.size()
    and every at, stope in stopes.values { is_stope_row(text, at + 1, stope) }
}

spec fn is_stope_row(text: Str, row: Int, stope: Stope) -> Bool {
  cell_in(text, row, "stope") == stope.name
    and (match stope.fired_at {
      none => cell_in(text, row, "fired_at") == ""
      some(fired_at) =>
        cell_in(text, row, "fired_at") != "" and time_in(text, row, "fired_at") == fired_at
    })
    and is_stope_tonnage(text, row, "fired_tonnes", stope.fired)
    and is_stope_tonnage(text, row, "tolerance_tonnes", stope.tolerance)
}

// True if the cell has this tonnage. A blank one counts as 0 if the row has no firing time.
spec fn is_stope_tonnage(text: Str, row: Int, column: Str, tonnes: Tonnage) -> Bool {
  if cell_in(text, row, "fired_at") == "" and cell_in(text, row, column) == "" {
    tonnes == 0
  } else {
    tonnage_in(text, row, column) == tonnes
  }
}

data LoadsFile {
  loads: IdMap<Load>,
  rows_by_ticket: Map<Text, LoadRow>,
  // The rows whose cells name a stope, each with that name.
  assignments: List<(LoadRow, Text)>,
}

fn read_loads(text: Str) -> LoadsFile {
  claim if succeeds {
    indexes_loads(result.rows_by_ticket, result.loads)
      and lists_loads(text, result.loads)
      and lists_assignments(text, result.loads, result.assignments)
  }

  var sheet = Sheet.new(:loads, text, ["load", "drawn_at", "loader", "tonnes", "stope"])
  var loads = IdMap<Load>.new(), by_ticket = Map<Text, LoadRow>()
  var assignments = List<(LoadRow, Text)>()
  stope_column = sheet.position_of("stope")
  while sheet.next() {
    invariant sheet.is_at(text, loads.size())
    invariant every at, load in loads.values { is_load_row(text, at + 1, load) }
    invariant lists_assignments(text, loads, assignments)

    ticket = sheet.name("load")
    if by_ticket.has(ticket) { fail sheet.bad_line("load {ticket} is listed twice") }
    load = Load {
      ticket,
      drawn_at: sheet.time("drawn_at"),
      loader: sheet.cell("loader"),
      tonnes: sheet.tonnage("tonnes"),
    }

    prove is_load_row(text, loads.size() + 1, load)
    id = loads.add(load)
    row = LoadRow { id, line: sheet.reader.line, number: sheet.reader.row_number, stope_column }
    by_ticket[ticket] = row
    stope_name = sheet.cell("stope")
    if not stope_name.is_empty() { assignments.push((row, stope_name)) }
  }

  LoadsFile { loads, rows_by_ticket: by_ticket, assignments }
}

// True if there's one load for each row of the file, and it's what that row says.
spec fn lists_loads(text: Str, loads: IdMap<Load>) -> Bool {
  row_count(text) == loads.size()
    and every at, load in loads.values { is_load_row(text, at + 1, load) }
}

spec fn is_load_row(text: Str, row: Int, load: Load) -> Bool {
  cell_in(text, row, "load") == load.ticket
    and time_in(text, row, "drawn_at") == load.drawn_at
    and cell_in(text, row, "loader") == load.loader
    and tonnage_in(text, row, "tonnes") == load.tonnes
}

// True if these are the loads whose stope cells aren't blank, each with what its cell has.
spec fn lists_assignments(text: Str, loads: IdMap<Load>, assignments: [(LoadRow, Text)]) -> Bool {
  (every (row, name) in assignments {
    loads.has(row.id) and name != "" and stope_cell(text, loads, row.id) == name
  })
    and every load: Id<Load> {
      if loads.has(load) {
        stope_cell(text, loads, load) == "" or any (row, _) in assignments { row.id == load }
      }
    }
}

spec fn stope_cell(text: Str, loads: IdMap<Load>, load: Id<Load>) -> Str? {
  if loads.has(load) { cell_in(text, loads.position_of(load) + 1, "stope") } else { none }
}
