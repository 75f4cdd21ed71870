// The CSV files that hold the mine's records. Nothing here touches the disk.
import csv
import idmap { Groups, Id, IdMap }
import unicode
import ./cells { BadLine, Sheet, cell_in, row_count, time_in, tonnage_in }
import ./ledger { Ledger, is_allowed, is_move }
import ./mine { Load, Stope }

// Both files, and the ledger that they describe.
pub type Workbook {
  pub readonly stopes_text: Text,
  pub readonly loads_text: Text,
  pub readonly ledger: Ledger,
  stopes_by_key: Map<Text, Id<Stope>>,
  rows_by_ticket: Map<Text, LoadRow>,
}
  claim indexes_stopes(@stopes_by_key, @ledger.stopes)
  claim indexes_loads(@rows_by_ticket, @ledger.loads)
  claim @ledger.is_settled()

// True if each stope is found by its name, and nothing else is found. So no two share a name.
spec fn indexes_stopes(by_key: Map<Text, Id<Stope>>, stopes: IdMap<Stope>) -> Bool {
  (every key, id in by_key { stopes.has(id) and is_called(stopes.at(id), key) })
    and (every id: Id<Stope> {
      if stopes.has(id) { by_key.get(unicode.name_key(stopes.at(id).name)) == id }
    })
}

spec fn is_called(stope: Stope, key: Str) -> Bool { unicode.name_key(stope.name) == key }

// True if each load is found by its ticket, and nothing else is found. So no two share a ticket.
spec fn indexes_loads(by_ticket: Map<Text, LoadRow>, loads: IdMap<Load>) -> Bool {
  (every ticket, row in by_ticket { loads.has(row.id) and loads.at(row.id).ticket == ticket })
    and (every id: Id<Load> {
      if loads.has(id) { by_ticket.get(loads.at(id).ticket)?.id == id }
    })
}

// Where a load is in the loads file. `number` and `stope_column` locate its stope's cell.
type LoadRow { id: Id<Load>, line: Int, number: Size, stope_column: Size }

// The stope that a load's cell names, and whether the load is set aside from it.
pub data Place { stope: Text? = none, is_aside: Bool = false }

// A move of a load, as the clerk saw it, between stopes or to or from none. It has names and not
// ids, so that it means the same after the files have been read again.
pub data Change { load: Load, from: Place, to: Text? }

// Someone else has changed what a Change was about.
pub data Conflict {}

// A load that would break one of the mine's rules is set aside. Any other mistake fails.
pub fn Workbook.read(stopes_text: Str, loads_text: Str) -> Workbook {
  claim if succeeds { is_read_from(result, stopes_text, loads_text) }

  (stopes, stopes_by_key) = read_stopes(stopes_text)
  (loads, rows_by_ticket, assignments) = read_loads(loads_text)
  var named = Groups<Stope, Load>.new()
  for at, (row, name) in assignments {
    invariant named.joins(stopes, loads)
    invariant every load: Id<Load> {
      if named.owner_of(load) is some(stope) {
        names_stope(loads_text, loads, load, stopes.at(stope))
      }
    }

    invariant every (done, _) in assignments[..at] { named.owner_of(done.id) is not none }

    stope = stopes_by_key.get(unicode.name_key(name))
      else fail BadLine { file: :loads, line: row.line, problem: "there's no stope called {name}" }
    named.put(stope, row.id)
  }

  ledger = Ledger.new(stopes, loads, named)
  Workbook { stopes_text, loads_text, ledger, stopes_by_key, rows_by_ticket }
}

// True if the book has just the stopes and the loads in these files, and each load is where they
// say.
pub spec fn is_read_from(book: Workbook, stopes_text: Str, loads_text: Str) -> Bool {
  opaque

  claim if result {
    book.stopes_text == stopes_text and book.loads_text == loads_text
  }

  book.stopes_text == stopes_text
    and book.loads_text == loads_text
    and lists_stopes(stopes_text, book.ledger.stopes)
    and lists_loads(loads_text, book.ledger.loads)
    and every load: Id<Load> {
      if book.ledger.loads.has(load) { is_as_written(book.ledger, load, loads_text) }
    }
}

// True if the load is in, or set aside from, the stope that its cell names, or has none and that's
// blank.
spec fn is_as_written(ledger: Ledger, load: Id<Load>, loads_text: Str) -> Bool {
  stope = ledger.named_stope(load) else return stope_cell(loads_text, ledger.loads, load) == ""
  names_stope(loads_text, ledger.loads, load, ledger.stopes.at(stope))
}

spec fn names_stope(loads_text: Str, loads: IdMap<Load>, load: Id<Load>, stope: Stope) -> Bool {
  name = stope_cell(loads_text, loads, load) else return false
  name != "" and is_called(stope, unicode.name_key(name))
}

// What's set aside follows from the stopes, the loads and the stopes that are named for them. So
// it's the same after any changes as it would be if those were read afresh.
pub proof fn sets_aside_by_the_rule(book: Workbook, load: Id<Load>) {
  claim book.ledger.stope_of(load) == ledger.stope_by_rule(book.ledger, load)

  ledger.follows_rule(book.ledger, load)
}

// Case doesn't matter in a stope's name.
pub fn Workbook.find_stope(self, name: Str) -> Id<Stope>? {
  @stopes_by_key.get(unicode.name_key(name))
}

pub fn Workbook.find_load(self, ticket: Str) -> Id<Load>? { @rows_by_ticket.get(ticket)?.id }

pub fn Workbook.place_of(self, load: Id<Load>) -> Place {
  stope = @ledger.named_stope(load) else return Place {}
  Place { stope: @ledger.stopes.at(stope).name, is_aside: @ledger.stope_of(load) is none }
}

// Makes the change in the ledger, and in the one cell of the loads file that records it.
pub fn Workbook.apply(edit self, change: Change) {
  spec was = old self

  claim if fails { identical(self, was) } else { is_applied(was, self, change) }

  // It's a conflict just if the load isn't as the clerk saw it, or the chosen stope has gone.
  claim (fails Conflict) == not any load: Id<Load> {
    any to: Id<Stope>? {
      is_as_seen(was.ledger, load, change) and is_chosen(was.ledger, to, change)
    }
  }

  // Otherwise it's refused only if it would break a rule.
  claim every load: Id<Load> {
    every to: Id<Stope>? {
      if is_as_seen(was.ledger, load, change) and is_chosen(was.ledger, to, change) {
        succeeds == if to is some(stope) { is_allowed(was.ledger, load, stope) } else { true }
      }
    }
  }

  // The file is changed by setting that load's cell to its stope's name, and in no other way.
  claim if succeeds {
    was.rows_by_ticket.get(change.load.ticket) is some(place)
      and @loads_text == csv.with_changes(was.loads_text, csv.Writer.for_programs(','), [
        :set(
          place.number,
          place.stope_column,
          name_of(@ledger, @ledger.stope_of(place.id)) else "",
        ),
      ])
  }

  row = @rows_by_ticket.get(change.load.ticket) else fail Conflict {}
  if @ledger.loads.at(row.id) != change.load { fail Conflict {} }
  if @place_of(row.id).stope != change.from.stope { fail Conflict {} }

  // The clerk meant to mend it, and doesn't know that it's in its stope again.
  if change.from.is_aside and @ledger.stope_of(row.id) is not none { fail Conflict {} }
  if change.to is some(name) {
    @ledger.assign(row.id, @find_stope(name) else fail Conflict {})
  } else {
    @ledger.unassign(row.id)
  }

  cell = csv.Change.set(row.number, row.stope_column, @place_of(row.id).stope else "")
  @loads_text = csv.with_changes(@loads_text, csv.Writer.for_programs(','), [cell]) catch _ {
    panic("the row was read from this text")
  }
}

// True if the load that the clerk saw has gone to the stope that they chose, and no other's
// cell names a different stope.
pub spec fn is_applied(was: Workbook, now: Workbook, change: Change) -> Bool {
  opaque

  claim if result { is_done(now.ledger, change) }

  now.stopes_text == was.stopes_text
    and identical(now.rows_by_ticket, was.rows_by_ticket)
    and any load: Id<Load> {
      is_as_seen(was.ledger, load, change)
        and is_chosen(was.ledger, now.ledger.stope_of(load), change)
        and is_move(was.ledger, now.ledger, load, now.ledger.stope_of(load))
    }
}

// True if the load is in the stope that the clerk chose.
pub spec fn is_done(ledger: Ledger, change: Change) -> Bool {
  opaque
  any load: Id<Load> {
    ledger.loads.has(load)
      and ledger.loads.at(load) == change.load
      and is_chosen(ledger, ledger.stope_of(load), change)
  }
}

// True if the load's ticket, time, loader, tonnage and stope are all still what the clerk saw, and
// if they saw it set aside, it still is.
pub spec fn is_as_seen(ledger: Ledger, load: Id<Load>, change: Change) -> Bool {
  ledger.loads.has(load)
    and ledger.loads.at(load) == change.load
    and name_of(ledger, ledger.named_stope(load)) == change.from.stope
    and not (change.from.is_aside and ledger.stope_of(load) is not none)
}

// True if `to` is the stope that the clerk chose, or is none and they chose to unassign the load.
spec fn is_chosen(ledger: Ledger, to: Id<Stope>?, change: Change) -> Bool {
  name = change.to else return to is none
  to is some(stope)
    and ledger.stopes.has(stope)
    and is_called(ledger.stopes.at(stope), unicode.name_key(name))
}

spec fn name_of(ledger: Ledger, stope: Id<Stope>?) -> Text? { ledger.stopes.get(try stope)?.name }

fn read_stopes(text: Str) -> (IdMap<Stope>, Map<Text, Id<Stope>>) {
  claim if succeeds {
    indexes_stopes(result.1, result.0) and lists_stopes(text, result.0)
  }

  var sheet = Sheet.new(:stopes, text, ["stope", "fired_at", "fired_tonnes", "tolerance_tonnes"])
  var stopes = IdMap<Stope>.new(), by_key = Map<Text, Id<Stope>>()
  while sheet.next() {
    invariant indexes_stopes(by_key, stopes)
    invariant sheet.is_at(text, stopes.size())
    invariant every at, stope in stopes.values { is_stope_row(text, at + 1, stope) }

    name = sheet.name("stope")
    key = unicode.name_key(name)
    if by_key.has(key) { fail sheet.bad_line("{name} is listed twice") }
    stope = Stope {
      name,
      fired_at: sheet.time("fired_at"),
      fired: sheet.tonnage("fired_tonnes"),
      tolerance: sheet.tonnage("tolerance_tonnes"),
    }

    prove is_stope_row(text, stopes.size() + 1, stope)
    by_key[key] = stopes.add(stope)
  }

  (stopes, by_key)
}

// True if there's one stope for each row of the file, and it's what that row says.
spec fn lists_stopes(text: Str, stopes: IdMap<Stope>) -> Bool {
  row_count(text) == stopes.size()
    and every at, stope in stopes.values { is_stope_row(text, at + 1, stope) }
}

spec fn is_stope_row(text: Str, row: Int, stope: Stope) -> Bool {
  cell_in(text, row, "stope") == stope.name
    and time_in(text, row, "fired_at") == stope.fired_at
    and tonnage_in(text, row, "fired_tonnes") == stope.fired
    and tonnage_in(text, row, "tolerance_tonnes") == stope.tolerance
}

// Returns the loads, their rows by ticket, and the rows that name a stope with those names.
fn read_loads(text: Str) -> (IdMap<Load>, Map<Text, LoadRow>, List<(LoadRow, Text)>) {
  claim if succeeds {
    indexes_loads(result.1, result.0)
      and lists_loads(text, result.0)
      and lists_assignments(text, result.0, result.2)
  }

  var sheet = Sheet.new(:loads, text, ["load", "drawn_at", "loader", "tonnes", "stope"])
  var loads = IdMap<Load>.new(), by_ticket = Map<Text, LoadRow>()
  var assignments = List<(LoadRow, Text)>()
  stope_column = sheet.position_of("stope")
  while sheet.next() {
    invariant sheet.is_at(text, loads.size())
    invariant every at, load in loads.values { is_load_row(text, at + 1, load) }
    invariant lists_assignments(text, loads, assignments)

    ticket = sheet.name("load")
    if by_ticket.has(ticket) { fail sheet.bad_line("load {ticket} is listed twice") }
    load = Load {
      ticket,
      drawn_at: sheet.time("drawn_at"),
      loader: sheet.cell("loader"),
      tonnes: sheet.tonnage("tonnes"),
    }

    prove is_load_row(text, loads.size() + 1, load)
    id = loads.add(load)
    row = LoadRow { id, line: sheet.reader.line, number: sheet.reader.row_number, stope_column }
    by_ticket[ticket] = row
    stope_name = sheet.cell("stope")
    if not stope_name.is_empty() { assignments.push((row, stope_name)) }
  }

  (loads, by_ticket, assignments)
}

// True if there's one load for each row of the file, and it's what that row says.
spec fn lists_loads(text: Str, loads: IdMap<Load>) -> Bool {
  row_count(text) == loads.size()
    and every at, load in loads.values { is_load_row(text, at + 1, load) }
}

spec fn is_load_row(text: Str, row: Int, load: Load) -> Bool {
  cell_in(text, row, "load") == load.ticket
    and time_in(text, row, "drawn_at") == load.drawn_at
    and cell_in(text, row, "loader") == load.loader
    and tonnage_in(text, row, "tonnes") == load.tonnes
}

// True if these are the loads whose stope cells aren't blank, each with what its cell has.
spec fn lists_assignments(text: Str, loads: IdMap<Load>, assignments: [(LoadRow, Text)]) -> Bool {
  (every (row, name) in assignments {
    loads.has(row.id) and name != "" and stope_cell(text, loads, row.id) == name
  })
    and every load: Id<Load> {
      if loads.has(load) {
        stope_cell(text, loads, load) == "" or any (row, _) in assignments { row.id == load }
      }
    }
}

spec fn stope_cell(text: Str, loads: IdMap<Load>, load: Id<Load>) -> Str? {
  if loads.has(load) { cell_in(text, loads.position_of(load) + 1, "stope") } else { none }
}
