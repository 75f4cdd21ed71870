// Judges a change on what the workbook holds, makes it, and works out its undo.
part of workbook

// Makes the change in the ledger, and in the cells of the loads file that record it.
pub fn Workbook.apply(edit self, change: Change) {
  spec was = old self

  claim if fails { identical(self, was) } else { is_applied(was, self, change) }

  // It's a conflict just if a load isn't as the clerk saw it, or a chosen stope has gone.
  claim (fails Conflict) == not is_current(was.ledger, change)

  // Otherwise it's refused only if it would break a rule.
  claim if is_current(was.ledger, change) {
    succeeds
      == (is_already_there(was.ledger, change.kind, was.transfers_for(change))
        or are_allowed(was.ledger, was.transfers_for(change)))
  }

  // The file is changed by setting those loads' cells to their stopes' names, and in no other way.
  claim if succeeds {
    @loads_text == csv.with_changes(
      was.loads_text,
      csv.Writer.for_programs(','),
      was.cells_for(change.kind, was.transfers_for(change)),
    )
  }

  if @conflict(change) is some(conflict) { fail conflict }
  transfers = @transfers_for(change)
  cells = @cells_for(change.kind, transfers)
  if not is_already_there(@ledger, change.kind, transfers) { @ledger.transfer(transfers) }
  @loads_text = csv.with_changes(@loads_text, csv.Writer.for_programs(','), cells) catch _ {
    panic("the rows were read from this text")
  }
}

// Returns the change that takes back one which has just been applied, or none if that moved no
// load.
pub fn Workbook.undo_of(self, change: Change) -> Change? {
  // Just the loads that were sent somewhere else go back, each to where it was.
  claim (result is none) == every move in change.moves { move.from.stope == move.to }
  claim if result is some(undo) {
    (every back in undo.moves {
      any move in change.moves { takes_back(back, move) }
    })
      and every move in change.moves {
        move.from.stope == move.to or any back in undo.moves { takes_back(back, move) }
      }
  }

  moves = change.moves.filter(move => move.from.stope != move.to).map(move => {
    // The stope may have been respelled since the clerk chose it.
    id = @find_load(move.load.ticket) else panic("it has just been moved")
    Move { load: move.load, from: @place_of(id), to: move.from.stope }
  })

  Change { kind: :undo, moves: try Moves.of(moves) }
}

spec fn takes_back(back: Move, move: Move) -> Bool {
  back.load == move.load and back.to == move.from.stope and move.from.stope != move.to
}

// A load that has changed counts before a stope that has gone.
fn Workbook.conflict(self, change: Change) -> Conflict? {
  claim (result is none) == is_current(@ledger, change)

  for move in change.moves {
    if not @has_as_seen(move) { return :load_changed(move.load.ticket) }
  }

  for move in change.moves {
    if move.to is some(name) and @find_stope(name) is none { return :stope_gone(name) }
  }

  none
}

fn Workbook.has_as_seen(self, move: Move) -> Bool {
  claim result == any id: Id<Load> { is_as_seen(@ledger, id, move) }

  load = @find_load(move.load.ticket) else return false

  // The clerk meant to mend it, and doesn't know that it's in its stope again.
  if move.from.is_aside and @ledger.stope_of(load) is not none { return false }
  @ledger.loads.at(load) == move.load and @place_of(load).stope == move.from.stope
}

fn Workbook.transfers_for(self, change: Change) -> List<Transfer> {
  proved require is_current(@ledger, change)
  claim stand_for(@ledger, result, change) and are_well_formed(@ledger, result)

  var transfers = List<Transfer>(), loads = Set<Id<Load>>()
  for at, move in change.moves {
    invariant transfers.size == at and are_well_formed(@ledger, transfers)
    invariant every row, transfer in transfers {
      loads.has(transfer.load)
        and is_as_seen(@ledger, transfer.load, change.moves[row])
        and is_chosen(@ledger, transfer.to, change.moves[row])
    }

    load = @find_load(move.load.ticket) else panic("there's no conflict")
    to = move.to.map(name => @find_stope(name) else panic("there's no conflict"))
    if not loads.add(load) { panic("no load has two moves") }
    transfers.push(Transfer { load, to })
  }

  transfers
}

// True if the selected load is in the chosen stope, which then doesn't refuse it for any reason.
fn is_already_there(ledger: Ledger, kind: Kind, transfers: [Transfer]) -> Bool {
  kind is :selected
    and transfers is [only]
    and only.to is some(stope)
    and ledger.stope_of(only.load) == stope
}

// A marked load that stays where it is keeps its cell, however that's spelled.
fn Workbook.cells_for(self, kind: Kind, transfers: [Transfer]) -> List<csv.Change> {
  proved require are_well_formed(@ledger, transfers)
  claim every cell in result {
    any transfer in transfers {
      @is_cell_for(transfer, cell)
        and (kind is :selected or @ledger.named_stope(transfer.load) != transfer.to)
    }
  }

  claim every transfer in transfers {
    @ledger.named_stope(transfer.load) == transfer.to
      or any cell in result { @is_cell_for(transfer, cell) }
  }

  var cells = List<csv.Change>()
  for transfer in transfers {
    if kind is not :selected and @ledger.named_stope(transfer.load) == transfer.to { continue }
    row = @rows_by_ticket[@ledger.loads.at(transfer.load).ticket]
    name = transfer.to.map(stope => copy @ledger.stopes.at(stope).name)
    cells.push(:set(row.number, row.stope_column, name else ""))
  }

  cells
}

// True if it sets the load's own cell to the name of the stope that it goes to, or to blank.
spec fn Workbook.is_cell_for(self, transfer: Transfer, cell: csv.Change) -> Bool {
  @ledger.loads.get(transfer.load) is some(load)
    and @rows_by_ticket.get(load.ticket) is some(row)
    and cell is :set(number, column, name)
    and number == row.number
    and column == row.stope_column
    and name == (name_of(@ledger, transfer.to) else "")
}

// True if each load that the clerk saw has gone to the stope that they chose, and no other's cell
// names a different stope.
pub spec fn is_applied(was: Workbook, now: Workbook, change: Change) -> Bool {
  opaque

  claim if result { is_done(now.ledger, change) }

  now.stopes_text == was.stopes_text
    and identical(now.rows_by_ticket, was.rows_by_ticket)
    and any transfers: List<Transfer> {
      stand_for(was.ledger, transfers, change) and are_moved(was.ledger, now.ledger, transfers)
    }
}

// True if each load is in the stope that the clerk chose.
pub spec fn is_done(ledger: Ledger, change: Change) -> Bool {
  opaque
  every move in change.moves {
    any load: Id<Load> {
      ledger.loads.has(load)
        and ledger.loads.at(load) == move.load
        and is_chosen(ledger, ledger.stope_of(load), move)
    }
  }
}

// True if each load is as the clerk saw it, and each stope that they chose is still there.
spec fn is_current(ledger: Ledger, change: Change) -> Bool {
  every move in change.moves {
    (any load: Id<Load> { is_as_seen(ledger, load, move) })
      and any to: Id<Stope>? { is_chosen(ledger, to, move) }
  }
}

// True if there's one transfer for each move, of the load that was seen to the stope that was
// chosen.
spec fn stand_for(ledger: Ledger, transfers: [Transfer], change: Change) -> Bool {
  transfers.size == change.moves.size and every at, transfer in transfers {
    is_as_seen(ledger, transfer.load, change.moves[at])
      and is_chosen(ledger, transfer.to, change.moves[at])
  }
}

// True if the load's ticket, time, loader, tonnage and stope are all still what the clerk saw, and
// if they saw it set aside, it still is.
pub spec fn is_as_seen(ledger: Ledger, load: Id<Load>, move: Move) -> Bool {
  ledger.loads.has(load)
    and ledger.loads.at(load) == move.load
    and name_of(ledger, ledger.named_stope(load)) == move.from.stope
    and not (move.from.is_aside and ledger.stope_of(load) is not none)
}

// True if `to` is the stope that the clerk chose, or is none and they chose to unassign the load.
spec fn is_chosen(ledger: Ledger, to: Id<Stope>?, move: Move) -> Bool {
  name = move.to else return to is none
  to is some(stope)
    and ledger.stopes.has(stope)
    and is_called(ledger.stopes.at(stope), unicode.name_key(name))
}

spec fn name_of(ledger: Ledger, stope: Id<Stope>?) -> Text? { ledger.stopes.get(try stope)?.name }
