// The loads that the clerk has marked. They're kept as they were seen and not by id, so they mean
// the same after the files have been read again, and any change to one is noticed.
import idmap { Id }
import ./changes { Change, Move }
import ./ledger { Intake }
import ./mine { Load, Place, Stope, list_order }
import ./workbook { Workbook }

data Mark { load: Load, place: Place }

pub type Marks {
  // It's frozen because the screen's state is copied for every key.
  by_ticket: Frozen<Map<Text, Mark>> = Frozen.of(Map()),
  // It's none just if no load is marked.
  pub readonly tally: Tally? = none,
  // Someone else's change may take a marked load off the list.
  pub readonly unlisted_count: Int = 0,
}

// What the marked loads come to. The screen needs it for every key.
pub type Tally {
  pub readonly count: Size = 0,
  pub readonly kilograms: i128 = 0,
  pub readonly first: Load,
  pub readonly last_drawn_at: Moment,
  // How much of them each stope has already.
  kilograms_in: Map<Id<Stope>, i128> = Map(),
}

pub fn Marks.new() -> Marks { Marks {} }

pub fn Marks.is_empty(self) -> Bool { @by_ticket.is_empty() }

pub fn Marks.has(self, load: Load) -> Bool { @by_ticket.has(load.ticket) }

// Marks or unmarks a load that's listed.
pub fn Marks.toggle(edit self, book: Workbook, id: Id<Load>) {
  @by_ticket.edit_value(marks => {
    if marks.swap_remove(book.ledger.loads.at(id).ticket) is none { add_mark(edit marks, book, id) }
  })

  @tally = tally_of(@by_ticket.value, book)
}

// Marks loads that are listed.
pub fn Marks.add_all(edit self, book: Workbook, ids: [Id<Load>]) {
  @by_ticket.edit_value(marks => for id in ids { add_mark(edit marks, book, id) })
  @tally = tally_of(@by_ticket.value, book)
}

fn add_mark(edit marks: Map<Text, Mark>, book: Workbook, id: Id<Load>) {
  load = book.ledger.loads.at(id)
  marks[load.ticket] = Mark { load, place: book.place_of(id) }
}

// Brings the counts up to date, after the records or the list have changed.
pub fn Marks.recount(edit self, book: Workbook, listed: [Id<Load>]) {
  if @is_empty() { return }
  @tally = tally_of(@by_ticket.value, book)
  @unlisted_count = @by_ticket.size - listed.count(id => @has(book.ledger.loads.at(id)))
}

// Returns the change that sends every marked load to this stope, or to none.
pub fn Marks.change_to(self, to: Text?) -> Change {
  require not @is_empty()
  claim @are_sent_by(result, to)

  moves = @by_ticket.map((_, mark) => Move { load: mark.load, from: mark.place, to })
  Change { kind: :marked, moves: moves.sorted_by(move => list_order(move.load)) }
}

// True if the change sends each marked load, as it was seen, to this stope, and moves no other.
pub spec fn Marks.are_sent_by(self, change: Change, to: Text?) -> Bool {
  (every _, mark in @by_ticket.value {
    any move in change.moves { is_sent_by(mark, move, to) }
  })
    and every move in change.moves {
      any _, mark in @by_ticket.value { is_sent_by(mark, move, to) }
    }
}

spec fn is_sent_by(mark: Mark, move: Move, to: Text?) -> Bool {
  move.load == mark.load and move.from == mark.place and move.to == to
}

fn tally_of(marks: Map<Text, Mark>, book: Workbook) -> Tally? {
  var tally: Tally? = none
  for ticket, mark in marks {
    if tally is none {
      tally = Tally { first: mark.load, last_drawn_at: mark.load.drawn_at }
    }

    stope = if book.find_load(ticket) is some(id) { book.ledger.stope_of(id) } else { none }
    if edit tally is some(so_far) { so_far.add(mark.load, stope) }
  }

  tally
}

fn Tally.add(edit self, load: Load, stope: Id<Stope>?) {
  @count += 1
  @kilograms += load.tonnes.units
  if list_order(load) < list_order(@first) { @first = load }
  @last_drawn_at = max(@last_drawn_at, load.drawn_at)
  if stope is some(id) { @kilograms_in.get_or_insert(id, 0) += load.tonnes.units }
}

// Returns what the marked loads would ask of the stope.
pub fn Tally.intake(self, stope: Id<Stope>) -> Intake {
  Intake { earliest: @first, kilograms: @kilograms - (@kilograms_in.get(stope) else 0) }
}
