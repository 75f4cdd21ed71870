// The loads that the clerk has marked. They're kept as they were seen and not by id, so they mean
// the same after the files have been read again, and any change to one is noticed.
import idmap { Id }
import ./mine { Load, list_order }
import ./sheets { Place, Workbook }

data Mark { load: Load, place: Place }

pub type Marks { by_ticket: Map<Text, Mark> = Map() }

// What the marked loads come to. The screen needs it for every key.
pub type Tally {
  pub readonly count: Size,
  pub readonly kilograms: i128,
  pub readonly first: Load,
  pub readonly last_drawn_at: Moment,
}

pub fn Marks.new() -> Marks { Marks {} }

pub fn Marks.has(self, load: Load) -> Bool { @by_ticket.has(load.ticket) }

pub fn Marks.add(edit self, book: Workbook, id: Id<Load>) {
  load = book.ledger.loads.at(id)
  @by_ticket[load.ticket] = Mark { load, place: book.place_of(id) }
}

pub fn Marks.toggle(edit self, book: Workbook, id: Id<Load>) {
  if @by_ticket.swap_remove(book.ledger.loads.at(id).ticket) is none { @add(book, id) }
}

// Returns none if no load is marked.
pub fn Marks.tally(self) -> Tally? {
  var tally: Tally? = none
  for _, mark in @by_ticket {
    load = mark.load
    if tally is none {
      tally = Tally {
        count: @by_ticket.size,
        kilograms: 0,
        first: load,
        last_drawn_at: load.drawn_at,
      }
    }

    if edit tally is some(so_far) { so_far.add(load) }
  }

  tally
}

fn Tally.add(edit self, load: Load) {
  @kilograms += load.tonnes.units
  if list_order(load) < list_order(@first) { @first = load }
  @last_drawn_at = max(@last_drawn_at, load.drawn_at)
}
