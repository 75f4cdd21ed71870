// What the clerk has had time to see. A save brings other people's changes onto the screen, but
// keys that were typed during it were meant for the screen as it was before.
import ./sheets { Change, Workbook }

// How long after a save the screen is taken to be unread.
const time_to_read = 1s

pub type Seen {
  // The records as they were when the clerk last paused, and where they've put loads since.
  book: Frozen<Workbook>,
  own_changes: Map<Text, Text?> = Map(),
  last_save: MonotonicTime? = none,
}

pub fn Seen.new(take book: Frozen<Workbook>) -> Seen { Seen { book } }

// Takes the records that are shown as seen, unless the last save has only just ended.
pub fn Seen.catch_up(edit self, shown: Frozen<Workbook>, now: MonotonicTime) {
  if @last_save is some(end) and now - end < time_to_read { return }
  self = Seen.new(shown)
}

// True if the clerk knows that the load is where the change would take it from.
pub fn Seen.covers(self, change: Change) -> Bool {
  ticket = change.load.ticket
  if @own_changes.get(ticket) is some(stope) { return stope == change.from }
  load = @book.find_load(ticket) else return change.from is none
  @book.stope_name_of(load) == change.from
}

pub fn Seen.record(edit self, change: Change) { @own_changes[change.load.ticket] = change.to }

pub fn Seen.end_save(edit self, now: MonotonicTime) { @last_save = now }
