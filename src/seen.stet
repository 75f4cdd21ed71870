// What the clerk has had time to see. A change may be refused, and a save brings other people's
// changes onto the screen. Keys that were typed ahead were meant for a screen with neither.
import ./sheets { Change, Workbook }

// How long after a save or a refusal the screen is taken to be unread.
const time_to_read = 1s

pub type Seen {
  // The records as they were when the clerk last paused, and where they've put loads since.
  book: Frozen<Workbook>,
  own_changes: Map<Text, Text?> = Map(),
  refusal: Text? = none,
  unread_since: MonotonicTime? = none,
}

// What the clerk may not have known when they typed a change.
pub type Surprise = load_changed | refusal(Text)

pub fn Seen.new(take book: Frozen<Workbook>) -> Seen { Seen { book } }

// Takes the records that are shown as seen, unless the screen is still unread.
pub fn Seen.catch_up(edit self, shown: Frozen<Workbook>, now: MonotonicTime) {
  if @unread_since is some(start) and now - start < time_to_read { return }
  self = Seen.new(shown)
}

// Returns none if the change can be taken as what the clerk meant.
pub fn Seen.surprise(self, change: Change) -> Surprise? {
  if not @covers(change) { return :load_changed }
  :refusal(try @refusal)
}

// True if the clerk knows that the load is where the change would take it from.
fn Seen.covers(self, change: Change) -> Bool {
  ticket = change.load.ticket
  if @own_changes.get(ticket) is some(stope) { return stope == change.from }
  load = @book.find_load(ticket) else return change.from is none
  @book.stope_name_of(load) == change.from
}

pub fn Seen.record(edit self, change: Change) { @own_changes[change.load.ticket] = change.to }

pub fn Seen.end_save(edit self, now: MonotonicTime) { @unread_since = now }

pub fn Seen.show_refusal(edit self, message: Str, now: MonotonicTime) {
  @refusal = message
  @unread_since = now
}

pub fn Seen.dismiss_refusal(edit self) { @refusal = none }
