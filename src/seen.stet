// What the clerk has had time to see. A change may be refused, and a save brings other people's
// changes onto the screen. Keys that were typed ahead were meant for a screen with neither.
import idmap { Id }
import ./changes { Change }
import ./mine { Load, Place, list_order }
import ./workbook { Workbook }

// How long after a save or a refusal the screen is taken to be unread.
const time_to_read = 1s

pub type Seen {
  // The records as they were when the clerk last paused, and where they've put loads since.
  book: Frozen<Workbook>,
  own_changes: Frozen<Map<Text, Text?>> = Frozen.of(Map()),
  // The earliest load of the last save, if that succeeded. Typing ahead goes on from there.
  just_saved: Load? = none,
  refusal: Text? = none,
  unread_since: MonotonicTime? = none,
}

// What the clerk may not have known when they typed a change.
pub type Surprise = load_changed(Text) | list_changed | asides_changed | refusal(Text)

pub fn Seen.new(take book: Frozen<Workbook>) -> Seen { Seen { book } }

// Takes the records that are shown as seen, unless the screen is still unread.
pub fn Seen.catch_up(edit self, shown: Frozen<Workbook>, now: MonotonicTime) {
  if @unread_since is some(start) and now - start < time_to_read { return }
  self = Seen.new(shown)
}

// Returns none if the change can be taken as what the clerk meant. `listed` are the loads on the
// screen, and `is_listed` says whether a load would be among them if it were in a given place.
pub fn Seen.surprise(
  self,
  change: Change,
  shown: Workbook,
  listed: [Id<Load>],
  selected: Id<Load>?,
  is_listed: fn(Load, Place) -> Bool,
) -> Surprise? {
  // An undo isn't aimed by the screen, so only a refusal can make it mean something else.
  if change.kind is :undo { return :refusal(try @refusal) }
  for move in change.moves {
    ticket = move.load.ticket
    if @place_of(ticket).stope != move.from.stope { return :load_changed(ticket) }
    if change.kind is :marked and @knows_otherwise(move.load) { return :load_changed(ticket) }
  }

  if @refusal is some(message) { return :refusal(message) }
  var span = Span.around(try @just_saved, change, shown, listed)

  // Space stays on the last load, so it may have unmarked that when it was meant for one beyond.
  if selected == listed.last() { span.last = none }
  actual = listed.filter(id => span.has(shown.ledger.loads.at(id)))
  expected = @book.ledger.loads.values
    .filter(load => span.has(load) and is_listed(load, @place_of(load.ticket)))
    .sorted_by(load => list_order(load))
  if actual.map(id => copy shown.ledger.loads.at(id)) != expected {
    // The clerk's own change can let a load back into its stope.
    is_by_asides = shown.ledger.loads.ids().any(id => {
      load = shown.ledger.loads.at(id)
      span.has(load) and differ_only_in_aside(@place_of(load.ticket), shown.place_of(id))
    })

    return if is_by_asides { :asides_changed } else { :list_changed }
  }

  if change.first().to is not none and stope_names(shown) != stope_names(@book.value) {
    return :list_changed
  }

  none
}

pub fn Seen.end_save(edit self, change: Change, is_done: Bool, now: MonotonicTime) {
  if is_done {
    @own_changes.edit_value(own => for move in change.moves { own[move.load.ticket] = move.to })
  }

  @just_saved = if is_done { change.first().load } else { none }
  @unread_since = now
}

pub fn Seen.show_refusal(edit self, message: Str, now: MonotonicTime) {
  @refusal = message
  @unread_since = now
}

pub fn Seen.dismiss_refusal(edit self) { @refusal = none }

// Returns where the clerk knows the load to be. One that they've never seen counts as unallocated.
fn Seen.place_of(self, ticket: Str) -> Place {
  if @own_changes.get(ticket) is some(stope) { return Place { stope } }
  @book.place_of(@book.find_load(ticket) else return Place {})
}

// True if the clerk knows the load with another time, loader or tonnage.
fn Seen.knows_otherwise(self, load: Load) -> Bool {
  @book.find_load(load.ticket) is some(id) and @book.ledger.loads.at(id) != load
}

fn differ_only_in_aside(one: Place, other: Place) -> Bool {
  one.stope == other.stope and one.is_aside != other.is_aside
}

fn stope_names(book: Workbook) -> List<Text> {
  book.ledger.stopes.values.map(stope => copy stope.name)
}

// A stretch of the list of loads. It has no `first` or `last` if it runs off that end.
type Span { first: Load?, last: Load? }

// Covers the way from a load to each of the change's. It takes in a row on each side as well, since
// a key may have stopped at an end of the list, or gone past where the clerk thought that was.
fn Span.around(from: Load, change: Change, book: Workbook, listed: [Id<Load>]) -> Span {
  loads = book.ledger.loads
  early = if list_order(from) < list_order(change.first().load) {
    from
  } else {
    change.first().load
  }

  late = if list_order(from) > list_order(change.last().load) { from } else { change.last().load }
  start = listed.partition_point(id => list_order(loads.at(id)) < list_order(early))
  end = listed.partition_point(id => list_order(loads.at(id)) <= list_order(late))
  Span {
    first: listed.get(start - 1).map(id => copy loads.at(id)),
    last: listed.get(end).map(id => copy loads.at(id)),
  }
}

fn Span.has(self, load: Load) -> Bool {
  if @first is some(first) and list_order(load) < list_order(first) { return false }
  if @last is some(last) and list_order(load) > list_order(last) { return false }
  true
}
