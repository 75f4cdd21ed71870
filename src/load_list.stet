// The loads that are listed, and which of them the clerk has selected or marked.
import idmap { Id }
import ./changes { Change, Move }
import ./ledger { Ledger }
import ./load_filter
import ./loaders
import ./marks { Marks }
import ./mine { Load, Place, list_order }
import ./workbook { Workbook, is_as_seen }

pub type Tab = unallocated | assigned

// Its ids belong to the workbook that it was last listed from, so each method is given that.
pub type LoadList {
  pub readonly tab: Tab = :unallocated,
  pub readonly filter: Text = "",
  // The tab's loads that match the filter, oldest first.
  pub readonly ids: List<Id<Load>> = [],
  pub row: Size = 0,
  pub readonly marks: Marks = Marks.new(),
}

pub fn LoadList.new(book: Workbook) -> LoadList {
  var list = LoadList {}
  list.relist(book, near: none)
  list
}

pub fn LoadList.selected(self) -> Id<Load>? { @ids.get(@row) }

// Returns the selected load itself. Unlike its id, that can be used after the files are read again.
pub fn LoadList.selection(self, book: Workbook) -> Load? {
  @selected().map(load => copy book.ledger.loads.at(load))
}

pub fn LoadList.open_tab(edit self, book: Workbook, tab: Tab, near: Load?) {
  @clear_marks()
  @tab = tab
  @relist(book, near)
}

// An empty filter lists every load. The selection stays where it is if it can.
pub fn LoadList.set_filter(edit self, book: Workbook, filter: Str) {
  if filter.trim() != @filter { @clear_marks() }
  @filter = filter.trim()
  @relist(book, near: @selection(book))
}

// Selects the load of a change that has just been refused, so that the search isn't left aimed at
// another. It may have been set aside meanwhile, and so be in the other tab.
pub fn LoadList.return_to(edit self, book: Workbook, change: Change) {
  load = change.first().load
  if change.kind is :selected and @selected() != book.find_load(load.ticket) {
    @open_tab(book, :unallocated, near: load)
  }
}

// Works out what's listed. It selects `near`, or the next load if that one isn't listed.
pub fn LoadList.relist(edit self, book: Workbook, near: Load?) {
  ledger = book.ledger
  @ids = load_filter.matching_loads(book, @filter)
    .filter(load => tab_of(ledger, load) == @tab)
    .sorted_by(load => list_order(ledger.loads.at(load)))
  earlier = @ids.partition_point(load => {
    near is some(anchor) and list_order(ledger.loads.at(load)) < list_order(anchor)
  })

  @row = if earlier < @ids.size { earlier } else { max(@ids.size - 1, 0) }
  @marks.recount(book, @ids)
}

fn tab_of(ledger: Ledger, load: Id<Load>) -> Tab {
  if ledger.stope_of(load) is none { :unallocated } else { :assigned }
}

// True if the list would have this load, were it in this place.
pub fn LoadList.would_have(self, load: Load, place: Place) -> Bool {
  is_unallocated = place.stope is none or place.is_aside
  is_unallocated == (@tab is :unallocated) and load_filter.matches_load(@filter, load, place)
}

// Marks or unmarks the selected load, and selects the next.
pub fn LoadList.toggle_mark(edit self, book: Workbook) {
  @marks.toggle(book, @selected() else return)
  if @row + 1 < @ids.size { @row += 1 }
}

// Adds the listed loads of the selected one's run to the marks.
pub fn LoadList.mark_run(edit self, book: Workbook) {
  run = Set.of(loaders.run_of(book.ledger, @selected() else return))
  @marks.add_all(book, @ids.filter(load => run.has(load)))
}

pub fn LoadList.clear_marks(edit self) { @marks = Marks.new() }

pub fn LoadList.has_loads_to_change(self) -> Bool {
  not @marks.is_empty() or @selected() is not none
}

// Returns the change that sends the marked loads, or else the selected one, to `to`.
pub fn LoadList.change_to(self, book: Workbook, to: Text?) -> Change {
  require @has_loads_to_change()

  if not @marks.is_empty() { return @marks.change_to(to) }
  load = @ids[@row]
  move = Move { load: book.ledger.loads.at(load), from: book.place_of(load), to }
  Change { kind: :selected, moves: [move] }
}

// True if the change sends just the marked loads to this stope. If none is marked, it sends just
// the selected load, as it's shown.
pub spec fn LoadList.asks_for(self, ledger: Ledger, change: Change, to: Text?) -> Bool {
  if not @marks.is_empty() { return @marks.are_sent_by(change, to) }
  @selected() is some(load)
    and change.moves is [move]
    and is_as_seen(ledger, load, move)
    and move.to == to
}
