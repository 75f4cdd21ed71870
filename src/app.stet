// The state of the picker, and what the clerk can do to it.
import idmap { Id }
import ./clicks { Clicks }
import ./ledger { Ledger, Refusal, Refused }
import ./loaders { Neighbors }
import ./marks { Marks, Tally }
import ./mine { Load, Stope, list_order }
import ./overview { Overview }
import ./records { FileProblem, Records }
import ./search
import ./seen { Seen }
import ./sheets { Change, Conflict, Move, Place, is_as_seen }
import ./stope_list { StopeList }
import ./wording { describe }

// What came of the clerk's last request. It's shown until the search changes.
pub type Notice = done(Text) | refused(Text)

pub type Tab = unallocated | assigned

// The change that would take back a save, and what the clerk was told of that save.
pub data Undo { change: Frozen<Change>, summary: Text }

pub type App {
  records: Records,
  seen: Seen,
  pub readonly overview: Overview,
  pub readonly tab: Tab = :unallocated,
  // The tab's loads that match the filter, oldest first.
  pub readonly filter: Text = "",
  pub readonly loads: List<Id<Load>> = [],
  pub load_row: Size = 0,
  marks: Frozen<Marks> = Frozen.of(Marks.new()),
  // It's none unless some load is marked.
  pub readonly marked: Tally? = none,
  // Someone else's change may take a marked load off the list.
  pub readonly unlisted_marks: Int = 0,
  // What's being typed as the next filter.
  pub filter_draft: Text? = none,
  pub stopes: StopeList,
  pub readonly notice: Notice? = none,
  // A failure that the clerk couldn't have foreseen. It has to be dismissed, so that keys which
  // were typed ahead for the next load aren't applied to this one.
  pub alert: Text? = none,
  // An unassignment or an undo that's waiting for a yes.
  pub readonly to_confirm: Frozen<Change>? = none,
  pub readonly undo: Undo? = none,
  // Each tab opens at this load, so that a slip is easy to find.
  last_changed: Load? = none,
  pub clicks: Clicks = Clicks.new(),
}

pub fn App.new(take records: Records) -> App {
  overview = Overview(records.book.ledger)
  stopes = StopeList(records.book.value, "")
  var app = App { seen: Seen.new(records.book), overview, stopes, records }
  app.refresh(near: none)
  app
}

pub fn App.ledger(self) -> read Ledger { @records.book.ledger }

pub fn App.selected_load(self) -> Id<Load>? { @loads.get(@load_row) }

pub fn App.place_of(self, load: Id<Load>) -> Place { @records.book.place_of(load) }

pub fn App.neighbors(self, load: Id<Load>) -> Neighbors {
  @overview.trails.neighbors(@ledger(), @ledger().loads.at(load))
}

// Returns why the marked loads can't go to this stope. If there are none, it returns why the
// selected load can't, or else why no other could.
pub fn App.refusal(self, stope: Id<Stope>) -> Refusal? {
  if @marked is some(tally) { return @ledger().intake_refusal(tally.intake(stope), stope) }
  if @selected_load() is some(load) and @ledger().refusal(load, stope) is some(reason) {
    return reason
  }

  if @ledger().stopes.at(stope).fired_at is none { return :not_fired }
  if @ledger().needs_mending(stope) { :to_mend } else { none }
}

pub fn App.open_tab(edit self, tab: Tab) {
  @clear_marks()
  @tab = tab
  @refresh(near: @last_changed)
}

// An empty filter lists every load. The selection stays where it is if it can.
pub fn App.set_filter(edit self, filter: Str) {
  if filter.trim() != @filter { @clear_marks() }
  @filter = filter.trim()
  @refresh(near: @selection())
}

// Unlike its id, this can be used after the files have been read again.
fn App.selection(self) -> Load? { @selected_load().map(load => copy @ledger().loads.at(load)) }

pub fn App.is_marked(self, load: Id<Load>) -> Bool { @marks.has(@ledger().loads.at(load)) }

// Marks or unmarks the selected load, and selects the next.
pub fn App.toggle_mark(edit self) {
  load = @selected_load() else return
  book = @records.book
  @marks.edit_value(marks => marks.toggle(book.value, load))
  @count_marks()
  if @load_row + 1 < @loads.size { @load_row += 1 }
}

// Adds the listed loads of the selected one's run to the marks.
pub fn App.mark_run(edit self) {
  run = Set.of(loaders.run_of(@ledger(), @selected_load() else return))
  book = @records.book
  listed = @loads.filter(load => run.has(load))
  @marks.edit_value(marks => for load in listed { marks.add(book.value, load) })
  @count_marks()
}

pub fn App.clear_marks(edit self) {
  @marks = Frozen.of(Marks.new())
  @count_marks()
}

fn App.count_marks(edit self) {
  @marked = @marks.tally(@records.book.value)
  @unlisted_marks =
    @marked.map(tally => tally.count - @loads.count(load => @is_marked(load))) else 0
}

pub fn App.search(edit self, typed: Str) {
  @stopes = StopeList(@records.book.value, typed)
  @notice = none
}

pub fn App.edit_search(edit self, typed: Str) {
  @stopes.retype(@records.book.value, typed)
  @notice = none
}

// Puts the marked loads, or else the selected one, in the selected stope. Returns true if the
// search is over, and false if the clerk should choose again.
pub fn App.assign(edit self) -> Bool {
  spec was = old self

  claim App.save.calls.size == Int(
    was.has_loads_to_change()
      and not was.stopes.is_rubbed_out
      and was.stopes.row < was.stopes.ids.size
  )
  claim before Records.save(_, change) {
    was.is_asked_for(change, was.ledger().stopes.at(was.stopes.ids[was.stopes.row]).name)
  }

  claim (@notice is :done(_)) == (Records.save returned _)

  if not @has_loads_to_change() { return @refuse("There's no load to assign.") }
  stope = @stopes.selected() else return @refuse("No stope matches, so nothing was assigned.")
  if @stopes.is_rubbed_out {
    return @refuse("No stope is chosen, so nothing was assigned. Type or pick one.")
  }

  name = copy @ledger().stopes.at(stope).name
  change = @change_to(name)
  typed = copy @stopes.typed
  refused = @save(change) else return true

  // The selected load may have just been set aside. The search mustn't be left aimed at another.
  load = change.first().load
  if change.kind is :selected and @selected_load() != @records.book.find_load(load.ticket) {
    @tab = :unallocated
    @refresh(near: load)
  }

  // The stope may have been respelled, as from Grosse to Große, and no longer fit what was typed.
  @search(typed)
  if not @stopes.ids.has(refused.stope) { @search(name) }
  @stopes.row = @stopes.ids.find(refused.stope) else panic("a stope's full name finds it")
  @refuse(wording.explain_refusal(refused, change, @ledger()))
}

// The clerk has seen any refusal, so the keys that follow are meant for the screen as it is.
pub fn App.dismiss_refusal(edit self) { @seen.dismiss_refusal() }

pub fn App.ask_to_unassign(edit self) {
  claim Records.save never called
  claim @to_confirm == old @to_confirm
    or (@to_confirm is some(change) and @is_asked_for(change.value, none))

  if not @has_loads_to_change() { return }
  change = @change_to(none)
  if change.moves.any(move => move.from.stope is not none) { @to_confirm = Frozen.of(change) }
}

pub fn App.ask_to_undo(edit self) {
  claim Records.save never called
  claim if @undo is some(undo) {
    @to_confirm == undo.change
  } else {
    @to_confirm == old @to_confirm
  }

  if @undo is some(undo) {
    @to_confirm = undo.change
  } else {
    _ = @refuse("There's nothing to undo.")
  }
}

pub fn App.answer(edit self, is_confirmed: Bool) {
  claim App.save.calls.size == Int(is_confirmed and old @to_confirm is not none)
  claim before Records.save(_, change) { old @to_confirm is some(asked) and change == asked.value }
  claim if App.save called { (@notice is :done(_)) == (Records.save returned _) }

  change = @to_confirm.take() else return
  if is_confirmed and @save(change.value) is some(refused) {
    @alert = wording.explain_refusal(refused, change.value, @ledger())
  }
}

// True if the change sends just the marked loads to this stope. If none is marked, it sends just
// the selected load, as it's shown.
spec fn App.is_asked_for(self, change: Change, to: Text?) -> Bool {
  if not @marks.is_empty() { return @marks.are_sent_by(change, to) }
  @selected_load() is some(load)
    and change.moves is [move]
    and is_as_seen(@ledger(), load, move)
    and move.to == to
}

fn App.refuse(edit self, message: Str) -> Bool {
  now = Clock.monotonic()
  @seen.catch_up(@records.book, now)
  @seen.show_refusal(message, now)
  @notice = :refused(message)
  false
}

fn App.has_loads_to_change(self) -> Bool { not @marks.is_empty() or @selected_load() is not none }

fn App.change_to(self, to: Text?) -> Change {
  require @has_loads_to_change()

  if not @marks.is_empty() { return @marks.change_to(to) }
  load = @loads[@load_row]
  move = Move { load: @ledger().loads.at(load), from: @place_of(load), to }
  Change { kind: :selected, moves: [move] }
}

// Saves the change and clears the search. It returns a stope's refusal, and reports anything else.
fn App.save(edit self, change: Change) -> Refused? {
  claim Records.save.calls.size == Int(Seen.surprise returned none)
  claim before Records.save(_, saved) {
    saved == change and last Seen.surprise(change: saved) returned none
  }

  // The screen says that it's done just if it was saved. If it wasn't, the clerk is told.
  claim if Records.save returned _ {
    @notice == :done(describe(change)) and result is none
  } else {
    @notice is none and (result is not none or @alert is not none)
  }

  @seen.catch_up(@records.book, Clock.monotonic())
  found = @seen.surprise(
    change,
    @records.book.value,
    @loads,
    @selected_load(),
    (load, place) => @is_listed(load, place),
  )
  selection = @selection()
  if found is some(surprise) {
    if surprise is :load_changed(_) { @clear_marks() }
    @refresh(near: selection)
    @alert = wording.explain_surprise(surprise, change)
    return none
  }

  @records.save(change) catch e {
    if change.kind is :marked and e is Conflict(:load_changed(_)) { @clear_marks() }
    @show_save(change, is_done: false, near: selection)
    @alert = match e {
      Refused(refused) => return refused
      Conflict(conflict) => wording.explain_conflict(conflict, change)
      FileProblem(problem) => wording.explain_file_problem(problem.message, change)
    }

    return none
  }

  if change.kind is :undo {
    @undo = none
  } else if @records.book.undo_of(change) is some(back) {
    @undo = Undo { change: Frozen.of(back), summary: describe(change) }
  }

  @clear_marks()
  @last_changed = change.first().load
  @show_save(change, is_done: true, near: @last_changed)
  @notice = :done(describe(change))
  none
}

// Whatever came of a save, it may have read other people's changes.
fn App.show_save(edit self, change: Change, is_done: Bool, near: Load?) {
  claim @notice is none

  @overview = Overview(@ledger())
  @refresh(near)
  @seen.end_save(change, is_done, Clock.monotonic())
}

fn tab_of(ledger: Ledger, load: Id<Load>) -> Tab {
  if ledger.stope_of(load) is none { :unallocated } else { :assigned }
}

// True if the list would have this load, were it in this place.
fn App.is_listed(self, load: Load, place: Place) -> Bool {
  is_unallocated = place.stope is none or place.is_aside
  is_unallocated == (@tab is :unallocated) and search.matches_load(@filter, load, place)
}

// Works out what's listed from the records, and clears the search. It selects `near`, or the next
// load if that one isn't listed.
fn App.refresh(edit self, near: Load?) {
  claim @notice is none

  ledger = @records.book.ledger
  @loads = search.matching_loads(@records.book.value, @filter)
    .filter(load => tab_of(ledger, load) == @tab)
    .sorted_by(load => list_order(ledger.loads.at(load)))
  earlier = @loads.partition_point(load => {
    near is some(anchor) and list_order(ledger.loads.at(load)) < list_order(anchor)
  })

  @load_row = if earlier < @loads.size { earlier } else { max(@loads.size - 1, 0) }
  @count_marks()
  @search("")
}
