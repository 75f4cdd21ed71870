// The state of the picker, and what the clerk can do to it.
import idmap { Id }
import ./ledger { Ledger, Refusal, Refused }
import ./loaders { Neighbors, Trails }
import ./marks { Marks, Tally }
import ./mine { Load, Stope, format_time, format_tonnes, list_order }
import ./records { FileProblem, Records }
import ./search
import ./seen { Seen, Surprise }
import ./sheets { Change, Conflict, Move, Place, is_as_seen }

// What came of the clerk's last request. It's shown until the search changes.
pub type Notice = done(Text) | refused(Text)

pub type Tab = unallocated | assigned

pub type App {
  records: Records,
  seen: Seen,
  trails: Frozen<Trails>,
  pub readonly tab: Tab = :unallocated,
  pub readonly unallocated_count: Size = 0,
  pub readonly aside_count: Int = 0,
  // The tab's loads that match the filter, oldest first.
  pub readonly filter: Text = "",
  pub readonly loads: List<Id<Load>> = [],
  pub load_row: Size = 0,
  marks: Frozen<Marks> = Frozen.of(Marks.new()),
  // It's none unless some load is marked.
  pub readonly marked: Tally? = none,
  // What's being typed as the next filter.
  pub filter_draft: Text? = none,
  // What has been typed of a stope's name, and the stopes that match it.
  pub readonly typed: Text = "",
  pub readonly stopes: List<Id<Stope>> = [],
  pub stope_row: Size = 0,
  // Enough decimal places for every tonnage, so that a column's points line up.
  pub readonly places: Size = 0,
  pub readonly notice: Notice? = none,
  // A failure that the clerk couldn't have foreseen. It has to be dismissed, so that keys which
  // were typed ahead for the next load aren't applied to this one.
  pub alert: Text? = none,
  // An unassignment that's waiting for a yes. The file keeps no history to undo one from.
  pub readonly to_confirm: Change? = none,
  // Each tab opens at this load, so that a slip is easy to find.
  last_changed: Load? = none,
}

pub fn App.new(take records: Records) -> App {
  trails = Frozen.of(Trails.new(records.book.ledger))
  var app = App { seen: Seen.new(records.book), trails, records }
  app.refresh(near: none)
  app
}

pub fn App.ledger(self) -> read Ledger { @records.book.ledger }

pub fn App.selected_load(self) -> Id<Load>? { @loads.get(@load_row) }

pub fn App.place_of(self, load: Id<Load>) -> Place { @records.book.place_of(load) }

pub fn App.neighbors(self, load: Id<Load>) -> Neighbors {
  @trails.neighbors(@ledger(), @ledger().loads.at(load))
}

// Returns why the selected load can't go to this stope, or else why no other could.
pub fn App.refusal(self, stope: Id<Stope>) -> Refusal? {
  if @selected_load() is some(load) and @ledger().refusal(load, stope) is some(reason) {
    return reason
  }

  if @ledger().needs_mending(stope) { :to_mend } else { none }
}

pub fn App.open_tab(edit self, tab: Tab) {
  @clear_marks()
  @tab = tab
  @refresh(near: @last_changed)
}

// An empty filter lists every load. The selection stays where it is if it can.
pub fn App.set_filter(edit self, filter: Str) {
  if filter.trim() != @filter { @clear_marks() }
  @filter = filter.trim()
  @refresh(near: @selected_load().map(load => copy @ledger().loads.at(load)))
}

pub fn App.is_marked(self, load: Id<Load>) -> Bool { @marks.has(@ledger().loads.at(load)) }

// Marks or unmarks the selected load, and selects the next.
pub fn App.toggle_mark(edit self) {
  load = @selected_load() else return
  book = @records.book
  @marks.edit_value(marks => marks.toggle(book.value, load))
  @count_marks()
  if @load_row + 1 < @loads.size { @load_row += 1 }
}

// Adds the listed loads of the selected one's run to the marks.
pub fn App.mark_run(edit self) {
  run = Set.of(loaders.run_of(@ledger(), @selected_load() else return))
  book = @records.book
  listed = @loads.filter(load => run.has(load))
  @marks.edit_value(marks => for load in listed { marks.add(book.value, load) })
  @count_marks()
}

pub fn App.clear_marks(edit self) {
  @marks = Frozen.of(Marks.new())
  @count_marks()
}

fn App.count_marks(edit self) { @marked = @marks.tally() }

pub fn App.search(edit self, typed: Str) {
  @typed = typed
  @stopes = search.matching_stopes(@records.book.value, typed)
  @stope_row = 0
  @notice = none
}

// Puts the selected load in the selected stope. Returns true if the search is over, and false if
// the clerk should choose again.
pub fn App.assign(edit self) -> Bool {
  spec was = old self

  claim App.save.calls.size
    == Int(was.selected_load() is not none and was.stope_row < was.stopes.size)
  claim before Records.save(_, change) {
    was.is_about_selection(change)
      and change.first().to == was.ledger().stopes.at(was.stopes[was.stope_row]).name
  }

  claim (@notice is :done(_)) == (Records.save returned _)

  load = @selected_load() else return @refuse("There's no load to assign.")
  stope = @stopes.get(@stope_row) else return @refuse("No stope matches, so nothing was assigned.")
  name = copy @ledger().stopes.at(stope).name
  change = @change_of(load, name)
  typed = copy @typed
  reason = @save(change) else return true

  // The load may have just been set aside. The search mustn't be left aimed at another.
  if @selected_load() != @records.book.find_load(change.first().load.ticket) {
    @tab = :unallocated
    @refresh(near: change.first().load)
  }

  // The files may have been read again, and then the stope has a new id.
  refuser = @records.book.find_stope(name) else panic("only a stope that exists can refuse a load")
  @search(typed)

  // It may have been respelled too, as from Grosse to Große, and no longer fit what was typed.
  if not @stopes.has(refuser) { @search(name) }
  @stope_row = @stopes.find(refuser) else panic("a stope's full name finds it")
  @refuse(explain(reason, @ledger(), change.first().load, refuser))
}

// The clerk has seen any refusal, so the keys that follow are meant for the screen as it is.
pub fn App.dismiss_refusal(edit self) { @seen.dismiss_refusal() }

pub fn App.ask_to_unassign(edit self) {
  claim Records.save never called
  claim @to_confirm == old @to_confirm
    or (@to_confirm is some(change) and @is_about_selection(change) and change.first().to is none)

  load = @selected_load() else return
  if @ledger().named_stope(load) is not none { @to_confirm = @change_of(load, none) }
}

pub fn App.answer(edit self, is_confirmed: Bool) {
  claim App.save.calls.size == Int(is_confirmed and old @to_confirm is not none)
  claim before Records.save(_, change) { change == old @to_confirm }
  claim if App.save called { (@notice is :done(_)) == (Records.save returned _) }

  change = @to_confirm.take() else return
  if is_confirmed and @save(change) is not none { panic("only a stope can refuse a load") }
}

// True if the change is to the selected load, as it's shown.
spec fn App.is_about_selection(self, change: Change) -> Bool {
  @selected_load() is some(load) and change.moves is [move] and is_as_seen(@ledger(), load, move)
}

fn App.refuse(edit self, message: Str) -> Bool {
  now = Clock.monotonic()
  @seen.catch_up(@records.book, now)
  @seen.show_refusal(message, now)
  @notice = :refused(message)
  false
}

fn App.change_of(self, load: Id<Load>, to: Text?) -> Change {
  move = Move { load: @ledger().loads.at(load), from: @place_of(load), to }
  Change { kind: :selected, moves: [move] }
}

// Saves the change and clears the search. It returns a stope's refusal, and reports anything else.
fn App.save(edit self, change: Change) -> Refusal? {
  claim Records.save.calls.size == Int(Seen.surprise returned none)
  claim before Records.save(_, saved) {
    saved == change and last Seen.surprise(change: saved) returned none
  }

  // The screen says that it's done just if it was saved. If it wasn't, the clerk is told.
  claim if Records.save returned _ {
    @notice == :done(describe(change)) and result is none
  } else {
    @notice is none and (result is not none or @alert is not none)
  }

  @seen.catch_up(@records.book, Clock.monotonic())
  found =
    @seen.surprise(change, @records.book.value, @loads, (load, place) => @is_listed(load, place))
  if found is some(surprise) {
    @refresh(near: change.first().load)
    @alert = explain_surprise(surprise, change)
    return none
  }

  @records.save(change) catch e {
    @show_save(change, is_done: false)
    @alert = match e {
      Refused(refused) => return refused.reason
      Conflict(_) => explain_conflict(change)
      FileProblem(problem) => "Couldn't save {change.first().load.ticket}: {problem.message}"
    }

    return none
  }

  @show_save(change, is_done: true)
  @notice = :done(describe(change))
  @last_changed = change.first().load
  none
}

// Whatever came of a save, it may have read other people's changes.
fn App.show_save(edit self, change: Change, is_done: Bool) {
  claim @notice is none

  @trails = Frozen.of(Trails.new(@ledger()))
  @refresh(near: change.first().load)
  @seen.end_save(change, is_done, Clock.monotonic())
}

fn explain_surprise(surprise: Surprise, change: Change) -> Text {
  match surprise {
    :load_changed => explain_conflict(change)
    :list_changed => "Someone else has just changed the list, so nothing was done to "
      + "{change.first().load.ticket}. Check that it's the load and the stope that you meant."
    :asides_changed => "What's set aside has just changed, so nothing was done to "
      + "{change.first().load.ticket}. Check that it's the load that you meant."
    :refusal(message) => "{message} What was typed straight after that has been ignored."
  }
}

fn explain_conflict(change: Change) -> Text {
  "Someone else has changed {change.first().load.ticket} or that stope, so nothing was done."
}

fn describe(change: Change) -> Text {
  load = "{change.first().load.ticket} ({format_tonnes(change.first().load.tonnes)} t)"
  match (change.first().from.stope, change.first().to) {
    (none, none) => "{load} is already unallocated."
    (none, some(to)) => "Assigned {load} to {to}."
    (some(from), none) => "Unassigned {load} from {from}."
    (some(from), some(to)) if from == to => "{load} is already in {to}."
    (some(from), some(to)) => "Moved {load} from {from} to {to}."
  }
}

fn explain(reason: Refusal, ledger: Ledger, load: Load, id: Id<Stope>) -> Text {
  stope = ledger.stopes.at(id)
  match reason {
    :fired_later =>
      "{stope.name} was fired at {format_time(stope.fired_at)}, after {load.ticket} was drawn."
    :no_room => "{stope.name} has room for {format_tonnes(ledger.room(id))} t, counting its "
      + "{format_tonnes(stope.tolerance)} t tolerance. {load.ticket} is {format_tonnes(load.tonnes)} t."
    :to_mend => "{stope.name} has loads to mend, and takes none while any is set aside."
  }
}

fn tab_of(ledger: Ledger, load: Id<Load>) -> Tab {
  if ledger.stope_of(load) is none { :unallocated } else { :assigned }
}

// True if the list would have this load, were it in this place.
fn App.is_listed(self, load: Load, place: Place) -> Bool {
  is_unallocated = place.stope is none or place.is_aside
  is_unallocated == (@tab is :unallocated) and search.matches_load(@filter, load, place)
}

// Works out what's listed from the records, and clears the search. It selects `near`, or the next
// load if that one isn't listed.
fn App.refresh(edit self, near: Load?) {
  claim @notice is none

  ledger = @records.book.ledger
  @loads = search.matching_loads(@records.book.value, @filter)
    .filter(load => tab_of(ledger, load) == @tab)
    .sorted_by(load => list_order(ledger.loads.at(load)))
  earlier = @loads.partition_point(load => {
    near is some(anchor) and list_order(ledger.loads.at(load)) < list_order(anchor)
  })

  @load_row = if earlier < @loads.size { earlier } else { max(@loads.size - 1, 0) }
  @unallocated_count = ledger.loads.ids().count(load => tab_of(ledger, load) is :unallocated)
  @aside_count = ledger.aside_count()
  @places = places_needed(ledger)
  @search("")
}

fn places_needed(ledger: Ledger) -> Size {
  var places: Size = 0
  for load in ledger.loads.values { places = max(places, mine.places_in(load.tonnes)) }
  for stope in ledger.stopes.values {
    places = max(places, max(mine.places_in(stope.fired), mine.places_in(stope.tolerance)))
  }

  places
}
