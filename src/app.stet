// The state of the picker, and what the clerk can do to it.
import idmap { Id }
import ./changes { Change, Conflict }
import ./clicks { Clicks }
import ./ledger { Ledger, Refusal, Refused }
import ./load_list { LoadList, Tab }
import ./loaders { Neighbors }
import ./mine { Load, Place, Stope }
import ./overview { Overview }
import ./records { FileProblem, Records }
import ./seen { Seen, Surprise }
import ./stope_list { StopeList }
import ./wording { Failure, describe }

// What came of the clerk's last request. It's shown until the search changes.
pub type Notice = done(Text) | refused(Text)

pub type Dialog =
  // What's being typed as the next filter.
  | find(Text)
  // An unassignment or an undo that's waiting for a yes.
  | confirm(Frozen<Change>)
  // A failure that the clerk couldn't have foreseen. It has to be dismissed, so that keys which
  // were typed ahead for the next load aren't applied to this one.
  | alert(Text)

// The change that would take back a save, and what the clerk was told of that save.
pub data Undo { change: Frozen<Change>, summary: Text }

pub type App {
  records: Records,
  seen: Seen,
  pub readonly overview: Overview,
  pub loads: LoadList,
  pub stopes: StopeList,
  pub readonly notice: Notice? = none,
  pub readonly dialog: Dialog? = none,
  pub readonly undo: Undo? = none,
  // Each tab opens at this load, so that a slip is easy to find.
  last_changed: Load? = none,
  pub clicks: Clicks = Clicks.new(),
}

pub fn App.new(take records: Records) -> App {
  book = records.book
  App {
    seen: Seen.new(book),
    overview: Overview(book.ledger),
    loads: LoadList(book.value),
    stopes: StopeList(book.value, ""),
    records,
  }
}

pub fn App.ledger(self) -> read Ledger { @records.book.ledger }

pub fn App.place_of(self, load: Id<Load>) -> Place { @records.book.place_of(load) }

pub fn App.neighbors(self, load: Id<Load>) -> Neighbors {
  @overview.trails.neighbors(@ledger(), @ledger().loads.at(load))
}

// Returns why the marked loads can't go to this stope. If there are none, it returns why the
// selected load can't, or else why no other could.
pub fn App.refusal(self, stope: Id<Stope>) -> Refusal? {
  if @loads.marks.tally is some(tally) {
    return @ledger().intake_refusal(tally.intake(stope), stope)
  }

  if @loads.selected() is some(load) and @ledger().refusal(load, stope) is some(reason) {
    return reason
  }

  if @ledger().stopes.at(stope).fired_at is none { return :not_fired }
  if @ledger().needs_mending(stope) { :to_mend } else { none }
}

pub fn App.open_tab(edit self, tab: Tab) {
  @loads.open_tab(@records.book.value, tab, near: @last_changed)
  @search("")
}

pub fn App.set_filter(edit self, filter: Str) {
  @loads.set_filter(@records.book.value, filter)
  @search("")
}

pub fn App.toggle_mark(edit self) { @loads.toggle_mark(@records.book.value) }

pub fn App.mark_run(edit self) { @loads.mark_run(@records.book.value) }

pub fn App.search(edit self, typed: Str) {
  @stopes = StopeList(@records.book.value, typed)
  @notice = none
}

pub fn App.edit_search(edit self, typed: Str) {
  @stopes.retype(@records.book.value, typed)
  @notice = none
}

// Puts the marked loads, or else the selected one, in the selected stope. Returns true if the
// search is over, and false if the clerk should choose again.
pub fn App.assign(edit self) -> Bool {
  spec was = old self
  spec has_chosen = was.stopes.row < was.stopes.ids.size and not was.stopes.is_rubbed_out

  claim App.submit.calls.size == Int(was.loads.has_loads_to_change() and has_chosen)
  claim before Records.save(_, change) {
    was.loads.asks_for(
      was.ledger(),
      change,
      was.ledger().stopes.at(was.stopes.ids[was.stopes.row]).name,
    )
  }

  // The screen says that it's done just if it was saved. If it wasn't, the clerk is told.
  claim if last Records.save(_, change) returned _ {
    @notice == :done(describe(change)) and result
  } else {
    @notice is some(:refused(_)) or (@notice is none and @dialog is some(:alert(_)))
  }

  if @missing_choice() is some(message) {
    @refuse(message)
    return false
  }

  name = copy @ledger().stopes.at(@stopes.ids[@stopes.row]).name
  change = @loads.change_to(@records.book.value, name)
  failure = @submit(change)
  if failure is some(:refused(refused)) {
    @loads.return_to(@records.book.value, change)
    @stopes.return_to(@records.book.value, refused.stope, name)
    @refuse(wording.explain_failure(:refused(refused), change, @ledger()))
    return false
  }

  @report(change, failure)
  true
}

// Returns what to tell the clerk, if they haven't chosen both a load and a stope.
fn App.missing_choice(self) -> Text? {
  if not @loads.has_loads_to_change() { return "There's no load to assign." }
  if @stopes.selected() is none { return "No stope matches, so nothing was assigned." }
  if @stopes.is_rubbed_out {
    return "No stope is chosen, so nothing was assigned. Type or pick one."
  }

  none
}

// The clerk has seen any refusal, so the keys that follow are meant for the screen as it is.
pub fn App.dismiss_refusal(edit self) { @seen.dismiss_refusal() }

pub fn App.ask_for_filter(edit self, draft: Str) { @dialog = :find(draft) }

pub fn App.close_dialog(edit self) { @dialog = none }

pub fn App.ask_to_unassign(edit self) {
  claim Records.save never called
  claim @dialog == old @dialog
    or (@dialog is some(:confirm(change)) and @loads.asks_for(@ledger(), change.value, none))

  if not @loads.has_loads_to_change() { return }
  change = @loads.change_to(@records.book.value, none)
  if change.moves.any(move => move.from.stope is not none) { @dialog = :confirm(Frozen.of(change)) }
}

pub fn App.ask_to_undo(edit self) {
  claim Records.save never called
  claim if @undo is some(undo) { @dialog == :confirm(undo.change) } else { @dialog == old @dialog }

  if @undo is some(undo) {
    @dialog = :confirm(undo.change)
  } else {
    @refuse("There's nothing to undo.")
  }
}

pub fn App.answer(edit self, is_confirmed: Bool) {
  claim App.submit.calls.size == Int(is_confirmed and old @dialog is some(:confirm(_)))
  claim before Records.save(_, change) {
    old @dialog is some(:confirm(asked)) and change == asked.value
  }

  // The screen says that it's done just if it was saved. If it wasn't, the clerk is told.
  claim if last Records.save(_, change) returned _ {
    @notice == :done(describe(change))
  } else if App.submit called {
    @notice is none and @dialog is some(:alert(_))
  }

  some(:confirm(change)) = copy @dialog else return
  @close_dialog()
  if is_confirmed {
    failure = @submit(change.value)
    @report(change.value, failure)
  }
}

// Saves the change, unless it was typed ahead for another screen. That may read the files again, so
// the caller has to list the stopes afresh.
fn App.submit(edit self, change: Change) -> Failure? {
  claim Records.save.calls.size == Int(Seen.surprise returned none)
  claim before Records.save(_, saved) {
    saved == change and last Seen.surprise(change: saved) returned none
  }

  claim (result is none) == (Records.save returned _)

  surprise = @surprise(change) else return @save(change)
  if surprise is :load_changed(_) { @loads.clear_marks() }
  :surprise(surprise)
}

// Returns none if the clerk has had time to see all that the change depends on.
fn App.surprise(edit self, change: Change) -> Surprise? {
  @seen.catch_up(@records.book, Clock.monotonic())
  @seen.surprise(
    change,
    @records.book.value,
    @loads.ids,
    @loads.selected(),
    (load, place) => @loads.would_have(load, place),
  )
}

fn App.save(edit self, change: Change) -> Failure? {
  selection = @loads.selection(@records.book.value)
  @records.save(change) catch e {
    if change.kind is :marked and e is Conflict(:load_changed(_)) { @loads.clear_marks() }
    @show_records(change, is_done: false, near: selection)
    return match e {
      Refused(refused) => :refused(refused)
      Conflict(conflict) => :conflict(conflict)
      FileProblem(problem) => :file_problem(problem.message)
    }
  }

  @keep_undo(change)
  @loads.clear_marks()
  @last_changed = change.first().load
  @show_records(change, is_done: true, near: @last_changed)
  none
}

// An undo can't be undone, and a save that moved no load leaves the last undo as it is.
fn App.keep_undo(edit self, saved: Change) {
  if saved.kind is :undo {
    @undo = none
  } else if @records.book.undo_of(saved) is some(back) {
    @undo = Undo { change: Frozen.of(back), summary: describe(saved) }
  }
}

// Whatever came of a save, it may have read other people's changes.
fn App.show_records(edit self, change: Change, is_done: Bool, near: Load?) {
  @overview = Overview(@ledger())
  @loads.relist(@records.book.value, near)
  @seen.end_save(change, is_done, Clock.monotonic())
}

// Ends the search, and says what came of the change.
fn App.report(edit self, change: Change, failure: Failure?) {
  @search("")
  match failure {
    none => @notice = :done(describe(change))
    some(reason) => @dialog = :alert(wording.explain_failure(reason, change, @ledger()))
  }
}

// Says why nothing was done, with no dialog, so that the clerk can correct the search.
fn App.refuse(edit self, message: Str) {
  now = Clock.monotonic()
  @seen.catch_up(@records.book, now)
  @seen.show_refusal(message, now)
  @notice = :refused(message)
}
