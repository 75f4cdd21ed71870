// The state of the picker, and what the clerk can do to it.
import idmap { Id }
import ./clicks { Clicks }
import ./ledger { Ledger, Refusal, Refused }
import ./load_list { LoadList, Tab }
import ./loaders { Neighbors }
import ./mine { Load, Stope }
import ./overview { Overview }
import ./records { FileProblem, Records }
import ./seen { Seen }
import ./sheets { Change, Conflict, Place }
import ./stope_list { StopeList }
import ./wording { describe }

// What came of the clerk's last request. It's shown until the search changes.
pub type Notice = done(Text) | refused(Text)

pub type Dialog =
  // What's being typed as the next filter.
  | find(Text)
  // An unassignment or an undo that's waiting for a yes.
  | confirm(Frozen<Change>)
  // A failure that the clerk couldn't have foreseen. It has to be dismissed, so that keys which
  // were typed ahead for the next load aren't applied to this one.
  | alert(Text)

// The change that would take back a save, and what the clerk was told of that save.
pub data Undo { change: Frozen<Change>, summary: Text }

pub type App {
  records: Records,
  seen: Seen,
  pub readonly overview: Overview,
  pub loads: LoadList,
  pub stopes: StopeList,
  pub readonly notice: Notice? = none,
  pub readonly dialog: Dialog? = none,
  pub readonly undo: Undo? = none,
  // Each tab opens at this load, so that a slip is easy to find.
  last_changed: Load? = none,
  pub clicks: Clicks = Clicks.new(),
}

pub fn App.new(take records: Records) -> App {
  book = records.book
  App {
    seen: Seen.new(book),
    overview: Overview(book.ledger),
    loads: LoadList(book.value),
    stopes: StopeList(book.value, ""),
    records,
  }
}

pub fn App.ledger(self) -> read Ledger { @records.book.ledger }

pub fn App.place_of(self, load: Id<Load>) -> Place { @records.book.place_of(load) }

pub fn App.neighbors(self, load: Id<Load>) -> Neighbors {
  @overview.trails.neighbors(@ledger(), @ledger().loads.at(load))
}

// Returns why the marked loads can't go to this stope. If there are none, it returns why the
// selected load can't, or else why no other could.
pub fn App.refusal(self, stope: Id<Stope>) -> Refusal? {
  if @loads.marks.tally is some(tally) {
    return @ledger().intake_refusal(tally.intake(stope), stope)
  }

  if @loads.selected() is some(load) and @ledger().refusal(load, stope) is some(reason) {
    return reason
  }

  if @ledger().stopes.at(stope).fired_at is none { return :not_fired }
  if @ledger().needs_mending(stope) { :to_mend } else { none }
}

pub fn App.open_tab(edit self, tab: Tab) {
  @loads.open_tab(@records.book.value, tab, near: @last_changed)
  @search("")
}

pub fn App.set_filter(edit self, filter: Str) {
  @loads.set_filter(@records.book.value, filter)
  @search("")
}

pub fn App.toggle_mark(edit self) { @loads.toggle_mark(@records.book.value) }

pub fn App.mark_run(edit self) { @loads.mark_run(@records.book.value) }

pub fn App.search(edit self, typed: Str) {
  @stopes = StopeList(@records.book.value, typed)
  @notice = none
}

pub fn App.edit_search(edit self, typed: Str) {
  @stopes.retype(@records.book.value, typed)
  @notice = none
}

// Puts the marked loads, or else the selected one, in the selected stope. Returns true if the
// search is over, and false if the clerk should choose again.
pub fn App.assign(edit self) -> Bool {
  spec was = old self

  claim App.save.calls.size == Int(
    was.loads.has_loads_to_change()
      and not was.stopes.is_rubbed_out
      and was.stopes.row < was.stopes.ids.size
  )
  claim before Records.save(_, change) {
    was.loads.asks_for(
      was.ledger(),
      change,
      was.ledger().stopes.at(was.stopes.ids[was.stopes.row]).name,
    )
  }

  claim (@notice is :done(_)) == (Records.save returned _)

  if not @loads.has_loads_to_change() { return @refuse("There's no load to assign.") }
  stope = @stopes.selected() else return @refuse("No stope matches, so nothing was assigned.")
  if @stopes.is_rubbed_out {
    return @refuse("No stope is chosen, so nothing was assigned. Type or pick one.")
  }

  name = copy @ledger().stopes.at(stope).name
  change = @loads.change_to(@records.book.value, name)
  typed = copy @stopes.typed
  refused = @save(change) else return true

  // The selected load may have just been set aside. The search mustn't be left aimed at another.
  load = change.first().load
  if change.kind is :selected and @loads.selected() != @records.book.find_load(load.ticket) {
    @loads.open_tab(@records.book.value, :unallocated, near: load)
  }

  // The stope may have been respelled, as from Grosse to Große, and no longer fit what was typed.
  @search(typed)
  if not @stopes.ids.has(refused.stope) { @search(name) }
  @stopes.row = @stopes.ids.find(refused.stope) else panic("a stope's full name finds it")
  @refuse(wording.explain_refusal(refused, change, @ledger()))
}

// The clerk has seen any refusal, so the keys that follow are meant for the screen as it is.
pub fn App.dismiss_refusal(edit self) { @seen.dismiss_refusal() }

pub fn App.ask_for_filter(edit self, draft: Str) { @dialog = :find(draft) }

pub fn App.close_dialog(edit self) { @dialog = none }

pub fn App.ask_to_unassign(edit self) {
  claim Records.save never called
  claim @dialog == old @dialog
    or (@dialog is some(:confirm(change)) and @loads.asks_for(@ledger(), change.value, none))

  if not @loads.has_loads_to_change() { return }
  change = @loads.change_to(@records.book.value, none)
  if change.moves.any(move => move.from.stope is not none) { @dialog = :confirm(Frozen.of(change)) }
}

pub fn App.ask_to_undo(edit self) {
  claim Records.save never called
  claim if @undo is some(undo) { @dialog == :confirm(undo.change) } else { @dialog == old @dialog }

  if @undo is some(undo) {
    @dialog = :confirm(undo.change)
  } else {
    _ = @refuse("There's nothing to undo.")
  }
}

pub fn App.answer(edit self, is_confirmed: Bool) {
  claim App.save.calls.size == Int(is_confirmed and old @dialog is some(:confirm(_)))
  claim before Records.save(_, change) {
    old @dialog is some(:confirm(asked)) and change == asked.value
  }

  claim if App.save called { (@notice is :done(_)) == (Records.save returned _) }

  some(:confirm(change)) = @dialog.take() else return
  if is_confirmed and @save(change.value) is some(refused) {
    @dialog = :alert(wording.explain_refusal(refused, change.value, @ledger()))
  }
}

fn App.refuse(edit self, message: Str) -> Bool {
  now = Clock.monotonic()
  @seen.catch_up(@records.book, now)
  @seen.show_refusal(message, now)
  @notice = :refused(message)
  false
}

// Saves the change and clears the search. It returns a stope's refusal, and reports anything else.
fn App.save(edit self, change: Change) -> Refused? {
  claim Records.save.calls.size == Int(Seen.surprise returned none)
  claim before Records.save(_, saved) {
    saved == change and last Seen.surprise(change: saved) returned none
  }

  // The screen says that it's done just if it was saved. If it wasn't, the clerk is told.
  claim if Records.save returned _ {
    @notice == :done(describe(change)) and result is none
  } else {
    @notice is none and (result is not none or @dialog is some(:alert(_)))
  }

  @seen.catch_up(@records.book, Clock.monotonic())
  found = @seen.surprise(
    change,
    @records.book.value,
    @loads.ids,
    @loads.selected(),
    (load, place) => @loads.would_have(load, place),
  )
  selection = @loads.selection(@records.book.value)
  if found is some(surprise) {
    if surprise is :load_changed(_) { @loads.clear_marks() }
    @refresh(near: selection)
    @dialog = :alert(wording.explain_surprise(surprise, change))
    return none
  }

  @records.save(change) catch e {
    if change.kind is :marked and e is Conflict(:load_changed(_)) { @loads.clear_marks() }
    @show_save(change, is_done: false, near: selection)
    @dialog = :alert(match e {
      Refused(refused) => return refused
      Conflict(conflict) => wording.explain_conflict(conflict, change)
      FileProblem(problem) => wording.explain_file_problem(problem.message, change)
    })

    return none
  }

  if change.kind is :undo {
    @undo = none
  } else if @records.book.undo_of(change) is some(back) {
    @undo = Undo { change: Frozen.of(back), summary: describe(change) }
  }

  @loads.clear_marks()
  @last_changed = change.first().load
  @show_save(change, is_done: true, near: @last_changed)
  @notice = :done(describe(change))
  none
}

// Whatever came of a save, it may have read other people's changes.
fn App.show_save(edit self, change: Change, is_done: Bool, near: Load?) {
  claim @notice is none

  @overview = Overview(@ledger())
  @refresh(near)
  @seen.end_save(change, is_done, Clock.monotonic())
}

fn App.refresh(edit self, near: Load?) {
  claim @notice is none

  @loads.relist(@records.book.value, near)
  @search("")
}
