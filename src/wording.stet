// What the clerk is told about a change.
import ./changes { Change, Conflict, Move }
import ./ledger { Ledger, Refused }
import ./mine { format_time, format_tonnes, format_total }
import ./seen { Surprise }

// Why a change wasn't saved.
pub type Failure = surprise(Surprise) | refused(Refused) | conflict(Conflict) | file_problem(Text)

// Such as "2 loads (25.4 t)".
fn count_and_tonnage(moves: [Move]) -> Text {
  kilograms = moves.sum(move => i128(move.load.tonnes.units))
  "{moves.size.with_noun("load", "loads")} ({format_total(kilograms)} t)"
}

pub fn subject(change: Change) -> Text {
  match change.kind {
    :selected => change.first().load.ticket
    :marked => "the marked loads"
    :undo => "the loads of your last change"
  }
}

// An undo's dialogs say so, since nothing else on the screen shows what was asked for.
fn opening(change: Change) -> Str {
  if change.kind is :undo { "Couldn't undo. " } else { "" }
}

pub fn foretell_unassignment(change: Change) -> Text {
  if change.kind is :marked {
    return "{count_and_tonnage(change.moves)} will have no stope."
  }

  move = change.first()
  stope = move.from.stope else panic("only a load that has a stope can be unassigned")
  if move.from.is_aside { return "Its cell will no longer name {stope}." }
  "Its {format_tonnes(move.load.tonnes)} t will go back to {stope}."
}

// Says what a change did, once it's been saved.
pub fn describe(change: Change) -> Text {
  match change.kind {
    :selected => describe_move(change.first())
    :marked => describe_marked(change)
    :undo => "Undid the change to {count_and_tonnage(change.moves)}."
  }
}

fn describe_move(move: Move) -> Text {
  load = "{move.load.ticket} ({format_tonnes(move.load.tonnes)} t)"
  match (move.from.stope, move.to) {
    (none, none) => "{load} is already unallocated."
    (none, some(to)) => "Assigned {load} to {to}."
    (some(from), none) => "Unassigned {load} from {from}."
    (some(from), some(to)) if from == to => "{load} is already in {to}."
    (some(from), some(to)) => "Moved {load} from {from} to {to}."
  }
}

fn describe_marked(change: Change) -> Text {
  all = count_and_tonnage(change.moves)
  to = change.first().to
  there = to.map(name => "in {name}") else "unallocated"
  moved = change.moves.filter(move => move.from.stope != to)
  if moved.is_empty() { return "Already {there}: {all}." }
  loads = count_and_tonnage(moved)
  done = match to {
    none => "Unassigned {loads}."
    some(name) if moved.all(move => move.from.stope is none) => "Assigned {loads} to {name}."
    some(name) => "Moved {loads} to {name}."
  }

  if moved.size == change.moves.size { return done }
  "{done} The rest of the {all} were already {there}."
}

pub fn explain_failure(failure: Failure, change: Change, ledger: Ledger) -> Text {
  match failure {
    :surprise(surprise) => explain_surprise(surprise, change)
    :refused(refused) => explain_refusal(refused, change, ledger)
    :conflict(conflict) => explain_conflict(conflict, change)
    :file_problem(problem) => explain_file_problem(problem, change)
  }
}

fn explain_refusal(refused: Refused, change: Change, ledger: Ledger) -> Text {
  stope = ledger.stopes.at(refused.stope)
  load = refused.intake.earliest
  room = ledger.room(refused.stope)
  tolerance = "counting its {format_tonnes(stope.tolerance)} t tolerance"
  reason = match refused.reason {
    :not_fired => "{stope.name} is planned, and takes no load until it has a firing time."
    :fired_later => {
      fired_at = stope.fired_at else panic("a stope that was fired later has a time")
      "{stope.name} was fired at {format_time(fired_at)}, after {load.ticket} was drawn."
    }
    :no_room if change.kind is :selected =>
      "{stope.name} has room for {format_tonnes(room)} t, {tolerance}. "
        + "{load.ticket} is {format_tonnes(load.tonnes)} t."
    :no_room =>
      "{stope.name} is short of room by {format_total(refused.intake.kilograms - room.units)} t. "
        + "It has {format_tonnes(room)} t left, {tolerance}."
    :to_mend => "{stope.name} has loads to mend, and takes none while any is set aside."
  }

  "{opening(change)}{reason}"
}

fn explain_conflict(conflict: Conflict, change: Change) -> Text {
  what = match conflict {
    _ if change.kind is :selected => "changed {subject(change)} or that stope"
    :load_changed(ticket) => "changed or removed {ticket}"
    :stope_gone(name) => "removed {name}"
  }

  "{opening(change)}Someone else has {what}, so nothing was done."
}

fn explain_surprise(surprise: Surprise, change: Change) -> Text {
  check = if change.kind is :selected {
    "Check that it's the load"
  } else {
    "Check that they're the loads"
  }

  match surprise {
    :load_changed(ticket) => explain_conflict(:load_changed(ticket), change)
    :list_changed => "Someone else has just changed the list, so nothing was done to "
      + "{subject(change)}. {check} and the stope that you meant."
    :asides_changed => "What's set aside has just changed, so nothing was done to "
      + "{subject(change)}. {check} that you meant."
    :refusal(message) => "{message} What was typed straight after that has been ignored."
  }
}

fn explain_file_problem(problem: Str, change: Change) -> Text {
  if change.kind is :undo { return "Couldn't undo: {problem}" }
  "Couldn't save {subject(change)}: {problem}"
}
