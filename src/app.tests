// Two clerks take turns on a drawn mine, while another program edits its files. Their screens and
// the files are compared with a model.
import random
import system { FakeDisk, FakeLog }
import tasks
import extra/tui
import ./desk {
  Desk, ctrl_r, ctrl_u, delete, down, escape, home, left, marked, right, rows, says, selected,
}
import ./model { Edit, Mine, Name, message }
import ./records { FileProblem }

with Fs, Disk, FileInfo, FileControl = FakeDisk.new(), Log = FakeLog.new()

// How the clerk gets to a load: down the whole tab, or by typing its ticket after a slash.
type Finding = arrows | filter

// How the clerk gets to a stope. After the last two, they go down the list to it.
type Typing = full | capitals | short | vague | nothing

// A u8 chooses among the loads or the stopes that the clerk knows of.
type Action =
  | put(load: u8, Finding, stope: u8, Typing)
  | take_out(load: u8, Finding)
  | change_marked(Marking)
  | undo
  | swap_clerks
  | restart

// The first choice is among all the loads, and the rest are in its tab. No stope means Delete.
data Marking { first: Choice, others: [Choice?; 3], stope: u8? }
data Choice { load: u8, is_run: Bool }

// The edit comes before the action, or for a change, just before its Enter.
data Step { outside: (Edit, u8)?, action: Action }
type Steps = List<Step> where it.size <= 20

// `seen` is what the files held when this clerk last read them.
type Clerk { desk: Desk, seen: Mine, undo: List<model.Move> = [] }

type Office { files: Mine, clerk: Clerk, other_clerk: Clerk }

fn Clerk.new(files: Mine) -> Clerk { Clerk { desk: Desk.open((100, 40)), seen: files } }

fn write_files(files: Mine) {
  Fs.files["stopes.csv"] = files.stopes_file().into_bytes()
  Fs.files["loads.csv"] = files.loads_file().into_bytes()
}

fn Office.new(files: Mine) -> Office {
  write_files(files)
  Office { files, clerk: Clerk(files), other_clerk: Clerk(files) }
}

fn Clerk.open_tab(edit self, is_assigned: Bool) -> tui.Frame {
  @desk.press("{if is_assigned { right } else { left }}{home}")
}

fn Clerk.select_load(edit self, load: model.Load, finding: Finding) {
  is_assigned = @seen.is_assigned(load)
  _ = @open_tab(is_assigned)
  var listed = @seen.listed(is_assigned)
  if finding is :filter {
    listed.retain(other => other.ticket().contains(load.ticket()))
    found = @desk.press("/{load.ticket()}\r{home}")
    expect rows(found, "B") == listed.map(other => @seen.load_line(other))
    expect says(found, "Unallocated ({@seen.listed(false).size})")
  }

  row = listed.find(load) else panic("every load is in a tab")
  frame = @desk.press(down.repeat(row))
  expect selected(frame) == @seen.load_line(load)
  expect rows(frame, "10") == @seen.stope_lines(load)
  expect rows(frame, "Same loader") == @seen.loader_lines(load)
}

// True if the stope's whole name is followed by a time or by "planned".
fn is_row_of(line: Str, name: Name) -> Bool {
  line.starts_with("{name.full} 2") or line.starts_with("{name.full} planned")
}

fn Clerk.select_stope(edit self, name: Name, typing: Typing) {
  keys = match typing {
    :full => "{name.full}"
    :capitals => name.full.upper_ascii()
    :short => "{name.short}"
    :vague => "{name.vague}"
    :nothing => "\t"
  }

  var frame = @desk.press(keys)
  if typing is :vague | :nothing {
    row = rows(frame, "10").find_where(line => is_row_of(line, name))
      else panic("{keys} should list {name.full}")
    frame = @desk.press(down.repeat(row))
  }

  expect is_row_of(selected(frame), name)
}

// Presses the Enter that asks for the change, which is judged on the files as they are now.
fn Office.confirm(edit self, load: model.Load, to: Name?) {
  frame = @clerk.desk.press("\r")
  outcome = @files.change(load, to, was_aside: @clerk.seen.is_aside(load))
  if outcome is not :bad_files { @clerk.seen = @files }
  if outcome is :done { @clerk.remember([model.Move { seen: load, to }]) }
  expect frame.text().contains(message(outcome, load, to))

  // A second Enter mustn't reach another load or stope, though their rows may have moved.
  if outcome is :not_fired | :fired_later | :no_room | :to_mend {
    expect frame.text().contains("Stopes for {load.ticket()}:")
    expect to is some(name) and is_row_of(selected(frame), name)
  }

  _ = @clerk.desk.press(escape.repeat(2))  // The search or a dialog may be left, and the filter.
}

// Types all but the Enter for a change, and returns its load and its stope.
fn Clerk.prepare(edit self, action: Action) -> (model.Load, Name?)? {
  match action {
    :put(load_choice, finding, stope_choice, typing) => {
      load = copy @seen.loads[Int(load_choice) % @seen.loads.size]
      name = @seen.stopes[Int(stope_choice) % @seen.stopes.size].name
      @select_load(load, finding)
      @select_stope(name, typing)
      (load, name)
    }
    :take_out(choice, finding) => {
      named = @seen.loads.filter(load => load.stope is not none)
      if named.is_empty() { return none }
      load = named[Int(choice) % named.size]
      @select_load(load, finding)
      _ = @desk.press(delete)
      (load, none)
    }
    :change_marked(_) | :undo | :swap_clerks | :restart => none
  }
}

fn Clerk.remember(edit self, moves: [model.Move]) {
  undo = model.undo_of(moves)
  if not undo.is_empty() { @undo = undo }
}

// Marks loads in one tab, and returns them, oldest first.
fn Clerk.mark(edit self, choices: [Choice]) -> List<model.Load> {
  is_assigned = @seen.is_assigned(@seen.loads[Int(choices[0].load) % @seen.loads.size])
  listed = @seen.listed(is_assigned)
  var frame = @open_tab(is_assigned), marks = Set<Int>()
  for choice in choices {
    row = Int(choice.load) % listed.size
    frame = @desk.press("{home}{down.repeat(row)}{if choice.is_run { ctrl_r } else { " " }}")
    if choice.is_run {
      for load in @seen.run(listed[row]) { _ = marks.add(load.number) }
    } else if not marks.add(listed[row].number) {
      _ = marks.swap_remove(listed[row].number)
    }
  }

  loads = listed.filter(load => marks.has(load.number))
  expect marked(frame) == loads.map(load => load.ticket())
  if loads.first() is some(first) and loads.last() is some(last) {
    times = "{first.drawn_at.text} to {last.drawn_at.text}"
    expect says(frame, "{loads.size} marked: {model.total(loads)}, drawn {times}")
    expect rows(frame, "10") == @seen.stope_lines(none, loads)
  }

  loads
}

// Types all but the Enter for a change to marked loads or an undo, and returns its moves.
fn Clerk.prepare_moves(edit self, action: Action) -> List<model.Move> {
  if action is :undo {
    question = if @undo.is_empty() { "nothing to undo" } else { "Undo your last change?" }
    expect says(@desk.press(ctrl_u), question)
    return @undo
  }

  :change_marked(marking) = action else return []
  loads = @mark([marking.first] + marking.others.filter_map(choice => choice))
  to = marking.stope.map(choice => @seen.stopes[Int(choice) % @seen.stopes.size].name)
  if loads.is_empty() { return [] }
  if to is some(name) {
    @select_stope(name, :short)
  } else {
    has_stope = loads.any(load => load.stope is not none)
    expect says(@desk.press(delete), "({model.total(loads)}) will have no stope") == has_stope
    if not has_stope { return [] }
  }

  loads.map(load => model.Move { seen: load, was_aside: @seen.is_aside(load), to })
}

fn Office.confirm_moves(edit self, moves: [model.Move], is_undo: Bool) {
  frame = @clerk.desk.press("\r")
  verdict = @files.change_all(moves)
  if verdict.outcome is not :bad_files { @clerk.seen = @files }
  if verdict.outcome is :done {
    loads = moves.map(move => copy move.seen)
    expect says(frame, "{loads.size.with_noun("load", "loads")} ({model.total(loads)})")
    if is_undo { @clerk.undo = [] } else { @clerk.remember(moves) }
  } else {
    expect says(frame, verdict.words)
    _ = @clerk.desk.press(escape)
  }

  keeps_marks = not is_undo and verdict.outcome is not :done | :conflict
  expect says(@clerk.desk.press(""), "{moves.size} marked: ") == keeps_marks
}

fn Office.play(edit self, step: Step, edit rng: random.Rng) {
  _ = tasks.sleep(1s)  // The clerk reads the screen.
  request = @clerk.prepare(step.action)
  moves = @clerk.prepare_moves(step.action)
  before = copy @files
  if step.outside is some((kind, choice)) {
    @files.apply(kind, choice, edit rng)
    write_files(@files)
  }

  match step.action {
    :put(_, _, _, _) | :take_out(_, _) => if request is some((load, to)) { @confirm(load, to) }
    :change_marked(_) | :undo => {
      if not moves.is_empty() { @confirm_moves(moves, is_undo: step.action is :undo) }
      _ = @clerk.desk.press(escape.repeat(2))  // The search and the marks may be left.
    }
    :swap_clerks => swap(edit @clerk, edit @other_clerk)
    :restart if @files.lists_every_stope() => @clerk = Clerk(@files)
    :restart => expect Desk.open() fails FileProblem { .. }
  }

  @check()

  // Records that name an unlisted stope have to be mended by hand.
  if not @files.lists_every_stope() {
    @files = before
    write_files(@files)
  }
}

fn Office.check(edit self) {
  expect Fs.files["stopes.csv"] == @files.stopes_file()
  expect Fs.files["loads.csv"] == @files.loads_file()
  seen = copy @clerk.seen
  for is_assigned in [false, true] {
    frame = @clerk.open_tab(is_assigned)
    listed = seen.listed(is_assigned)
    expect rows(frame, "B") == listed.map(load => seen.load_line(load))
    expect rows(frame, "10") == seen.stope_lines(listed.first())
    expect frame.text()
      .contains("{if is_assigned { "Assigned" } else { "Unallocated" }} ({listed.size})")
    aside = seen.loads.count(load => seen.is_aside(load))
    count = if aside == 0 {
      " set aside."
    } else {
      "{aside.with_noun("load is", "loads are")} set aside."
    }

    expect frame.text().contains(count) == (aside > 0)
  }
}

test "in any mine, each clerk's screen and the files agree with a model" (seed: u64, steps: Steps) {
  set_time_limit(120s)
  var rng = random.new(seed), office = Office(Mine.random(edit rng))
  for step in steps { office.play(step, edit rng) }
}

// Drawn steps seldom edit the very row that a change is about, so this does that in every way.
test "an edit to the chosen load or stope, just before Enter, is taken into account" (seed: u64) {
  set_time_limit(120s)
  for kind in Edit.all {
    var rng = random.new(seed), office = Office(Mine.random(edit rng))
    office.play(Step { outside: (kind, 0), action: :put(0, :arrows, 0, :short) }, edit rng)
  }
}

// Drawn steps seldom get as far as an undo of several loads, so this leads up to one.
test "marked loads are changed and that's undone as in the model, whatever is edited between" (
  seed: u64,
  marking: Marking,
  edits: [(Edit, u8)?; 3],
) {
  set_time_limit(120s)
  var rng = random.new(seed), office = Office(Mine.random(edit rng))
  office.play(Step { outside: edits[0], action: :change_marked(marking) }, edit rng)
  for outside in edits[1..] { office.play(Step { outside, action: :undo }, edit rng) }
}
