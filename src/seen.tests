// A clerk types without looking at the screen, so each key is meant for the screen that they
// expect.
import system { FakeDisk, FakeLog }
import tasks
import ./desk { Desk, ctrl_r, delete, down, end, escape, home, marked, right, says, up }
import ./headings { loads_heading, stopes_heading }
import ./sample_files { desk_with }
import ./small_mine as small

with Fs, Disk, FileInfo, FileControl = FakeDisk.new(), Log = FakeLog.new()

// Each load weighs a tonne, and they're drawn in the order of their numbers.
data Row { number: Int, stope: Int? = none }

// Only the first stope can fill up.
data Mine { loads: List<Row>, stopes: List<Int> = [1, 2, 11, 12, 21, 22], room: Int = 99 }

fn Mine.new(count: Size, stope: Int? = none) -> Mine {
  Mine { loads: List.filled_by(count, at => Row { number: 10 + 2 * at, stope }) }
}

fn Mine.loads_file(self) -> Text {
  rows = @loads.map(load => {
    stope = load.stope.map(number => "Stope {number}") else ""
    "B{load.number},2027-01-02 06:{load.number.zero_pad(2)},A,1,{stope}\n"
  })

  loads_heading + rows.join("")
}

fn Mine.write(self) {
  rows = @stopes.map(number => {
    "Stope {number},2027-01-01 06:00,{if number == 1 { @room } else { 99 }},0\n"
  })

  Fs.files["stopes.csv"] = (stopes_heading + rows.join("")).into_bytes()
  Fs.files["loads.csv"] = @loads_file().into_bytes()
}

fn Mine.open(self) -> Desk {
  @write()
  Desk.open()
}

test "keys that are typed ahead all count, and a repeated Enter doesn't" {
  var desk = desk_with(small.stopes, small.loads)
  _ = desk.press("40s\r\r\r\r65\r")
  expect small.saved() == ["B3 1065 North", "B1 1040 South", "B2 1040 North"]
}

const both_assigned = small.loads.replace("12.5,", "12.5,1040 South")

test "keys that are typed ahead can't undo another clerk's move before it's been seen" {
  var desk = desk_with(small.stopes, both_assigned)
  _ = desk.press(right)
  Fs.files["loads.csv"] = both_assigned.replace("1040 North", "1040 South").into_bytes()

  // B1's save or refusal reads the files again, and the rest of the keys are for B2.
  (first_keys, first_home) = each(("{delete}\r", none), ("65\r\t{down}", some("B1 1040 South")))
  frame = desk.press(first_keys + each("{delete}\r", "40n\r"))
  expect frame.text().contains("Someone else has changed B2")
  expect small.saved().filter(row => row != first_home) == ["B2 1040 South"]

  _ = desk.press(escape)
  _ = tasks.sleep(1s)
  expect desk.press("40n\r").text().contains("Moved B2 (10 t) from 1040 South to 1040 North.")
}

test "keys that are typed ahead can undo the clerk's own change" {
  var desk = desk_with(small.stopes, small.loads)
  expect desk.press("40s\r{right}{delete}\r").text().contains("Unassigned B1")
}

test "the next load's keys aren't added to a search that has just been refused" {
  mine = Mine { ..Mine(2), room: 0 }
  var desk = mine.open()
  frame = desk.press("1\r1\r")
  expect Fs.files["loads.csv"] == mine.loads_file()
  expect frame.text().contains("Stope 1 has room for 0 t")
}

test "a search that was refused can be corrected after a second, or replaced at once after Esc" {
  var desk = Mine { ..Mine(2), room: 0 }.open()
  _ = desk.press("1\r")
  (pause, keys) = each((1s, "1\r"), (0s, "{escape}11\r"), (0s, "1\r{escape}11\r"))
  _ = tasks.sleep(pause)
  expect desk.press(keys).text().contains("Assigned B10 (1 t) to Stope 11.")
}

test "the next load's keys aren't used for a load whose search found nothing" {
  mine = Mine(2)
  var desk = mine.open()
  expect desk.press("3\r\t2\r").text().contains("No stope matches, so nothing was assigned.")
  expect Fs.files["loads.csv"] == mine.loads_file()
}

test "a stope that's typed ahead for a load that someone else has taken doesn't go to the next" {
  var mine = Mine(3), desk = mine.open()
  mine.loads[1].stope = 22
  mine.write()
  frame = desk.press("1\r2\r")
  mine.loads[0].stope = 1
  expect Fs.files["loads.csv"] == mine.loads_file()
  expect frame.text().contains("Someone else has just changed the list")
}

test "a stope that has just been added doesn't take keys that were meant for another" {
  var desk = Mine { ..Mine(3), stopes: [11] }.open()
  Mine { ..Mine(3), stopes: [11, 1] }.write()
  expect desk.press("11\r1\r").text().contains("Someone else has just changed the list")
}

test "two clerks can both type ahead, in different parts of the list or with different filters" {
  var mine = Mine(9), first = mine.open(), second = Desk.open()
  _ = second.press(each(down.repeat(5), "/B2\r"))
  for at in 0..3 {
    _ = first.press("1\r")
    _ = second.press("2\r")
    mine.loads[at].stope = 1
    mine.loads[5 + at].stope = 2
  }

  expect Fs.files["loads.csv"] == mine.loads_file()
}

test "a clerk who has been told that a load was taken can go straight on to the next" {
  var mine = Mine(3), desk = mine.open()
  mine.loads[0].stope = 22
  mine.write()
  expect desk.press("1\r{escape}2\r").text().contains("Assigned B12 (1 t) to Stope 2.")
}

test "keys that are typed ahead stop if the clerk's own change has let a load back in" {
  // B12 and B14 are set aside, and B12 gets B10's room.
  var mine = Mine { ..Mine(4, stope: 1), room: 1 }
  mine.loads[3].stope = 22
  var desk = mine.open()
  expect desk.press("{right}{delete}\r{delete}\r")
    .text()
    .contains("What's set aside has just changed")
  mine.loads[0].stope = none
  expect Fs.files["loads.csv"] == mine.loads_file()
}

test "keys that are typed ahead stop at a load that a correction has just set aside" {
  var mine = Mine(3)
  mine.loads[1].stope = 1
  var desk = mine.open()
  mine.room = 0
  mine.write()
  expect desk.press("2\r2\r").text().contains("What's set aside has just changed")
  mine.loads[0].stope = 2
  expect Fs.files["loads.csv"] == mine.loads_file()
}

test "set-aside loads can be cleared or assigned by keys that are typed ahead" {
  var mine = Mine { ..Mine(3, stope: 1), room: 0 }, desk = mine.open()
  _ = desk.press(each("/aside\r{delete}\r2\r{delete}\r", "{delete}\r{down}2\r{delete}\r"))
  for at, edit load in mine.loads {
    load.stope = if at == 1 { 2 } else { none }
  }

  expect Fs.files["loads.csv"] == mine.loads_file()
}

test "a run that's typed ahead stops if a load has arrived anywhere in it" {
  var mine = Mine(6), desk = mine.open()
  mine.loads.push(Row { number: each(13, 19, 21) })
  mine.write()
  expect says(desk.press("1\r{ctrl_r}2\r"), "Someone else has just changed the list")
  mine.loads[0].stope = 1
  expect Fs.files["loads.csv"] == mine.loads_file()
}

test "marks that are typed ahead can't undo another clerk's move of any of their loads" {
  var mine = Mine(4, stope: 22), desk = mine.open()
  mine.loads[3].stope = 21
  mine.write()
  expect says(desk.press("{right}1\r{down}   2\r"), "Someone else has changed or removed B16")
  mine.loads[0].stope = 1
  expect marked(desk.press(escape)).is_empty() and Fs.files["loads.csv"] == mine.loads_file()
}

test "a load that's marked ahead is named if someone else has just changed its tonnage" {
  var mine = Mine(3), desk = mine.open()
  (before, after) = ("06:14,A,1,", "06:14,A,2,")
  Fs.files["loads.csv"] = mine.loads_file().replace(before, after).into_bytes()
  expect says(desk.press("1\r  2\r"), "Someone else has changed or removed B14")
  mine.loads[0].stope = 1
  expect marked(desk.press(escape)).is_empty()
  expect Fs.files["loads.csv"] == mine.loads_file().replace(before, after)
}

test "Space that's typed ahead past a new end of the list doesn't save just some of the loads" {
  var mine = Mine(6), desk = mine.open()
  for at in [4, 5] { mine.loads[at].stope = 22 }
  mine.write()
  expect says(desk.press("1\r1\r   2\r"), "Someone else has just changed the list")
  for at in [0, 1] { mine.loads[at].stope = 1 }
  expect Fs.files["loads.csv"] == mine.loads_file()
}

test "Delete that's typed ahead does nothing if others have taken all the loads that were left" {
  var mine = Mine(6, stope: 22), desk = mine.open()
  mine.loads.truncate(3)
  mine.write()
  expect says(desk.press("{right}   {delete}\r{delete}\r"), "No load has a stope yet.")
  expect Fs.files["loads.csv"] == Mine(3).loads_file()
}

test "the next keys aren't used for marked loads that have just been refused" {
  mine = Mine { ..Mine(3), room: 1 }
  var desk = mine.open()
  expect says(desk.press("  1\r1\r"), "What was typed straight after that has been ignored.")
  expect Fs.files["loads.csv"] == mine.loads_file()
}

table Step | keys: Str {
  stay     | ""
  next     | down
  back     | up
  first    | home
  last     | end
}

// A u8 chooses among the stopes.
type Action = put(u8) | tab_and_put(u8) | take_out
type MarkCount = Int where 0 <= it <= 3
type Entries = List<(Step, MarkCount, Action)> where it.size <= 5

// The keys for one change, and the loads as they're meant to leave them.
data Request { keys: Text, loads: List<Row> }

// Returns what the clerk types, in the belief that every change will succeed.
fn plan(mine: Mine, is_assigned: Bool, entries: Entries) -> List<Request> {
  var listed = mine.loads.map(load => load.number), row = 0, requests = List<Request>()
  for (step, mark_count, action) in entries {
    if action is :take_out and not is_assigned { continue }
    row = match step {
      :stay => row
      :next => min(row + 1, listed.size - 1)
      :back => max(row - 1, 0)
      :first => 0
      :last => listed.size - 1
    }

    stope = match action {
      :put(choice) | :tab_and_put(choice) => some(mine.stopes[Int(choice) % mine.stopes.size])
      :take_out => none
    }

    keys = "{if action is :tab_and_put(_) { "\t" } else { "" }}{stope.map(n => "{n}") else delete}"
    marks = min(mark_count, listed.size - row)
    past = row + max(marks, 1)
    requests.push(Request {
      keys: "{step.keys}{" ".repeat(marks)}{keys}\r",
      loads: listed[row..past].map(number => Row { number, stope }),
    })

    if (stope is not none) == is_assigned { continue }
    listed.remove_range(row, past)
    if listed.is_empty() { break }
    row = min(row, listed.size - 1)
  }

  requests
}

fn Desk.type_ahead(edit self, is_assigned: Bool, requests: [Request]) -> Text {
  _ = @press(if is_assigned { right } else { "" })
  @press(requests.map(request => copy request.keys).join("")).text()
}

// Returns false if there's no such load, or no room for it.
fn Mine.put(edit self, load: Row) -> Bool {
  at = @loads.find_where(other => other.number == load.number) else return false
  others = @loads.count(other => other.stope == 1 and other.number != load.number)
  if load.stope == 1 and others >= @room { return false }
  @loads[at] = load
  true
}

fn Mine.put_all(edit self, loads: [Row]) -> Bool {
  var after = copy self
  for load in loads {
    if not after.put(load) { return false }
  }

  self = after
  true
}

type Room = Int where 0 <= it <= 2

test "changes that are typed ahead are made as meant, up to the first that's refused" (
  room: Room,
  is_assigned: Bool,
  entries: Entries,
) {
  var mine = Mine { ..Mine(6, if is_assigned { 22 } else { none }), room }, desk = mine.open()
  requests = plan(mine, is_assigned, entries)
  _ = desk.type_ahead(is_assigned, requests)
  for request in requests {
    if not mine.put_all(request.loads) { break }
  }

  expect Fs.files["loads.csv"] == mine.loads_file()
}

// What someone else does just before the clerk's first save. A u8 chooses the row.
type Edit = add_load(u8) | remove_load(u8) | switch_tab(u8) | remove_stope(u8)

fn Mine.apply(edit self, change: Edit, start: Int?) {
  match change {
    :add_load(choice) => {
      load = Row { number: 9 + 2 * (Int(choice) % 7), stope: start }
      if not @loads.any(other => other.number == load.number) { @loads.push(load) }
    }
    :remove_load(choice) => _ = @loads.remove(Int(choice) % @loads.size)
    :switch_tab(choice) => @loads[Int(choice) % @loads.size].stope = if start is none {
      22
    } else {
      none
    }

    // The last stope stays, since loads may be in it.
    :remove_stope(choice) => _ = @stopes.remove(Int(choice) % (@stopes.size - 1))
  }
}

type Edits = List<Edit> where 1 <= it.size <= 3

test "whatever others do, a change that's typed ahead is made as meant, or the clerk is told" (
  edits: Edits,
  is_assigned: Bool,
  entries: Entries,
) {
  start = if is_assigned { some(22) } else { none }
  var mine = Mine(6, start), desk = mine.open()
  requests = plan(mine, is_assigned, entries)
  for change in edits { mine.apply(change, start) }
  mine.write()
  untouched = mine.loads.filter(load => load.stope == start).map(load => load.number)
  screen = desk.type_ahead(is_assigned, requests)
  is_stopped = screen.contains("Someone else has")
  for request in requests {
    has_gone = request.loads[0].stope is some(stope) and not mine.stopes.has(stope)

    // If the tab has no load left, there's no change to stop, and the empty list tells the clerk.
    is_emptied = mine.loads.all(load => (load.stope is not none) != is_assigned)
      and screen.contains(
        if is_assigned { "No load has a stope" } else { "Every load has a stope" }
      )
    is_told =
      is_stopped or is_emptied or (has_gone and screen.contains("No stope matches, so nothing"))
    if is_told and Fs.files["loads.csv"] == mine.loads_file() { return }
    expect request.loads.all(load => untouched.has(load.number))
    expect not has_gone and mine.put_all(request.loads)
  }

  expect not is_stopped and Fs.files["loads.csv"] == mine.loads_file()
}
