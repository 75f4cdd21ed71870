// Clerks take back their changes to the files in sample/, and pause between changes.
import system { FakeDisk, FakeLog }
import ./desk { Desk, ctrl_r, ctrl_u, delete, down, escape, left, marked, right, says, selected }
import ./sample_files { desk_with, drawn_from, loads, stopes, with_stope, with_stopes }

with Fs, Disk, FileInfo, FileControl = FakeDisk.new(), Log = FakeLog.new()

const undo = "{ctrl_u}\r"
const run_in_south = with_stopes(loads, ["B2109", "B2110"], "1040 South 1")

test "Ctrl-U says what it would take back, Esc keeps that, and Enter undoes it just once" {
  var desk = desk_with()
  _ = desk.press("{ctrl_r}south\r")
  frame = desk.pause_and_press("{right}{left}{ctrl_u}")
  expect says(frame, "Undo your last change?")
  expect says(frame, "Assigned 2 loads (25.4 t) to 1040 South 1.")
  _ = desk.press("{escape}\r")
  expect Fs.files["loads.csv"] == run_in_south

  undone = desk.press(undo)
  expect says(undone, "Undid the change to 2 loads (25.4 t).")
  expect selected(undone).starts_with("B2109") and Fs.files["loads.csv"] == loads
  expect says(desk.pause_and_press(undo), "There's nothing to undo.")
  expect Fs.files["loads.csv"] == loads
}

test "Ctrl-U in a search only clears what was typed" {
  var desk = desk_with()
  expect says(desk.press("south\rwest{ctrl_u}east\r"), "Assigned B2110 (12.6 t) to 1065 East 3.")
}

test "each load goes back to its own stope, and one that didn't move is left alone" {
  var desk = desk_with()
  _ = desk.press("{right}{down.repeat(8)}   south\r")
  stope = each("1040 South 1", "1065 East 3")
  Fs.files["loads.csv"] =
    with_stope(Fs.files["loads.csv"].utf8_lossy(), "B2114", stope).into_bytes()
  _ = desk.pause_and_press(undo)
  expect Fs.files["loads.csv"] == with_stope(loads, "B2114", stope)
}

test "only the last save that changed something is taken back" {
  var desk = desk_with()
  _ = desk.press("south\r")
  _ = desk.pause_and_press("south\r")
  _ = desk.pause_and_press(each("{right}south\r", "{right}{ctrl_r}south\r", "west\r{escape}"))
  _ = desk.pause_and_press(undo)
  expect Fs.files["loads.csv"] == with_stope(loads, "B2109", "1040 South 1")
}

test "an undo is refused whole if someone else has changed a load, and can be tried again" {
  var first = desk_with()
  _ = first.press("{ctrl_r}south\r")
  var other = Desk.open()
  _ = other.press("{right}/B2110\reast\r")
  expect says(
    first.pause_and_press(undo),
    "Couldn't undo. Someone else has changed or removed B2110",
  )
  expect Fs.files["loads.csv"] == with_stope(run_in_south, "B2110", "1065 East 3")

  // The first clerk's screen still shows B2110 in 1065 East 3.
  _ = other.pause_and_press(undo)
  _ = first.pause_and_press("{escape}{undo}")
  expect Fs.files["loads.csv"] == loads
}

test "an undo is refused while another clerk has taken the room" {
  var first = desk_with(), other = Desk.open()
  _ = first.press("{right}{delete}\r")
  expect drawn_from(other.press("{ctrl_r}40n1\r"), "1040 North 1").starts_with("120.4 5.6")
  expect says(first.pause_and_press(undo), "Couldn't undo. 1040 North 1 is short of room by 7.7 t.")

  _ = other.pause_and_press(undo)
  expect drawn_from(first.pause_and_press("{escape}{undo}"), "1040 North 1") == "108.3 17.7"
  expect Fs.files["loads.csv"] == loads
}

test "an undo is refused if loads that were set aside have taken the room" {
  var desk = desk_with(stopes.replace("120,6", "80,4"))
  _ = desk.press("{right}{down.repeat(3)}{ctrl_r}{delete}\r")
  saved = copy Fs.files["loads.csv"]
  expect says(desk.pause_and_press(undo), "1040 North 1 is short of room by 24.3 t.")
  expect Fs.files["loads.csv"] == saved
}

test "a load that was set aside goes back only once its stope would take it" {
  (corrected, reason) = each(
    (stopes.replace("120,6", "80,4"), "short of room by 24.3 t"),
    (stopes.replace("2026-12-28 18:00", "2027-01-02 07:15"), "B2101 was drawn"),
  )
  var desk = desk_with(corrected)
  _ = desk.press("{ctrl_r}{delete}\r")
  expect says(desk.pause_and_press(undo), reason)

  Fs.files["stopes.csv"] = copy stopes.bytes
  _ = desk.pause_and_press("{escape}{undo}")
  expect Fs.files["loads.csv"] == loads
}

test "an undo is refused whole if one of the old stopes has gone, or is to mend" {
  var desk = desk_with(loads_text: loads + "B3000,2027-01-04 07:00,X,1,1040 North 2\n")
  _ = desk.press("{right}/LHD\r{down.repeat(8)}   south\r")
  saved = copy Fs.files["loads.csv"]
  (corrected, reason) = each(
    (stopes.replace("East", "Deep"), "Someone else has removed 1065 East 3"),
    (stopes.replace("2027-01-04 06:00", "2027-01-04 08:00"), "1040 North 2 has loads to mend"),
  )
  Fs.files["stopes.csv"] = copy corrected.bytes
  expect says(desk.pause_and_press(undo), reason) and Fs.files["loads.csv"] == saved
}

test "a save can be undone though it found its stope respelled" {
  var desk = desk_with()
  Fs.files["stopes.csv"] = stopes.replace("South", "SOUTH").into_bytes()
  _ = desk.press("south\r")
  _ = desk.pause_and_press(undo)
  expect Fs.files["loads.csv"] == loads
}

test "an undo writes a stope's name as the stopes file has it" {
  var desk = desk_with(loads_text: with_stope(loads, "B2111", "1065 EAST 3"))
  _ = desk.press("{right}/B2111\r{delete}\r")
  expect Fs.files["loads.csv"] == with_stope(loads, "B2111", "")
  _ = desk.pause_and_press(undo)
  expect Fs.files["loads.csv"] == loads
}

test "an undo that fails keeps the marks, and one that's saved clears them" {
  var desk = desk_with()
  _ = desk.press("{ctrl_r}south\r")
  Fs.free_bytes = 0
  expect says(desk.pause_and_press(" {undo}"), "Couldn't undo: loads.csv")
  expect marked(desk.press(escape)) == ["B2112"]

  Fs.free_bytes = 1 << 20
  expect marked(desk.pause_and_press(undo)).is_empty() and Fs.files["loads.csv"] == loads
}

test "a marked load's change is noticed though a refused undo has already read it" {
  var desk = desk_with()
  _ = desk.press("{ctrl_r}south\r ")
  changed = with_stope(run_in_south, "B2110", "")
    .replace("B2112", each("B9", "B2112"))
    .replace("14.3,\n", "14.4,\n")
  Fs.files["loads.csv"] = copy changed.bytes
  expect says(desk.pause_and_press("{undo}{escape}"), "1 marked")
  expect says(desk.pause_and_press("south\r"), "Someone else has changed or removed B2112")
  expect Fs.files["loads.csv"] == changed
}

test "an undo can be typed ahead, but not past a refusal" {
  var desk = desk_with()
  _ = desk.press("{ctrl_r}south\r{undo}{ctrl_r}south\r")
  expect Fs.files["loads.csv"] == run_in_south
  expect says(desk.press("west\r\t{undo}"), "What was typed straight after that has been ignored.")
  expect Fs.files["loads.csv"] == run_in_south
}
