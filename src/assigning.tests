// A clerk assigns, moves and unassigns one load at a time.
import system { FakeDisk, FakeLog }
import tasks
import ./desk { delete, down, escape, left, right, rows, selected }
import ./sample_files { desk_with }
import ./small_mine { loads, saved, stopes }

with Fs, Disk, FileInfo, FileControl = FakeDisk.new(), Log = FakeLog.new()

test "Enter assigns the load, saves it and goes on to the next" {
  var desk = desk_with(stopes, loads)
  frame = desk.press("40s\r")
  expect frame.text().contains("Assigned B1 (12.5 t) to 1040 South.")
  expect rows(frame, "1040 S") == ["1040 South 2027-01-04 06:00 4,200.0 12.5 4,397.5"]
  expect rows(frame, "B") == ["B3 2027-01-06 07:00 LHD-3 9.0"]
  expect saved() == ["B1 1040 South", "B2 1040 North"]

  expect desk.press("nor{down}\r").text().contains("Every load has a stope.")
  expect desk.press("nor\r").text().contains("There's no load to assign.")
  expect saved() == ["B3 1065 North", "B1 1040 South", "B2 1040 North"]
}

test "a stope that would break a rule can't be chosen, and the search stays to be corrected" {
  var desk = desk_with(stopes, loads)
  expect desk.press("nor\r")
    .text()
    .contains("1040 North has room for 11 t, counting its 1 t tolerance. B1 is 12.5 t.")
  _ = tasks.sleep(1s)  // The clerk reads that.
  frame = desk.press("{down}\r")
  expect frame.text().contains("1065 North was fired at 2027-01-05 18:00, after B1 was drawn.")
  expect selected(frame).starts_with("1065 North")
  expect desk.press("x\r").text().contains("No stope matches, so nothing was assigned.")
  expect saved() == ["B2 1040 North"]
}

test "a refusal isn't a change, and its message goes with the search" {
  var desk = desk_with(stopes, loads)
  _ = desk.press("{down}40s\r65\r")
  expect not desk.press(escape).text().contains("was fired at")
  expect selected(desk.press(right)).starts_with("B3")
}

test "a load that couldn't be saved stays unallocated and selected" {
  var desk = desk_with(stopes, loads)
  Fs.free_bytes = 0
  frame = desk.press("{down}40s\r")
  expect frame.text().contains("Couldn't save B3: loads.csv: ")

  // These keys were meant for another load.
  Fs.free_bytes = 1 << 20
  expect desk.press("65\r").text().contains("Couldn't save B3")
  expect selected(desk.press(escape)).starts_with("B3") and saved() == ["B2 1040 North"]
}

test "a load that another clerk has just assigned isn't moved" {
  var desk = desk_with(stopes, loads)
  Fs.files["loads.csv"] = loads.replace("12.5,", "12.5,1040 South").into_bytes()
  expect desk.press("40s\r").text().contains("Someone else has changed B1")
  expect rows(desk.press(escape), "B") == ["B3 2027-01-06 07:00 LHD-3 9.0"]
}

test "the clerk keeps their place when earlier loads arrive" {
  var desk = desk_with(stopes, loads)
  Fs.files["loads.csv"].extend("\nB0,2027-01-04 06:30,LHD-1,1,")
  expect selected(desk.press("40s\r")).starts_with("B3")
  expect saved() == ["B1 1040 South", "B2 1040 North"]
}

test "an assigned load can be moved, under the same rules" {
  var desk = desk_with(stopes, loads)
  frame = desk.press(right)
  expect frame.text().contains("Unallocated (2)") and frame.text().contains("Assigned (1)")
  expect rows(frame, "B") == ["B2 2027-01-04 08:00 LHD-2 10.0 1040 North"]
  expect desk.press("40n\r").text().contains("B2 (10 t) is already in 1040 North.")
  expect desk.press("65\r").text().contains("1065 North was fired at")
  _ = desk.press(escape)

  moved = desk.press("40s\r")
  expect moved.text().contains("Moved B2 (10 t) from 1040 North to 1040 South.")
  expect rows(moved, "1040") == [
    "1040 North 2027-01-04 06:00 20.0 0.0 21.0",
    "1040 South 2027-01-04 06:00 4,200.0 10.0 4,400.0",
  ]
  expect saved() == ["B2 1040 South"]
}

test "a load that's moved stays selected, unless it leaves the list" {
  var desk = desk_with(stopes, loads.replace(",9,", ",9,1040 North"))
  (filter, next) = each(("", "B2"), ("/north\r", "B3"))
  expect selected(desk.press("{right}{filter}40s\r")).starts_with(next)
}

test "Delete unassigns a load only after Enter" {
  var desk = desk_with(stopes, loads)
  expect not desk.press(delete).text().contains("Unassign")
  expect desk.press("{right}{delete}").text().contains("Its 10 t will go back to 1040 North.")
  _ = desk.press("{delete}40s{escape}")
  expect saved() == ["B2 1040 North"]

  frame = desk.press("{delete}\r")
  expect frame.text().contains("Unassigned B2 (10 t) from 1040 North.")
  expect frame.text().contains("No load has a stope yet.")
  expect rows(frame, "1040 N") == ["1040 North 2027-01-04 06:00 20.0 0.0 21.0"]
  expect saved().is_empty()
}

test "a tab opens at the load that was last changed" {
  var desk = desk_with(stopes, loads)
  expect selected(desk.press("{down}40s\r{right}")).starts_with("B3")
  expect selected(desk.press("{delete}\r{left}")).starts_with("B3")
}
