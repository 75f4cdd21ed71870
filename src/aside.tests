// Loads are set aside when their stope is corrected. The clerk pauses between changes.
import system { FakeDisk, FakeLog }
import ./desk { ctrl_q, delete, down, escape, left, right, rows, says, selected }
import ./sample_files { desk_with, drawn_from, loads, stopes, with_stope }
import ./small_mine as small

with Fs, Disk, FileInfo, FileControl = FakeDisk.new(), Log = FakeLog.new()

const fired_later = stopes.replace("2026-12-28 18:00", "2027-01-02 07:15")

test "loads that a corrected firing makes too early are set aside" {
  var desk = desk_with(fired_later)
  screen = desk.press("").text()
  expect screen.contains("Unallocated (11)") and screen.contains("Assigned (9)")
  expect screen.contains("2 loads are set aside")

  frame = desk.press("/aside\r")
  expect rows(frame, "B") == [
    "B2101 2027-01-02 07:05 LHD-03 13.3 1040 North 1 fired later",
    "B2102 2027-01-02 07:11 LHD-03 13.5 1040 North 1 fired later",
  ]
  expect drawn_from(frame, "1040 North 1") == "81.5 44.5 fired later"
  _ = desk.press(ctrl_q)
  expect Fs.files["stopes.csv"] == fired_later and Fs.files["loads.csv"] == loads
}

test "a stope takes no load until those that are set aside have been cleared" {
  var desk = desk_with(fired_later)
  expect drawn_from(desk.press("{down}{down}"), "1040 North 1") == "81.5 44.5 to mend"
  expect desk.press("40n1\r").text().contains("1040 North 1 has loads to mend")
  expect Fs.files["loads.csv"] == loads

  _ = desk.pause_and_press("{escape}south\r")
  var saved = with_stope(loads, "B2109", "1040 South 1")
  expect Fs.files["loads.csv"] == saved

  for ticket in ["B2101", "B2102"] {
    _ = desk.pause_and_press("/{ticket}\r{delete}\r")
    saved = with_stope(saved, ticket, "")
    expect Fs.files["loads.csv"] == saved
  }

  expect not desk.press("").text().contains("aside")
  frame = desk.pause_and_press("/B2110\r40n1\r")
  expect Fs.files["loads.csv"] == with_stope(saved, "B2110", "1040 North 1")
  expect drawn_from(frame, "1040 North 1") == "94.1 31.9"
}

test "a load that had no room is in its stope again once another is taken out" {
  var desk = desk_with(stopes.replace("120,6", "80,4"))
  frame = desk.press("/aside\r")
  last = "B2108 2027-01-02 07:47 LHD-03 12.8 1040 North 1 no room"
  expect rows(frame, "B") == ["B2107 2027-01-02 07:41 LHD-03 13.0 1040 North 1 no room", last]
  expect drawn_from(frame, "1040 North 1") == "82.5 1.5 no room"

  after = desk.press("{escape}{right}{delete}\r{left}/aside\r")
  expect rows(after, "B") == [last] and after.text().contains("1 load is set aside")
  expect drawn_from(after, "1040 North 1") == "82.2 1.8 no room"
  expect Fs.files["loads.csv"] == with_stope(loads, "B2101", "")
}

test "a load that would fit is set aside behind one that doesn't" {
  var desk = desk_with(stopes.replace("120,6", "90,5.4"))
  frame = desk.press("{down}40n1\r")
  expect frame.text().contains("2 loads are set aside") and frame.text().contains("for B2108")
  expect frame.text().contains("1040 North 1 has loads to mend")
  expect drawn_from(frame, "1040 North 1") == "82.5 12.9 to mend"

  after = desk.pause_and_press("{escape}/B2107\r{delete}\r{escape}{right}/B2108\r")
  expect rows(after, "B") == ["B2108 2027-01-02 07:47 LHD-03 12.8 1040 North 1"]
  expect drawn_from(after, "1040 North 1") == "95.3 0.1"
  expect Fs.files["loads.csv"] == with_stope(loads, "B2107", "")
}

test "tickets that tie get a stope's room in their order as text" {
  tied = ["B9", "B10"].map(ticket => "{ticket},2027-01-02 08:00,LHD-03,10,1040 North 1\n")
  var desk = desk_with(loads_text: loads + tied.join(""))
  expect rows(desk.press("/aside\r"), "B")
    == ["B9 2027-01-02 08:00 LHD-03 10.0 1040 North 1 no room"]
  frame = desk.press("{right}/B10\r")
  expect rows(frame, "B") == ["B10 2027-01-02 08:00 LHD-03 10.0 1040 North 1"]
  expect drawn_from(frame, "1040 North 1") == "118.3 7.7 to mend"
}

test "a firing can be corrected while the picker is running" {
  var desk = desk_with()
  Fs.files["stopes.csv"] = stopes.replace("2027-01-04 06:00", "2027-01-05 15:00").into_bytes()
  frame = desk.press("east\r/aside\r")
  expect rows(frame, "B") == ["B2116 2027-01-05 14:30 LHD-03 14.2 1040 North 2 fired later"]
  expect drawn_from(frame, "1040 North 2") == "0.0 4,410.0 fired later"

  after = desk.pause_and_press("south\r")
  expect drawn_from(after, "1040 South 1") == "26.9 2,753.1"
  expect not after.text().contains("set aside")
  expect Fs.files["loads.csv"]
    == with_stope(with_stope(loads, "B2109", "1065 East 3"), "B2116", "1040 South 1")
}

test "a set-aside load's stope and reason can be read in full at 80 columns" (
  count: small.WordCount,
) {
  name = "1040 North{" Upper".repeat(count)} 7"
  wide = small.loads.replace("B2,", "B2-2027-01-04-DAY,").replace("LHD-2", "Sandvik LH517i 02")
  var desk =
    desk_with(small.corrected.replace("1040 North", name), wide.replace("1040 North", name))
  frame = desk.press(down)
  expect selected(frame).ends_with(" fired later")
  expect says(frame, "(fired later) from {name} ")
}

test "Delete clears a set-aside load only after Enter, and promises no tonnage back" {
  var desk = desk_with(small.corrected, small.loads)
  expect desk.press(down).text().contains("Del clear")
  expect desk.press(delete).text().contains("Its cell will no longer name 1040 North.")
  _ = desk.press(escape)
  expect small.saved() == ["B2 1040 North"]
  expect selected(desk.press("{delete}\r")) == "B2 2027-01-04 08:00 LHD-2 10.0"
  expect small.saved().is_empty()
}

test "a load is in its stope again, with no write to its cell, if the correction is taken back" {
  written = small.loads.replace("1040 North", " 1040 NORTH")
  var desk = desk_with(small.corrected, written)
  Fs.files["stopes.csv"] = copy small.stopes.bytes
  frame = desk.press("40s\r{right}")
  expect rows(frame, "B2") == ["B2 2027-01-04 08:00 LHD-2 10.0 1040 North"]
  expect not frame.text().contains("aside")
  expect Fs.files["loads.csv"] == written.replace("12.5,", "12.5,1040 South")
}

test "a load that's refused stays selected, though it has just been set aside" {
  var desk = desk_with(small.stopes, small.loads.replace(",9,", ",9,1040 South"))
  _ = desk.press("{right}65")
  Fs.files["stopes.csv"] = copy small.corrected.bytes
  screen = desk.press("\r").text()
  expect screen.contains("1065 North was fired at") and screen.contains("Stopes for B2:")
}
