// A clerk works on the files in sample/, and pauses between changes.
import io
import system { FakeDisk, FakeLog }
import ./desk { ctrl_q, delete, down, end, escape, left, right, rows, selected }
import ./records { FileProblem }
import ./sample_files { desk_with, drawn_from, loads, stopes, with_stope }

with Fs, Disk, FileInfo, FileControl = FakeDisk.new(), Log = FakeLog.new()

test "nothing is saved while a logger has the loads file open, so its load isn't lost" {
  arrival = "B3000,2027-01-06 12:00,LHD-03,13,\n"
  var desk = desk_with(), logger = some(io.open_to_write("loads.csv"))
  frame = desk.press("south\r")
  expect Fs.files["loads.csv"] == loads
  expect frame.text().contains("Couldn't save B2109: another program has loads.csv open for")

  if logger.take() is some(file) { file.add(arrival) }
  _ = desk.press(escape)
  expect selected(desk.pause_and_press("south\r{end}")).starts_with("B3000")
  expect Fs.files["loads.csv"] == with_stope(loads, "B2109", "1040 South 1") + arrival
}

test "a program that only reads the loads file doesn't hold up a save" {
  var desk = desk_with()
  _reader = io.open("loads.csv")
  expect desk.press("south\r").text().contains("Assigned B2109")
  expect Fs.files["loads.csv"] == with_stope(loads, "B2109", "1040 South 1")
}

const fired_later = stopes.replace("2026-12-28 18:00", "2027-01-02 07:15")

test "loads that a corrected firing makes too early are set aside" {
  var desk = desk_with(fired_later)
  screen = desk.press("").text()
  expect screen.contains("Unallocated (11)") and screen.contains("Assigned (9)")
  expect screen.contains("2 loads are set aside")

  frame = desk.press("/aside\r")
  expect rows(frame, "B") == [
    "B2101 2027-01-02 07:05 LHD-03 13.3 1040 North 1 fired later",
    "B2102 2027-01-02 07:11 LHD-03 13.5 1040 North 1 fired later",
  ]
  expect drawn_from(frame, "1040 North 1") == "81.5 44.5 fired later"
  _ = desk.press(ctrl_q)
  expect Fs.files["stopes.csv"] == fired_later and Fs.files["loads.csv"] == loads
}

test "a stope takes no load until those that are set aside have been cleared" {
  var desk = desk_with(fired_later)
  expect drawn_from(desk.press("{down}{down}"), "1040 North 1") == "81.5 44.5 to mend"
  expect desk.press("40n1\r").text().contains("1040 North 1 has loads to mend")
  expect Fs.files["loads.csv"] == loads

  _ = desk.pause_and_press("{escape}south\r")
  var saved = with_stope(loads, "B2109", "1040 South 1")
  expect Fs.files["loads.csv"] == saved

  for ticket in ["B2101", "B2102"] {
    _ = desk.pause_and_press("/{ticket}\r{delete}\r")
    saved = with_stope(saved, ticket, "")
    expect Fs.files["loads.csv"] == saved
  }

  expect not desk.press("").text().contains("aside")
  frame = desk.pause_and_press("/B2110\r40n1\r")
  expect Fs.files["loads.csv"] == with_stope(saved, "B2110", "1040 North 1")
  expect drawn_from(frame, "1040 North 1") == "94.1 31.9"
}

test "a load that had no room is in its stope again once another is taken out" {
  var desk = desk_with(stopes.replace("120,6", "80,4"))
  frame = desk.press("/aside\r")
  last = "B2108 2027-01-02 07:47 LHD-03 12.8 1040 North 1 no room"
  expect rows(frame, "B") == ["B2107 2027-01-02 07:41 LHD-03 13.0 1040 North 1 no room", last]
  expect drawn_from(frame, "1040 North 1") == "82.5 1.5 no room"

  after = desk.press("{escape}{right}{delete}\r{left}/aside\r")
  expect rows(after, "B") == [last] and after.text().contains("1 load is set aside")
  expect drawn_from(after, "1040 North 1") == "82.2 1.8 no room"
  expect Fs.files["loads.csv"] == with_stope(loads, "B2101", "")
}

test "a load that would fit is set aside behind one that doesn't" {
  var desk = desk_with(stopes.replace("120,6", "90,5.4"))
  frame = desk.press("{down}40n1\r")
  expect frame.text().contains("2 loads are set aside") and frame.text().contains("for B2108")
  expect frame.text().contains("1040 North 1 has loads to mend")
  expect drawn_from(frame, "1040 North 1") == "82.5 12.9 to mend"

  after = desk.pause_and_press("{escape}/B2107\r{delete}\r{escape}{right}/B2108\r")
  expect rows(after, "B") == ["B2108 2027-01-02 07:47 LHD-03 12.8 1040 North 1"]
  expect drawn_from(after, "1040 North 1") == "95.3 0.1"
  expect Fs.files["loads.csv"] == with_stope(loads, "B2107", "")
}

test "tickets that tie get a stope's room in their order as text" {
  tied = ["B9", "B10"].map(ticket => "{ticket},2027-01-02 08:00,LHD-03,10,1040 North 1\n")
  var desk = desk_with(loads_text: loads + tied.join(""))
  expect rows(desk.press("/aside\r"), "B")
    == ["B9 2027-01-02 08:00 LHD-03 10.0 1040 North 1 no room"]
  frame = desk.press("{right}/B10\r")
  expect rows(frame, "B") == ["B10 2027-01-02 08:00 LHD-03 10.0 1040 North 1"]
  expect drawn_from(frame, "1040 North 1") == "118.3 7.7 to mend"
}

test "a firing can be corrected while the picker is running" {
  var desk = desk_with()
  Fs.files["stopes.csv"] = stopes.replace("2027-01-04 06:00", "2027-01-05 15:00").into_bytes()
  frame = desk.press("east\r/aside\r")
  expect rows(frame, "B") == ["B2116 2027-01-05 14:30 LHD-03 14.2 1040 North 2 fired later"]
  expect drawn_from(frame, "1040 North 2") == "0.0 4,410.0 fired later"

  after = desk.pause_and_press("south\r")
  expect drawn_from(after, "1040 South 1") == "26.9 2,753.1"
  expect not after.text().contains("set aside")
  expect Fs.files["loads.csv"]
    == with_stope(with_stope(loads, "B2109", "1065 East 3"), "B2116", "1040 South 1")
}

// Returns why the picker won't start on this loads file.
fn problem_with(loads_text: Str) -> Text {
  _ = desk_with(loads_text: loads_text) catch FileProblem(problem) { return problem.message }
  "nothing"
}

test "a row of only commas and spaces is skipped, kept and counted as a line" {
  padded = loads.replace("stope\n", "stope\n,, ,,\n")
  var desk = desk_with(stopes + ",,,\n", padded)
  screen = desk.press("").text()
  expect screen.contains("Unallocated (9)") and screen.contains("Assigned (11)")
  _ = desk.press("south\r")
  expect Fs.files["loads.csv"] == with_stope(padded, "B2109", "1040 South 1")
  expect problem_with(padded.replace("13.3,1040", "x,1040"))
    .starts_with("loads.csv, line 3: tonnes")
}

// Adds two columns in front.
fn with_columns(text: Str, headings: Str) -> Text {
  "{headings},{text.replace("\nB", "\nwet,oversize,B")}"
}

test "a column's name may be repeated, unless the picker reads it" {
  var desk = desk_with(loads_text: with_columns(loads, "note,note"))
  _ = desk.press("south\r")
  expect Fs.files["loads.csv"]
    == with_columns(with_stope(loads, "B2109", "1040 South 1"), "note,note")
  expect problem_with(with_columns(loads, "note,tonnes"))
    == "loads.csv, line 1: two columns have the same name"
}

test "a load shows where its loader was before and after, whatever the filter hides" {
  var desk = desk_with()
  expect rows(desk.press(each("", "/B2109\r")), "Same loader") == [
    "Same loader before: 1040 North 1 at 2027-01-02 07:47",
    "Same loader after: 1040 North 2 at 2027-01-05 14:30",
  ]
  expect rows(desk.press("/B2113\r"), "Same loader")
    == ["Same loader before: none", "Same loader after: 1040 South 1 at 2027-01-04 10:05"]
}

test "a load that's set aside doesn't show where its loader was" {
  var desk = desk_with(stopes.replace("120,6", "80,4"))
  expect rows(desk.press("/B2109\r"), "Same loader before")
    == ["Same loader before: 1040 North 1 at 2027-01-02 07:35"]
}
