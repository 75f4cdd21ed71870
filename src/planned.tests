// Planning adds stopes with no firing time to the files in sample/.
import io
import system { FakeDisk, FakeLog }
import ./desk { ctrl_u, delete, down, escape, right, rows, says }
import ./headings { loads_heading }
import ./sample_files { desk_with, drawn_from, loads, stopes, with_stope, with_stopes }

with Fs, Disk, FileInfo, FileControl = FakeDisk.new(), Log = FakeLog.new()

const planned = "{stopes}1090 North 2,,5200,260\n"
const planned_row = "1090 North 2 planned 5,200.0 0.0 5,460.0 not fired"
const fired = "{stopes}1090 North 2,2027-01-02 06:00,5150,250\n"

test "a planned stope is listed, found and ranked like any other" {
  var desk = desk_with(planned)
  expect says(desk.press(""), "Unallocated (9)") and says(desk.press(""), "Assigned (11)")
  expect rows(desk.press("90n2"), "10") == [planned_row]
  expect rows(desk.press("{escape}north 2"), "10")
    == ["1040 North 2 2027-01-04 06:00 4,200.0 14.2 4,395.8 fired later", planned_row]
}

test "a planned stope's blank tonnages count as 0" {
  (cells, figures) = each(
    ("  ,,", "0.0 0.0 0.0"),
    (",3000,", "3,000.0 0.0 3,000.0"),
    (",,40", "0.0 0.0 40.0"),
    ("\t\u{a0},\"\", ", "0.0 0.0 0.0"),
  )
  var desk = desk_with("{stopes}1115 West 1,{cells}\n")
  expect rows(desk.press("15w1"), "11") == ["1115 West 1 planned {figures} not fired"]
}

test "a row of blanks is skipped, and isn't a planned stope" {
  expect desk_with("{stopes},,,\n").app.ledger().stopes.size() == 6
}

test "a planned stope that arrives meanwhile holds up neither a change nor its undo" {
  var desk = desk_with()
  io.save("stopes.csv", planned)
  _ = desk.press("  1040 South 1\r")
  expect desk.app.dialog is none
  expect drawn_from(desk.press("south"), "1040 South 1") == "38.1 2,741.9"
  expect Fs.files["loads.csv"] == with_stopes(loads, ["B2109", "B2110"], "1040 South 1")
  expect rows(desk.pause_and_press("{escape}90n2"), "10") == [planned_row]

  _ = desk.pause_and_press("{escape}{ctrl_u}\r")
  expect Fs.files["loads.csv"] == loads and Fs.files["stopes.csv"] == planned
}

test "a planned stope is an ordinary one from the next reading, once it has a time" {
  var desk = desk_with(planned)
  io.save("stopes.csv", fired)
  _ = desk.press("1040 South 1\r")
  expect rows(desk.pause_and_press("90n2"), "10")
    == ["1090 North 2 2027-01-02 06:00 5,150.0 0.0 5,400.0"]
  _ = desk.press("\r")
  expect drawn_from(desk.press("90n2"), "1090 North 2") == "12.6 5,387.4"
  expect Fs.files["loads.csv"]
    == with_stope(with_stope(loads, "B2109", "1040 South 1"), "B2110", "1090 North 2")
}

test "a planned stope refuses loads, and the same keys work once it has a time" {
  var desk = desk_with(planned)
  frame = desk.press("{each("", "  ", right)}90n2\r")
  expect says(frame, "1090 North 2 is planned, and takes no load until it has a firing time.")
  expect Fs.files["loads.csv"] == loads

  io.save("stopes.csv", fired)
  expect says(desk.pause_and_press("\r"), "to 1090 North 2.")
}

test "a planned stope is marked even if no load is selected" {
  var desk = desk_with(planned, loads_heading.trim())
  expect rows(desk.press("90n2"), "10") == [planned_row]
}

const named = with_stopes(loads, ["B2109", "B2110"], "1090 North 2")

test "loads that name a planned stope are set aside, and can be moved or cleared" {
  var desk = desk_with(planned, named)
  frame = desk.press("/aside\r90n2")
  expect says(frame, "2 loads are set aside") and says(frame, "Unallocated (9)")
  expect says(frame, "This one is set aside (not fired) from 1090 North 2")
  expect rows(frame, "B2109") == ["B2109 2027-01-03 08:12 LHD-03 12.8 1090 North 2 not fired"]
  expect rows(frame, "10") == [planned_row]
  expect says(desk.press("\r"), "1090 North 2 is planned")

  _ = desk.pause_and_press("{escape}south\r")
  _ = desk.pause_and_press("{delete}\r")
  expect Fs.files["loads.csv"] == with_stope(loads, "B2109", "1040 South 1")
}

test "they're in the stope once it has a time, with no write to their cells" {
  var desk = desk_with(planned, named)
  io.save("stopes.csv", fired)
  _ = desk.press("{down}{down}south\r")
  expect drawn_from(desk.press("90n2"), "1090 North 2") == "25.4 5,374.6"
  expect Fs.files["loads.csv"] == with_stope(named, "B2112", "1040 South 1")
}

test "a stope whose time is taken out takes no load, even by an undo" {
  var desk = desk_with(fired, named)
  _ = desk.press("{right}/B2109\r{delete}\r")
  io.save("stopes.csv", planned)
  frame = desk.pause_and_press("{ctrl_u}\r")
  expect says(frame, "Couldn't undo. 1090 North 2 is planned")
  expect says(frame, "1 load is set aside")
  expect Fs.files["loads.csv"] == with_stope(named, "B2109", "")
}

test "keys that are typed ahead go past a planned stope, unless it has only just arrived" {
  keys = "south\rsouth\r"
  var desk = desk_with(planned)
  _ = desk.press(keys)
  expect Fs.files["loads.csv"] == with_stopes(loads, ["B2109", "B2110"], "1040 South 1")

  desk = desk_with()
  io.save("stopes.csv", planned)
  expect says(desk.press(keys), "Someone else has just changed the list")
  expect Fs.files["loads.csv"] == with_stope(loads, "B2109", "1040 South 1")
}
