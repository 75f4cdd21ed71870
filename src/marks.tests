// A clerk marks and changes loads in the files in sample/, and pauses between changes.
import system { FakeDisk, FakeLog }
import ./desk {
  Desk, ctrl_r, delete, down, end, escape, home, left, marked, right, rows, says, selected,
}
import ./sample_files { desk_with, drawn_from, loads, stopes, with_stope, with_stopes }

with Fs, Disk, FileInfo, FileControl = FakeDisk.new(), Log = FakeLog.new()

test "Space marks or unmarks a load and selects the next, and starts no search" {
  var desk = desk_with()
  frame = desk.press("{down}  ")
  expect marked(frame) == ["B2110", "B2112"] and selected(frame).starts_with("B2113")
  expect rows(frame, "2 marked") == ["2 marked: 26.9 t, drawn 2027-01-03 08:21 to 2027-01-03 09:52"]

  again = desk.press("{home}  ")
  expect marked(again) == ["B2109", "B2112"] and selected(again).starts_with("* B2112")
  expect selected(desk.press("{end} ")).starts_with("* B2120")
}

test "Space is part of a search or a filter that's being typed" {
  var desk = desk_with()
  expect marked(desk.press(each("40 s", "/2027-01-03 08\r", "\t{ctrl_r}"))).is_empty()
}

test "Esc clears the marks, and then the filter" {
  var desk = desk_with()
  expect marked(desk.press("/B211\r 40{escape}/x{escape}/B211\r{left}")) == ["B2110"]
  frame = desk.press(escape)
  expect marked(frame).is_empty() and frame.text().contains("Loads with \"B211\"")
  expect not desk.press(escape).text().contains("Loads with")
}

test "changing the tab or the filter clears the marks" {
  var desk = desk_with()
  frame = desk.press(" " + each(right, "{right}{left}", "/B21\r"))
  expect marked(frame).is_empty() and not frame.text().contains("marked")
}

const with_arrivals = loads + """
  B3001,2027-01-03 08:51,lhd-03,10,
  B3002,2027-01-03 09:21:01,LHD-03,10,
  B3003,2027-01-03 08:15,LHD-07,10,
  """

test "a run is one loader's, whatever its case, and stops at a gap of over 30 minutes" {
  var desk = desk_with(loads_text: with_arrivals)
  frame = desk.press("{down}{down}{ctrl_r}")
  expect selected(frame).starts_with("* B2110") and marked(frame) == ["B2109", "B2110", "B3001"]
  expect frame.text().contains("3 marked: 35.4 t")
}

test "a run's loads that the filter hides aren't marked, and don't end it" {
  var desk = desk_with(loads_text: with_arrivals)
  expect desk.press("/B21\r{down}{ctrl_r}").text().contains("2 marked: 25.4 t")

  desk = desk_with(loads_text: with_arrivals.replace("B3001", "B2100"))
  expect marked(desk.press("/B210\r{ctrl_r}")) == ["B2109", "B2100"]
}

test "a run stops before a load that's in the other tab" {
  var desk = desk_with(loads_text: with_stope(with_arrivals, "B2110", "1065 East 3"))
  frame = desk.press(ctrl_r)
  expect marked(frame) == ["B2109"]
  expect frame.text().contains("after:  1065 East 3 at 2027-01-03 08:21")
}

test "a run stops where its stope's loads are set aside, or a cell names something different" {
  var desk = desk_with(stopes.replace("120,6", "80,4"))
  expect marked(desk.press(ctrl_r)) == ["B2107", "B2108"]
  expect desk.press("{right}{down.repeat(3)}{ctrl_r}")
    .text()
    .contains("6 marked: 82.5 t, drawn 2027-01-02 07:05 to 2027-01-02 07:35")

  desk = desk_with(stopes.replace("120,6", "80,4"), with_stope(loads, "B2108", ""))
  expect marked(desk.press(ctrl_r)) == ["B2107"]

  respelled = with_stope(loads, "B2102", " 1040 NORTH 1")
  desk = desk_with(loads_text: with_stope(respelled, "B2104", "1040 South 1"))
  expect marked(desk.press("{right}{ctrl_r}")) == ["B2101", "B2102", "B2103"]
}

test "a run is added to the marks, and a blank loader's is one load" {
  var desk = desk_with(loads_text: loads.replace("LHD-03", ""))
  expect marked(desk.press("{ctrl_r}{ctrl_r}{down}{down}{ctrl_r}")) == ["B2109", "B2112"]
}

test "marked loads may weigh more than any one tonnage can" {
  heavy = List.filled_by(20, at => "A{at},2027-01-01 00:00,X,1e15,\n").join("")
  var desk = desk_with(loads_text: loads + heavy)
  expect desk.press(ctrl_r).text().contains("20 marked: 20,000,000,000,000,000 t")
}

test "there's nothing to mark in an empty list" {
  var desk = desk_with()
  expect not desk.press("/nothing\r {ctrl_r}").text().contains("marked")
}

test "a run that doesn't fit is refused whole, and another stope takes it" {
  var desk = desk_with()
  expect drawn_from(desk.press(""), "1040 North 1") == "108.3 17.7"
  frame = desk.press(ctrl_r)
  expect marked(frame) == ["B2109", "B2110"] and says(frame, "2 marked: 25.4 t")
  expect drawn_from(frame, "1040 North 1") == "108.3 17.7 no room"

  refused = desk.press("40n1\r")
  expect says(refused, "1040 North 1 is short of room by 7.7 t.")
  expect marked(refused) == ["B2109", "B2110"] and Fs.files["loads.csv"] == loads

  saved = desk.pause_and_press("{escape}south\r")
  expect says(saved, "Assigned 2 loads (25.4 t) to 1040 South 1.") and not says(saved, "marked")
  expect drawn_from(saved, "1040 South 1") == "38.1 2,741.9"
  expect selected(saved).starts_with("B2112")
  expect Fs.files["loads.csv"] == with_stopes(loads, ["B2109", "B2110"], "1040 South 1")
}

test "one early load refuses them all, and only what's marked goes, whichever is selected" {
  var desk = desk_with()
  frame = desk.press("{down.repeat(3)}  ")
  expect marked(frame) == ["B2113", "B2115"] and says(frame, "2 marked: 26.8 t")
  expect drawn_from(frame, "1040 North 2").ends_with("fired later")
  expect says(desk.press("40n2\r"), "1040 North 2 was fired at 2027-01-04 06:00, after B2113 was")
  expect selected(desk.press(escape)).starts_with("B2117")

  saved = desk.pause_and_press("{home}{down.repeat(3)} {end}40n2\r")
  expect says(saved, "Assigned 1 load (13.3 t) to 1040 North 2.")
  expect drawn_from(saved, "1040 North 2") == "27.5 4,382.5"
    and selected(saved).starts_with("B2117")
  expect Fs.files["loads.csv"] == with_stope(loads, "B2115", "1040 North 2")
}

test "a marked load that's in the stope already stays, and its cell isn't written" {
  written = with_stope(loads, "B2114", each("1040 South 1", " 1040 SOUTH 1"))
  var desk = desk_with(loads_text: written)
  frame = desk.press("{right}{down.repeat(8)}   south\r")
  expect says(frame, "Moved 2 loads (28 t) to 1040 South 1. The rest of the 3 loads (40.7 t) were")
  expect drawn_from(frame, "1040 South 1") == "40.7 2,739.3"
    and selected(frame).starts_with("B2111")
  expect Fs.files["loads.csv"] == with_stopes(written, ["B2111", "B2116"], "1040 South 1")
}

test "marked loads that fill their stope need no more room in it" {
  var desk = desk_with()
  expect drawn_from(desk.press("{right}{ctrl_r}"), "1040 North 1") == "108.3 17.7"
  expect says(desk.press("40n1\r"), "Already in 1040 North 1: 8 loads (108.3 t).")
  expect Fs.files["loads.csv"] == loads
}

test "a stope to mend refuses marked loads, even its own" {
  var desk = desk_with(stopes.replace("120,6", "90,5.4"))
  frame = desk.press(each("{down} ", "{right}{ctrl_r}"))
  expect drawn_from(frame, "1040 North 1") == "82.5 12.9 to mend"
  expect says(desk.press("40n1\r"), "1040 North 1 has loads to mend")
  expect Fs.files["loads.csv"] == loads
}

test "Delete and Enter unassigns the marked loads, which may let others back in" {
  var desk = desk_with(stopes.replace("120,6", "80,4"))
  expect says(
    desk.press("{right}{down.repeat(3)}{ctrl_r}{delete}"),
    "6 loads (82.5 t) will have no",
  )
  expect says(desk.press(escape), "6 marked") and Fs.files["loads.csv"] == loads

  frame = desk.press("{delete}\r")
  expect says(frame, "Unassigned 6 loads (82.5 t).") and selected(frame).starts_with("B2107")
  expect drawn_from(frame, "1040 North 1") == "25.8 58.2"
  expect Fs.files["loads.csv"]
    == with_stopes(loads, ["B2101", "B2102", "B2103", "B2104", "B2105", "B2106"], "")
}

test "Delete does nothing if no marked load has a stope, though the selected one has" {
  var desk = desk_with(stopes.replace("120,6", "80,4"))
  expect not says(desk.press("{down}{down}{ctrl_r}{home}{delete}"), "Unassign")
}

test "if someone else has changed or removed a marked load, none is saved and the marks go" {
  var desk = desk_with()
  _ = desk.press(ctrl_r)
  changed = each(
    with_stope(loads, "B2110", "1065 East 3"),
    loads.replace("12.6,", "12.7,"),
    loads.replace("B2110", "B9"),
  )
  Fs.files["loads.csv"] = copy changed.bytes
  expect says(desk.press("south\r"), "Someone else has changed or removed B2110")
  expect not says(desk.press(escape), "marked") and Fs.files["loads.csv"] == changed
}

test "the marks outlast a failure, and a load that arrives meanwhile isn't among them" {
  var desk = desk_with()
  _ = desk.press(ctrl_r)
  arrived = loads.replace("stope\n", "stope\nB3001,2027-01-03 08:15,LHD-03,10,\n")
  Fs.files["loads.csv"] = copy arrived.bytes
  if each(false, true) {
    Fs.free_bytes = 0
    expect says(desk.press("south\r"), "Couldn't save the marked loads: loads.csv")
    Fs.free_bytes = 1 << 20
  } else {
    Fs.files["stopes.csv"] = stopes.replace("West", "Deep").into_bytes()
    expect says(desk.press("west\r"), "Someone else has removed 1065 West 4")
  }

  expect marked(desk.press(escape)) == ["B2109", "B2110"]
  expect selected(desk.pause_and_press("south\r")).starts_with("B3001")
  expect Fs.files["loads.csv"] == with_stopes(arrived, ["B2109", "B2110"], "1040 South 1")
}

test "a marked load that has just been set aside stays marked, though it has left the tab" {
  var desk = desk_with()
  _ = desk.press("{right}{ctrl_r}")
  Fs.files["stopes.csv"] = stopes.replace("120,6", "80,4").into_bytes()
  frame = desk.press("40n1\r")
  expect says(frame, "short of room by 24.3 t") and says(frame, "8 marked: 108.3 t")
  expect says(frame, "(2 no longer listed)")
  expect drawn_from(frame, "1040 North 1") == "82.5 1.5 no room"
  expect says(desk.pause_and_press("{escape}{delete}\r"), "Unassigned 8 loads (108.3 t).")
}
