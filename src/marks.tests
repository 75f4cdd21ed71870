// A clerk marks loads in the files in sample/.
import system { FakeDisk, FakeLog }
import ./desk { ctrl_r, down, escape, left, marked, right, rows, selected }
import ./sample_files { desk_with, loads, stopes, with_stope }

with Fs, Disk, FileInfo, FileControl = FakeDisk.new(), Log = FakeLog.new()

test "Space marks or unmarks a load and selects the next, and starts no search" {
  var desk = desk_with()
  frame = desk.press("{down}  ")
  expect marked(frame) == ["B2110", "B2112"] and selected(frame).starts_with("B2113")
  expect rows(frame, "2 marked") == ["2 marked: 26.9 t, drawn 2027-01-03 08:21 to 2027-01-03 09:52"]

  again = desk.press("\x1b[H  ")
  expect marked(again) == ["B2109", "B2112"] and selected(again).starts_with("* B2112")
  expect selected(desk.press("\x1b[F ")).starts_with("* B2120")
}

test "Space is part of a search or a filter that's being typed" {
  var desk = desk_with()
  expect marked(desk.press(each("40 s", "/2027-01-03 08\r", "\t{ctrl_r}"))).is_empty()
}

test "Esc clears the marks, and then the filter" {
  var desk = desk_with()
  expect marked(desk.press("/B211\r 40{escape}/x{escape}/B211\r{left}")) == ["B2110"]
  frame = desk.press(escape)
  expect marked(frame).is_empty() and frame.text().contains("Loads with \"B211\"")
  expect not desk.press(escape).text().contains("Loads with")
}

test "changing the tab or the filter clears the marks" {
  var desk = desk_with()
  frame = desk.press(" " + each(right, "{right}{left}", "/B21\r"))
  expect marked(frame).is_empty() and not frame.text().contains("marked")
}

const with_arrivals = loads + """
  B3001,2027-01-03 08:51,lhd-03,10,
  B3002,2027-01-03 09:21:01,LHD-03,10,
  B3003,2027-01-03 08:15,LHD-07,10,
  """

test "a run is one loader's, whatever its case, and stops at a gap of over 30 minutes" {
  var desk = desk_with(loads_text: with_arrivals)
  frame = desk.press("{down}{down}{ctrl_r}")
  expect selected(frame).starts_with("* B2110") and marked(frame) == ["B2109", "B2110", "B3001"]
  expect frame.text().contains("3 marked: 35.4 t")
}

test "a run's loads that the filter hides aren't marked, and don't end it" {
  var desk = desk_with(loads_text: with_arrivals)
  expect desk.press("/B21\r{down}{ctrl_r}").text().contains("2 marked: 25.4 t")

  desk = desk_with(loads_text: with_arrivals.replace("B3001", "B2100"))
  expect marked(desk.press("/B210\r{ctrl_r}")) == ["B2109", "B2100"]
}

test "a run stops before a load that's in the other tab" {
  var desk = desk_with(loads_text: with_stope(with_arrivals, "B2110", "1065 East 3"))
  frame = desk.press(ctrl_r)
  expect marked(frame) == ["B2109"]
  expect frame.text().contains("after:  1065 East 3 at 2027-01-03 08:21")
}

test "a run stops where its stope's loads are set aside, or a cell names something different" {
  var desk = desk_with(stopes.replace("120,6", "80,4"))
  expect marked(desk.press(ctrl_r)) == ["B2107", "B2108"]
  expect desk.press("{right}{down.repeat(3)}{ctrl_r}")
    .text()
    .contains("6 marked: 82.5 t, drawn 2027-01-02 07:05 to 2027-01-02 07:35")

  desk = desk_with(stopes.replace("120,6", "80,4"), with_stope(loads, "B2108", ""))
  expect marked(desk.press(ctrl_r)) == ["B2107"]

  respelled = with_stope(loads, "B2102", " 1040 NORTH 1")
  desk = desk_with(loads_text: with_stope(respelled, "B2104", "1040 South 1"))
  expect marked(desk.press("{right}{ctrl_r}")) == ["B2101", "B2102", "B2103"]
}

test "a run is added to the marks, and a blank loader's is one load" {
  var desk = desk_with(loads_text: loads.replace("LHD-03", ""))
  expect marked(desk.press("{ctrl_r}{ctrl_r}{down}{down}{ctrl_r}")) == ["B2109", "B2112"]
}

test "marked loads may weigh more than any one tonnage can" {
  heavy = List.filled_by(20, at => "A{at},2027-01-01 00:00,X,1e15,\n").join("")
  var desk = desk_with(loads_text: loads + heavy)
  expect desk.press(ctrl_r).text().contains("20 marked: 20,000,000,000,000,000 t")
}

test "there's nothing to mark in an empty list" {
  var desk = desk_with()
  expect not desk.press("/nothing\r {ctrl_r}").text().contains("marked")
}
