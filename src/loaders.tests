// The screen shows where the selected load's loader was. marks.tests has the tests of its runs.
import system { FakeDisk, FakeLog }
import ./desk { rows, says, selected }
import ./sample_files { desk_with, stopes }
import ./small_mine as small

with Fs, Disk, FileInfo, FileControl = FakeDisk.new(), Log = FakeLog.new()

test "a load shows where its loader was before and after, whatever the filter hides" {
  var desk = desk_with()
  expect rows(desk.press(each("", "/B2109\r")), "Same loader") == [
    "Same loader before: 1040 North 1 at 2027-01-02 07:47",
    "Same loader after: 1040 North 2 at 2027-01-05 14:30",
  ]
  expect rows(desk.press("/B2113\r"), "Same loader")
    == ["Same loader before: none", "Same loader after: 1040 South 1 at 2027-01-04 10:05"]
}

test "a load that's set aside doesn't show where its loader was" {
  var desk = desk_with(stopes.replace("120,6", "80,4"))
  expect rows(desk.press("/B2109\r"), "Same loader before")
    == ["Same loader before: 1040 North 1 at 2027-01-02 07:35"]
}

test "where the loader was can be read in full at 80 by 24" (count: small.WordCount) {
  name = "1040 North{" Upper".repeat(count)} 1"
  around = "B0,2027-01-02 05:00:01,lhd-1,1,{name}\nB2,2027-01-02 07:00:01,LHD-1,1,{name}\n"
  var desk =
    desk_with(small.numbered_stopes.replace("1040 North 1,", "{name},"), small.one_load + around)
  frame = desk.press("")
  expect says(frame, "before: {name} at 2027-01-02 05:00:01")
  expect says(frame, "after: {name} at 2027-01-02 07:00:01")
  expect selected(frame).starts_with("B1") and rows(frame, "1040 North").size == 3
}
