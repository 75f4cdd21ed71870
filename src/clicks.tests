// A clerk clicks on the lists, which may move as the lines around them come and go.
import system { FakeDisk, FakeLog }
import tasks
import ./desk { Desk }
import ./sample_files { desk_with, drawn_from, loads, with_stope }

with Fs, Disk, FileInfo, FileControl = FakeDisk.new(), Log = FakeLog.new()

test "a double click on a stope selects that stope, though the list moves" {
  var desk = desk_with()
  desk.session.resize(each((80, 24), (80, 25), (120, 40)))
  _ = desk.press("40n1\r")
  _ = tasks.sleep(1s)
  row = desk.row_with("1040 South 1 ")
  desk.click_at(row)
  _ = tasks.sleep(120ms)
  desk.click_at(row)
  frame = desk.press("\r")
  expect Fs.files["loads.csv"]
    == with_stope(with_stope(loads, "B2109", "1040 North 1"), "B2110", "1040 South 1")
  expect drawn_from(frame, "1040 South 1").starts_with("25.3 ")
}
