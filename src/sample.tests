// A clerk works on the files in sample/, and pauses between changes.
import io
import system { FakeDisk, FakeLog }
import tasks
import extra/tui
import ./desk { Desk, escape, selected }

with Fs, Disk, FileInfo, FileControl = FakeDisk.new(), Log = FakeLog.new()

const end = "\x1b[F"
const stopes: Str = embed "../sample/stopes.csv"
const loads: Str = embed "../sample/loads.csv"

fn desk_with(stopes_text: Str = stopes, loads_text: Str = loads) -> Desk {
  Fs.files["stopes.csv"] = copy stopes_text.bytes
  Fs.files["loads.csv"] = copy loads_text.bytes
  Desk.open()
}

fn Desk.pause_and_press(edit self, keys: Str) -> tui.Frame {
  _ = tasks.sleep(1s)
  @press(keys)
}

// Returns the text with this in the last cell of the load's row.
fn with_stope(text: Str, ticket: Str, stope: Str) -> Text {
  row = text.lines().first_where(line => line.starts_with(ticket)) else panic("it has a row")
  text.replace(row, "{row.cut_last(',').0},{stope}")
}

test "nothing is saved while a logger has the loads file open, so its load isn't lost" {
  arrival = "B3000,2027-01-06 12:00,LHD-03,13,\n"
  var desk = desk_with(), logger = some(io.open_to_write("loads.csv"))
  frame = desk.press("south\r")
  expect Fs.files["loads.csv"] == loads
  expect frame.text().contains("Couldn't save B2109: another program has loads.csv open for")

  if logger.take() is some(file) { file.add(arrival) }
  _ = desk.press(escape)
  expect selected(desk.pause_and_press("south\r{end}")).starts_with("B3000")
  expect Fs.files["loads.csv"] == with_stope(loads, "B2109", "1040 South 1") + arrival
}

test "a program that only reads the loads file doesn't hold up a save" {
  var desk = desk_with()
  _reader = io.open("loads.csv")
  expect desk.press("south\r").text().contains("Assigned B2109")
  expect Fs.files["loads.csv"] == with_stope(loads, "B2109", "1040 South 1")
}
