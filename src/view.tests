// A Session runs the view with no terminal, on files on a fake disk.
import system { FakeDisk, FakeLog }
import ./records { Records }

with Fs, Disk, FileInfo, FileControl = FakeDisk.new(), Log = FakeLog.new()

const down = "\x1b[B"
const escape = "\x1b"

const stopes = """
  stope,fired_at,fired_tonnes,tolerance_tonnes
  1040 North,2027-01-04 06:00,20,1
  1040 South,2027-01-04 06:00,4200,210
  1065 North,2027-01-05 18:00,3000,150
  """

// These are out of order on purpose.
const loads = """
  load,drawn_at,loader,tonnes,stope
  B3,2027-01-06 07:00,LHD-3,9,
  B1,2027-01-04 07:00,LHD-1,12.5,
  B2,2027-01-04 08:00,LHD-2,10,1040 North
  """

type Desk { app: App, session: ui.Session }

fn Desk.new(stopes_text: Str = stopes, loads_text: Str = loads) -> Desk {
  Fs.files["stopes.csv"] = copy stopes_text.bytes
  Fs.files["loads.csv"] = copy loads_text.bytes
  app = App.new(Records.open("stopes.csv", "loads.csv"))
  Desk { app, session: ui.Session.new((80, 24)) }
}

// Types the keys, and returns the screen.
fn Desk.press(edit self, keys: Str) -> tui.Frame {
  @session.send_keys(keys)
  edit app = @app
  @session.render((edit provider) => with ui.View = edit provider { show(edit app) })
}

// Drops the borders and the padding.
fn plain(line: Str) -> Text { line.replace("│", " ").words().list().join(" ") }

// Returns the table rows that start with `prefix`.
fn rows(frame: tui.Frame, prefix: Str) -> List<Text> {
  frame.text().lines().map(line => plain(line)).filter(line => line.starts_with(prefix))
}

test "the unallocated loads are listed, oldest first" {
  var desk = Desk()
  expect rows(desk.press(""), "B")
    == ["B1 2027-01-04 07:00 LHD-1 12.5", "B3 2027-01-06 07:00 LHD-3 9.0"]
}

test "each stope shows its tonnages, and why the selected load can't go there" {
  var desk = Desk()
  expect rows(desk.press(""), "10") == [
    "1040 North 2027-01-04 06:00 20.0 10.0 11.0 no room",
    "1040 South 2027-01-04 06:00 4,200.0 0.0 4,410.0",
    "1065 North 2027-01-05 18:00 3,000.0 0.0 3,150.0 fired later",
  ]

  later = desk.press(down).text()
  expect not later.contains("no room") and not later.contains("fired later")
}

fn stope_names(frame: tui.Frame) -> List<Text> {
  rows(frame, "10").filter(row => row.contains("2027")).map(row => Text(row.first_bytes(10)))
}

test "typing narrows the stopes, and one that was fired later is still shown" {
  var desk = Desk()
  frame = desk.press("nor")
  expect stope_names(frame) == ["1040 North", "1065 North"]
  expect frame.text().contains("Stopes for B1: 12.5 t, drawn 2027-01-04 07:00")
  expect plain(ui.highlighted_text(desk.press(down))).ends_with("3,150.0 fired later")
  expect desk.press("x").text().contains("No stope matches.")
  expect stope_names(desk.press("\x7f")).size == 2
}

test "Esc clears the search and goes back to the loads" {
  var desk = Desk()
  expect stope_names(desk.press("\x1b[200~40 south\r\x1b[201~")) == ["1040 South"]
  expect stope_names(desk.press(escape)).size == 3
  expect plain(ui.highlighted_text(desk.press(down))).starts_with("B3")
}

test "it says when there's no backlog" {
  var desk = Desk(loads_text: "load,drawn_at,loader,tonnes,stope")
  expect desk.press("").text().contains("Every load has a stope.")
}

test "a screen of any size can be drawn" (columns: u8, height: u8) {
  var desk = Desk()
  desk.session.resize((Int(columns), Int(height)))
  _ = desk.press("")
}
