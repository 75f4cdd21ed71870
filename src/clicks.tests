// A clerk clicks on the lists, which may move as the lines around them come and go.
import random
import system { FakeDisk, FakeLog }
import tasks
import ./desk { Desk, backspace, down, end, escape, page_down, says, wheel_down }
import ./headings { loads_heading, stopes_heading }
import ./sample_files { desk_with, drawn_from, loads, with_stope }
import ./small_mine as small

with Fs, Disk, FileInfo, FileControl = FakeDisk.new(), Log = FakeLog.new()

test "a double click on a stope selects that stope, though the list moves" {
  var desk = desk_with()
  desk.session.resize(each((80, 24), (80, 25), (120, 40)))
  _ = desk.press("40n1\r")
  _ = tasks.sleep(1s)
  row = desk.row_with("1040 South 1 ")
  desk.click_at(row)
  _ = tasks.sleep(120ms)
  desk.click_at(row)
  frame = desk.press("\r")
  expect Fs.files["loads.csv"]
    == with_stope(with_stope(loads, "B2109", "1040 North 1"), "B2110", "1040 South 1")
  expect drawn_from(frame, "1040 South 1").starts_with("25.3 ")
}

// Opens a mine whose long names and set-aside loads change how many lines are around the lists.
fn drawn_desk(edit rng: random.Rng) -> Desk {
  names = List.filled_by(12, at => "S{at}{" Upper".repeat(rng.below(3) * rng.below(15))}")
  stope_rows = names.map(name => "{name},2027-01-0{rng.between(1, 2)} 06:00,5000,250\n")
  load_rows = List.filled_by(30, at => {
    stope = if rng.chance(0.6) { names[rng.below(names.size)][..] } else { "" }
    "B{at},2027-01-01 07:{at.zero_pad(2)},LHD-{rng.below(3)},12,{stope}\n"
  })

  desk_with("{stopes_heading}{stope_rows.join("")}", "{loads_heading}{load_rows.join("")}")
}

// Returns the ticket or the first word of the stope that's selected, in the list that has the keys.
fn Desk.selection(self) -> Text {
  ledger = @app.ledger()
  if @session.focused_name() == "loads" {
    return @app.loads.selected().map(load => copy ledger.loads.at(load).ticket) else ""
  }

  stope = @app.stopes.selected() else return ""
  Text(ledger.stopes.at(stope).name.cut(' ').0)
}

// Clicks, and expects that to select any load or stope whose name is in that row of the screen.
fn Desk.click_to_select(edit self, row: Int, column: Int = 5) {
  line = @press("").text().lines().get(row).map(text => Text(text)) else ""
  @click_at(row, column)
  word = (line.strip_prefix("│") else return).cut(' ').0
  if word.get(0) is some('B' | 'S') and word[1..].to_int() is not none {
    expect @selection() == word
  }
}

const tabs_row = 1

type Columns = Int where 1 <= it <= 200
type Rows = Int where 1 <= it <= 50

test "the second half of a double click changes nothing, at any size of screen" (
  seed: u64,
  columns: Columns,
  height: Rows,
) {
  set_time_limit(120s)
  var rng = random.new(seed), desk = drawn_desk(edit rng)
  desk.session.resize((columns, height))
  for _ in 0..10 {
    _ = desk.pause_and_press(rng.choice(["", "\t", end, "\t{page_down}", "s1\r", escape]) else "")
    (row, column) = (rng.below(height), rng.between(2, max(columns - 2, 2)))
    if row == tabs_row { continue }  // A slip of one column may open the other tab.
    desk.click_to_select(row, column)
    first = (desk.selection(), desk.app.loads.row, desk.app.stopes.row)
    _ = tasks.sleep(Duration.from_ms(rng.below(490)))  // The clicks take a few simulated ms too.
    desk.click_at(row, column + rng.between(-1, 1))
    expect (desk.selection(), desk.app.loads.row, desk.app.stopes.row) == first
  }
}

test "any other click selects the row that it's on" (seed: u64, height: Rows) {
  set_time_limit(120s)
  var rng = random.new(seed), desk = drawn_desk(edit rng), row = 0
  desk.session.resize((80, height))
  for _ in 0..20 {
    match rng.below(5) {
      0 => _ = tasks.sleep(500ms)
      1 => _ = desk.press(rng.choice([down, end, page_down, "s"]) else "")
      2 => _ = desk.press(wheel_down(row).repeat(5))
      3 => desk.click_at(tabs_row, column: rng.choice([5, 25]) else 5)
      else => row = (row + rng.between(1, 3)) % height
    }

    if desk.app.stopes.ids.is_empty() { _ = desk.press(escape) }
    desk.click_to_select(row)
  }
}

test "a click anywhere along a stope's row picks it after a search has been rubbed out" {
  var desk = desk_with()
  _ = desk.press("x{backspace}")
  desk.click("2026-12-28 18:00", column: each(2..=78))
  _ = desk.press("\r")
  expect Fs.files["loads.csv"] == with_stope(loads, "B2109", "1040 North 1")
}

test "so does moving the selection by the wheel" {
  var desk = desk_with()
  _ = desk.press("{end}x{backspace}")
  _ = desk.press(wheel_down(desk.row_with("1065 East 3 ")) + "\r")
  expect Fs.files["loads.csv"] == with_stope(loads, "B2120", "1040 North 2")
}

test "a click on a tab comes between two clicks on a row, even if that tab is open" {
  var desk = desk_with()
  _ = desk.press(end)
  desk.click_at(3)
  desk.click_at(tabs_row, column: each(5, 25))
  desk.click_to_select(3)
}

test "a double click whose halves arrive together selects the first one's row" {
  var desk = desk_with()
  _ = desk.press("40n1\r")
  row = desk.row_with("1040 South 1 ") + 1
  click = "\x1b[<0;5;{row}M{each("", "\x1b[<0;5;{row}m")}"
  expect says(desk.press("{click}{click}\r"), "Assigned B2110 (12.6 t) to 1040 South 1.")
}

test "a stope can be clicked, and then chosen with Enter" {
  var desk = desk_with(small.stopes, small.loads)
  desk.click("1040 South")
  expect desk.press("\r").text().contains("Assigned B1 (12.5 t) to 1040 South.")
}

test "so can the first stope" {
  var desk = desk_with(small.numbered_stopes, small.one_load)
  desk.click("1040 North 1 ")
  expect desk.press("\r").text().contains("Assigned B1 (12.5 t) to 1040 North 1.")
}

test "Enter takes the stope that was clicked, whatever was selected before" {
  var desk = desk_with(small.numbered_stopes, small.one_load)
  _ = desk.press(each("", "nor", "nor\t", "\t{down}", "\t{down}\t"))
  name = "1040 North {each(1, 2, 10)}"
  desk.click("{name} ", column: each(2, 40, 78))
  _ = desk.press("\r")
  expect small.saved() == ["B1 {name}"]
}

test "a click that's beside the stopes doesn't choose one" {
  var desk = desk_with(small.numbered_stopes, small.one_load)
  (line, column) = each(("Fired at", 5), ("1040 North 2", 79))
  desk.click(line, column)
  _ = desk.press("\r")
  expect small.saved().is_empty()
}
