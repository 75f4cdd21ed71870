// Reading the files and changing their cells, in any layout.
import system { FakeDisk, FakeLog }
import ./headings { loads_heading, stopes_heading }
import ./records { FileProblem }
import ./sample_files { desk_with, with_stope }

with Fs, Disk, FileInfo, FileControl = FakeDisk.new(), Log = FakeLog.new()

// Returns what's wrong with a stopes file.
fn stopes_problem(text: Str) -> Text {
  _ = read_stopes(text) catch e { return "{e.line}: {e.problem}" }
  "nothing"
}

test "columns are found by name, in a file as a spreadsheet saves it" {
  file = read_stopes(
    "\u{feff}Tolerance_Tonnes,level, stope ,fired_tonnes,fired_at\r\n"
      + "0.5,1040,\" North, upper \", 20,2027-01-04 06:00\r\n"
  )
  stopes = file.stopes.values
  expect stopes.map(stope => (stope.name, stope.fired, stope.tolerance))
    == [("North, upper", 20, 0.5)]
  expect stopes[0].fired_at.map(moment => mine.format_time(moment)) == "2027-01-04 06:00"
}

test "a mistake in the stopes is reported with its line" {
  north = "North,2027-01-04 06:00,20,1\n"
  expect stopes_problem("") == "1: there's no column called stope"
  expect stopes_problem("stope,fired_at,fired_tonnes\n")
    == "1: there's no column called tolerance_tonnes"
  expect stopes_problem(stopes_heading + north + north.upper_ascii()) == "3: NORTH is listed twice"
  expect stopes_problem(stopes_heading + " ,2027-01-04 06:00,20,1") == "2: stope is blank"
  expect stopes_problem(stopes_heading + "North,4/1/27,20,1")
    == "2: fired_at has to be a time such as 2027-01-04 06:00"
  expect stopes_problem(stopes_heading + "North,2027-01-04 06:00,20,5%")
    == "2: tolerance_tonnes has to be from 0 to 10^15, with at most 3 decimal places"
  expect stopes_problem(stopes_heading + north + "South,2027-01-04 06:00").starts_with("3: ")
}

const two_stopes = stopes_heading + "North,2027-01-04 06:00,20,1\nSouth,2027-01-04 06:00,20,1\n"

// Returns what's wrong with these rows of a loads file.
fn loads_problem(rows: Str) -> Text {
  _ = Workbook.read(two_stopes, loads_heading + rows) catch e {
    return "{e.file} {e.line}: {e.problem}"
  }

  "nothing"
}

test "loads that arrive with a stope count toward it" {
  rows = "1,2027-01-04 07:00,A,10.5, north\n2,2027-01-04 07:00,A,3, \n3,2027-01-04 06:00,,2,North"
  book = Workbook.read(two_stopes, loads_heading + rows)
  expect book.ledger.stopes.ids().map(stope => book.ledger.drawn(stope)) == [12.5, 0]
  expect book.ledger.loads.ids().map(load => book.ledger.stope_of(load) is none)
    == [false, true, false]
}

// Returns why each load is set aside.
fn reasons(book: Workbook) -> List<ledger.Refusal?> {
  book.ledger.loads.ids().map(load => book.ledger.aside_reason(load))
}

fn book_with(rows: Str) -> Workbook { Workbook.read(two_stopes, loads_heading + rows) }

test "a load that breaks a rule is set aside, and other mistakes are refused" {
  first = "1,2027-01-04 07:00,A,21,North\n"
  expect reasons(book_with(first)) == [none]
  expect reasons(book_with(first + "2,2027-01-04 05:59:59,A,1,South")) == [none, :fired_later]
  expect reasons(book_with(first + "2,2027-01-04 07:00,A,0.001,North")) == [none, :no_room]
  expect loads_problem(first + "1,2027-01-04 07:00,A,1,South") == "loads 3: load 1 is listed twice"
  expect loads_problem(first + "2,2027-01-04 07:00,A,1,East")
    == "loads 3: there's no stope called East"
}

test "room goes to loads by time and then ticket, and a load that's too early takes none" {
  rows = """
    A,2999-01-04 07:00,A,0,North
    C,2027-01-04 07:00,A,11,North
    B,2027-01-04 07:00,A,11,North
    D,2027-01-04 05:00,A,11,North
    """
  var book = book_with(rows)
  expect reasons(book) == [:no_room, :no_room, none, :fired_later]

  // Putting a load where it already is doesn't give up its room.
  book.apply(change_of(book, 2, "North"))
  expect reasons(book) == [:no_room, :no_room, none, :fired_later]

  book.apply(change_of(book, 2, "South"))
  expect reasons(book) == [none, none, none, :fired_later]
  expect book.loads_text
    == loads_heading
      + rows.replace("B,2027-01-04 07:00,A,11,North", "B,2027-01-04 07:00,A,11,South")
}

test "a load can be taken out if it has just been set aside, but not if it has just got back in" {
  rows = "1,2027-01-04 07:00,A,2,North"
  var counted = book_with(rows)
  var aside = Workbook.read(two_stopes.replace("06:00", "08:00"), loads_heading + rows)
  expect counted.apply(change_of(aside, 0, each(none, some("South")))) fails Conflict.load_changed(
    "1"
  )
  aside.apply(change_of(counted, 0, none))
  expect aside.loads_text == loads_heading + "1,2027-01-04 07:00,A,2,"
}

test "the largest tonnages don't overflow" {
  stopes = stopes_heading + "North,2027-01-04 06:00,1e15,1e15"
  rows = [1, 2, 3].map(n => "{n},2027-01-04 07:00,A,1e15,North\n").join("")
  expect reasons(Workbook.read(stopes, loads_heading + rows)) == [none, none, :no_room]
}

test "a damaged file is read or refused, with no panic" (position: u16, new_byte: u8?) {
  var damaged = copy (loads_heading + "1,2027-01-04 07:00:05,\"A, B\",10.5,North\r\n").bytes
  at = Int(position) % damaged.size
  if new_byte is some(byte) { damaged[at] = byte } else { damaged.truncate(at) }
  _ = Workbook.read(two_stopes, damaged.utf8_lossy()) catch e { expect e.file is :loads }
}

fn move_of(book: Workbook, position: Size, to: Text?) -> Move {
  load = book.ledger.loads.id_at(position)
  Move { load: book.ledger.loads.at(load), from: book.place_of(load), to }
}

fn change_of(book: Workbook, position: Size, to: Text?) -> Change {
  Change { kind: :selected, moves: [move_of(book, position, to)] }
}

test "a change touches one cell, and leaves every other byte alone" {
  head = "\u{feff}\r\nnote,load,Stope,drawn_at,loader,tonnes\r\n"
    + "\"two\nlines\",1, north ,2027-01-04T07:00,A,1.50\r\n\r\n=1+1,2,"
  tail = ",2027-01-04 07:00, B ,2"
  var book = Workbook.read(two_stopes, head + tail)
  book.apply(change_of(book, 1, "South"))
  expect book.loads_text == head + "South" + tail
  book.apply(change_of(book, 1, none))
  expect book.loads_text == head + tail
}

test "a stope of any name is found again once it's been written" (name: Text) {
  if unicode.trim(name).is_empty() { return }
  var stopes = csv.Writer.for_programs(',')
  stopes.write_row([name, "2027-01-04 06:00", "20", "1"])
  var book =
    Workbook.read(stopes_heading + stopes.take_text(), loads_heading + "1,2027-01-04 07:00,A,2,")
  book.apply(change_of(book, 0, name))
  again = Workbook.read(book.stopes_text, book.loads_text)
  expect again.ledger.drawn(again.ledger.stopes.id_at(0)) == 2
}

test "a change is a conflict if its load or its stope isn't as the clerk saw it" {
  seen = Workbook.read(two_stopes, loads_heading + "1,2027-01-04 07:00,A,2,")
  row = each("", "1,2027-01-04 07:00,A,2,South", "1,2027-01-04 07:00,A,3,")
  var book = Workbook.read(two_stopes, loads_heading + row)
  expect book.apply(change_of(seen, 0, "North")) fails Conflict.load_changed("1")

  var unchanged = copy seen
  expect unchanged.apply(change_of(seen, 0, "East")) fails Conflict.stope_gone("East")
}

// Loads files as other programs write them. Only tests cover which bytes a load's stope cell is.
table Home | stope: Str {
  nowhere  | ""
  plain    | "North"
  awkward  | "Deep, \"B\"\nñ"
}

type Padding = bare | spaces | quotes

// A row that's skipped may have any number of cells.
table EmptyCell | text: Str {
  nothing       | ""
  spaces        | "  "
  other_spaces  | "\t\u{a0}"
  quoted        | "\"\""
  quoted_space  | "\" \""
}

type EmptyRow = List<EmptyCell> where it.size <= 9
type EmptyRows = List<EmptyRow> where it.size <= 2

// The columns that aren't read. Only a stopes file's `fired_at` is.
table Heading | text: Str {
  note        | "note"
  respelled   | " NOTE"
  unnamed     | ""
  fired_at    | "fired_at"
}

type Headings = List<Heading> where 1 <= it.size <= 3
data Row { empty_above: EmptyRows, note: Text, home: Home, padding: Padding }
type Rows = List<Row> where 1 <= it.size <= 6

data Layout {
  has_bom: Bool,
  has_crlf: Bool,
  has_last_newline: Bool,
  first_column: u8,
  extras: Headings,
  empty_at_top: EmptyRows,
  empty_at_end: EmptyRows,
}

type Choices = List<(u8, Home)> where it.size <= 8

fn quoted(cell: Str) -> Text { "\"{cell.replace("\"", "\"\"")}\"" }

fn Row.has_quotes(self) -> Bool { @padding is :quotes or @home is :awkward }

fn Row.stope_cell(self) -> Text {
  name = if @padding is :spaces { " {@home.stope} " } else { "{@home.stope}" }
  if @has_quotes() { quoted(name) } else { name }
}

// The columns are rotated, so that the stope's comes first, last and between.
fn Layout.line(self, cells: [Text]) -> Text {
  first = Int(@first_column) % cells.size
  (cells[first..].map(cell => copy cell) + cells[..first].map(cell => copy cell)).join(",")
}

fn empty_lines(rows: EmptyRows) -> List<Text> {
  rows.map(row => row.map(cell => cell.text).join(","))
}

fn Layout.file(self, rows: [Row]) -> Text {
  var lines = empty_lines(@empty_at_top)
  headings: List<Text> = ["Stope", "load", "drawn_at", "loader", "tonnes"]
  lines.push(@line(headings + @extras.map(heading => Text(heading.text))))
  for at, row in rows {
    lines.append(empty_lines(row.empty_above))
    cells: List<Text> = [row.stope_cell(), "B{at}", "2027-01-04 07:00", "", "1.0"]
    lines.push(@line(cells + @extras.map(_ => quoted(row.note))))
  }

  lines.append(empty_lines(@empty_at_end))
  if @has_last_newline { lines.push("") }
  "{if @has_bom { "\u{feff}" } else { "" }}{lines.join(if @has_crlf { "\r\n" } else { "\n" })}"
}

fn homes_in(book: Workbook) -> List<Text> {
  book.ledger.loads.ids().map(load => book.place_of(load).stope else "")
}

test "in any layout, a change rewrites its own cell, and the file reads back as the ledger" (
  layout: Layout,
  start: Rows,
  moves: Choices,
) {
  stopes = two_stopes + "{quoted(Home.awkward.stope)},2027-01-04 06:00,20,1"
  var rows: List<Row> = start, book = Workbook.read(stopes, layout.file(start))
  for (choice, home) in moves {
    at = Int(choice) % rows.size
    book.apply(change_of(book, at, if home is :nowhere { none } else { home.stope }))

    // A cell that had quotes keeps them.
    rows[at].padding = if rows[at].has_quotes() { :quotes } else { :bare }
    rows[at].home = home
    expect book.loads_text == layout.file(rows)
    expect homes_in(book) == rows.map(row => Text(row.home.stope))
    expect homes_in(Workbook.read(stopes, book.loads_text)) == homes_in(book)
  }
}

test "in any layout, a change to several loads rewrites just the cells of those that move" (
  layout: Layout,
  start: Rows,
  marks: [Bool; 6],
  home: Home,
) {
  stopes = two_stopes + "{quoted(Home.awkward.stope)},2027-01-04 06:00,20,1"
  var rows: List<Row> = start, book = Workbook.read(stopes, layout.file(start))
  var moves = List<Move>()
  for at, edit row in rows {
    if not marks[at] { continue }
    moves.push(move_of(book, at, if home is :nowhere { none } else { home.stope }))
    if row.home == home { continue }
    row.padding = if row.has_quotes() { :quotes } else { :bare }
    row.home = home
  }

  book.apply(Change { kind: :marked, moves: Moves.of(moves) else return })
  expect book.loads_text == layout.file(rows)
  expect homes_in(book) == rows.map(row => Text(row.home.stope))
  expect homes_in(Workbook.read(stopes, book.loads_text)) == homes_in(book)
}

test "in any layout, a mistake is reported at its own line" (layout: Layout, start: Rows) {
  file = layout.file(start.map(row => Row { ..row, note: "", home: :plain }))
  (good, bad, problem) = each(
    ("1.0", "x", "tonnes has to be"),
    ("1.0", "1,0", "a row has a different number of cells"),
    ("B0", " ", "load is blank"),
    ("loader", "driver", "there's no column called loader"),
    ("loader", "loader, TONNES", "two columns have the same name"),
  )
  line = file.cut_text(good).0.count("\n") + 1
  _ = Workbook.read(two_stopes, file.replace(good, bad)) catch e {
    expect e.line == line and e.problem.starts_with(problem)
    return
  }

  expect false
}

test "a stopes file can have empty rows anywhere, and repeat the other columns" (empty: EmptyRows) {
  lines: List<Text> = ["load,{stopes_heading.trim()},load", "a,North,2027-01-04 06:00,20,1,b"]
  text = lines.flat_map(line => empty_lines(empty) + [line]).join("\n")
  stopes = read_stopes("{text}\n{empty_lines(empty).join("\n")}").stopes
  expect stopes.values.map(stope => (stope.name, stope.fired, stope.tolerance))
    == [("North", 20, 1)]
}

test "a row isn't skipped if any of its cells has something, even one that isn't read" {
  text = "note,{stopes_heading}{each("x,,,,", ",,,,0")}"
  expect stopes_problem(text) == "2: stope is blank"
}

// Returns why the picker won't start on this loads file.
fn problem_with(loads_text: Str) -> Text {
  _ = desk_with(loads_text: loads_text) catch FileProblem(problem) { return problem.message }
  "nothing"
}

test "a row of only commas and spaces is skipped, kept and counted as a line" {
  padded = sample_files.loads.replace("stope\n", "stope\n,, ,,\n")
  var desk = desk_with(sample_files.stopes + ",,,\n", padded)
  screen = desk.press("").text()
  expect screen.contains("Unallocated (9)") and screen.contains("Assigned (11)")
  _ = desk.press("south\r")
  expect Fs.files["loads.csv"] == with_stope(padded, "B2109", "1040 South 1")
  expect problem_with(padded.replace("13.3,1040", "x,1040"))
    .starts_with("loads.csv, line 3: tonnes")
}

// Adds two columns in front.
fn with_columns(text: Str, headings: Str) -> Text {
  "{headings},{text.replace("\nB", "\nwet,oversize,B")}"
}

test "a column's name may be repeated, unless the picker reads it" {
  var desk = desk_with(loads_text: with_columns(sample_files.loads, "note,note"))
  _ = desk.press("south\r")
  expect Fs.files["loads.csv"]
    == with_columns(with_stope(sample_files.loads, "B2109", "1040 South 1"), "note,note")
  expect problem_with(with_columns(sample_files.loads, "note,tonnes"))
    == "loads.csv, line 1: two columns have the same name"
}
