// The CSV files that hold the mine's records. Nothing here touches the disk.
import csv
import idmap { Id, IdMap }
import unicode
import ./ledger { Ledger }
import ./mine { Load, Stope, Tonnage }

pub type File = stopes | loads
pub data BadLine { file: File, line: Int, problem: Text }

// Both files, and the ledger that they describe.
pub type Workbook { pub readonly ledger: Ledger, stopes_by_key: Map<Text, Id<Stope>> }

// A row of the loads file. `stope` is empty if the load is unallocated.
type LoadRow { id: Id<Load>, line: Int, stope: Text }

// Fails unless the files keep all of the mine's rules.
pub fn Workbook.read(stopes_text: Str, loads_text: Str) -> Workbook {
  (stopes, stopes_by_key) = read_stopes(stopes_text)
  (loads, rows) = read_loads(loads_text)
  var book = Workbook { ledger: Ledger.new(stopes, loads), stopes_by_key }
  for _, row in rows {
    if not row.stope.is_empty() { book.restore_assignment(row) }
  }

  book
}

// Case doesn't matter in a stope's name.
pub fn Workbook.find_stope(self, name: Str) -> Id<Stope>? {
  @stopes_by_key.get(unicode.name_key(name))
}

fn Workbook.restore_assignment(edit self, row: LoadRow) {
  stope = @find_stope(row.stope) else fail BadLine {
    file: :loads,
    line: row.line,
    problem: "there's no stope called {row.stope}",
  }

  @ledger.assign(row.id, stope) catch reason {
    problem = match reason {
      :fired_later => "{row.stope} was fired after this load was drawn"
      :no_room => "this load takes {row.stope} over its fired tonnage and tolerance"
    }

    fail BadLine { file: :loads, line: row.line, problem }
  }
}

fn read_stopes(text: Str) -> (IdMap<Stope>, Map<Text, Id<Stope>>) {
  var sheet = Sheet.new(:stopes, text, ["stope", "fired_at", "fired_tonnes", "tolerance_tonnes"])
  var stopes = IdMap<Stope>.new(), by_key = Map<Text, Id<Stope>>()
  while sheet.next() {
    name = sheet.name("stope")
    key = unicode.name_key(name)
    if by_key.has(key) { fail sheet.bad_line("{name} is listed twice") }
    by_key[key] = stopes.add(Stope {
      name,
      fired_at: sheet.time("fired_at"),
      fired: sheet.tonnage("fired_tonnes"),
      tolerance: sheet.tonnage("tolerance_tonnes"),
    })
  }

  (stopes, by_key)
}

fn read_loads(text: Str) -> (IdMap<Load>, Map<Text, LoadRow>) {
  var sheet = Sheet.new(:loads, text, ["load", "drawn_at", "loader", "tonnes", "stope"])
  var loads = IdMap<Load>.new(), by_ticket = Map<Text, LoadRow>()
  while sheet.next() {
    ticket = sheet.name("load")
    if by_ticket.has(ticket) { fail sheet.bad_line("load {ticket} is listed twice") }
    id = loads.add(Load {
      ticket,
      drawn_at: sheet.time("drawn_at"),
      loader: sheet.cell("loader"),
      tonnes: sheet.tonnage("tonnes"),
    })

    by_ticket[ticket] = LoadRow { id, line: sheet.reader.line, stope: sheet.cell("stope") }
  }

  (loads, by_ticket)
}

// A CSV file that's read a row at a time. Its columns are found by name, and it may have others.
type Sheet { file: File, reader: csv.Reader }

fn bad_csv(file: File, failure: csv.ParseError) -> BadLine {
  BadLine { file, line: failure.line, problem: "{failure.kind.message()}" }
}

fn Sheet.new(file: File, text: Str, columns: [Str]) -> Sheet {
  var reader = csv.named_reader(text, ',') catch e { fail bad_csv(file, e) }
  reader.rename_columns(name => unicode.name_key(name)) catch e { fail bad_csv(file, e) }
  sheet = Sheet { file, reader }
  for column in columns {
    if sheet.reader.names.has("{column}") { continue }
    fail sheet.bad_line("there's no column called {column}")
  }

  sheet
}

fn Sheet.next(edit self) -> Bool {
  @reader.next() catch e { fail bad_csv(@file, e) }
}

fn Sheet.bad_line(self, problem: Str) -> BadLine {
  BadLine { file: @file, line: @reader.line, problem }
}

fn Sheet.cell(self, column: Str) -> Str {
  unicode.trim(@reader.get(column) else panic("Sheet.new checks for each column"))
}

fn Sheet.name(self, column: Str) -> Str {
  name = @cell(column)
  if name.is_empty() { fail @bad_line("{column} is blank") }
  name
}

fn Sheet.time(self, column: Str) -> Moment {
  mine.parse_time(@cell(column))
    else fail @bad_line("{column} has to be a time such as 2027-01-04 06:00")
}

fn Sheet.tonnage(self, column: Str) -> Tonnage {
  mine.parse_tonnage(@cell(column))
    else fail @bad_line("{column} has to be from 0 to 10^15, with at most 3 decimal places")
}
