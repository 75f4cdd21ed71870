// The CSV files that hold the mine's records. Nothing here touches the disk.
import csv
import unicode
import ./mine { Stope, Tonnage }

pub data BadLine { line: Int, problem: Text }

// A CSV file that's read a row at a time. Its columns are found by name, and it may have others.
type Sheet { reader: csv.Reader }

fn bad_csv(failure: csv.ParseError) -> BadLine {
  BadLine { line: failure.line, problem: "{failure.kind.message()}" }
}

fn Sheet.new(text: Str, columns: [Str]) -> Sheet {
  var reader = csv.named_reader(text, ',') catch e { fail bad_csv(e) }
  reader.rename_columns(name => unicode.name_key(name)) catch e { fail bad_csv(e) }
  sheet = Sheet { reader }
  for column in columns {
    if sheet.reader.names.has("{column}") { continue }
    fail sheet.bad_line("there's no column called {column}")
  }

  sheet
}

fn Sheet.next(edit self) -> Bool {
  @reader.next() catch e { fail bad_csv(e) }
}

fn Sheet.bad_line(self, problem: Str) -> BadLine { BadLine { line: @reader.line, problem } }

fn Sheet.cell(self, column: Str) -> Str {
  unicode.trim(@reader.get(column) else panic("Sheet.new checks for each column"))
}

fn Sheet.name(self, column: Str) -> Str {
  name = @cell(column)
  if name.is_empty() { fail @bad_line("{column} is blank") }
  name
}

fn Sheet.time(self, column: Str) -> Moment {
  mine.parse_time(@cell(column))
    else fail @bad_line("{column} has to be a time such as 2027-01-04 06:00")
}

fn Sheet.tonnage(self, column: Str) -> Tonnage {
  mine.parse_tonnage(@cell(column))
    else fail @bad_line("{column} has to be from 0 to 10^15, with at most 3 decimal places")
}

pub fn read_stopes(text: Str) -> List<Stope> {
  var sheet = Sheet.new(text, ["stope", "fired_at", "fired_tonnes", "tolerance_tonnes"])
  var stopes = List<Stope>(), names = Set<Text>()
  while sheet.next() {
    name = sheet.name("stope")
    if not names.add(unicode.name_key(name)) { fail sheet.bad_line("{name} is listed twice") }
    stopes.push(Stope {
      name,
      fired_at: sheet.time("fired_at"),
      fired: sheet.tonnage("fired_tonnes"),
      tolerance: sheet.tonnage("tolerance_tonnes"),
    })
  }

  stopes
}
