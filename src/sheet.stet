// Reads the cells of a CSV file. The claims count its rows from 1 below the header, and leave out
// those whose cells are all empty or spaces.
import csv
import unicode
import ./mine { Tonnage }

pub type File = stopes | loads
pub data BadLine { file: File, line: Int, problem: Text }

// A CSV file that's read a row at a time. Its columns are found by name, and it may have others.
pub type Sheet { file: File, pub readonly reader: csv.Reader, headings: List<Text> }

// Fails unless each of `columns` is there just once. Other columns' names may be repeated.
pub fn Sheet.new(file: File, text: Str, columns: [Str]) -> Sheet {
  claim if succeeds and not columns.is_empty() { result.is_at(text, 0) }

  var sheet = Sheet { file, reader: csv.reader(text, ','), headings: [] }
  if next_filled_row(file, edit sheet.reader) {
    sheet.headings = sheet.reader.row.map(name => unicode.name_key(name))
  }

  for column in columns {
    count = sheet.headings.count(heading => heading == column)
    if count == 0 { fail sheet.bad_line("there's no column called {column}") }
    if count > 1 {
      fail sheet.bad_line("{csv.ErrorKind.duplicate_column.message()}")
    }
  }

  sheet
}

pub fn Sheet.next(edit self) -> Bool {
  claim every text: Text, row: Int {
    if succeeds and (old self).is_at(text, row) {
      if result { @is_at(text, row + 1) } else { row == row_count(text) }
    }
  }

  if not next_filled_row(@file, edit @reader) { return false }
  if @reader.row.size != @headings.size {
    fail @bad_line("{csv.ErrorKind.wrong_cell_count.message()}")
  }

  true
}

// Skips rows whose cells are all empty or spaces, however many cells they have.
fn next_filled_row(file: File, edit reader: csv.Reader) -> Bool {
  spec rows = filled_rows((old reader).remaining())
  spec is_plain = not (old reader).is_exact() and (old reader).separator_byte() == ','
  claim if succeeds and is_plain {
    not reader.is_exact()
      and reader.separator_byte() == ','
      and if result {
        rows.size > 0
          and filled_rows(reader.remaining()) == rows[1..]
          and has_cells(reader.row, rows[0])
      } else {
        rows.size == 0
      }
  }

  loop {
    invariant if is_plain {
      not reader.is_exact()
        and reader.separator_byte() == ','
        and filled_rows(reader.remaining()) == rows
    }

    spec ahead = csv.table_of(reader.remaining(), ',')
    has_row = reader.next() catch e {
      fail BadLine { file, line: e.line, problem: "{e.kind.message()}" }
    }

    if not has_row { return false }
    prove if is_plain { ahead.size > 0 and has_cells(reader.row, ahead[0]) }
    prove if is_plain {
      is_filled(ahead[0]) == reader.row.any(cell => not unicode.trim(cell).is_empty())
    }

    if reader.row.any(cell => not unicode.trim(cell).is_empty()) { return true }
  }
}

pub fn Sheet.bad_line(self, problem: Str) -> BadLine {
  BadLine { file: @file, line: @reader.line, problem }
}

pub fn Sheet.cell(self, column: Str) -> Str {
  claim every text: Text, row: Int {
    if row > 0 and @is_at(text, row) { cell_in(text, row, column) == result }
  }

  unicode.trim(@reader.row[@position_of(column)])
}

pub fn Sheet.position_of(self, column: Str) -> Size {
  @headings.find_where(heading => heading == column) else panic("Sheet.new checks for each column")
}

pub fn Sheet.name(self, column: Str) -> Str {
  name = @cell(column)
  if name.is_empty() { fail @bad_line("{column} is blank") }
  name
}

pub fn Sheet.time(self, column: Str) -> Moment {
  claim every text: Text, row: Int {
    if succeeds and row > 0 and @is_at(text, row) { time_in(text, row, column) == result }
  }

  mine.parse_time(@cell(column))
    else fail @bad_line("{column} has to be a time such as 2027-01-04 06:00")
}

pub fn Sheet.tonnage(self, column: Str) -> Tonnage {
  claim every text: Text, row: Int {
    if succeeds and row > 0 and @is_at(text, row) { tonnage_in(text, row, column) == result }
  }

  mine.parse_tonnage(@cell(column))
    else fail @bad_line("{column} has to be from 0 to 10^15, with at most 3 decimal places")
}

// True if the sheet is reading this text, and has just read this row. The header is row 0.
pub spec fn Sheet.is_at(self, text: Str, row: Int) -> Bool {
  opaque

  claim if result { 0 <= row <= row_count(text) }

  rows = rows_in(text)
  0 <= row < rows.size
    and not @reader.is_exact()
    and @reader.separator_byte() == ','
    and filled_rows(@reader.remaining()) == rows[row + 1..]
    and @headings.size == rows[0].size
    and (every at, name in @headings { is_heading(rows[0][at], name) })
    and (row == 0 or has_cells(@reader.row, rows[row]))
}

spec fn has_cells(row: [Text], cells: [List<u8>]) -> Bool {
  row.size == cells.size and every at, cell in row { cell.bytes == cells[at] }
}

pub spec fn row_count(text: Str) -> Int { rows_in(text).size - 1 }

// What the file has in this row and under this heading, without the spaces around it.
pub spec fn cell_in(text: Str, row: Int, column: Str) -> Str? {
  opaque
  rows = rows_in(text)
  if not 0 <= row < rows.size { return none }
  at = try rows[0].find_where(cell => is_heading(cell, column))
  if at >= rows[row].size { return none }
  unicode.trim(try text_of(rows[row][at]))
}

pub spec fn time_in(text: Str, row: Int, column: Str) -> Moment? {
  opaque
  mine.parse_time(try cell_in(text, row, column))
}

pub spec fn tonnage_in(text: Str, row: Int, column: Str) -> Tonnage? {
  opaque
  mine.parse_tonnage(try cell_in(text, row, column))
}

spec fn rows_in(text: Str) -> List<List<List<u8>>> {
  filled_rows(csv.without_bom(text.bytes, true))
}

spec fn filled_rows(text: [u8]) -> List<List<List<u8>>> {
  csv.table_of(text, ',').filter(row => is_filled(row))
}

spec fn is_filled(row: [List<u8>]) -> Bool {
  any cell in row {
    text_of(cell) is some(written) and unicode.trim(written) != ""
  }
}

spec fn is_heading(cell: [u8], column: Str) -> Bool {
  text_of(cell) is some(heading) and unicode.name_key(heading) == column
}

// A proof's lists may be longer than any text, and ordinary code can't be given those.
spec fn text_of(cell: [u8]) -> Str? {
  if cell.size <= Size.max_items() { cell.utf8() } else { none }
}
