// What the screen shows. A Session runs the view with no terminal, on files on a fake disk.
import system { FakeDisk, FakeLog }
import ./desk { delete, down, escape, right, rows, says }
import ./headings { loads_heading }
import ./sample_files { desk_with }
import ./small_mine { WordCount, loads, numbered_stopes, one_load, saved, stopes }

with Fs, Disk, FileInfo, FileControl = FakeDisk.new(), Log = FakeLog.new()

test "the unallocated loads are listed, oldest first" {
  var desk = desk_with(stopes, loads)
  expect rows(desk.press(""), "B")
    == ["B1 2027-01-04 07:00 LHD-1 12.5", "B3 2027-01-06 07:00 LHD-3 9.0"]
}

test "each stope shows its tonnages, and why the selected load can't go there" {
  var desk = desk_with(stopes, loads)
  expect rows(desk.press(""), "10") == [
    "1040 North 2027-01-04 06:00 20.0 10.0 11.0 no room",
    "1040 South 2027-01-04 06:00 4,200.0 0.0 4,410.0",
    "1065 North 2027-01-05 18:00 3,000.0 0.0 3,150.0 fired later",
  ]

  later = desk.press(down).text()
  expect not later.contains("no room") and not later.contains("fired later")
}

test "an accent that's written as a character of its own is shown in the stopes" {
  var desk = desk_with(stopes.replace("South", "Pen\u{303}asco"), loads)
  expect rows(desk.press(""), "1040 Pen\u{303}asco 2027").size == 1
}

// What a person sees as one letter, though it may be several characters.
table Letter | text: Str {
  plain      | "n"
  digit      | "4"
  composed   | "ñ"
  combining  | "n\u{303}"
  stacked    | "e\u{323}\u{302}"
  wide       | "北"
  cluster    | "खु"
  joined     | "👩\u{200d}🔧"
}

type Word = List<Letter> where 1 <= it.size <= 8

test "a stope's name is shown as it's written, whichever letters are marked" (word: Word, at: u8) {
  name = "1040 {word.map(letter => letter.text).join("")}"
  var desk = desk_with(stopes.replace("1040 South", name), loads)
  expect rows(desk.press(""), "{name} 2027").size == 1
  expect rows(desk.press(word[Int(at) % word.size].text), "{name} 2027").size == 1
}

test "stopes whose names differ only at the end can be told apart" {
  var desk = desk_with(numbered_stopes.replace("North", "North Hangingwall Panel"), one_load)
  expect desk.press("hang").text().contains("1040 North Hangingwall Panel 1")
  expect desk.press(down).text().contains("1040 North Hangingwall Panel 2")
}

type Columns = Int where 40 <= it <= 200

test "the stope that Enter takes is named in full beforehand" (count: WordCount, columns: Columns) {
  names = numbered_stopes.replace("North", "North{" Upper".repeat(count)}")
  var desk = desk_with(names, one_load)
  desk.session.resize((columns, 24))
  frame = desk.press(each("\t", "nor{down}", "n 10"))
  _ = desk.press("\r")
  expect says(frame, "{saved()[0].trim_prefix("B1 ")} ")
}

test "a name in the records can't send codes to the terminal" {
  var desk = desk_with(stopes.replace("South", "\x1b[2JSouth"), loads.replace("B1", "B\x1b[2J1"))
  for keys in ["", "40s", "\r", right, delete] {
    expect not desk.press(keys).text().contains(escape)
  }
}

test "it says when there's no backlog" {
  var desk = desk_with(stopes, loads_heading.trim())
  expect desk.press("").text().contains("Every load has a stope.")
}

test "a screen of any size can be drawn" (columns: u8, height: u8) {
  var desk = desk_with(stopes, loads)
  desk.session.resize((Int(columns), Int(height)))
  _ = desk.press("")
}
