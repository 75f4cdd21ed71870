// A Session runs the view with no terminal, on files on a fake disk.
import system { FakeDisk, FakeLog }
import tasks
import extra/tui
import ./desk { backspace, ctrl_q, delete, down, escape, left, pasted, right, rows, says, selected }
import ./headings { loads_heading }
import ./records { Records }
import ./sample_files { desk_with }
import ./small_mine { WordCount, corrected, loads, numbered_stopes, one_load, saved, stopes }

with Fs, Disk, FileInfo, FileControl = FakeDisk.new(), Log = FakeLog.new()

test "the unallocated loads are listed, oldest first" {
  var desk = desk_with(stopes, loads)
  expect rows(desk.press(""), "B")
    == ["B1 2027-01-04 07:00 LHD-1 12.5", "B3 2027-01-06 07:00 LHD-3 9.0"]
}

test "each stope shows its tonnages, and why the selected load can't go there" {
  var desk = desk_with(stopes, loads)
  expect rows(desk.press(""), "10") == [
    "1040 North 2027-01-04 06:00 20.0 10.0 11.0 no room",
    "1040 South 2027-01-04 06:00 4,200.0 0.0 4,410.0",
    "1065 North 2027-01-05 18:00 3,000.0 0.0 3,150.0 fired later",
  ]

  later = desk.press(down).text()
  expect not later.contains("no room") and not later.contains("fired later")
}

fn stope_names(frame: tui.Frame) -> List<Text> {
  rows(frame, "10").filter(row => row.contains("2027")).map(row => Text(row.first_bytes(10)))
}

test "typing narrows the stopes, and one that was fired later is still shown" {
  var desk = desk_with(stopes, loads)
  frame = desk.press("nor")
  expect stope_names(frame) == ["1040 North", "1065 North"]
  expect frame.text().contains("Stopes for B1: 12.5 t, drawn 2027-01-04 07:00")
  expect selected(desk.press(down)).ends_with("3,150.0 fired later")
  expect desk.press("x").text().contains("No stope matches.")
  expect stope_names(desk.press(backspace)).size == 2
}

test "an accent that's written as a character of its own is shown in the stopes" {
  var desk = desk_with(stopes.replace("South", "Pen\u{303}asco"), loads)
  expect rows(desk.press(""), "1040 Pen\u{303}asco 2027").size == 1
}

// What a person sees as one letter, though it may be several characters.
table Letter | text: Str {
  plain      | "n"
  digit      | "4"
  composed   | "ñ"
  combining  | "n\u{303}"
  stacked    | "e\u{323}\u{302}"
  wide       | "北"
  cluster    | "खु"
  joined     | "👩\u{200d}🔧"
}

type Word = List<Letter> where 1 <= it.size <= 8

test "a stope's name is shown as it's written, whichever letters are marked" (word: Word, at: u8) {
  name = "1040 {word.map(letter => letter.text).join("")}"
  var desk = desk_with(stopes.replace("1040 South", name), loads)
  expect rows(desk.press(""), "{name} 2027").size == 1
  expect rows(desk.press(word[Int(at) % word.size].text), "{name} 2027").size == 1
}

test "Esc clears the search and goes back to the loads" {
  var desk = desk_with(stopes, loads)
  expect stope_names(desk.press(pasted("40 south\r"))) == ["1040 South"]
  expect stope_names(desk.press(escape)).size == 3
  expect selected(desk.press(down)).starts_with("B3")
}

test "Enter assigns the load, saves it and goes on to the next" {
  var desk = desk_with(stopes, loads)
  frame = desk.press("40s\r")
  expect frame.text().contains("Assigned B1 (12.5 t) to 1040 South.")
  expect rows(frame, "1040 S") == ["1040 South 2027-01-04 06:00 4,200.0 12.5 4,397.5"]
  expect rows(frame, "B") == ["B3 2027-01-06 07:00 LHD-3 9.0"]
  expect saved() == ["B1 1040 South", "B2 1040 North"]

  expect desk.press("nor{down}\r").text().contains("Every load has a stope.")
  expect desk.press("nor\r").text().contains("There's no load to assign.")
  expect saved() == ["B3 1065 North", "B1 1040 South", "B2 1040 North"]
}

test "a number that no stope has assigns nothing" {
  var desk = desk_with(numbered_stopes, one_load)
  frame = desk.press(each("1040 north 4", "140 north") + "\r")
  expect Fs.files["loads.csv"] == one_load
  expect rows(frame, "1040 North").is_empty()
  expect frame.text().contains("No stope matches, so nothing was assigned.")
}

test "typing a stope's number puts the load in that stope" {
  var desk = desk_with(numbered_stopes, one_load)
  frame = desk.press(each("north 10", "1040 nor 10") + "\r")
  expect saved() == ["B1 1040 North 10"]
  expect frame.text().contains("Assigned B1 (12.5 t) to 1040 North 10.")
}

test "stopes whose names differ only at the end can be told apart" {
  var desk = desk_with(numbered_stopes.replace("North", "North Hangingwall Panel"), one_load)
  expect desk.press("hang").text().contains("1040 North Hangingwall Panel 1")
  expect desk.press(down).text().contains("1040 North Hangingwall Panel 2")
}

type Columns = Int where 40 <= it <= 200

test "the stope that Enter takes is named in full beforehand" (count: WordCount, columns: Columns) {
  names = numbered_stopes.replace("North", "North{" Upper".repeat(count)}")
  var desk = desk_with(names, one_load)
  desk.session.resize((columns, 24))
  frame = desk.press(each("\t", "nor{down}", "n 10"))
  _ = desk.press("\r")
  expect says(frame, "{saved()[0].trim_prefix("B1 ")} ")
}

test "the digits that a typed number matched are underlined" {
  var desk = desk_with(numbered_stopes, one_load)
  underlined = desk.press("north 10")
    .runs()
    .map(row => row.filter(run => run.style.underline).map(run => copy run.text).join("|"))
    .filter(row => row.contains("North"))
  expect underlined == ["North|10", "10|North", "10|North"]
}

test "the stope whose number was typed stays first when it can't be chosen" {
  var desk = desk_with(numbered_stopes.replace("10,2027-01-01", "10,2027-01-03"), one_load)
  expect rows(desk.press("north 10"), "1040 North")[0]
    == "1040 North 10 2027-01-03 06:00 5,000.0 0.0 5,250.0 fired later"
  expect desk.press("\r").text().contains("1040 North 10 was fired at 2027-01-03 06:00, after B1")
  expect Fs.files["loads.csv"] == one_load
}

test "keys that are typed ahead all count, and a repeated Enter doesn't" {
  var desk = desk_with(stopes, loads)
  _ = desk.press("40s\r\r\r\r65\r")
  expect saved() == ["B3 1065 North", "B1 1040 South", "B2 1040 North"]
}

test "a stope that would break a rule can't be chosen, and the search stays to be corrected" {
  var desk = desk_with(stopes, loads)
  expect desk.press("nor\r")
    .text()
    .contains("1040 North has room for 11 t, counting its 1 t tolerance. B1 is 12.5 t.")
  _ = tasks.sleep(1s)  // The clerk reads that.
  frame = desk.press("{down}\r")
  expect frame.text().contains("1065 North was fired at 2027-01-05 18:00, after B1 was drawn.")
  expect selected(frame).starts_with("1065 North")
  expect desk.press("x\r").text().contains("No stope matches, so nothing was assigned.")
  expect saved() == ["B2 1040 North"]
}

test "a refusal is shown though the stope has been respelled, and no longer fits the search" {
  (before, after, typed) = each(("Grosse", "Große", "ss"), ("Große", "GROSSE", "ß"))
  var desk = desk_with(stopes.replace("1065 North", before), loads)
  _ = desk.press(typed)
  Fs.files["stopes.csv"] = stopes.replace("1065 North", after).into_bytes()
  frame = desk.press("\r")
  expect frame.text().contains("{after} was fired at 2027-01-05 18:00, after B1")
  expect selected(frame).starts_with(after) and saved() == ["B2 1040 North"]
}

test "a load that couldn't be saved stays unallocated and selected" {
  var desk = desk_with(stopes, loads)
  Fs.free_bytes = 0
  frame = desk.press("{down}40s\r")
  expect frame.text().contains("Couldn't save B3: loads.csv: ")

  // These keys were meant for another load.
  Fs.free_bytes = 1 << 20
  expect desk.press("65\r").text().contains("Couldn't save B3")
  expect selected(desk.press(escape)).starts_with("B3") and saved() == ["B2 1040 North"]
}

test "a load that another clerk has just assigned isn't moved" {
  var desk = desk_with(stopes, loads)
  Fs.files["loads.csv"] = loads.replace("12.5,", "12.5,1040 South").into_bytes()
  expect desk.press("40s\r").text().contains("Someone else has changed B1")
  expect rows(desk.press(escape), "B") == ["B3 2027-01-06 07:00 LHD-3 9.0"]
}

const both_assigned = loads.replace("12.5,", "12.5,1040 South")

test "keys that are typed ahead can't undo another clerk's move before it's been seen" {
  var desk = desk_with(stopes, both_assigned)
  _ = desk.press(right)
  Fs.files["loads.csv"] = both_assigned.replace("1040 North", "1040 South").into_bytes()

  // B1's save or refusal reads the files again, and the rest of the keys are for B2.
  (first_keys, first_home) = each(("{delete}\r", none), ("65\r\t{down}", some("B1 1040 South")))
  frame = desk.press(first_keys + each("{delete}\r", "40n\r"))
  expect frame.text().contains("Someone else has changed B2")
  expect saved().filter(row => row != first_home) == ["B2 1040 South"]

  _ = desk.press(escape)
  _ = tasks.sleep(1s)
  expect desk.press("40n\r").text().contains("Moved B2 (10 t) from 1040 South to 1040 North.")
}

test "keys that are typed ahead can undo the clerk's own change" {
  var desk = desk_with(stopes, loads)
  expect desk.press("40s\r{right}{delete}\r").text().contains("Unassigned B1")
}

test "a refusal isn't a change, and its message goes with the search" {
  var desk = desk_with(stopes, loads)
  _ = desk.press("{down}40s\r65\r")
  expect not desk.press(escape).text().contains("was fired at")
  expect selected(desk.press(right)).starts_with("B3")
}

test "a stope can be clicked, and then chosen with Enter" {
  var desk = desk_with(stopes, loads)
  desk.click("1040 South")
  expect desk.press("\r").text().contains("Assigned B1 (12.5 t) to 1040 South.")
}

test "so can the first stope" {
  var desk = desk_with(numbered_stopes, one_load)
  desk.click("1040 North 1 ")
  expect desk.press("\r").text().contains("Assigned B1 (12.5 t) to 1040 North 1.")
}

test "Enter takes the stope that was clicked, whatever was selected before" {
  var desk = desk_with(numbered_stopes, one_load)
  _ = desk.press(each("", "nor", "nor\t", "\t{down}", "\t{down}\t"))
  name = "1040 North {each(1, 2, 10)}"
  desk.click("{name} ", column: each(2, 40, 78))
  _ = desk.press("\r")
  expect saved() == ["B1 {name}"]
}

test "a click that's beside the stopes doesn't choose one" {
  var desk = desk_with(numbered_stopes, one_load)
  (line, column) = each(("Fired at", 5), ("1040 North 2", 79))
  desk.click(line, column)
  _ = desk.press("\r")
  expect saved().is_empty()
}

test "Ctrl-Q quits from anywhere" {
  var desk = desk_with(stopes, loads)
  _ = desk.press(each("", "40", "/", "{right}{delete}") + ctrl_q)
  expect desk.session.has_quit() and saved() == ["B2 1040 North"]
}

test "a name in the records can't send codes to the terminal" {
  var desk = desk_with(stopes.replace("South", "\x1b[2JSouth"), loads.replace("B1", "B\x1b[2J1"))
  for keys in ["", "40s", "\r", right, delete] {
    expect not desk.press(keys).text().contains(escape)
  }
}

test "the clerk keeps their place when earlier loads arrive" {
  var desk = desk_with(stopes, loads)
  Fs.files["loads.csv"].extend("\nB0,2027-01-04 06:30,LHD-1,1,")
  expect selected(desk.press("40s\r")).starts_with("B3")
  expect saved() == ["B1 1040 South", "B2 1040 North"]
}

test "an assigned load can be moved, under the same rules" {
  var desk = desk_with(stopes, loads)
  frame = desk.press(right)
  expect frame.text().contains("Unallocated (2)") and frame.text().contains("Assigned (1)")
  expect rows(frame, "B") == ["B2 2027-01-04 08:00 LHD-2 10.0 1040 North"]
  expect desk.press("40n\r").text().contains("B2 (10 t) is already in 1040 North.")
  expect desk.press("65\r").text().contains("1065 North was fired at")
  _ = desk.press(escape)

  moved = desk.press("40s\r")
  expect moved.text().contains("Moved B2 (10 t) from 1040 North to 1040 South.")
  expect rows(moved, "1040") == [
    "1040 North 2027-01-04 06:00 20.0 0.0 21.0",
    "1040 South 2027-01-04 06:00 4,200.0 10.0 4,400.0",
  ]
  expect saved() == ["B2 1040 South"]
}

test "a load that's moved stays selected, unless it leaves the list" {
  var desk = desk_with(stopes, loads.replace(",9,", ",9,1040 North"))
  (filter, next) = each(("", "B2"), ("/north\r", "B3"))
  expect selected(desk.press("{right}{filter}40s\r")).starts_with(next)
}

test "Delete unassigns a load only after Enter" {
  var desk = desk_with(stopes, loads)
  expect not desk.press(delete).text().contains("Unassign")
  expect desk.press("{right}{delete}").text().contains("Its 10 t will go back to 1040 North.")
  _ = desk.press("{delete}40s{escape}")
  expect saved() == ["B2 1040 North"]

  frame = desk.press("{delete}\r")
  expect frame.text().contains("Unassigned B2 (10 t) from 1040 North.")
  expect frame.text().contains("No load has a stope yet.")
  expect rows(frame, "1040 N") == ["1040 North 2027-01-04 06:00 20.0 0.0 21.0"]
  expect saved().is_empty()
}

test "a tab opens at the load that was last changed" {
  var desk = desk_with(stopes, loads)
  expect selected(desk.press("{down}40s\r{right}")).starts_with("B3")
  expect selected(desk.press("{delete}\r{left}")).starts_with("B3")
}

test "/ finds loads by ticket, time or loader, and Esc lists them all again" {
  var desk = desk_with(stopes, loads)
  expect rows(desk.press("/{each("b3", "01-06", " LHD-3")}\r"), "B")
    == ["B3 2027-01-06 07:00 LHD-3 9.0"]
  frame = desk.press(escape)
  expect rows(frame, "B").size == 2 and selected(frame).starts_with("B3")
  expect rows(desk.press("/b3{escape}"), "B").size == 2
}

test "a loader's name is cut off in the list, but / looks at all of it" {
  long_names = sample_files.loads.replace("LHD-0", "Sandvik LH517i #0")
  var desk = desk_with(sample_files.stopes, long_names)
  desk.session.resize((200, 40))
  expect rows(desk.press("/#07\r"), "B") == [
    "B2112 2027-01-03 09:52 Sandvik LH517… 14.3",
    "B2118 2027-01-05 17:55 Sandvik LH517… 13.7",
    "B2119 2027-01-06 09:02 Sandvik LH517… 13.4",
  ]
}

test "a stope's loads can be found, to move them out" {
  var desk = desk_with(stopes, loads)
  _ = desk.press("40s\r{right}")
  expect rows(desk.press("/south\r"), "B") == ["B1 2027-01-04 07:00 LHD-1 12.5 1040 South"]
  expect desk.press("{delete}\r").text().contains("No load in this tab matches.")
  expect saved() == ["B2 1040 North"]
}

test "/ finds a set-aside load by its stope or the word aside, but not by a part of that" {
  var desk = desk_with(corrected, loads)
  (typed, count) = each(("north", 1), ("ASIDE", 1), ("set aside", 1), ("side", 0))
  expect rows(desk.press("/{typed}\r"), "B").map(row => Text(row.first_bytes(2)))
    == List.filled(Size(count), "B2")
}

test "a very long search just matches nothing" {
  var desk = desk_with(stopes, loads)
  expect desk.press(pasted("40".repeat(10_000))).text().contains("No stope matches.")
}

test "it says when there's no backlog" {
  var desk = desk_with(stopes, loads_heading.trim())
  expect desk.press("").text().contains("Every load has a stope.")
}

test "a screen of any size can be drawn" (columns: u8, height: u8) {
  var desk = desk_with(stopes, loads)
  desk.session.resize((Int(columns), Int(height)))
  _ = desk.press("")
}

type Choices = List<u8> where it.size <= 100

// A panic in the view would fail this test, and so would a file that the program can't open again.
test "no keys or clicks spoil the records" (choices: Choices) {
  var desk = desk_with(stopes, loads)
  _ = desk.press("")
  for choice in choices {
    events = desk.session.active_events()
    if choice >= 224 { desk.session.send_keys("40") }
    desk.session.send_event(events[choice % events.size])
    _ = desk.press("")
    on_disk = Records.open("stopes.csv", "loads.csv").book.ledger
    expect on_disk.loads.size() == 3
    for stope in on_disk.stopes.ids() {
      expect on_disk.drawn(stope) == desk.app.ledger().drawn(stope)
    }
  }
}
