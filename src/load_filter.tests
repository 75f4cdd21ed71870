// A clerk finds loads by typing after a slash.
import system { FakeDisk, FakeLog }
import ./desk { delete, escape, right, rows, selected }
import ./sample_files { desk_with, loads, stopes }
import ./small_mine as small

with Fs, Disk, FileInfo, FileControl = FakeDisk.new(), Log = FakeLog.new()

test "/ finds loads by ticket, time or loader, and Esc lists them all again" {
  var desk = desk_with(small.stopes, small.loads)
  expect rows(desk.press("/{each("b3", "01-06", " LHD-3")}\r"), "B")
    == ["B3 2027-01-06 07:00 LHD-3 9.0"]
  frame = desk.press(escape)
  expect rows(frame, "B").size == 2 and selected(frame).starts_with("B3")
  expect rows(desk.press("/b3{escape}"), "B").size == 2
}

test "a stope's loads can be found, to move them out" {
  var desk = desk_with(small.stopes, small.loads)
  _ = desk.press("40s\r{right}")
  expect rows(desk.press("/south\r"), "B") == ["B1 2027-01-04 07:00 LHD-1 12.5 1040 South"]
  expect desk.press("{delete}\r").text().contains("No load in this tab matches.")
  expect small.saved() == ["B2 1040 North"]
}

test "/ finds a set-aside load by its stope or the word aside, but not by a part of that" {
  var desk = desk_with(small.corrected, small.loads)
  (typed, count) = each(("north", 1), ("ASIDE", 1), ("set aside", 1), ("side", 0))
  expect rows(desk.press("/{typed}\r"), "B").map(row => Text(row.first_bytes(2)))
    == List.filled(Size(count), "B2")
}

test "a loader's name is cut off in the list, but / looks at all of it" {
  long_names = loads.replace("LHD-0", "Sandvik LH517i #0")
  var desk = desk_with(stopes, long_names)
  desk.session.resize((200, 40))
  expect rows(desk.press("/#07\r"), "B") == [
    "B2112 2027-01-03 09:52 Sandvik LH517… 14.3",
    "B2118 2027-01-05 17:55 Sandvik LH517… 13.7",
    "B2119 2027-01-06 09:02 Sandvik LH517… 13.4",
  ]
}
