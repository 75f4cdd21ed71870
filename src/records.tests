import file_details
import sim
import system { FakeDisk, FakeLog }
import tasks
import ./changes { Conflict, Move }
import ./desk { end, escape, selected }
import ./headings { loads_heading, stopes_heading }
import ./ledger { Refused }
import ./mine { Place }
import ./sample_files

const stopes = "{stopes_heading}North,2027-01-04 06:00,20,1\n"

fn loads(first_stope: Str, second_stope: Str) -> Text {
  loads_heading
    + "B1,2027-01-04 07:00,A,12,{first_stope}\nB2,2027-01-04 07:10,A,13,{second_stope}\n"
}

fn disk_with_records() -> FakeDisk {
  var disk = FakeDisk.new()
  disk.files["stopes.csv"] = copy stopes.bytes
  disk.files["loads.csv"] = loads("", "").into_bytes()
  disk
}

with Fs, Disk, FileInfo, FileControl = disk_with_records(), Log = FakeLog.new()

fn open() -> Records { Records.open("stopes.csv", "loads.csv") }

fn Records.put_in_north(edit self, position: Size) {
  move = Move { load: @book.ledger.loads.values[position], from: Place {}, to: "North" }
  @save(Change { kind: :selected, moves: [move] })
}

test "a change is saved, along with rows that arrived meanwhile" {
  var records = open()
  arrival = "B3,2027-01-04 07:20,A,1,\n"
  Fs.files["loads.csv"].extend(arrival)
  records.put_in_north(0)
  expect Fs.files["loads.csv"] == loads("North", "") + arrival
  expect records.book.loads_text == loads("North", "") + arrival
}

test "a clerk can't use room, or take a load, that another has just taken" {
  var first = open(), second = open(), third = open()
  first.put_in_north(0)
  expect second.put_in_north(1) fails Refused { reason: :no_room, .. }
  expect third.put_in_north(0) fails Conflict.load_changed("B1")
  expect Fs.files["loads.csv"] == loads("North", "")
  expect second.book.loads_text == loads("North", "")
}

test "a firing time that has just been corrected counts" {
  var records = open()
  Fs.files["stopes.csv"] = stopes.replace("06:00", "07:05").into_bytes()
  expect records.put_in_north(0) fails Refused { reason: :fired_later, .. }
  expect Fs.files["loads.csv"] == loads("", "")
}

test "a change that can't be saved isn't made" {
  var records = open()
  Fs.free_bytes = 0
  expect records.put_in_north(0) fails FileProblem { .. }
  expect Fs.files["loads.csv"] == loads("", "") and records.book.loads_text == loads("", "")
}

test "a loads file that has been spoiled or removed is left that way" {
  var records = open()
  spoiled = each(copy "shopping list".bytes, [0xff])
  Fs.files["loads.csv"] = spoiled
  expect records.put_in_north(0) fails FileProblem { .. }
  expect Fs.files["loads.csv"] == spoiled

  io.remove("loads.csv")
  expect records.put_in_north(0) fails FileProblem { .. }
  expect not Fs.files.has("loads.csv")
}

test "nothing is saved while a logger has the loads file open, so its load isn't lost" {
  arrival = "B3000,2027-01-06 12:00,LHD-03,13,\n"
  var desk = sample_files.desk_with(), logger = some(io.open_to_write("loads.csv"))
  frame = desk.press("south\r")
  expect Fs.files["loads.csv"] == sample_files.loads
  expect frame.text().contains("Couldn't save B2109: another program has loads.csv open for")

  if logger.take() is some(file) { file.add(arrival) }
  _ = desk.press(escape)
  expect selected(desk.pause_and_press("south\r{end}")).starts_with("B3000")
  expect Fs.files["loads.csv"]
    == sample_files.with_stope(sample_files.loads, "B2109", "1040 South 1") + arrival
}

test "a program that only reads the loads file doesn't hold up a save" {
  var desk = sample_files.desk_with()
  _reader = io.open("loads.csv")
  expect desk.press("south\r").text().contains("Assigned B2109")
  expect Fs.files["loads.csv"]
    == sample_files.with_stope(sample_files.loads, "B2109", "1040 South 1")
}

type Milliseconds = Int where 0 <= it <= 2000

test "a logger loses nothing, and a save goes ahead just if it closes the file within a second" (
  held_for: Milliseconds,
  cut: u8,
) {
  sim.set_max_delay(0ms)  // The answer depends on exact times.

  // It may be in the middle of a row when the save begins.
  arrival = "B3,2027-01-04 07:20,A,1,\n".bytes
  at = Int(cut) % (arrival.size + 1)
  var records = open()
  (is_saved, _) = tasks.all(
    () => {
      _ = tasks.sleep(10ms)
      records.put_in_north(0) catch FileProblem(problem) {
        expect problem.message.starts_with("another program has loads.csv open for writing")
        return false
      }

      true
    },
    () => {
      logger = io.open_to_write("loads.csv")
      logger.add(arrival[..at])
      _ = tasks.sleep(10ms + Duration.from_ms(held_for))
      logger.add(arrival[at..])
    },
  )

  expect Fs.files["loads.csv"] == concat([loads(if is_saved { "North" } else { "" }, ""), arrival])

  // Either may wake first at the second itself, and a sleep can last a little longer.
  if (held_for - 1000).abs() > 5 { expect is_saved == (held_for < 1000) }
}

test "a logger is noticed if the loads file is given by a link" {
  file_details.make_symlink("loads.csv", "today.csv")
  var records = Records.open("stopes.csv", "today.csv")
  var logger = some(io.open_to_write("loads.csv"))
  expect records.put_in_north(0) fails FileProblem { .. }
  expect Fs.files["loads.csv"] == loads("", "")

  _ = logger.take()
  records.put_in_north(0)
  expect Fs.files["loads.csv"] == loads("North", "")
}

test "a logger that opens the file while the change is being judged is noticed" {
  var records = open()
  FileInfo.has_writer_in.answer_next(:no)
  _logger = io.open_to_write("loads.csv")
  expect records.put_in_north(0) fails FileProblem { .. }
  expect Fs.files["loads.csv"] == loads("", "")
}

test "a change is saved if the system can't tell who has the file open" {
  var records = open()
  for _ in 0..2 { FileInfo.has_writer_in.answer_next(:unknown) }
  _logger = io.open_to_write("loads.csv")
  records.put_in_north(0)
  expect Fs.files["loads.csv"] == loads("North", "")
}
