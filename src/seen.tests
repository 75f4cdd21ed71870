// A clerk types without looking at the screen, so each key is meant for the screen that they
// expect.
import system { FakeDisk, FakeLog }
import ./desk { Desk }

with Fs, Disk, FileInfo, FileControl = FakeDisk.new(), Log = FakeLog.new()

// Each load weighs a tonne, and they're drawn in the order of their numbers.
data Load { number: Int, stope: Int? = none }

// Only the first stope can fill up.
data Mine { loads: List<Load>, stopes: List<Int> = [1, 2, 11, 12, 21, 22], room: Int = 99 }

fn Mine.new(count: Size, stope: Int? = none) -> Mine {
  Mine { loads: List.filled_by(count, at => Load { number: 10 + 2 * at, stope }) }
}

fn Mine.loads_file(self) -> Text {
  rows = @loads.map(load => {
    stope = load.stope.map(number => "Stope {number}") else ""
    "B{load.number},2027-01-02 06:{load.number.zero_pad(2)},A,1,{stope}\n"
  })

  "load,drawn_at,loader,tonnes,stope\n" + rows.join("")
}

fn Mine.write(self) {
  rows = @stopes.map(number => {
    "Stope {number},2027-01-01 06:00,{if number == 1 { @room } else { 99 }},0\n"
  })

  Fs.files["stopes.csv"] =
    ("stope,fired_at,fired_tonnes,tolerance_tonnes\n" + rows.join("")).into_bytes()
  Fs.files["loads.csv"] = @loads_file().into_bytes()
}

fn Mine.open(self) -> Desk {
  @write()
  Desk.open()
}

test "the next load's keys aren't added to a search that has just been refused" {
  mine = Mine { ..Mine(2), room: 0 }
  var desk = mine.open()
  frame = desk.press("1\r1\r")
  expect Fs.files["loads.csv"] == mine.loads_file()
  expect frame.text().contains("Stope 1 has room for 0 t")
}
