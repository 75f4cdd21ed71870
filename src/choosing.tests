// A clerk searches for a stope on the screen, and pauses between changes. search.tests has the
// tests of the search by itself.
import system { FakeDisk, FakeLog }
import extra/tui
import ./desk { Desk, backspace, down, escape, pasted, rows, says, selected }
import ./sample_files { desk_with, loads, stopes, with_stope }
import ./small_mine as small

with Fs, Disk, FileInfo, FileControl = FakeDisk.new(), Log = FakeLog.new()

// Returns the sample's stopes with these at the end.
fn stopes_with(names: [Str]) -> Text {
  stopes + names.map(name => "{name},2027-01-01 06:00,5000,250\n").join("")
}

fn desk_adding(names: [Str]) -> Desk { desk_with(stopes_with(names)) }

// Types a new search, and returns the names that it lists.
fn Desk.search(edit self, typed: Str) -> List<Text> {
  _ = @press(escape + typed)
  @app.stopes.ids.map(stope => copy @app.ledger().stopes.at(stope).name)
}

test "a name with a slash doesn't lose to a worse match" {
  var desk = desk_adding(["1115 West 1", "1115 East 1 H/W"])
  expect desk.search("h/w") == ["1115 East 1 H/W"]
  expect desk.search(each("15e1", "1115e1")) == ["1115 East 1 H/W", "1115 West 1"]
  _ = desk.press("\r")
  expect Fs.files["loads.csv"] == with_stope(loads, "B2109", "1115 East 1 H/W")

  desk = desk_adding(["1115 East 1", "1115 South 1 F/W"])
  expect desk.search("15s1")[0] == "1115 South 1 F/W"
}

test "a typed slash or hyphen matches only itself" {
  var desk = desk_adding(["1115 East 1 H-W", "1115 East 2 H/W"])
  expect desk.search("h-w") == ["1115 East 1 H-W"]
  expect desk.search("h/w") == ["1115 East 2 H/W"]
  expect desk.search("hw") == ["1115 East 1 H-W", "1115 East 2 H/W"]
}

test "a stope's letter isn't found in a word that was typed too" {
  var desk = desk_adding(["1040 Block A", "1040 Block B", "1040 East A", "1040 East E"])
  expect desk.search(each("40 block b", "b block", "40 BLÖCK B")) == ["1040 Block B"]
  expect desk.search("40 east e") == ["1040 East E"]
}

test "a typed word needn't begin a word of the name" {
  var desk = desk_adding(["1040 Block A", "1040 Block A Sub"])
  expect desk.search("40 block b") == ["1040 Block A Sub"]
  expect desk.search("nth") == ["1040 North 1", "1040 North 2", "1090 North 1"]

  desk = desk_adding(["1040 Block A", "1040 Block A Sub", "1040 Block B"])
  expect desk.search("40 block b") == ["1040 Block B", "1040 Block A Sub"]
}

test "a letter that no stope has, or only a planned one, assigns nothing" {
  (block_b, refusal) = each(("", "No stope matches, so"), ("1040 Block B,,,", "Block B is planned"))
  var desk = desk_with("{stopes}1040 Block A,2027-01-01 06:00,5000,250\n{block_b}")
  expect says(desk.press("1040 block b\r"), refusal) and Fs.files["loads.csv"] == loads
}

const rings: [Str] = [
  "1115 North 1 Ring 1",
  "1115 North 1 Ring 2",
  "1115 North 2 Ring 1",
  "1115 North 2 Ring 2",
]

test "a number that's typed after a word is looked for after that word" {
  var desk = desk_adding(rings)
  expect desk.search(each("1115 north 2", "15 n 2", "1115 North 2 Ring"))
    == ["1115 North 2 Ring 1", "1115 North 2 Ring 2", "1115 North 1 Ring 2"]
  _ = desk.press("\r")
  expect Fs.files["loads.csv"] == with_stope(loads, "B2109", "1115 North 2 Ring 1")
}

test "planned rings refuse the load, which doesn't go to another stope's ring" {
  firings = rings.map(name => {
    "{name},{if name.contains("North 2") { "" } else { "2027-01-01 06:00" }},5000,250\n"
  })

  var desk = desk_with(stopes + firings.join(""))
  expect says(desk.press("1115 north 2\r"), "1115 North 2 Ring 1 is planned")
  expect Fs.files["loads.csv"] == loads
}

test "the order of a word and a number chooses between stopes, but hides none" {
  var desk = desk_adding(["Level 2 Stope 3", "Level 3 Stope 2", "12 North 3", "9 North 12"])
  expect desk.search("stope 2")[0] == "Level 3 Stope 2"
  expect desk.search("level 2")[0] == "Level 2 Stope 3"
  expect desk.search("north 12")[0] == "9 North 12"
  expect desk.search("12 north")[0] == "12 North 3"
  expect desk.search("north 1040") == ["1040 North 1", "1040 North 2"]
}

test "a number counts as whole in a row only if it's whole there" {
  var desk = desk_adding(["1115 North 21 Ring 1", "1115 North 1 Ring 10"])
  expect desk.search("1115 north 1") == ["1115 North 1 Ring 10", "1115 North 21 Ring 1"]
}

test "a stope that has just been added is found only once a change has read the files" {
  var desk = desk_with()
  Fs.files["stopes.csv"] = stopes_with(["1115 West 1"]).into_bytes()
  expect says(desk.press("15w1\r"), "No stope matches, so") and Fs.files["loads.csv"] == loads

  _ = desk.pause_and_press("{escape}40s1\r")
  saved = with_stope(loads, "B2109", "1040 South 1")
  expect Fs.files["loads.csv"] == saved
  _ = desk.pause_and_press("15w1\r")
  expect Fs.files["loads.csv"] == with_stope(saved, "B2110", "1115 West 1")
}

fn stope_names(frame: tui.Frame) -> List<Text> {
  rows(frame, "10").filter(row => row.contains("2027")).map(row => Text(row.first_bytes(10)))
}

test "typing narrows the stopes, and one that was fired later is still shown" {
  var desk = desk_with(small.stopes, small.loads)
  frame = desk.press("nor")
  expect stope_names(frame) == ["1040 North", "1065 North"]
  expect frame.text().contains("Stopes for B1: 12.5 t, drawn 2027-01-04 07:00")
  expect selected(desk.press(down)).ends_with("3,150.0 fired later")
  expect desk.press("x").text().contains("No stope matches.")
  expect stope_names(desk.press(backspace)).size == 2
}

test "Esc clears the search and goes back to the loads" {
  var desk = desk_with(small.stopes, small.loads)
  expect stope_names(desk.press(pasted("40 south\r"))) == ["1040 South"]
  expect stope_names(desk.press(escape)).size == 3
  expect selected(desk.press(down)).starts_with("B3")
}

test "a very long search just matches nothing" {
  var desk = desk_with(small.stopes, small.loads)
  expect desk.press(pasted("40".repeat(10_000))).text().contains("No stope matches.")
}

test "a number that no stope has assigns nothing" {
  var desk = desk_with(small.numbered_stopes, small.one_load)
  frame = desk.press(each("1040 north 4", "140 north") + "\r")
  expect Fs.files["loads.csv"] == small.one_load
  expect rows(frame, "1040 North").is_empty()
  expect frame.text().contains("No stope matches, so nothing was assigned.")
}

test "typing a stope's number puts the load in that stope" {
  var desk = desk_with(small.numbered_stopes, small.one_load)
  frame = desk.press(each("north 10", "1040 nor 10") + "\r")
  expect small.saved() == ["B1 1040 North 10"]
  expect frame.text().contains("Assigned B1 (12.5 t) to 1040 North 10.")
}

test "the digits that a typed number matched are underlined" {
  var desk = desk_with(small.numbered_stopes, small.one_load)
  underlined = desk.press("north 10")
    .runs()
    .map(row => row.filter(run => run.style.underline).map(run => copy run.text).join("|"))
    .filter(row => row.contains("North"))
  expect underlined == ["North|10", "10|North", "10|North"]
}

test "the stope whose number was typed stays first when it can't be chosen" {
  var desk =
    desk_with(small.numbered_stopes.replace("10,2027-01-01", "10,2027-01-03"), small.one_load)
  expect rows(desk.press("north 10"), "1040 North")[0]
    == "1040 North 10 2027-01-03 06:00 5,000.0 0.0 5,250.0 fired later"
  expect desk.press("\r").text().contains("1040 North 10 was fired at 2027-01-03 06:00, after B1")
  expect Fs.files["loads.csv"] == small.one_load
}

test "a refusal is shown though the stope has been respelled, and no longer fits the search" {
  (before, after, typed) = each(("Grosse", "Große", "ss"), ("Große", "GROSSE", "ß"))
  var desk = desk_with(small.stopes.replace("1065 North", before), small.loads)
  _ = desk.press(typed)
  Fs.files["stopes.csv"] = small.stopes.replace("1065 North", after).into_bytes()
  frame = desk.press("\r")
  expect frame.text().contains("{after} was fired at 2027-01-05 18:00, after B1")
  expect selected(frame).starts_with(after) and small.saved() == ["B2 1040 North"]
}
