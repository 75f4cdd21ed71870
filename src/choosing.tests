// A clerk chooses a stope, starting from the files in sample/, and pauses between changes.
import system { FakeDisk, FakeLog }
import ./desk {
  Desk, backspace, ctrl_u, delete, down, end, escape, home, page_down, page_up, right, says, up,
}
import ./sample_files { desk_with, drawn_from, loads, stopes, with_stope, with_stopes }

with Fs, Disk, FileInfo, FileControl = FakeDisk.new(), Log = FakeLog.new()

// Returns the sample's stopes with these at the end.
fn stopes_with(names: [Str]) -> Text {
  stopes + names.map(name => "{name},2027-01-01 06:00,5000,250\n").join("")
}

fn desk_adding(names: [Str]) -> Desk { desk_with(stopes_with(names)) }

// Types a new search, and returns the names that it lists.
fn Desk.search(edit self, typed: Str) -> List<Text> {
  _ = @press(escape + typed)
  @app.stopes.ids.map(stope => copy @app.ledger().stopes.at(stope).name)
}

test "a name with a slash doesn't lose to a worse match" {
  var desk = desk_adding(["1115 West 1", "1115 East 1 H/W"])
  expect desk.search("h/w") == ["1115 East 1 H/W"]
  expect desk.search(each("15e1", "1115e1")) == ["1115 East 1 H/W", "1115 West 1"]
  _ = desk.press("\r")
  expect Fs.files["loads.csv"] == with_stope(loads, "B2109", "1115 East 1 H/W")

  desk = desk_adding(["1115 East 1", "1115 South 1 F/W"])
  expect desk.search("15s1")[0] == "1115 South 1 F/W"
}

test "a typed slash or hyphen matches only itself" {
  var desk = desk_adding(["1115 East 1 H-W", "1115 East 2 H/W"])
  expect desk.search("h-w") == ["1115 East 1 H-W"]
  expect desk.search("h/w") == ["1115 East 2 H/W"]
  expect desk.search("hw") == ["1115 East 1 H-W", "1115 East 2 H/W"]
}

test "a stope's letter isn't found in a word that was typed too" {
  var desk = desk_adding(["1040 Block A", "1040 Block B", "1040 East A", "1040 East E"])
  expect desk.search(each("40 block b", "b block", "40 BLÖCK B")) == ["1040 Block B"]
  expect desk.search("40 east e") == ["1040 East E"]
}

test "a typed word needn't begin a word of the name" {
  var desk = desk_adding(["1040 Block A", "1040 Block A Sub"])
  expect desk.search("40 block b") == ["1040 Block A Sub"]
  expect desk.search("nth") == ["1040 North 1", "1040 North 2", "1090 North 1"]

  desk = desk_adding(["1040 Block A", "1040 Block A Sub", "1040 Block B"])
  expect desk.search("40 block b") == ["1040 Block B", "1040 Block A Sub"]
}

test "a letter that no stope has, or only a planned one, assigns nothing" {
  (block_b, refusal) = each(("", "No stope matches, so"), ("1040 Block B,,,", "Block B is planned"))
  var desk = desk_with("{stopes}1040 Block A,2027-01-01 06:00,5000,250\n{block_b}")
  expect says(desk.press("1040 block b\r"), refusal) and Fs.files["loads.csv"] == loads
}

const rings: [Str] = [
  "1115 North 1 Ring 1",
  "1115 North 1 Ring 2",
  "1115 North 2 Ring 1",
  "1115 North 2 Ring 2",
]

test "a number that's typed after a word is looked for after that word" {
  var desk = desk_adding(rings)
  expect desk.search(each("1115 north 2", "15 n 2", "1115 North 2 Ring"))
    == ["1115 North 2 Ring 1", "1115 North 2 Ring 2", "1115 North 1 Ring 2"]
  _ = desk.press("\r")
  expect Fs.files["loads.csv"] == with_stope(loads, "B2109", "1115 North 2 Ring 1")
}

test "planned rings refuse the load, which doesn't go to another stope's ring" {
  firings = rings.map(name => {
    "{name},{if name.contains("North 2") { "" } else { "2027-01-01 06:00" }},5000,250\n"
  })

  var desk = desk_with(stopes + firings.join(""))
  expect says(desk.press("1115 north 2\r"), "1115 North 2 Ring 1 is planned")
  expect Fs.files["loads.csv"] == loads
}

test "the order of a word and a number chooses between stopes, but hides none" {
  var desk = desk_adding(["Level 2 Stope 3", "Level 3 Stope 2", "12 North 3", "9 North 12"])
  expect desk.search("stope 2")[0] == "Level 3 Stope 2"
  expect desk.search("level 2")[0] == "Level 2 Stope 3"
  expect desk.search("north 12")[0] == "9 North 12"
  expect desk.search("12 north")[0] == "12 North 3"
  expect desk.search("north 1040") == ["1040 North 1", "1040 North 2"]
}

test "a number counts as whole in a row only if it's whole there" {
  var desk = desk_adding(["1115 North 21 Ring 1", "1115 North 1 Ring 10"])
  expect desk.search("1115 north 1") == ["1115 North 1 Ring 10", "1115 North 21 Ring 1"]
}

test "a stope that has just been added is found only once a change has read the files" {
  var desk = desk_with()
  Fs.files["stopes.csv"] = stopes_with(["1115 West 1"]).into_bytes()
  expect says(desk.press("15w1\r"), "No stope matches, so") and Fs.files["loads.csv"] == loads

  _ = desk.pause_and_press("{escape}40s1\r")
  saved = with_stope(loads, "B2109", "1040 South 1")
  expect Fs.files["loads.csv"] == saved
  _ = desk.pause_and_press("15w1\r")
  expect Fs.files["loads.csv"] == with_stope(saved, "B2110", "1115 West 1")
}

test "Delete and Enter unassigns a load while the stopes have the focus" {
  var desk = desk_with()
  _ = desk.press(right + end)
  match each(none, some("\t"), some("x{backspace}")) {
    some(keys) => _ = desk.press(keys)
    none => desk.click("2027-01-02 18:00")  // 1040 South 1
  }

  frame = desk.press("{delete}\r")
  expect Fs.files["loads.csv"] == with_stope(loads, "B2116", "")
  expect drawn_from(frame, "1040 North 2").starts_with("0.0 ")
}

test "Delete and Enter saves nothing for a load that has no stope" {
  var desk = desk_with()
  _ = desk.press("\t{delete}\r")
  expect Fs.files["loads.csv"] == loads and desk.session.focused_name() == "loads"
}

test "after a refusal, Ctrl-U clears the search, and then offers the undo" {
  var desk = desk_with()
  _ = desk.press("40s1\r")
  expect says(desk.pause_and_press("40n2\r"), "1040 North 2 was fired at")
  frame = desk.pause_and_press("{ctrl_u}\r")
  expect Fs.files["loads.csv"] == with_stope(loads, "B2109", "1040 South 1")
  expect says(frame, "No stope is chosen")
  _ = desk.pause_and_press("{ctrl_u}\r")
  expect Fs.files["loads.csv"] == loads
}

test "a search that's rubbed out assigns nothing until a stope is picked" {
  var desk = desk_with()
  _ = desk.press("x{backspace}\r")
  expect Fs.files["loads.csv"] == loads
  _ = desk.pause_and_press("{down}{down}\r")
  expect Fs.files["loads.csv"] == with_stope(loads, "B2109", "1040 South 1")
}

// What a clerk may do on the way to Enter. A step with no keys is a click on its text.
table Step     | keys: Str     | clicked: Str {
  tab          | "\t"          | ""
  letter       | "s"           | ""
  space        | " "           | ""
  rub_letter   | backspace     | ""
  rub_word     | "\x17"        | ""
  rub_to_start | ctrl_u        | ""
  rub_to_end   | "{home}\x0b"  | ""
  rub_first    | home + delete | ""
  take_back    | "\x1f"        | ""
  row_up       | up            | ""
  row_down     | down          | ""
  page_up      | page_up       | ""
  page_down    | page_down     | ""
  last         | end           | ""
  other_tab    | right         | ""
  leave        | escape        | ""
  click_stope  | ""            | "2027-01-02 18:00"
  click_load   | ""            | "LHD-"
  click_search | ""            | "Type part of"
}

type Steps = List<Step> where it.size <= 12

// Returns false if there's nothing to click. Any dialog that the step opens is closed.
fn Desk.take_step(edit self, step: Step) -> Bool {
  if not @press(step.keys).text().contains(step.clicked) { return false }
  if step.keys.is_empty() { @click(step.clicked) }
  if @app.dialog is some(:confirm(_)) { _ = @press(escape) }
  true
}

fn Desk.is_on_stopes(self) -> Bool { @session.focused_name() == "search" }

test "with nothing typed, Delete or Ctrl-U and Enter only unassigns or undoes" (steps: Steps) {
  var desk = desk_with()
  _ = desk.press("40s1\r{each("", right)}\t")
  saved = Fs.files["loads.csv"].utf8_lossy()
  for step in steps { _ = desk.take_step(step) }
  if not desk.app.stopes.typed.is_blank() {
    _ = desk.press(if desk.is_on_stopes() { end + ctrl_u } else { "\t{end}{ctrl_u}" })
  }

  ledger = desk.app.ledger()
  unassigned = with_stopes(
    saved,
    desk.app.loads.ids
      .filter(load => {
        if desk.app.loads.marks.is_empty() {
          load == desk.app.loads.selected()
        } else {
          desk.app.loads.marks.has(ledger.loads.at(load))
        }
      })
      .map(load => ledger.loads.at(load).ticket[..]),
    "",
  )
  (key, expected) = each((delete, unassigned), (ctrl_u, Text(loads)))
  _ = desk.pause_and_press("{key}\r")
  expect Fs.files["loads.csv"] == expected and not desk.is_on_stopes()
}

test "Enter is refused just if the search was rubbed out, and nothing was typed or picked since" (
  steps: Steps,
) {
  var desk = desk_with(), is_rubbed_out = false
  _ = desk.press(each("\t", "s", "s{backspace}s"))
  for step in steps {
    (typed, was_on_stopes) = (copy desk.app.stopes.typed, desk.is_on_stopes())
    if not desk.take_step(step) { continue }
    is_pick = step is :click_stope
      or (was_on_stopes and step is :row_up | :row_down | :page_up | :page_down)
      or (not was_on_stopes and step is :tab)

    // These two leave the search as it was at the start.
    is_left = was_on_stopes and not desk.is_on_stopes() and step is not :tab | :click_load
    if is_pick or is_left or not desk.app.stopes.typed.is_blank() {
      is_rubbed_out = false
    } else if desk.app.stopes.typed.size < typed.size {
      is_rubbed_out = was_on_stopes
    }
  }

  is_refused = is_rubbed_out and desk.is_on_stopes()
  frame = desk.pause_and_press("\r")
  if is_refused { expect Fs.files["loads.csv"] == loads }
  expect says(frame, "No stope is chosen") == is_refused
}
