// What a key does depends on where the focus is. The clerk pauses between changes.
import system { FakeDisk, FakeLog }
import ./desk {
  Desk, backspace, ctrl_q, ctrl_u, delete, down, end, escape, home, page_down, page_up, right, says,
  up,
}
import ./records { Records }
import ./sample_files { desk_with, drawn_from, loads, with_stope, with_stopes }
import ./small_mine as small

with Fs, Disk, FileInfo, FileControl = FakeDisk.new(), Log = FakeLog.new()

test "Ctrl-Q quits from anywhere" {
  var desk = desk_with(small.stopes, small.loads)
  _ = desk.press(each("", "40", "/", "{right}{delete}") + ctrl_q)
  expect desk.session.has_quit() and small.saved() == ["B2 1040 North"]
}

test "Delete and Enter unassigns a load while the stopes have the focus" {
  var desk = desk_with()
  _ = desk.press(right + end)
  match each(none, some("\t"), some("x{backspace}")) {
    some(keys) => _ = desk.press(keys)
    none => desk.click("2027-01-02 18:00")  // 1040 South 1
  }

  frame = desk.press("{delete}\r")
  expect Fs.files["loads.csv"] == with_stope(loads, "B2116", "")
  expect drawn_from(frame, "1040 North 2").starts_with("0.0 ")
}

test "Delete and Enter saves nothing for a load that has no stope" {
  var desk = desk_with()
  _ = desk.press("\t{delete}\r")
  expect Fs.files["loads.csv"] == loads and desk.session.focused_name() == "loads"
}

test "after a refusal, Ctrl-U clears the search, and then offers the undo" {
  var desk = desk_with()
  _ = desk.press("40s1\r")
  expect says(desk.pause_and_press("40n2\r"), "1040 North 2 was fired at")
  frame = desk.pause_and_press("{ctrl_u}\r")
  expect Fs.files["loads.csv"] == with_stope(loads, "B2109", "1040 South 1")
  expect says(frame, "No stope is chosen")
  _ = desk.pause_and_press("{ctrl_u}\r")
  expect Fs.files["loads.csv"] == loads
}

test "a search that's rubbed out assigns nothing until a stope is picked" {
  var desk = desk_with()
  _ = desk.press("x{backspace}\r")
  expect Fs.files["loads.csv"] == loads
  _ = desk.pause_and_press("{down}{down}\r")
  expect Fs.files["loads.csv"] == with_stope(loads, "B2109", "1040 South 1")
}

// What a clerk may do on the way to Enter. A step with no keys is a click on its text.
table Step     | keys: Str     | clicked: Str {
  tab          | "\t"          | ""
  letter       | "s"           | ""
  space        | " "           | ""
  rub_letter   | backspace     | ""
  rub_word     | "\x17"        | ""
  rub_to_start | ctrl_u        | ""
  rub_to_end   | "{home}\x0b"  | ""
  rub_first    | home + delete | ""
  take_back    | "\x1f"        | ""
  row_up       | up            | ""
  row_down     | down          | ""
  page_up      | page_up       | ""
  page_down    | page_down     | ""
  last         | end           | ""
  other_tab    | right         | ""
  leave        | escape        | ""
  click_stope  | ""            | "2027-01-02 18:00"
  click_load   | ""            | "LHD-"
  click_search | ""            | "Type part of"
}

type Steps = List<Step> where it.size <= 12

// Returns false if there's nothing to click. Any dialog that the step opens is closed.
fn Desk.take_step(edit self, step: Step) -> Bool {
  if not @press(step.keys).text().contains(step.clicked) { return false }
  if step.keys.is_empty() { @click(step.clicked) }
  if @app.dialog is some(:confirm(_)) { _ = @press(escape) }
  true
}

fn Desk.is_on_stopes(self) -> Bool { @session.focused_name() == "search" }

test "with nothing typed, Delete or Ctrl-U and Enter only unassigns or undoes" (steps: Steps) {
  var desk = desk_with()
  _ = desk.press("40s1\r{each("", right)}\t")
  saved = Fs.files["loads.csv"].utf8_lossy()
  for step in steps { _ = desk.take_step(step) }
  if not desk.app.stopes.typed.is_blank() {
    _ = desk.press(if desk.is_on_stopes() { end + ctrl_u } else { "\t{end}{ctrl_u}" })
  }

  ledger = desk.app.ledger()
  unassigned = with_stopes(
    saved,
    desk.app.loads.ids
      .filter(load => {
        if desk.app.loads.marks.is_empty() {
          load == desk.app.loads.selected()
        } else {
          desk.app.loads.marks.has(ledger.loads.at(load))
        }
      })
      .map(load => ledger.loads.at(load).ticket[..]),
    "",
  )
  (key, expected) = each((delete, unassigned), (ctrl_u, Text(loads)))
  _ = desk.pause_and_press("{key}\r")
  expect Fs.files["loads.csv"] == expected and not desk.is_on_stopes()
}

test "Enter is refused just if the search was rubbed out, and nothing was typed or picked since" (
  steps: Steps,
) {
  var desk = desk_with(), is_rubbed_out = false
  _ = desk.press(each("\t", "s", "s{backspace}s"))
  for step in steps {
    (typed, was_on_stopes) = (copy desk.app.stopes.typed, desk.is_on_stopes())
    if not desk.take_step(step) { continue }
    is_pick = step is :click_stope
      or (was_on_stopes and step is :row_up | :row_down | :page_up | :page_down)
      or (not was_on_stopes and step is :tab)

    // These two leave the search as it was at the start.
    is_left = was_on_stopes and not desk.is_on_stopes() and step is not :tab | :click_load
    if is_pick or is_left or not desk.app.stopes.typed.is_blank() {
      is_rubbed_out = false
    } else if desk.app.stopes.typed.size < typed.size {
      is_rubbed_out = was_on_stopes
    }
  }

  is_refused = is_rubbed_out and desk.is_on_stopes()
  frame = desk.pause_and_press("\r")
  if is_refused { expect Fs.files["loads.csv"] == loads }
  expect says(frame, "No stope is chosen") == is_refused
}

type Choices = List<u8> where it.size <= 100

// A panic in the view would fail this test, and so would a file that the program can't open again.
test "no keys or clicks spoil the records" (choices: Choices) {
  var desk = desk_with(small.stopes, small.loads)
  _ = desk.press("")
  for choice in choices {
    events = desk.session.active_events()
    if choice >= 224 { desk.session.send_keys("40") }
    desk.session.send_event(events[choice % events.size])
    _ = desk.press("")
    on_disk = Records.open("stopes.csv", "loads.csv").book.ledger
    expect on_disk.loads.size() == 3
    for stope in on_disk.stopes.ids() {
      expect on_disk.drawn(stope) == desk.app.ledger().drawn(stope)
    }
  }
}
