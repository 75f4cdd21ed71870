// A clerk's screen, run with no terminal, on stopes.csv and loads.csv.
import tasks
import extra/term_ui as ui
import extra/tui
import ./app { App }
import ./records { Records }
import ./view

pub const up = "\x1b[A"
pub const down = "\x1b[B"
pub const home = "\x1b[H"
pub const end = "\x1b[F"
pub const page_up = "\x1b[5~"
pub const page_down = "\x1b[6~"
pub const right = "\x1b[C"
pub const left = "\x1b[D"
pub const delete = "\x1b[3~"
pub const backspace = "\x7f"
pub const escape = "\x1b"
pub const ctrl_c = "\x03"
pub const ctrl_q = "\x11"
pub const ctrl_r = "\x12"
pub const ctrl_u = "\x15"

pub fn pasted(text: Str) -> Text { "\x1b[200~{text}\x1b[201~" }

// Returns what the terminal sends for one notch of the wheel over this row of the screen.
pub fn wheel_down(row: Int) -> Text { "\x1b[<65;5;{row + 1}M" }

pub data Desk { app: App, session: ui.Session }

pub fn Desk.open(size: (Int, Int) = (80, 24)) -> Desk {
  Desk { app: App.new(Records.open("stopes.csv", "loads.csv")), session: ui.Session.new(size) }
}

// Types the keys, and returns the screen.
pub fn Desk.press(edit self, keys: Str) -> tui.Frame {
  @session.send_keys(keys, uses_alt: view.options.uses_alt)
  edit app = @app
  @session.render((edit provider) => with ui.View = edit provider { view.show(edit app) })
}

pub fn Desk.pause_and_press(edit self, keys: Str) -> tui.Frame {
  _ = tasks.sleep(1s)
  @press(keys)
}

// Returns the first row of the screen that has the text.
pub fn Desk.row_with(edit self, text: Str) -> Int {
  @press("").text().lines().find_where(line => line.contains(text)) else panic("it's on the screen")
}

// Rows count from 0, and columns from 1.
pub fn Desk.click_at(edit self, row: Int, column: Int = 5) {
  _ = @press("\x1b[<0;{column};{row + 1}M\x1b[<0;{column};{row + 1}m")
}

pub fn Desk.click(edit self, text: Str, column: Int = 5) { @click_at(@row_with(text), column) }

// Drops the borders and the padding.
fn plain(line: Str) -> Text { line.replace("│", " ").words().list().join(" ") }

// True if the screen has these words, even if they wrap.
pub fn says(frame: tui.Frame, words: Str) -> Bool { plain(frame.text()).contains(words) }

// Returns the selected row of the list that has the keys.
pub fn selected(frame: tui.Frame) -> Text {
  plain(ui.highlighted_text(frame).lines().last() else panic("nothing is selected"))
}

// Returns the table rows that start with `prefix`.
pub fn rows(frame: tui.Frame, prefix: Str) -> List<Text> {
  frame.text().lines().map(line => plain(line)).filter(line => line.starts_with(prefix))
}

// Returns the tickets of the rows that are shown as marked.
pub fn marked(frame: tui.Frame) -> List<Text> {
  rows(frame, "* ").map(row => Text(row.words().list()[1]))
}
