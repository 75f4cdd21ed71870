// Recognizes a double click. Its first half may add or remove lines around a list, or scroll it, so
// that the second lands on another row. Whatever the second selects is therefore taken back.
import extra/term_ui as ui
import extra/tui

const double_click_time = 500ms

// The row that's selected in each list.
pub data Selection { load_row: Size, stope_row: Size }

// Where on the screen the left button was pressed, when, and what that left selected.
data Click { column: Int, row: Int, at: MonotonicTime, selection: Selection }

// A hand may slip by a column between the two.
fn Click.repeats(self, earlier: Click) -> Bool {
  @row == earlier.row
    and (@column - earlier.column).abs() <= 1
    and @at - earlier.at < double_click_time
}

// The last click may be the first half of a double click, until the clerk does anything else.
pub type Clicks { last: Click? = none }

pub fn Clicks.new() -> Clicks { Clicks {} }

pub fn Clicks.interrupt(edit self) { @last = none }

// Returns the selection to go back to, if the second half of a double click has just made this one.
// It's called outside every panel, where it gets a click last, with its place on the whole screen.
pub fn Clicks.watch_screen(edit self, selection: Selection) -> Selection? {
  mouse = try left_press()
  click = Click { column: mouse.column, row: mouse.row, at: Clock.monotonic(), selection }
  if @last is some(first) and click.repeats(first) {
    @last = Click { ..click, selection: first.selection }
    return first.selection
  }

  @last = click
  none
}

// The tabs take a click's press, so this is called beside them, and goes by its release.
pub fn Clicks.watch_tabs(edit self) {
  if mouse_event() is not none { @interrupt() }
}

// A list takes the wheel, so this is called in each of its cells, which see that first.
pub fn Clicks.watch_cell(edit self) {
  if mouse_event()?.act is some(:scroll_up | :scroll_down) { @interrupt() }
}

// Returns a press of the left button, with its place in the element that this is called in.
pub fn left_press() -> tui.MouseEvent? {
  mouse = try mouse_event()
  if mouse.act is :press(:left) { mouse } else { none }
}

// Unlike ui.is_clicked, this leaves the event for the widget that it's on.
fn mouse_event() -> tui.MouseEvent? {
  var found: tui.MouseEvent? = none
  ui.on_event(event => {
    if event is :mouse(mouse) { found = mouse }
    false
  })

  found
}
