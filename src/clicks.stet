// Recognizes a double click. Its first half may add or remove lines around a list, or scroll it, so
// that the second lands on another row.

const double_click_time = 500ms

// Where on the screen the left button was pressed, when, and what that left selected in each list.
pub data Click { column: Int, row: Int, at: MonotonicTime, load_row: Size, stope_row: Size }

// A hand may slip by a column between the two.
pub fn Click.repeats(self, earlier: Click) -> Bool {
  @row == earlier.row
    and (@column - earlier.column).abs() <= 1
    and @at - earlier.at < double_click_time
}
