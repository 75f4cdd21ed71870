// The files in sample/, for tests that start from them.
import io
import extra/tui
import ./desk { Desk, rows }

pub const stopes: Str = embed "../sample/stopes.csv"
pub const loads: Str = embed "../sample/loads.csv"

pub fn desk_with(stopes_text: Str = stopes, loads_text: Str = loads) -> Desk {
  io.save("stopes.csv", stopes_text)
  io.save("loads.csv", loads_text)
  Desk.open()
}

// Returns the text with this in the last cell of the load's row.
pub fn with_stope(text: Str, ticket: Str, stope: Str) -> Text {
  row = text.lines().first_where(line => line.starts_with(ticket)) else panic("it has a row")
  text.replace(row, "{row.cut_last(',').0},{stope}")
}

pub fn with_stopes(text: Str, tickets: [Str], stope: Str) -> Text {
  var changed = Text(text)
  for ticket in tickets { changed = with_stope(changed, ticket, stope) }
  changed
}

// Returns the tonnage that's drawn from a stope, and its room and mark.
pub fn drawn_from(frame: tui.Frame, stope: Str) -> Text {
  rows(frame, "{stope} 202")[0].words().list()[6..].join(" ")
}
