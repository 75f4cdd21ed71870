// What the mine's records describe, and how their tonnages and times are written.
import time

// Tonnages are exact to the kilogram.
pub type Tonnes = Decimal(3)

// The upper bound only leaves room to add two of them.
pub type Tonnage = Tonnes where 0 <= it <= 1_000_000_000_000_000

pub data Stope { name: Text, fired_at: Moment, fired: Tonnage, tolerance: Tonnage }

// One bucket of ore. `ticket` is what the records call it, and no other load has the same one.
pub data Load { ticket: Text, drawn_at: Moment, loader: Text, tonnes: Tonnage }

pub fn parse_tonnage(text: Str) -> Tonnage? { Tonnage.of(try Tonnes.read(text)) }

// Writes a tonnage with as few decimal places as show it exactly, as in 1,250.5.
pub fn format_tonnes(tonnes: Tonnes) -> Text {
  tonnes.text().without_trailing_zeros().with_commas()
}

// Reads a time on the mine's own clock, such as 2027-01-04 06:00 or 2027-01-04T06:00:30. It's held
// as if it were in UTC. A fraction of a second is refused, since dropping any of it could make a
// later firing look like a tie.
pub fn parse_time(text: Str) -> Moment? {
  (date, some(clock)) = text.cut(if text.has('T') { 'T' } else { ' ' }) else return none
  if clock.size > "HH:MM:SS".size { return none }
  (try time.Date.parse(date)).at(try time.TimeOfDay.parse(clock))
}

// Leaves out the seconds if there are none.
pub fn format_time(moment: Moment) -> Text {
  clock = time.time_of_day(moment)
  seconds = if clock.second == 0 { "" } else { ":{clock.second.zero_pad(2)}" }
  "{time.date(moment)} {clock.hour.zero_pad(2)}:{clock.minute.zero_pad(2)}{seconds}"
}
