// What the mine's records describe, and how their tonnages and times are written.
import time

// Tonnages are exact to the kilogram.
pub type Tonnes = Decimal(3)

// The upper bound only leaves room to add two of them.
pub type Tonnage = Tonnes where 0 <= it <= 1_000_000_000_000_000

// A stope that has no `fired_at` is planned, and `fired` is then its design tonnage.
pub data Stope { name: Text, fired_at: Moment?, fired: Tonnage, tolerance: Tonnage }

// One bucket of ore. `ticket` is what the records call it, and no other load has the same one.
pub data Load { ticket: Text, drawn_at: Moment, loader: Text, tonnes: Tonnage }

// The stope that a load's cell names, and whether the load is set aside from it.
pub data Place { stope: Text? = none, is_aside: Bool = false }

// Loads are listed oldest first, and by ticket if they tie.
pub fn list_order(load: Load) -> (Moment, Str) { (load.drawn_at, load.ticket) }

pub fn parse_tonnage(text: Str) -> Tonnage? { Tonnage.of(try Tonnes.read(text)) }

// Returns how many decimal places it takes to write a tonnage exactly.
pub fn decimals_in(tonnes: Tonnes) -> Size {
  kilograms = tonnes.units % 1000
  if kilograms == 0 { return 0 }
  if kilograms % 100 == 0 { 1 } else if kilograms % 10 == 0 { 2 } else { 3 }
}

// Writes a tonnage such as 1,250.5. It's padded with zeros to `decimals`, and is never rounded.
pub fn format_tonnes(tonnes: Tonnes, decimals: Size = 0) -> Text {
  require decimals <= 3

  text = tonnes.text().with_commas()
  unneeded = 3 - max(decimals, decimals_in(tonnes))
  text.first_bytes(text.size - unneeded).trim_suffix(".")
}

// Writes a sum of tonnages as format_tonnes does, though it may be more than a Tonnes can hold.
pub fn format_total(kilograms: i128) -> Text {
  require kilograms >= 0

  fraction = format_tonnes(Tonnes.units(Int(kilograms % 1000))).trim_prefix("0")
  "{(kilograms / 1000).text().with_commas()}{fraction}"
}

// Reads a time on the mine's own clock, such as 2027-01-04 06:00 or 2027-01-04T06:00:30. It's held
// as if it were in UTC. A fraction of a second is refused, since dropping any of it could make a
// later firing look like a tie.
pub fn parse_time(text: Str) -> Moment? {
  (date, some(clock)) = text.cut(if text.has('T') { 'T' } else { ' ' }) else return none
  if clock.size > "HH:MM:SS".size { return none }
  (try time.Date.parse(date)).at(try time.TimeOfDay.parse(clock))
}

// Leaves out the seconds if there are none.
pub fn format_time(moment: Moment) -> Text {
  clock = time.time_of_day(moment)
  seconds = if clock.second == 0 { "" } else { ":{clock.second.zero_pad(2)}" }
  "{time.date(moment)} {clock.hour.zero_pad(2)}:{clock.minute.zero_pad(2)}{seconds}"
}
