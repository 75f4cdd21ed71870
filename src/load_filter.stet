// Finds loads from what the clerk types after a slash.
import idmap { Id }
import unicode
import ./mine { Load, Place }
import ./workbook { Workbook }

pub fn matching_loads(book: Workbook, typed: Str) -> List<Id<Load>> {
  loads = book.ledger.loads
  if typed.is_empty() { return loads.ids() }
  loads.ids().filter(id => matches_load(typed, loads.at(id), book.place_of(id)))
}

// True if the load has the text in its ticket, time, loader or stope, whatever its case, or if the
// text is "aside" and it's set aside. This isn't fuzzy, since nearly any number can be picked out
// of a time.
pub fn matches_load(typed: Str, load: Load, place: Place) -> Bool {
  wanted = unicode.name_key(typed)
  mentions(load.ticket, wanted)
    or mentions(mine.format_time(load.drawn_at), wanted)
    or mentions(load.loader, wanted)
    or (place.stope is some(name) and mentions(name, wanted))
    or (place.is_aside and wanted is "aside" | "set aside")
}

fn mentions(field: Str, wanted: Str) -> Bool { unicode.name_key(field).contains(wanted) }
