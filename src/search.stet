// Finds stopes and loads from what the clerk types.
import idmap { Id }
import unicode
import extra/fuzzy
import ./mine { Load, Stope }
import ./numbers { Number, numbers_in }
import ./sheets { Workbook }

// A capital letter would make a query match case, and the clerk may have Caps Lock on.
fn query(typed: Str) -> fuzzy.Query { fuzzy.query(unicode.lower(typed)) }

// Returns the stopes that match, the best first. The order takes no account of which can be chosen,
// so that Enter never falls through to a different stope from the one that was typed.
pub fn matching_stopes(book: Workbook, typed: Str) -> List<Id<Stope>> {
  stopes = book.ledger.stopes
  names = stopes.values.map(stope => copy stope.name)
  fuzzy_order = query(typed).best_match_indexes(names, names.size)
  ranked = rank_by_numbers(fuzzy_order, names, numbers_in(typed)).map(at => stopes.id_at(at))

  // Words match in any order, so "East North" scores as well as "North East".
  exact = book.find_stope(typed) else return ranked
  [exact] + ranked.filter(stope => stope != exact)
}

// Keeps the candidates whose names have the typed numbers, and puts those with more of them whole
// first. Ties stay in the candidates' order.
fn rank_by_numbers(candidates: [Size], names: [Text], wanted: [Number]) -> List<Size> {
  claim every at in candidates {
    result.has(at) == (whole_count(names[at], wanted) is not none)
  }

  claim every at in result { candidates.has(at) }
  claim every row in 0..result.size {
    every above in 0..row {
      whole_count(names[result[above]], wanted) is some(upper)
        and whole_count(names[result[row]], wanted) is some(lower)
        and upper >= lower
    }
  }

  candidates
    .filter_map(at => (at, try whole_count(names[at], wanted)))
    .sorted_by(((_, count)) => -count)
    .map(((at, _)) => at)
}

// Returns how many of the typed numbers the name has whole, or none if it doesn't have them all.
fn whole_count(name: Str, wanted: [Number]) -> Size? {
  numbers.best_match(wanted, numbers_in(name))?.whole_count
}

// Returns each character of the name, and whether it's one that matched.
pub fn matched_chars(name: Str, typed: Str) -> List<(Char, Bool)> {
  fuzzy_offsets = query(typed).match_offsets(name)
  wanted = numbers_in(typed)
  in_name = numbers_in(name)

  // The fuzzy search knows which digits go with the letters, as the last 1 of 1040 North 12 does
  // in "n1", so it settles a tie.
  found = numbers.best_match(wanted, in_name, preferred: fuzzy_offsets)
  digit_offsets = found.map(best => best.offsets(wanted, in_name)) else []
  unicode.char_indices(name).map(((offset, char)) => {
    offsets = if char.is_digit() { digit_offsets } else { fuzzy_offsets }
    (char, offsets.has(offset))
  })
}

// Returns the loads that have the text in their ticket, time, loader or stope, whatever its case.
// This isn't fuzzy, since nearly any number can be picked out of a time.
pub fn matching_loads(book: Workbook, typed: Str) -> List<Id<Load>> {
  wanted = unicode.name_key(typed)
  loads = book.ledger.loads
  if wanted.is_empty() { return loads.ids() }
  loads.ids().filter(id => {
    load = loads.at(id)
    mentions(load.ticket, wanted)
      or mentions(mine.format_time(load.drawn_at), wanted)
      or mentions(load.loader, wanted)
      or (book.stope_name_of(id) is some(name) and mentions(name, wanted))
  })
}

fn mentions(field: Str, wanted: Str) -> Bool { unicode.name_key(field).contains(wanted) }
