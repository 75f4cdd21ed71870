// Finds the stopes that match what the clerk types, and ranks them. A "row" here means pieces of a
// name that are side by side, as in pieces.stet.
import idmap { Id }
import ./characters { fuzzy_matches }
import ./letters { has_each_letter, has_letters, letters_in }
import ./mine { Stope }
import ./numbers { Number, has_each, has_each_whole, numbers_in }
import ./pieces { Piece, best_row, has_row, pieces_in }
import ./workbook { Workbook }

// Returns the stopes that match, the best first. The order takes no account of which can be chosen,
// so that Enter never falls through to a different stope from the one that was typed.
pub fn matching_stopes(book: Workbook, typed: Str) -> List<Id<Stope>> {
  spec all = book.ledger.stopes

  // No number or letter in a listed name answers for two that were typed.
  claim every stope in result { all.has(stope) and has_enough(all.at(stope).name, typed) }

  // A stope whose characters match is left out for no other reason.
  claim every at in fuzzy_matches(all.values.map(stope => stope.name), typed) {
    result.has(all.id_at(at)) == has_enough(all.values[at].name, typed)
  }

  // No stope is below one that fits worse.
  claim every position, lower in result {
    every upper in result[..position] {
      fits_as_well(all.at(upper).name, all.at(lower).name, numbers_in(typed), pieces_in(typed))
    }
  }

  stopes = book.ledger.stopes
  names = stopes.values.map(stope => copy stope.name)
  exact = book.find_stope(typed).map(stope => stopes.position_of(stope))
  matching_names(names, typed, exact).map(at => stopes.id_at(at))
}

// True if the name has a number and a letter of its own for each that was typed.
spec fn has_enough(name: Str, typed: Str) -> Bool {
  has_each(numbers_in(typed), numbers_in(name))
    and has_each_letter(letters_in(typed), letters_in(name))
}

// True if the upper name has more of the typed numbers whole than the lower, or has as many and no
// worse a row. Having no row is worse than any.
spec fn fits_as_well(upper: Str, lower: Str, wanted: [Number], typed: [Piece]) -> Bool {
  more = whole_count(upper, wanted) else return false
  fewer = whole_count(lower, wanted) else return false
  if more != fewer { return more > fewer }
  lower_row = whole_in_row(lower, typed) else return true
  whole_in_row(upper, typed) is some(upper_row) and upper_row >= lower_row
}

// Returns the positions of the names that match, the best first. `exact` is that of the name which
// was typed in full, if any was.
fn matching_names(names: [Text], typed: Str, exact: Size?) -> List<Size> {
  claim every at in result { at < names.size and has_enough(names[at], typed) }
  claim every at in fuzzy_matches(names, typed) {
    at < names.size and result.has(at) == has_enough(names[at], typed)
  }

  claim is_ranked(result, names, numbers_in(typed), pieces_in(typed))

  var candidates = fuzzy_matches(names, typed)

  // Words match in any order, so "East North" scores as well as "North East". A full name has the
  // typed pieces in a row, with every number whole, so ranking leaves it first.
  if exact is some(first) { candidates = [first] + candidates.filter(at => at != first) }
  typed_letters = letters_in(typed)
  candidates.retain(at => has_letters(names[at], typed_letters))
  ranked = rank(candidates, names, numbers_in(typed), pieces_in(typed))

  // A match is dropped above for lack of a letter, or by `rank` for lack of a number.
  prove every at in fuzzy_matches(names, typed) {
    at < names.size
      and candidates.has(at) == has_letters(names[at], typed_letters)
      and ranked.has(at)
        == (candidates.has(at) and has_each(numbers_in(typed), numbers_in(names[at])))
  }

  ranked
}

spec fn is_ranked(order: [Size], names: [Text], wanted: [Number], typed: [Piece]) -> Bool {
  every lower in 0..order.size {
    every upper in 0..lower {
      order[upper] < names.size
        and order[lower] < names.size
        and fits_as_well(names[order[upper]], names[order[lower]], wanted, typed)
    }
  }
}

// How many of the typed numbers the name at a position has whole: anywhere, and in its best row.
data Fit { at: Size, whole: Size, in_row: Size? }

// Keeps the candidates whose names have the typed numbers, and puts those with more of them whole
// first, and then those with a better row. Ties stay in the candidates' order.
fn rank(candidates: [Size], names: [Text], wanted: [Number], typed: [Piece]) -> List<Size> {
  claim every at in candidates { result.has(at) == has_each(wanted, numbers_in(names[at])) }
  claim every at in result { candidates.has(at) }
  claim is_ranked(result, names, wanted, typed)

  fits = candidates
    .filter_map(at => Fit {
      at,
      whole: try whole_count(names[at], wanted),
      in_row: whole_in_row(names[at], typed),
    })
    .sorted_by(fit => (-fit.whole, fit.in_row is none, -(fit.in_row else 0)))

  // Sorting keeps each name with its own counts.
  prove every fit in fits {
    fit.at < names.size
      and whole_count(names[fit.at], wanted) == fit.whole
      and whole_in_row(names[fit.at], typed) == fit.in_row
  }

  fits.map(fit => fit.at)
}

// Returns how many of the typed numbers the name has whole, or none if it doesn't have them all.
fn whole_count(name: Str, wanted: [Number]) -> Size? {
  claim result == numbers.best_match(wanted, numbers_in(name))?.whole_count
  claim (result is not none) == has_each(wanted, numbers_in(name))
  claim if result is some(count) {
    count <= wanted.size and (count == wanted.size) == has_each_whole(wanted, numbers_in(name))
  }

  numbers.best_match(wanted, numbers_in(name))?.whole_count
}

// Returns how many of them are whole in the name's best row, or none if it has no row.
fn whole_in_row(name: Str, typed: [Piece]) -> Size? {
  claim (result is not none) == has_row(typed, pieces_in(name))

  best_row(typed, pieces_in(name))?.whole_count
}
