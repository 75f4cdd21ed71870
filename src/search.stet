// Finds the stopes that match what the clerk types, and ranks them.
import idmap { Id }
import ./characters { fuzzy_matches }
import ./letters { has_each_letter, has_letters, letters_in }
import ./mine { Stope }
import ./numbers { Number, has_each, has_each_whole, numbers_in }
import ./pieces { Piece, best_row, has_row, pieces_in }
import ./sheets { Workbook }

// Returns the stopes that match, the best first. The order takes no account of which can be chosen,
// so that Enter never falls through to a different stope from the one that was typed.
pub fn matching_stopes(book: Workbook, typed: Str) -> List<Id<Stope>> {
  spec all = book.ledger.stopes
  spec wanted = numbers_in(typed)

  // No number in a listed name answers for two that were typed.
  claim every stope in result {
    all.has(stope) and has_each(wanted, numbers_in(all.at(stope).name))
  }

  // Nor does any letter.
  claim every stope in result {
    has_each_letter(letters_in(typed), letters_in(all.at(stope).name))
  }

  // A stope that has all the numbers whole is never below one that doesn't.
  claim every row, lower in result {
    every upper in result[..row] {
      if has_each_whole(wanted, numbers_in(all.at(lower).name)) {
        has_each_whole(wanted, numbers_in(all.at(upper).name))
      }
    }
  }

  // Nor is any below one that has fewer whole.
  claim every row, lower in result {
    every upper in result[..row] {
      whole_count(all.at(upper).name, wanted) is some(more)
        and whole_count(all.at(lower).name, wanted) is some(fewer)
        and more >= fewer
    }
  }

  // Of those that have as many, none is below one that has a worse row.
  claim every row, lower in result {
    every upper in result[..row] {
      if whole_count(all.at(upper).name, wanted) == whole_count(all.at(lower).name, wanted) {
        row_score(all.at(upper).name, pieces_in(typed))
          >= row_score(all.at(lower).name, pieces_in(typed))
      }
    }
  }

  // A stope whose characters match is left out only for lack of a number or a letter.
  claim every at in fuzzy_matches(all.values.map(stope => stope.name), typed) {
    result.has(all.id_at(at))
      == (has_each(wanted, numbers_in(all.values[at].name))
        and has_each_letter(letters_in(typed), letters_in(all.values[at].name)))
  }

  stopes = book.ledger.stopes
  names = stopes.values.map(stope => copy stope.name)
  var candidates = fuzzy_matches(names, typed)

  // Words match in any order, so "East North" scores as well as "North East". A full name has the
  // typed pieces in a row, with every number whole, so ranking leaves it first.
  if book.find_stope(typed) is some(exact) {
    first = stopes.position_of(exact)
    candidates = [first] + candidates.filter(at => at != first)
  }

  typed_letters = letters_in(typed)
  candidates.retain(at => has_letters(names[at], typed_letters))
  ranked = rank(candidates, names, numbers_in(typed), pieces_in(typed))
  prove identical(names, all.values.map(stope => stope.name))
  prove every at in fuzzy_matches(names, typed) {
    at < names.size and candidates.has(at) == has_letters(names[at], typed_letters)
  }

  listed = ranked.map(at => stopes.id_at(at))
  prove every at in ranked { at < names.size and listed.has(stopes.id_at(at)) }
  prove every at in fuzzy_matches(names, typed) { at < names.size }
  prove every at in fuzzy_matches(names, typed) { names[at] == all.values[at].name }
  prove every at in fuzzy_matches(names, typed) {
    ranked.has(at) == (candidates.has(at) and whole_count(names[at], wanted) is not none)
  }

  prove every at in fuzzy_matches(names, typed) {
    ranked.has(at)
      == (has_each(wanted, numbers_in(names[at]))
        and has_each_letter(typed_letters, letters_in(names[at])))
  }

  listed
}

// Keeps the candidates whose names have the typed numbers, and puts those with more of them whole
// first, and then those with a better row. Ties stay in the candidates' order.
fn rank(candidates: [Size], names: [Text], wanted: [Number], typed: [Piece]) -> List<Size> {
  claim every at in candidates {
    result.has(at) == (whole_count(names[at], wanted) is not none)
  }

  claim every at in result { candidates.has(at) }
  claim every row in 0..result.size {
    every above in 0..row {
      whole_count(names[result[above]], wanted) is some(upper)
        and whole_count(names[result[row]], wanted) is some(lower)
        and upper >= lower
        and (upper > lower
          or row_score(names[result[above]], typed) >= row_score(names[result[row]], typed))
    }
  }

  candidates
    .filter_map(at => (at, try whole_count(names[at], wanted), row_score(names[at], typed)))
    .sorted_by(((_, count, score)) => (-count, -score))
    .map(((at, _, _)) => at)
}

// Returns how many typed numbers are whole in the name's best row. Having no row is worse than any.
fn row_score(name: Str, typed: [Piece]) -> Int {
  claim (result >= 0) == has_row(typed, pieces_in(name))

  best_row(typed, pieces_in(name))?.whole_count else -1
}

// Returns how many of the typed numbers the name has whole, or none if it doesn't have them all.
fn whole_count(name: Str, wanted: [Number]) -> Size? {
  claim result == numbers.best_match(wanted, numbers_in(name))?.whole_count
  claim (result is not none) == has_each(wanted, numbers_in(name))
  claim if result is some(count) {
    count <= wanted.size and (count == wanted.size) == has_each_whole(wanted, numbers_in(name))
  }

  numbers.best_match(wanted, numbers_in(name))?.whole_count
}
