// Finds stopes and loads from what the clerk types.
import idmap { Id }
import unicode
import extra/fuzzy
import ./letters { has_each_letter, has_letters, letters_in }
import ./mine { Load, Stope }
import ./numbers { Number, has_each, has_each_whole, numbers_in }
import ./pieces { Piece, best_row, has_row, pieces_in, row_offsets }
import ./sheets { Place, Workbook }

// A capital letter would make a query match case, and the clerk may have Caps Lock on.
fn query(typed: Str) -> fuzzy.Query { fuzzy.query(unicode.lower(without_slashes(typed))) }

// The fuzzy search takes a name with a slash for a path, and favors its last part. These stand-ins
// score as a hyphen does without matching one, and keep every byte's offset.
fn without_slashes(text: Str) -> Text { text.replace("/", "\x01").replace("\\", "\x02") }

// Returns the stopes that match, the best first. The order takes no account of which can be chosen,
// so that Enter never falls through to a different stope from the one that was typed.
pub fn matching_stopes(book: Workbook, typed: Str) -> List<Id<Stope>> {
  spec all = book.ledger.stopes
  spec wanted = numbers_in(typed)

  // No number in a listed name answers for two that were typed.
  claim every stope in result {
    all.has(stope) and has_each(wanted, numbers_in(all.at(stope).name))
  }

  // Nor does any letter.
  claim every stope in result {
    has_each_letter(letters_in(typed), letters_in(all.at(stope).name))
  }

  // A stope that has all the numbers whole is never below one that doesn't.
  claim every row, lower in result {
    every upper in result[..row] {
      if has_each_whole(wanted, numbers_in(all.at(lower).name)) {
        has_each_whole(wanted, numbers_in(all.at(upper).name))
      }
    }
  }

  // Nor is any below one that has fewer whole.
  claim every row, lower in result {
    every upper in result[..row] {
      whole_count(all.at(upper).name, wanted) is some(more)
        and whole_count(all.at(lower).name, wanted) is some(fewer)
        and more >= fewer
    }
  }

  // Of those that have as many, none is below one that has a worse row.
  claim every row, lower in result {
    every upper in result[..row] {
      if whole_count(all.at(upper).name, wanted) == whole_count(all.at(lower).name, wanted) {
        row_score(all.at(upper).name, pieces_in(typed))
          >= row_score(all.at(lower).name, pieces_in(typed))
      }
    }
  }

  // A stope whose characters match is left out only for lack of a number or a letter.
  claim every at in fuzzy_matches(all.values.map(stope => stope.name), typed) {
    result.has(all.id_at(at))
      == (has_each(wanted, numbers_in(all.values[at].name))
        and has_each_letter(letters_in(typed), letters_in(all.values[at].name)))
  }

  stopes = book.ledger.stopes
  names = stopes.values.map(stope => copy stope.name)
  var candidates = fuzzy_matches(names, typed)

  // Words match in any order, so "East North" scores as well as "North East". A full name has the
  // typed pieces in a row, with every number whole, so ranking leaves it first.
  if book.find_stope(typed) is some(exact) {
    first = stopes.position_of(exact)
    candidates = [first] + candidates.filter(at => at != first)
  }

  typed_letters = letters_in(typed)
  candidates.retain(at => has_letters(names[at], typed_letters))
  ranked = rank(candidates, names, numbers_in(typed), pieces_in(typed))
  prove identical(names, all.values.map(stope => stope.name))
  prove every at in fuzzy_matches(names, typed) {
    at < names.size and candidates.has(at) == has_letters(names[at], typed_letters)
  }

  listed = ranked.map(at => stopes.id_at(at))
  prove every at in ranked { at < names.size and listed.has(stopes.id_at(at)) }
  prove every at in fuzzy_matches(names, typed) { at < names.size }
  prove every at in fuzzy_matches(names, typed) { names[at] == all.values[at].name }
  prove every at in fuzzy_matches(names, typed) {
    ranked.has(at) == (candidates.has(at) and whole_count(names[at], wanted) is not none)
  }

  prove every at in fuzzy_matches(names, typed) {
    ranked.has(at)
      == (has_each(wanted, numbers_in(names[at]))
        and has_each_letter(typed_letters, letters_in(names[at])))
  }

  listed
}

// Returns the positions of the names that have the typed characters, the closest first.
fn fuzzy_matches(names: [Text], typed: Str) -> List<Size> {
  query(typed).best_match_indexes(names.map(name => without_slashes(name)), names.size)
}

// Keeps the candidates whose names have the typed numbers, and puts those with more of them whole
// first, and then those with a better row. Ties stay in the candidates' order.
fn rank(candidates: [Size], names: [Text], wanted: [Number], typed: [Piece]) -> List<Size> {
  claim every at in candidates {
    result.has(at) == (whole_count(names[at], wanted) is not none)
  }

  claim every at in result { candidates.has(at) }
  claim every row in 0..result.size {
    every above in 0..row {
      whole_count(names[result[above]], wanted) is some(upper)
        and whole_count(names[result[row]], wanted) is some(lower)
        and upper >= lower
        and (upper > lower
          or row_score(names[result[above]], typed) >= row_score(names[result[row]], typed))
    }
  }

  candidates
    .filter_map(at => (at, try whole_count(names[at], wanted), row_score(names[at], typed)))
    .sorted_by(((_, count, score)) => (-count, -score))
    .map(((at, _, _)) => at)
}

// Returns how many typed numbers are whole in the name's best row. Having no row is worse than any.
fn row_score(name: Str, typed: [Piece]) -> Int {
  claim (result >= 0) == has_row(typed, pieces_in(name))

  best_row(typed, pieces_in(name))?.whole_count else -1
}

// Returns how many of the typed numbers the name has whole, or none if it doesn't have them all.
fn whole_count(name: Str, wanted: [Number]) -> Size? {
  claim result == numbers.best_match(wanted, numbers_in(name))?.whole_count
  claim (result is not none) == has_each(wanted, numbers_in(name))
  claim if result is some(count) {
    count <= wanted.size and (count == wanted.size) == has_each_whole(wanted, numbers_in(name))
  }

  numbers.best_match(wanted, numbers_in(name))?.whole_count
}

// Returns each character of the name, and whether it's one that matched. An accent stays with its
// letter, since it can't be drawn alone.
pub fn matched_chars(name: Str, typed: Str) -> List<(Text, Bool)> {
  fuzzy_offsets = query(typed).match_offsets(without_slashes(name))
  wanted = numbers_in(typed)
  in_name = numbers_in(name)

  // A row shows which digits go with the letters, as the last 1 of 1040 North 12 does in "n1", so
  // it settles a tie. If there's no row, the fuzzy search does.
  preferred = row_offsets(pieces_in(typed), pieces_in(name)) else copy fuzzy_offsets
  found = numbers.best_match(wanted, in_name, preferred)
  digit_offsets = found.map(best => best.offsets(wanted, in_name)) else []
  var chars = List<(Text, Bool)>(), start = 0
  for char in unicode.graphemes(name) {
    end = start + char.size
    offsets = if char.bytes[0].is_digit() { digit_offsets } else { fuzzy_offsets }
    chars.push((char, offsets.any(offset => start <= offset < end)))
    start = end
  }

  mark_missing_letters(edit chars, typed)
  chars
}

// The fuzzy search may have marked one letter for two that were typed, as the first B of Block B is
// for "block b". This marks another, at the start of a word if it can.
fn mark_missing_letters(edit chars: [(Text, Bool)], typed: Str) {
  by_char = chars.map(((char, _)) => letters_in(char))
  var missing = letters_in(typed)
  order = List
    .filled_by(chars.size, at => at)
    .sorted_by(at => (not chars[at].1, at > 0 and not by_char[at - 1].is_empty()))
  for at in order {
    for letter in by_char[at] {
      _ = missing.remove(missing.find(letter) else continue)
      chars[at].1 = true
    }
  }
}

pub fn matching_loads(book: Workbook, typed: Str) -> List<Id<Load>> {
  loads = book.ledger.loads
  if typed.is_empty() { return loads.ids() }
  loads.ids().filter(id => matches_load(typed, loads.at(id), book.place_of(id)))
}

// True if the load has the text in its ticket, time, loader or stope, whatever its case, or if the
// text is "aside" and it's set aside. This isn't fuzzy, since nearly any number can be picked out
// of a time.
pub fn matches_load(typed: Str, load: Load, place: Place) -> Bool {
  wanted = unicode.name_key(typed)
  mentions(load.ticket, wanted)
    or mentions(mine.format_time(load.drawn_at), wanted)
    or mentions(load.loader, wanted)
    or (place.stope is some(name) and mentions(name, wanted))
    or (place.is_aside and wanted is "aside" | "set aside")
}

fn mentions(field: Str, wanted: Str) -> Bool { unicode.name_key(field).contains(wanted) }
