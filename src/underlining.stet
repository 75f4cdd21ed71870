// Works out which characters of a listed stope's name are underlined, as matching what was typed.
import unicode
import ./characters { fuzzy_offsets }
import ./letters { letters_in }
import ./numbers { numbers_in }
import ./pieces { pieces_in, row_offsets }

// What a person sees as one character. An accent stays with its letter, since it can't be drawn
// alone.
pub data Glyph { text: Text, is_underlined: Bool }

pub fn underline(name: Str, typed: Str) -> List<Glyph> {
  by_fuzzy = fuzzy_offsets(name, typed)
  by_numbers = digit_offsets(name, typed, by_fuzzy)
  var glyphs = List<Glyph>(), start = 0
  for text in unicode.graphemes(name) {
    end = start + text.size
    offsets = if text.bytes[0].is_digit() { by_numbers } else { by_fuzzy }
    glyphs.push(Glyph { text, is_underlined: offsets.any(offset => start <= offset < end) })
    start = end
  }

  underline_missing_letters(edit glyphs, typed)
  glyphs
}

// Returns the byte offsets in the name of the digits that the typed numbers match.
fn digit_offsets(name: Str, typed: Str, by_fuzzy: [Size]) -> List<Size> {
  wanted = numbers_in(typed)
  in_name = numbers_in(name)

  // A row shows which digits go with the letters, as the last 1 of 1040 North 12 does in "n1", so
  // it settles a tie. If there's no row, the fuzzy search does.
  preferred = row_offsets(pieces_in(typed), pieces_in(name)) else copy by_fuzzy
  found = numbers.best_match(wanted, in_name, preferred)
  found.map(best => best.offsets(wanted, in_name)) else []
}

// The fuzzy search may have taken one letter for two that were typed, as it takes the first B of
// Block B for both in "block b". This underlines another, at the start of a word if it can.
fn underline_missing_letters(edit glyphs: [Glyph], typed: Str) {
  letters = glyphs.map(glyph => letters_in(glyph.text))
  var missing = letters_in(typed), word_starts = List<Size>(), others = List<Size>()
  for at, glyph in glyphs {
    if glyph.is_underlined {
      _ = cross_off(edit missing, letters[at])
    } else if at == 0 or letters[at - 1].is_empty() {
      word_starts.push(at)
    } else {
      others.push(at)
    }
  }

  for at in word_starts + others {
    glyphs[at].is_underlined = cross_off(edit missing, letters[at])
  }
}

// Returns true if any of the letters was missing.
fn cross_off(edit missing: List<Char>, letters: [Char]) -> Bool {
  before = missing.size
  for letter in letters { _ = missing.remove(missing.find(letter) else continue) }
  missing.size < before
}
