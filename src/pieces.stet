// Finds the words and numbers that the clerk types side by side in a stope's name. A fuzzy search
// scores each word alone, so by itself it would take North 1 Ring 2 for "north 2".
import ./letters { words_in }
import ./numbers { Number, is_whole, numbers_in }

pub type Piece = word(Text) | number(Number)

pub fn pieces_in(text: Str) -> List<Piece> {
  var pieces = List<Piece>(), end: Size = 0
  for number in numbers_in(text) {
    for word in words_in(text[end..number.start]) { pieces.push(:word(word)) }
    pieces.push(:number(number))
    end = number.start + number.digits.size
  }

  for word in words_in(text[end..]) { pieces.push(:word(word)) }
  pieces
}

fn fits(typed: Piece, piece: Piece) -> Bool {
  match (typed, piece) {
    (:word(letters), :word(word)) => word.starts_with(letters)
    (:number(part), :number(number)) => number.digits.contains(part.digits)
    else => false
  }
}

spec fn is_row(start: Int, typed: [Piece], name: [Piece]) -> Bool {
  0 <= start <= name.size - typed.size
    and every at, piece in typed { fits(piece, name[start + at]) }
}

// True if the typed pieces fit some of the name's that are side by side and in the same order.
pub spec fn has_row(typed: [Piece], name: [Piece]) -> Bool {
  opaque
  any start in 0..name.size { is_row(start, typed, name) }
}

// The pieces of a name that have the typed ones in a row.
pub data Row { start: Size, whole_count: Size }

// Returns none unless the typed pieces fit the name's from this one on.
fn row_at(start: Size, typed: [Piece], name: [Piece]) -> Row? {
  claim (result is not none) == is_row(start, typed, name)

  if start + typed.size > name.size { return none }
  var whole_count: Size = 0
  for at, piece in typed {
    if not fits(piece, name[start + at]) { return none }
    if piece is :number(part) and name[start + at] is :number(number) {
      whole_count += Int(is_whole(part.digits, number.digits))
    }
  }

  Row { start, whole_count }
}

// Returns the first of the rows that have the most typed numbers whole, or none if there's no row.
pub fn best_row(typed: [Piece], name: [Piece]) -> Row? {
  claim (result is not none) == has_row(typed, name)
  claim if result is some(found) { row_at(found.start, typed, name) == found }
  claim every start in 0..name.size {
    if row_at(start, typed, name) is some(row) {
      result is some(found) and found.whole_count >= row.whole_count
    }
  }

  var best: Row? = none
  for start in 0..name.size {
    row = row_at(start, typed, name) else continue
    if best is some(rival) and rival.whole_count >= row.whole_count { continue }
    best = row
  }

  best
}

// Returns the byte offsets in the name where the best row's numbers start.
pub fn row_offsets(typed: [Piece], name: [Piece]) -> List<Size>? {
  row = try best_row(typed, name)
  name[row.start..row.start + typed.size].filter_map(piece => {
    if piece is :number(number) { number.start } else { none }
  })
}
