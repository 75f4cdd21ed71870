// Matches the numbers that the clerk types with those in a stope's name. A fuzzy search takes
// digits from anywhere, so by itself it would find North 4 in 1040 North 1.

// A run of the digits 0 to 9, and the byte offset where it starts.
pub data Number { start: Size, digits: Str }

pub fn numbers_in(text: Str) -> List<Number> {
  var numbers = List<Number>(), start: Size = 0
  for run in text.bytes.chunks_by(byte => byte.is_digit()) {
    if run[0].is_digit() {
      numbers.push(Number { start, digits: text[start..start + run.size] })
    }

    start += run.size
  }

  numbers
}

// True if each typed number is inside a different number of the name, in the order typed.
pub fn is_match(typed: [Number], name: [Number]) -> Bool {
  var found: Size = 0
  for number in name {
    if found < typed.size and number.digits.contains(typed[found].digits) { found += 1 }
  }

  found == typed.size
}
