// Matches the numbers that the clerk types with those in a stope's name. A fuzzy search takes
// digits from anywhere, so by itself it would find North 4 in 1040 North 1.

// A run of the digits 0 to 9, and the byte offset where it starts.
pub data Number { start: Size, digits: Str }

fn Number.covers(self, offset: Size) -> Bool { @start <= offset < @start + @digits.size }

const decimal_digits = ascii_set("0123456789")

pub fn numbers_in(text: Str) -> List<Number> {
  // No number is split, repeated, out of order or left out.
  claim every number in result { is_full_run(number, text) }
  claim every at, number in result {
    every earlier in result[..at] { earlier.start < number.start }
  }

  claim every at, byte in text.bytes {
    if byte.is_digit() { is_covered(at, result) }
  }

  var numbers = List<Number>(), end: Size = 0
  while text.bytes[end..].find_in(decimal_digits) is some(gap) {
    invariant end == 0 or end == text.size or not text.bytes[end].is_digit()
    invariant every number in numbers { is_full_run(number, text) and number.start < end }
    invariant every at in 0..end {
      if text.bytes[at].is_digit() { is_covered(at, numbers) }
    }

    start = end + gap
    end = text.bytes.skip(start, decimal_digits)
    numbers.push(Number { start, digits: text[start..end] })
  }

  numbers
}

// True if the text has these digits at this place, with no other digit just before or after them.
spec fn is_full_run(number: Number, text: Str) -> Bool {
  end = number.start + number.digits.size
  number.start < end <= text.size
    and text.bytes[number.start..end] == number.digits.bytes
    and (every at in number.start..end { text.bytes[at].is_digit() })
    and (number.start == 0 or not text.bytes[number.start - 1].is_digit())
    and (end == text.size or not text.bytes[end].is_digit())
}

spec fn is_covered(offset: Int, numbers: [Number]) -> Bool {
  any number in numbers { number.start <= offset < number.start + number.digits.size }
}

// True if the typed digits are all of the number, apart from its leading zeros.
pub fn is_whole(typed: Str, digits: Str) -> Bool {
  claim result
    == (typed.size <= digits.size
      and digits.bytes == repeated_byte('0', digits.size - typed.size) + typed.bytes)

  digits.strip_suffix(typed) is some(leading) and leading.bytes.all(digit => digit == '0')
}

// A way to find each typed number inside a different number of a name, in the order typed.
pub data Match {
  // For each typed number, which of the name's numbers it's in.
  places: List<Size> = [],
  whole_count: Size = 0,
  preferred_count: Size = 0,
}

// True if `places` puts each of the first `count` typed numbers inside a number of the name that
// comes after the one before, so that none answers for two.
spec fn is_placing(places: [Size], count: Int, typed: [Number], name: [Number]) -> Bool {
  places.size == count
    and count <= typed.size
    and (every at, place in places {
      place < name.size and name[place].digits.contains(typed[at].digits)
    })
    and (every at in 0..count {
      every earlier in 0..at { places[earlier] < places[at] }
    })
}

// True if the name has a different number for each that was typed, in order.
pub spec fn has_each(typed: [Number], name: [Number]) -> Bool {
  opaque
  any places: List<Size> { is_placing(places, typed.size, typed, name) }
}

// True if it can also have them all whole.
pub spec fn has_each_whole(typed: [Number], name: [Number]) -> Bool {
  opaque
  any places: List<Size> {
    is_placing(places, typed.size, typed, name) and are_whole(places, typed.size, typed, name)
  }
}

spec fn are_whole(places: [Size], count: Int, typed: [Number], name: [Number]) -> Bool {
  count <= places.size and count <= typed.size and every at in 0..count {
    places[at] < name.size and is_whole(typed[at].digits, name[places[at]].digits)
  }
}

// How many of the first `count` typed numbers are whole in their places.
spec fn whole_among(places: [Size], count: Int, typed: [Number], name: [Number]) -> Int {
  claim 0 <= result <= max(count, 0)
  claim if count >= 0 { (result == count) == are_whole(places, count, typed, name) }

  if count <= 0 or count > places.size or count > typed.size or places[count - 1] >= name.size {
    return 0
  }

  whole_among(places, count - 1, typed, name)
    + Int(is_whole(typed[count - 1].digits, name[places[count - 1]].digits))
}

// Returns the match that has the most typed numbers whole, or none if there's no match. Taking the
// first number that fits wouldn't do, since the 10 of 1040 would hide North 10. A tie goes to the
// match whose numbers cover more of the `preferred` byte offsets.
pub fn best_match(typed: [Number], name: [Number], preferred: [Size] = []) -> Match? {
  // No number of the name answers for two, and the count of whole ones is true.
  claim if result is some(found) {
    is_placing(found.places, typed.size, typed, name)
      and found.whole_count == whole_among(found.places, typed.size, typed, name)
  }

  // If there's a match it's found, and no other has more numbers whole.
  claim every other: List<Size> {
    if is_placing(other, typed.size, typed, name) {
      result is some(found) and found.whole_count >= whole_among(other, typed.size, typed, name)
    }
  }

  // best[count] is the best match so far for the first `count` typed numbers.
  var best = List<Match?>.filled(typed.size + 1, none)
  best[0] = Match {}
  for place, number in name {
    // No match within the numbers so far does better than the ones in `best`.
    invariant every count, entry in best { is_unbeaten(entry, count, place, typed, name) }

    covered = preferred.count(offset => number.covers(offset))

    // This goes backward, so that no match is extended twice by the same number.
    for at in reverse 0..typed.size {
      invariant every count, entry in best {
        is_sound(entry, count, if count > at { place + 1 } else { place }, typed, name)
      }

      invariant every count, entry in best {
        is_unbeaten(entry, count, if count > at { place + 1 } else { place }, typed, name)
      }

      before = best[at] else continue
      if not number.digits.contains(typed[at].digits) { continue }
      whole_count = before.whole_count + Int(is_whole(typed[at].digits, number.digits))
      preferred_count = before.preferred_count + covered
      if best[at + 1] is some(rival)
          and (rival.whole_count, rival.preferred_count) >= (whole_count, preferred_count) {
        continue
      }

      best[at + 1] = Match { places: before.places + [place], whole_count, preferred_count }
    }
  }

  best[typed.size]
}

// True unless the entry is a wrong match for the first `count` typed numbers, or goes past the
// first `seen` numbers of the name.
spec fn is_sound(entry: Match?, count: Int, seen: Int, typed: [Number], name: [Number]) -> Bool {
  if entry is some(found) {
    is_placing(found.places, count, typed, name)
      and (every place in found.places { place < seen })
      and found.whole_count == whole_among(found.places, count, typed, name)
  }
}

// True if no full match does better on its first `count` typed numbers within those `seen`.
spec fn is_unbeaten(entry: Match?, count: Int, seen: Int, typed: [Number], name: [Number]) -> Bool {
  every other: List<Size> {
    if is_placing(other, typed.size, typed, name)
        and 0 <= count <= other.size
        and (count == 0 or other[count - 1] < seen) {
      entry is some(found) and found.whole_count >= whole_among(other, count, typed, name)
    }
  }
}

// Returns the byte offsets in the name of the digits that matched.
pub fn Match.offsets(self, typed: [Number], name: [Number]) -> List<Size> {
  var offsets = List<Size>()
  for at, place in @places {
    digits = typed[at].digits
    number = name[place]
    skipped = if is_whole(digits, number.digits) {
      number.digits.size - digits.size
    } else {
      number.digits.find_bytes(digits)
        else panic("a typed number is inside the one that it matched")
    }

    for offset in skipped..skipped + digits.size { offsets.push(number.start + offset) }
  }

  offsets
}
