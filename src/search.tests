// Which stopes a search lists, in what order, and what's underlined in them.
import random
import extra/fuzzy
import ./headings { loads_heading, stopes_heading }
import ./underlining { underline }

fn found(names: [Str], typed: Str) -> List<Text> {
  rows = names.map(name => "{name},2027-01-04 06:00,20,1\n").join("")
  book = Workbook.read("{stopes_heading}{rows}", loads_heading)
  matching_stopes(book, typed).map(stope => copy book.ledger.stopes.at(stope).name)
}

const levels: [Str] = ["1065 North", "1040 South", "1040 North", "Peñasco"]

test "a part of a name finds it, whatever its case and accents" {
  expect found(levels, each("40n", "40N", "nor 40", "1040 NORTH")) == ["1040 North"]
  expect found(levels, "north") == ["1065 North", "1040 North"]
  expect found(levels, "penas") == ["Peñasco"]
  expect found(levels, "west").is_empty()
}

test "counting letters hides no name that's spelled with other marks or capitals" {
  (name, typed) = each(
    ("Große", "GROSSE"),
    ("Große", "oß"),
    ("Sørø", "so ro"),
    ("İnce", "INC"),
    ("Южный", "ныи"),
    ("ΟΔΟΣ 1", "οδοσ"),
    ("한국", "하"),
  )
  expect found([name], typed) == [Text(name)]
}

test "with nothing typed, every stope is listed in the file's order" {
  expect found(levels, each("", " ")).join("|") == levels.join("|")
}

test "a name that's typed in full comes first" {
  expect found(["1 North 2", "2 North 1"], "2 north 1") == ["2 North 1"]
  expect found(["North East 1", "East North 1"], "east north 1") == ["East North 1", "North East 1"]
}

const norths: [Str] = ["1040 North 1", "1040 North 2", "1040 North 10"]

test "each typed number has to be in a number of its own, with its digits side by side" {
  expect found(norths, each("1040 north 4", "140 north")).is_empty()
  expect found(norths, each("1040 nor 10", "40 n 10", "40n10")) == ["1040 North 10"]
  expect found(norths, "nor 40") == ["1040 North 1", "1040 North 2", "1040 North 10"]
}

test "numbers have to be in the order that they were typed" {
  expect found(["1 North 2", "2 North 1"], "2 nor 1") == ["2 North 1"]
}

test "a stope that has a typed number whole comes before one that has it as a part" {
  expect found(norths, "north 10") == ["1040 North 10", "1040 North 1", "1040 North 2"]
  expect found(["2040 North 1", "2040 North 2"], "north 2") == ["2040 North 2", "2040 North 1"]
  expect found(["1040 North 2", "1040 North 10", "1040 North 1"], each("1040 n 1", "40n1"))
    == ["1040 North 1", "1040 North 10"]
}

test "numbers that are whole only in another order don't count as whole" {
  expect found(["1-20-10-2", "20-10", "2000-1"], "2 1")[0] == "2000-1"
  expect underlined("1-20-10-2", "2 1") == "..2..1..."
}

test "leading zeros don't stop a number being whole" {
  expect found(["1040-N-10", "1040-N-01"], "1040 n 1") == ["1040-N-01", "1040-N-10"]
  expect found(["N-101", "N-001"], "01") == ["N-001", "N-101"]
  expect found(["N-01", "N-10", "N-00"], "0")[0] == "N-00"
}

test "a typed leading zero is matched as typed, and a part of a name with ß has to have the ß" {
  expect found(["1015 North 2"], "north 01") == ["1015 North 2"]
  expect found(["Große Kammer"], "GROSS").is_empty()
}

test "the letters that matched are underlined" {
  expect underline("Peñasco", "NAS").filter(glyph => glyph.is_underlined).map(glyph => glyph.text)
    == ["ñ", "a", "s"]
}

// Returns the name with a dot for each character that isn't underlined.
fn underlined(name: Str, typed: Str) -> Text {
  underline(name, typed)
    .map(glyph => if glyph.is_underlined { copy glyph.text } else { "." })
    .join("")
}

test underlined {
  "1040 North 10", "north 10"  => ".....North.10"
  "1040 North 1", "north 10"   => "10...North.."
  "1040 North 1", "1040 n 1"   => "1040.N.....1"
  "1040 North 10", "40n10"     => "..40.N.....10"
  "1040 North 12", "n1"        => ".....N.....1."
  "1040 North 12", "1n"        => "1....N......."
  "1040-N-01", "n 1"           => ".....N..1"
  "Peñasco 2 20", "as 20"      => "...as.....20"
  "1040 Block B", "40 block b" => "..40.Block.B"
  "Level East E", "e east"     => "......East.E"
}

// A model of the search, written from the rules in README.md. Names and searches are built from
// their numbers, so it never has to find them in a text. These are inside one another in many ways.
table ModelNumber | digits: Str {
  zero            | "0"
  one             | "1"
  padded_one      | "01"
  four            | "4"
  ten             | "10"
  level           | "1040"
}

table Gap | text: Str {
  space   | " "
  letter  | "n"
  word    | " ñor "
}

// Each number comes after a gap, which keeps it apart from the one before.
type Phrase = List<(Gap, ModelNumber)> where it.size <= 3

fn spelled(phrase: [(Gap, ModelNumber)]) -> Text {
  phrase.map(((gap, number)) => "{gap.text}{number.digits}").join("").trim()
}

// Returns a stope for every sequence of one to three numbers, with gaps that the seed chooses.
fn model_mine(seed: u64) -> List<Phrase> {
  var rng = random.new(seed), phrases: List<Phrase> = [[]], stopes = List<Phrase>()
  for _ in 0..3 {
    phrases = phrases.flat_map(start => {
      ModelNumber.all.map(number => Phrase(start + [(Gap.all[rng.below(Gap.all.size)], number)]))
    })

    stopes.extend(phrases)
  }

  rng.shuffle(edit stopes)
  stopes
}

// Returns every way to give each typed number a different number of the name that it's inside, in
// order. A way lists their positions in the name.
fn ways(typed: Phrase, name: Phrase) -> List<List<Int>> {
  var so_far: List<List<Int>> = [[]]
  for (_, wanted) in typed {
    so_far = so_far.flat_map(way => {
      List
        .filled_by(name.size, at => at)
        .filter(at => way.all(taken => taken < at) and name[at].1.digits.contains(wanted.digits))
        .map(at => way + [at])
    })
  }

  so_far
}

// Returns the stopes that should be listed, in the fuzzy search's order.
fn model_matches(stopes: [Phrase], typed: Phrase) -> List<Phrase> {
  names = stopes.map(stope => spelled(stope))
  fuzzy.query(spelled(typed))
    .best_match_indexes(names, names.size)
    .map(at => copy stopes[at])
    .filter(stope => not ways(typed, stope).is_empty())
    .filter(stope => {
      has_letters_to_spare(spelled(stope).replace("ñ", "n"), spelled(typed).replace("ñ", "n"))
    })
}

fn found_in_model(stopes: [Phrase], typed: Phrase) -> List<Text> {
  names = stopes.map(stope => spelled(stope))
  found(names.map(name => name[..]), spelled(typed))
}

test "a stope is listed just if it has a number and a letter for each that was typed" (
  seed: u64,
  typed: Phrase,
) {
  stopes = model_mine(seed)
  listed = found_in_model(stopes, typed)
  expected = model_matches(stopes, typed).map(stope => spelled(stope))
  for name in listed { expect expected.has(name) }
  for name in expected { expect listed.count(each_name => each_name == name) == 1 }
}

// Returns how many typed numbers have the same value as the one that this way gives them.
fn whole_in(way: [Int], typed: Phrase, name: Phrase) -> Int {
  List
    .filled_by(way.size, at => at)
    .count(at => typed[at].1.digits.to_int() == name[way[at]].1.digits.to_int())
}

fn most_whole(typed: Phrase, name: Phrase) -> Int {
  ways(typed, name).map(way => whole_in(way, typed, name)).max() else panic("the name matches")
}

// Returns the phrase's words and numbers, in lower case and without accents.
fn model_pieces(phrase: Phrase) -> List<Text> {
  phrase
    .flat_map(((gap, number)) => [gap.text.trim().replace("ñ", "n"), Text(number.digits)])
    .filter(piece => not piece.is_empty())
}

// Returns the most numbers that are whole in any row of the name that has the typed pieces, or -1
// if there's no such row.
fn most_whole_in_a_row(typed: [Text], name: [Text]) -> Int {
  if typed.size > name.size { return -1 }
  var whole = 0, is_row = true
  for at, piece in typed {
    if piece.to_int() is some(number) {
      is_row = is_row and name[at].contains(piece)
      whole += Int(name[at].to_int() == number and name[at].size >= piece.size)
    } else {
      is_row = is_row and name[at].starts_with(piece)
    }
  }

  later = if name.is_empty() { -1 } else { most_whole_in_a_row(typed, name[1..]) }
  max(if is_row { whole } else { -1 }, later)
}

test "stopes are listed by how many typed numbers they have whole, and then in a row" (
  seed: u64,
  typed: Phrase,
) {
  stopes = model_mine(seed)
  expected = model_matches(stopes, typed).sorted_by(stope => {
    in_a_row = most_whole_in_a_row(model_pieces(typed), model_pieces(stope))
    (spelled(stope) != spelled(typed), -most_whole(typed, stope), -in_a_row)
  })

  listed = found_in_model(stopes, typed)
  expect listed.size == expected.size
  for row, name in listed { expect name == spelled(expected[row]) }
}

test "the underlined digits are a best way to match the typed numbers" (seed: u64, typed: Phrase) {
  for stope in model_matches(model_mine(seed), typed) {
    name = spelled(stope)
    shown = underlined(name, spelled(typed)).char_list()
    digit_runs = shown
      .split_where(char => not char.is_digit())
      .filter(run => not run.is_empty())
      .map(run => run.map(char => "{char}").join(""))
    expect digit_runs == typed.map(((_, number)) => Text(number.digits))

    // Which of the name's numbers each run is in.
    var way = List<Int>(), place = -1
    chars = name.char_list()
    for at, char in chars {
      if char.is_digit() and (at == 0 or not chars[at - 1].is_digit()) { place += 1 }
      if shown[at].is_digit() { way.push_unique(place) }
    }

    expect ways(typed, stope).has(way) and whole_in(way, typed, stope) == most_whole(typed, stope)
  }
}

type Level = Int where 1000 <= it <= 2100
type StopeNumber = Int where 1 <= it <= 25

// This says what the clerk needs, and takes nothing from the model.
test "a stope's number, with or without its level, selects that stope and no other" (
  level: Level,
  number: StopeNumber,
) {
  names = List.filled_by(25, at => "{level} North {at + 1}")
  typed = each("north {number}", "{level} nor {number}", "{level % 100}n{number}")
  expect found(names.map(name => name[..]), typed)[0] == "{level} North {number}"
}

// Words that begin with one another's letters, or have them inside.
table Word | text: Str {
  east     | "East"
  west     | "West"
  sub      | "Sub"
  block    | "Block"
  e        | "E"
  b        | "B"
  w        | "W"
}

// Returns a few words and numbers, each followed by a space or by `joint`.
fn drawn_name(edit rng: random.Rng, joint: Str) -> Text {
  pieces = Word.all.map(word => word.text) + ModelNumber.all.map(number => number.digits)
  var name = ""
  for _ in 0..rng.between(2, 5) {
    name += "{pieces[rng.below(pieces.size)]}{if rng.chance(0.5) { joint } else { " " }}"
  }

  name.first_bytes(name.size - 1)
}

fn drawn_names(edit rng: random.Rng, joint: Str = " ") -> List<Text> {
  Set.of(List.filled_by(60, _ => drawn_name(edit rng, joint))).keys()
}

// Returns some of the name's characters, in order.
fn abbreviated(edit rng: random.Rng, name: Str) -> Text {
  name.char_list().filter(_ => rng.chance(0.4)).map(char => "{char}").join("")
}

// The fuzzy search is made for paths, but no mark has a meaning of its own in a stope's name.
test "any punctuation is matched, ranked and underlined as a hyphen is" (seed: u64) {
  var rng = random.new(seed)
  names = drawn_names(edit rng, "-")
  typed = abbreviated(edit rng, names[0])
  expected = found(names.map(name => name[..]), typed)
  for mark in `!#$%&'()*+./:;<=>?@[\]^_{|}~`.chars {
    respelled = names.map(name => name.replace("-", "{mark}"))
    retyped = typed.replace("-", "{mark}")
    listed = found(respelled.map(name => name[..]), retyped)
    expect listed == expected.map(name => name.replace("-", "{mark}"))
    for row, name in listed {
      expect underlined(name, retyped) == underlined(expected[row], typed).replace("-", "{mark}")
    }
  }
}

// Returns the starts of a few words, most of them from the name, in any order.
fn drawn_search(edit rng: random.Rng, name: Str) -> Text {
  words = name.words().list() + Word.all.map(word => word.text)
  List
    .filled_by(Size(rng.between(1, 3)), _ => {
      word = words[min(rng.below(words.size), rng.below(words.size))]
      Text(word.first_bytes(rng.between(1, word.size)))
    })
    .join(" ")
}

// Crosses one of the name's letters out for each that was typed.
fn has_letters_to_spare(name: Str, typed: Str) -> Bool {
  var left = name.lower_ascii().char_list()
  for char in typed.lower_ascii().chars {
    if char is 'a'..='z' { _ = left.remove(left.find(char) else return false) }
  }

  true
}

test "a stope that has each typed word is listed just if no letter has to answer for two" (
  seed: u64,
) {
  var rng = random.new(seed)
  names = drawn_names(edit rng)
  typed = drawn_search(edit rng, names[0]).words().filter(word => not word[0].is_digit()).join(" ")
  e = each("E", "É", "e\u{301}")
  respelled = names.map(name => name.replace("E", e))
  listed = found(respelled.map(name => name[..]), typed.replace("s", each("s", "Š")))
  for at, name in names {
    has_words = fuzzy.query(typed.lower_ascii()).score(name) is not none
    expect listed.has(respelled[at]) == (has_words and has_letters_to_spare(name, typed))
  }
}

test "as many letters are underlined as were typed" (seed: u64) {
  var rng = random.new(seed)
  names = drawn_names(edit rng)
  typed = drawn_search(edit rng, names[0])
  for name in found(names.map(each_name => each_name[..]), typed) {
    shown = underlined(name, typed)
    expect has_letters_to_spare(shown, typed) and has_letters_to_spare(typed, shown)
  }
}

// This too says what the clerk needs, and takes nothing from the model.
test "words that are copied from a name select a stope that has them side by side" (seed: u64) {
  var rng = random.new(seed), names = List<Text>()
  numbers = rng.sample([1, 2, 3, 12, 21], 3)
  for level in numbers {
    for stope in numbers {
      for ring in numbers { names.push("{level} North {stope} Ring {ring}") }
    }
  }

  rng.shuffle(edit names)
  words = names[rng.below(names.size)].words().list()
  start = each(0..5)
  typed = words[start..each(start + 1..=5)].join(" ")
  first = found(names.map(name => name[..]), typed)[0]
  expect " {first} ".contains(" {typed} ")
  expect underlined(first, typed).trim_chars(".") == typed.replace(" ", ".")
}
