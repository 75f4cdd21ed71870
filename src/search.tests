fn found(names: [Str], typed: Str) -> List<Text> {
  rows = names.map(name => "{name},2027-01-04 06:00,20,1\n").join("")
  book = Workbook.read(
    "stope,fired_at,fired_tonnes,tolerance_tonnes\n{rows}",
    "load,drawn_at,loader,tonnes,stope",
  )
  matching_stopes(book, typed).map(stope => copy book.ledger.stopes.at(stope).name)
}

const levels: [Str] = ["1065 North", "1040 South", "1040 North", "Peñasco"]

test "a part of a name finds it, whatever its case and accents" {
  expect found(levels, each("40n", "40N", "nor 40", "1040 NORTH")) == ["1040 North"]
  expect found(levels, "north") == ["1065 North", "1040 North"]
  expect found(levels, "penas") == ["Peñasco"]
  expect found(levels, "west").is_empty()
}

test "with nothing typed, every stope is listed in the file's order" {
  expect found(levels, each("", " ")).join("|") == levels.join("|")
}

test "a name that's typed in full comes first" {
  expect found(["1 North 2", "2 North 1"], "2 north 1") == ["2 North 1", "1 North 2"]
}

const norths: [Str] = ["1040 North 1", "1040 North 2", "1040 North 10"]

test "each typed number has to be in a number of its own, with its digits side by side" {
  expect found(norths, each("1040 north 4", "140 north")).is_empty()
  expect found(norths, each("1040 nor 10", "40 n 10", "40n10")) == ["1040 North 10"]
  expect found(norths, "nor 40") == ["1040 North 1", "1040 North 2", "1040 North 10"]
}

test "numbers have to be in the order that they were typed" {
  expect found(["1 North 2", "2 North 1"], "2 nor 1") == ["2 North 1"]
}

test "the letters that matched are marked" {
  expect matched_chars("Peñasco", "NAS").filter(pair => pair.1).map(pair => pair.0)
    == ['ñ', 'a', 's']
}
