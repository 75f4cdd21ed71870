fn spelled(text: Str) -> Text {
  pieces_in(text)
    .map(piece => match piece {
      :word(word) => copy word
      :number(number) => Text(number.digits)
    })
    .join("|")
}

test spelled {
  "1115 East 1 H/W"  => "1115|east|1|h|w"
  "15e01.5"          => "15|e|01|5"
  "Pen\u{303}ASCO-Ñ" => "penasco|n"
  "Южный 北 खुला"     => "южныи|北|खल"
  " - "              => ""
}

fn whole_in_row(typed: Str, name: Str) -> Int? {
  best_row(pieces_in(typed), pieces_in(name))?.whole_count
}

test "a row has letters at the start of a word, and digits anywhere in a number" {
  expect whole_in_row(each("15 n 2", "n2r", "2 ring 0"), "1115 North 2 Ring 10") == 1
  expect whole_in_row(
    each("15 th 2", "2 north", "15 2", "nor th", "ring 10 a"),
    "1115 North 2 Ring 10",
  ) is none
  expect whole_in_row("r 1", "Ramp 12 Ring 01") == 1 and whole_in_row("r 2", "Ramp 12 Ring 01") == 0
}
