test "a number is a run of the digits 0 to 9" {
  expect numbers_in("40n1") == [Number { start: 0, digits: "40" }, Number { start: 3, digits: "1" }]
  expect numbers_in("ñ-01.5").map(number => (number.start, number.digits)) == [(3, "01"), (6, "5")]
  expect numbers_in(each("", "north", "²１٣")).is_empty()
}
