import random

test "a tonnage is read exactly or not at all" {
  expect parse_tonnage("12.345") == 12.345 and parse_tonnage("0") == 0
  expect parse_tonnage(each("", "-1", "12.3456", "1,200", "12 t", "9e15")) is none
}

test "a tonnage is never rounded when it's written" {
  expect format_tonnes(4200) == "4,200" and format_tonnes(0) == "0"
  expect format_tonnes(1250.5) == "1,250.5" and format_tonnes(0.001) == "0.001"
  expect format_tonnes(4200, decimals: 1) == "4,200.0"
    and format_tonnes(0.25, decimals: 1) == "0.25"
}

test "any tonnage reads back as it's shown" (tonnage: Tonnage) {
  expect parse_tonnage(format_tonnes(tonnage, each(0, 1, 2, 3)).replace(",", "")) == tonnage
}

test "a time is written as it was read" {
  text = each("2027-01-04 06:00", "2027-01-04 23:59:07", "9999-12-31 00:00")
  expect parse_time(text).map(moment => format_time(moment)) == text
  expect parse_time(text.replace(" ", "T")) == parse_time(text)
}

test "a time that's incomplete, impossible or in another zone is refused" {
  expect parse_time(each("", "2027-01-04", "2027-02-30 06:00", "2027-01-04 24:00")) is none
  expect parse_time("2027-01-04 06:00{each("Z", "+08", ":00Z", ":00+08:00", ":00.0005")}") is none
}

type Kilograms = Int where 0 <= it <= 1_000_000_000_000_000_000

test "a tonnage is read as the kilograms that were written" (kilograms: Kilograms) {
  text = "{kilograms / 1000}.{(kilograms % 1000).zero_pad(3)}"
  expect parse_tonnage(text)?.units == kilograms
  expect parse_tonnage(text + "1") is none
}

test "the largest tonnage is 10^15" {
  expect parse_tonnage("1000000000000000") is not none
  expect parse_tonnage("1000000000000000.001") is none
}

// The least and the most for a year, a month, a day, an hour, a minute and a second.
const time_fields = [(1900, 9999), (1, 12), (1, 28), (0, 23), (0, 59), (0, 59)]

fn written(fields: [Int]) -> Text {
  padded = fields.map(field => field.zero_pad(2))
  "{padded[..3].join("-")} {padded[3..].join(":")}"
}

// Rule 1 is proved of times once they've been read, so it rests on this.
test "times are in the order that they're written in, whichever field first differs" (seed: u64) {
  var rng = random.new(seed)
  one = time_fields.map(((least, most)) => rng.between(least, most))
  shared_count = each(0..=6)
  other = List.filled_by(6, at => {
    if at < shared_count { one[at] } else { rng.between(time_fields[at].0, time_fields[at].1) }
  })

  first = parse_time(written(one)) else panic("it's a time")
  second = parse_time(written(other)) else panic("it's a time")
  expect (first < second) == (one < other) and (first == second) == (one == other)
  expect format_time(first) == written(one).trim_suffix(":00")
}

test "a total is written as the same tonnage would be" (tonnes: Tonnage) {
  expect format_total(tonnes.units) == format_tonnes(tonnes)
}
