test "a tonnage is read exactly or not at all" {
  expect parse_tonnage("12.345") == 12.345 and parse_tonnage("0") == 0
  expect parse_tonnage(each("", "-1", "12.3456", "1,200", "12 t", "9e15")) is none
}

test "a tonnage is never rounded when it's written" {
  expect format_tonnes(4200) == "4,200" and format_tonnes(0) == "0"
  expect format_tonnes(1250.5) == "1,250.5" and format_tonnes(0.001) == "0.001"
  expect format_tonnes(4200, places: 1) == "4,200.0" and format_tonnes(0.25, places: 1) == "0.25"
}

test "any tonnage reads back as it's shown" (tonnage: Tonnage) {
  expect parse_tonnage(format_tonnes(tonnage, each(0, 1, 2, 3)).replace(",", "")) == tonnage
}

test "a time is written as it was read" {
  text = each("2027-01-04 06:00", "2027-01-04 23:59:07", "9999-12-31 00:00")
  expect parse_time(text).map(moment => format_time(moment)) == text
  expect parse_time(text.replace(" ", "T")) == parse_time(text)
}

test "a time that's incomplete, impossible or in another zone is refused" {
  expect parse_time(each("", "2027-01-04", "2027-02-30 06:00", "2027-01-04 24:00")) is none
  expect parse_time("2027-01-04 06:00{each("Z", "+08", ":00Z", ":00+08:00", ":00.0005")}") is none
}
