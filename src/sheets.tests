const stope_header = "stope,fired_at,fired_tonnes,tolerance_tonnes\n"

// Returns what's wrong with a stopes file.
fn stopes_problem(text: Str) -> Text {
  _ = read_stopes(text) catch e { return "{e.line}: {e.problem}" }
  "nothing"
}

test "columns are found by name, in a file as a spreadsheet saves it" {
  stopes = read_stopes(
    "\u{feff}Tolerance_Tonnes,level, stope ,fired_tonnes,fired_at\r\n"
      + "0.5,1040,\" North, upper \", 20,2027-01-04 06:00\r\n"
  )
  expect stopes.map(stope => (stope.name, stope.fired, stope.tolerance))
    == [("North, upper", 20, 0.5)]
  expect mine.format_time(stopes[0].fired_at) == "2027-01-04 06:00"
}

test "a mistake in the stopes is reported with its line" {
  north = "North,2027-01-04 06:00,20,1\n"
  expect stopes_problem("") == "1: there's no column called stope"
  expect stopes_problem("stope,fired_at,fired_tonnes\n")
    == "1: there's no column called tolerance_tonnes"
  expect stopes_problem(stope_header + north + north.upper_ascii()) == "3: NORTH is listed twice"
  expect stopes_problem(stope_header + " ,2027-01-04 06:00,20,1") == "2: stope is blank"
  expect stopes_problem(stope_header + "North,4/1/27,20,1")
    == "2: fired_at has to be a time such as 2027-01-04 06:00"
  expect stopes_problem(stope_header + "North,2027-01-04 06:00,20,5%")
    == "2: tolerance_tonnes has to be from 0 to 10^15, with at most 3 decimal places"
  expect stopes_problem(stope_header + north + "South,2027-01-04 06:00").starts_with("3: ")
}
