// A Session runs the view with no terminal.
import ./sheets

test "the screen shows each stope" {
  text = "stope,fired_at,fired_tonnes,tolerance_tonnes\nNorth,2027-01-04 06:00,4200,210"
  var app = App { stopes: sheets.read_stopes(text) }, session = ui.Session.new((40, 10))
  frame = session.render((edit provider) => with ui.View = edit provider { show(edit app) })
  expect ui.highlighted_text(frame).words().list().join(" ") == "North 2027-01-04 06:00 4,200"
}
