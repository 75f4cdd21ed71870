// A Session runs the view with no terminal.
import ./sheets { Workbook }

test "the screen shows each stope's fired and drawn tonnage" {
  book = Workbook.read(
    "stope,fired_at,fired_tonnes,tolerance_tonnes\nNorth,2027-01-04 06:00,4200,210",
    "load,drawn_at,loader,tonnes,stope\nB1,2027-01-04 07:00,LHD-1,12.5,North",
  )
  var app = App { ledger: book.ledger }, session = ui.Session.new((60, 10))
  frame = session.render((edit provider) => with ui.View = edit provider { show(edit app) })
  expect ui.highlighted_text(frame).words().list().join(" ") == "North 2027-01-04 06:00 4,200 12.5"
}
