const six = Moment.from_ms(0) + 6h

// Two stopes that hold 20 t with a tolerance of 1 t. The first was fired at six o'clock. The loads
// have these times and tonnages.
fn ledger_with(buckets: [(Moment, mine.Tonnage)], second_firing: Moment? = six) -> Ledger {
  var stopes = IdMap<Stope>.new(), loads = IdMap<Load>.new()
  _ = stopes.add(Stope { name: "North", fired_at: six, fired: 20, tolerance: 1 })
  _ = stopes.add(Stope { name: "South", fired_at: second_firing, fired: 20, tolerance: 1 })
  for at, (drawn_at, tonnes) in buckets {
    _ = loads.add(Load { ticket: "{at}", drawn_at, loader: "LHD-1", tonnes })
  }

  Ledger.new(stopes, loads, Groups.new())
}

// The loads and the stopes are given by their positions.
fn Ledger.put_all(edit self, moves: [(Size, Size?)]) {
  @transfer(moves.map(((load, stope)) => {
    Transfer { load: @loads.id_at(load), to: stope.map(at => @stopes.id_at(at)) }
  }))
}

fn Ledger.put(edit self, load: Size, stope: Size?) { @put_all([(load, stope)]) }

test "a load can be drawn at the firing or long after it, but not a second before" {
  var ledger = ledger_with([(six - 1s, 1), (six, 2), (six + 24h * 365_000, 4)])
  expect ledger.put(0, 0) fails Refused { reason: :fired_later, .. }
  ledger.put(1, 0)
  ledger.put(2, 0)
  expect ledger.totals == [6, 0]
}

test "a planned stope takes no load, whenever it was drawn and whatever it weighs" {
  drawn_at = each(six - 24h * 365_000, Moment.from_ms(0), six + 24h * 365_000)
  tonnes: mine.Tonnage = each(0, 1, 22)
  var ledger = ledger_with([(six, 2), (drawn_at, tonnes)], second_firing: none)
  expect ledger.put(1, 1) fails Refused { reason: :not_fired, .. }
  expect ledger.put_all([(0, 0), (1, 1)]) fails Refused { reason: :not_fired, .. }
  expect ledger.totals == [0, 0]

  ledger.put(0, 0)
  expect ledger.put(0, 1) fails Refused { reason: :not_fired, .. }
  expect ledger.totals == [2, 0]
}

test "a stope can be filled to its tolerance, and not a kilogram more" {
  var ledger = ledger_with([(six, 10.5), (six, 10.5), (six, 0.001)])
  ledger.put(0, 0)
  ledger.put(1, 0)
  expect ledger.put(2, 0) fails Refused { reason: :no_room, .. }

  // A load that's already there takes no more room.
  ledger.put(1, 0)
  expect ledger.totals == [21, 0] and ledger.room(ledger.stopes.id_at(0)) == 0
}

test "a load's tonnage goes with it, and stays if its move is refused" {
  var ledger = ledger_with([(six, 12.345), (six, 9)])
  ledger.put(0, 0)
  ledger.put(0, 1)
  ledger.put(1, 0)
  expect ledger.put(0, 0) fails Refused { reason: :no_room, .. }
  expect ledger.totals == [9, 12.345]

  for _ in 0..2 { ledger.put(0, none) }
  expect ledger.totals == [9, 0] and ledger.stope_of(ledger.loads.id_at(0)) is none
}

test "loads are judged together, and those that are there already need no room" {
  var ledger = ledger_with([(six, 10.5), (six, 10.5), (six, 0.001)])
  ledger.put(0, 0)
  expect ledger.put_all([(1, 0), (2, 0)]) fails Refused { reason: :no_room, .. }
  expect ledger.totals == [10.5, 0]

  ledger.put_all([(0, 0), (1, 0), (2, 1)])
  expect ledger.totals == [21, 0.001]
}

test "no load moves if any stope refuses its own, wherever the early one is among them" {
  var ledger = ledger_with([(six, 1), (six, 2), (six - 1s, 4)])
  expect ledger.put_all([(0, 0), (1, 1), (2, 1)]) fails Refused { reason: :fired_later, .. }
  expect ledger.totals == [0, 0]
}

test "loads that weigh more together than a tonnage can hold are refused" {
  var ledger = ledger_with(List.filled(20, (six, mine.Tonnage(1_000_000_000_000_000))))
  expect ledger.put_all(List.filled_by(20, at => (at, some(Size(0))))) fails Refused {
    reason: :no_room,
    ..,
  }
}
