// The state of the picker, and what the clerk can do to it.
import idmap { Id }
import ./ledger { Ledger, Refusal }
import ./mine { Load, Stope }
import ./records { Records }
import ./search

pub type App {
  records: Records,
  // The loads that are listed, oldest first.
  pub readonly loads: List<Id<Load>> = [],
  pub load_row: Size = 0,
  // What has been typed of a stope's name, and the stopes that match it.
  pub readonly typed: Text = "",
  pub readonly stopes: List<Id<Stope>> = [],
  pub stope_row: Size = 0,
  // Enough decimal places for every tonnage, so that a column's points line up.
  pub readonly places: Size = 0,
}

pub fn App.new(take records: Records) -> App {
  var app = App { records }
  app.refresh()
  app
}

pub fn App.ledger(self) -> read Ledger { @records.book.ledger }

pub fn App.selected_load(self) -> Id<Load>? { @loads.get(@load_row) }

// Returns why the selected load can't go to this stope.
pub fn App.refusal(self, stope: Id<Stope>) -> Refusal? {
  @ledger().refusal(try @selected_load(), stope)
}

pub fn App.search(edit self, typed: Str) {
  @typed = typed
  @stopes = search.matching_stopes(@records.book.value, typed)
  @stope_row = 0
}

// Works out what's listed from the records.
fn App.refresh(edit self) {
  ledger = @records.book.ledger
  @loads = ledger.loads.ids()
    .filter(load => ledger.stope_of(load) is none)
    .sorted_by(load => ledger.loads.at(load).drawn_at)
  @places = places_needed(ledger)
  @search("")
}

fn places_needed(ledger: Ledger) -> Size {
  var places: Size = 0
  for load in ledger.loads.values { places = max(places, mine.places_in(load.tonnes)) }
  for stope in ledger.stopes.values {
    places = max(places, max(mine.places_in(stope.fired), mine.places_in(stope.tolerance)))
  }

  places
}
