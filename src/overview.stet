// What the screen shows of the records as a whole. It takes a pass over every load, so it's worked
// out only when they may have changed.
import ./ledger { Ledger }
import ./loaders { Trails }
import ./mine { decimals_in }

pub data Overview {
  unallocated_count: Size,
  aside_count: Int,
  // Enough decimal places for every tonnage, so that a column's points line up.
  decimals: Size,
  trails: Frozen<Trails>,
}

pub fn Overview.new(ledger: Ledger) -> Overview {
  Overview {
    unallocated_count: ledger.loads.ids().count(load => ledger.stope_of(load) is none),
    aside_count: ledger.aside_count(),
    decimals: decimals_needed(ledger),
    trails: Frozen.of(Trails.new(ledger)),
  }
}

fn decimals_needed(ledger: Ledger) -> Size {
  var decimals: Size = 0
  for load in ledger.loads.values { decimals = max(decimals, decimals_in(load.tonnes)) }
  for stope in ledger.stopes.values {
    decimals = max(decimals, max(decimals_in(stope.fired), decimals_in(stope.tolerance)))
  }

  decimals
}
