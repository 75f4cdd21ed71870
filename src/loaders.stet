// Follows a loader from load to load.
import idmap { Id }
import unicode
import ./ledger { Ledger }
import ./mine { Load, list_order }

// A loader that pauses for longer than this has begun another run.
const longest_gap = 30m

// Each loader's assigned loads, in the list's order. The screen looks in it for every key.
pub type Trails { by_loader: Map<Text, List<Id<Load>>> = Map() }

// A loader's nearest assigned loads on each side of one of its loads.
pub data Neighbors { before: Id<Load>? = none, after: Id<Load>? = none }

// Loaders match whatever their case. A blank one matches no other, and so has no key.
fn key_of(loader: Str) -> Text? {
  if loader.is_empty() { none } else { unicode.name_key(loader) }
}

pub fn Trails.new(ledger: Ledger) -> Trails {
  // There are far fewer spellings than loads, so this works out few keys.
  by_spelling = ledger.loads.ids()
    .filter(id => ledger.stope_of(id) is not none)
    .group_by(id => ledger.loads.at(id).loader[..])
  var trails = Trails {}
  for loader, ids in by_spelling {
    if key_of(loader) is some(key) { trails.by_loader.get_or_insert(key, []).extend(ids) }
  }

  for _, edit trail in trails.by_loader { trail.sort_by(id => list_order(ledger.loads.at(id))) }
  trails
}

// `ledger` is the one that the trails were made from.
pub fn Trails.neighbors(self, ledger: Ledger, load: Load) -> Neighbors {
  key = key_of(load.loader) else return Neighbors {}
  trail = @by_loader.get(key) else return Neighbors {}
  start = trail.partition_point(id => list_order(ledger.loads.at(id)) < list_order(load))
  end = trail.partition_point(id => list_order(ledger.loads.at(id)) <= list_order(load))
  Neighbors { before: trail.get(start - 1), after: trail.get(end) }
}

// Returns the loads that the loader drew one after another with this one, oldest first.
pub fn run_of(ledger: Ledger, load: Id<Load>) -> List<Id<Load>> {
  key = key_of(ledger.loads.at(load).loader) else return [load]
  trail = ledger.loads.ids()
    .filter(id => key_of(ledger.loads.at(id).loader) == key)
    .sorted_by(id => list_order(ledger.loads.at(id)))
  var start = trail.find(load) else panic("a load has its own loader"), end = start + 1
  while start > 0 and is_same_run(ledger, trail[start - 1], trail[start]) { start -= 1 }
  while end < trail.size and is_same_run(ledger, trail[end - 1], trail[end]) { end += 1 }
  copy trail[start..end]
}

// A load that's set aside is in the other tab from one that's in the stope which they both name.
fn is_same_run(ledger: Ledger, load: Id<Load>, next: Id<Load>) -> Bool {
  ledger.loads.at(next).drawn_at - ledger.loads.at(load).drawn_at <= longest_gap
    and ledger.named_stope(next) == ledger.named_stope(load)
    and ledger.stope_of(next) == ledger.stope_of(load)
}
