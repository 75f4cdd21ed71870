// Follows a loader from load to load.
import idmap { Id }
import unicode
import ./ledger { Ledger }
import ./mine { Load, list_order }

// Each loader's assigned loads, in the list's order. The screen looks in it for every key.
pub type Trails { by_loader: Map<Text, List<Id<Load>>> = Map() }

// A loader's nearest assigned loads on each side of one of its loads.
pub data Neighbors { before: Id<Load>? = none, after: Id<Load>? = none }

// Loaders match whatever their case. A blank one matches no other, and so has no key.
fn key_of(loader: Str) -> Text? {
  if loader.is_empty() { none } else { unicode.name_key(loader) }
}

pub fn Trails.new(ledger: Ledger) -> Trails {
  // There are far fewer spellings than loads, so this works out few keys.
  by_spelling = ledger.loads.ids()
    .filter(id => ledger.stope_of(id) is not none)
    .group_by(id => ledger.loads.at(id).loader[..])
  var trails = Trails {}
  for loader, ids in by_spelling {
    if key_of(loader) is some(key) { trails.by_loader.get_or_insert(key, []).extend(ids) }
  }

  for _, edit trail in trails.by_loader { trail.sort_by(id => list_order(ledger.loads.at(id))) }
  trails
}

// `ledger` is the one that the trails were made from.
pub fn Trails.neighbors(self, ledger: Ledger, load: Load) -> Neighbors {
  key = key_of(load.loader) else return Neighbors {}
  trail = @by_loader.get(key) else return Neighbors {}
  start = trail.partition_point(id => list_order(ledger.loads.at(id)) < list_order(load))
  end = trail.partition_point(id => list_order(ledger.loads.at(id)) <= list_order(load))
  Neighbors { before: trail.get(start - 1), after: trail.get(end) }
}
