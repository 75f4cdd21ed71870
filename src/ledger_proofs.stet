// Lemmas about the ledger, and what its private steps claim.
part of ledger

// True if they have the same stopes and loads, and name the same stope for each load.
spec fn has_same_records(was: Ledger, now: Ledger) -> Bool {
  identical(now.stopes, was.stopes)
    and identical(now.loads, was.loads)
    and every load: Id<Load> { now.named_stope(load) == was.named_stope(load) }
}

// True if any load that has moved was waiting for this stope, and is now in it.
spec fn takes_in_only(was: Ledger, now: Ledger, stope: Id<Stope>) -> Bool {
  (every load: Id<Load> {
    (now.links.owner_of(load) == was.links.owner_of(load)
        and now.asides.owner_of(load) == was.asides.owner_of(load))
      or (was.is_waiting(load, stope) and now.links.owner_of(load) == stope)
  })
    and every other: Id<Stope> {
      if other != stope or not was.needs_mending(stope) {
        kilograms_in(other, now.loads, now.links) == kilograms_in(other, was.loads, was.links)
      }
    }
}

// True if the load is now in `to`, with its tonnage, and nothing else has changed.
spec fn is_relinked(was: Ledger, now: Ledger, load: Id<Load>, to: Id<Stope>?) -> Bool {
  identical(now.stopes, was.stopes)
    and identical(now.loads, was.loads)
    and was.loads.has(load)
    and (every other: Id<Load> {
      now.links.owner_of(other) == (if other == load { to } else { was.links.owner_of(other) })
        and now.asides.owner_of(other)
          == (if other == load { none } else { was.asides.owner_of(other) })
    })
    and every stope: Id<Stope> {
      kilograms_in(stope, now.loads, now.links)
        == kilograms_in(stope, was.loads, was.links)
          - (if was.stope_of(load) == stope { was.loads.at(load).tonnes.units } else { 0 })
          + (if to == stope { was.loads.at(load).tonnes.units } else { 0 })
    }
}

// True if each load is now where it was to go, with its tonnage, and nothing else has changed.
spec fn are_relinked(was: Ledger, now: Ledger, transfers: [Transfer]) -> Bool {
  identical(now.stopes, was.stopes)
    and identical(now.loads, was.loads)
    and (every transfer in transfers {
      now.links.owner_of(transfer.load) == transfer.to
        and now.asides.owner_of(transfer.load) is none
    })
    and (every other: Id<Load> {
      is_among(transfers, other)
        or (now.links.owner_of(other) == was.links.owner_of(other)
          and now.asides.owner_of(other) == was.asides.owner_of(other))
    })
    and every stope: Id<Stope> {
      kilograms_in(stope, now.loads, now.links)
        == kilograms_in(stope, was.loads, was.links)
          - leaving(was, transfers, stope)
          + arriving(was, transfers, stope)
    }
}

// True if these stopes have taken in what they can, and nothing else has changed.
spec fn are_settled(was: Ledger, now: Ledger, stopes: [Id<Stope>]) -> Bool {
  has_same_records(was, now)
    and (every load: Id<Load> {
      now.stope_of(load) == was.stope_of(load)
        or (now.stope_of(load) is some(stope) and stopes.has(stope))
    })
    and (every stope: Id<Stope> {
      if stopes.has(stope) or was.is_settled_at(stope) { now.is_settled_at(stope) }
    })
    and every stope: Id<Stope> {
      if not stopes.has(stope) or not was.needs_mending(stope) {
        kilograms_in(stope, now.loads, now.links) == kilograms_in(stope, was.loads, was.links)
      }
    }
}

// True if there's a true intake for just the stopes that the transfers go to.
spec fn are_intakes(
  ledger: Ledger,
  transfers: [Transfer],
  intakes: Map<Id<Stope>, Intake>,
) -> Bool {
  (every transfer in transfers {
    if transfer.to is some(stope) { intakes.has(stope) }
  })
    and every stope: Id<Stope> {
      if intakes.get(stope) is some(intake) {
        is_intake(ledger, transfers, stope, intake)
      } else {
        arriving(ledger, transfers, stope) == 0
      }
    }
}

// What the transfer at this position adds to those before it.
proof fn one_more(ledger: Ledger, transfers: [Transfer], at: Int) {
  require 0 <= at < transfers.size

  spec transfer = transfers[at]
  spec from = ledger.stope_of(transfer.load)
  spec kilograms = weight(ledger, transfer.load)
  claim every stope: Id<Stope> {
    arriving(ledger, transfers[..at + 1], stope)
      == arriving(ledger, transfers[..at], stope)
        + (if transfer.to == stope and from != stope { kilograms } else { 0 })
  }

  claim every stope: Id<Stope> {
    leaving(ledger, transfers[..at + 1], stope)
      == leaving(ledger, transfers[..at], stope)
        + (if transfer.to != stope and from == stope { kilograms } else { 0 })
  }

  claim every stope: Id<Stope> {
    arriving(ledger, transfers[..at + 1], stope) <= arriving(ledger, transfers, stope)
  }

  claim every stope: Id<Stope> { leaving(ledger, transfers[..at + 1], stope) >= 0 }
}

// Relinking the loads, and then settling the stopes that they left, is all that a transfer takes.
proof fn moved_by_steps(
  was: Ledger,
  relinked: Ledger,
  now: Ledger,
  transfers: [Transfer],
  left: [Id<Stope>],
) {
  require are_allowed(was, transfers) and are_relinked(was, relinked, transfers)
  require are_settled(relinked, now, left)
  require every stope: Id<Stope> { left.has(stope) == is_left(was, transfers, stope) }

  claim are_moved(was, now, transfers)
  claim if was.is_settled() { now.is_settled() }
}

// No ore is ever booked against rock that's still standing.
pub proof fn draws_nothing_while_planned(ledger: Ledger, stope: Id<Stope>) {
  require ledger.stopes.has(stope) and ledger.stopes.at(stope).fired_at is none

  claim ledger.drawn(stope) == 0

  sum_le(
    range_list(0, ledger.loads.size()),
    at => share(stope, at, ledger.loads, ledger.links),
    _ => 0,
  )
}

// A settled ledger keeps the rule for setting aside, if no two of its loads share a ticket.
pub proof fn follows_rule(ledger: Ledger, load: Id<Load>) {
  spec loads = ledger.loads

  require ledger.is_settled()
  require every one: Id<Load> {
    every other: Id<Load> {
      if loads.has(one) and loads.has(other) and loads.at(one).ticket == loads.at(other).ticket {
        one == other
      }
    }
  }

  claim ledger.stope_of(load) == stope_by_rule(ledger, load)

  spec positions = range_list(0, loads.size())
  if ledger.stope_of(load) is some(stope) {
    // All that are ahead of it are in the stope too.
    prove ledger.is_in_order(stope)
    sum_le(
      positions,
      at => share_up_to(load, stope, at, ledger),
      at => share(stope, at, loads, ledger.links),
    )
  } else if ledger.named_stope(load) is some(stope) and ledger.is_waiting(load, stope) {
    prove ledger.is_settled_at(stope)
    prove every first: Id<Load> {
      if ledger.is_waiting(first, stope) and is_no_later(loads, first, load) {
        kilograms_in(stope, loads, ledger.links) + loads.at(first).tonnes.units
          <= positions.sum(at => share_up_to(load, stope, at, ledger))
      }
    } by {
      if ledger.is_waiting(first, stope) and is_no_later(loads, first, load) {
        is_behind(ledger, load, stope, first)
      }
    }
  }
}

// A waiting load is behind all that the stope has, as well as any older one that's waiting.
proof fn is_behind(ledger: Ledger, load: Id<Load>, stope: Id<Stope>, first: Id<Load>) {
  spec loads = ledger.loads
  spec positions = range_list(0, loads.size())

  require ledger.is_waiting(load, stope) and ledger.is_waiting(first, stope)
  require is_no_later(loads, first, load)

  claim kilograms_in(stope, loads, ledger.links) + loads.at(first).tonnes.units
    <= positions.sum(at => share_up_to(load, stope, at, ledger))

  spec place = loads.position_of(first)
  spec extra = loads.at(first).tonnes.units
  sum_le(
    positions,
    at => share(stope, at, loads, ledger.links) + (if at == place { extra } else { 0 }),
    at => share_up_to(load, stope, at, ledger),
  )
}

// Changing one load's link changes what each stope's loads weigh by that load's share alone.
proof fn relinked(
  load: Id<Load>,
  loads: IdMap<Load>,
  was: Groups<Stope, Load>,
  now: Groups<Stope, Load>,
) {
  require loads.has(load)
  require every other: Id<Load> { other == load or now.owner_of(other) == was.owner_of(other) }

  spec at = loads.position_of(load)
  claim every stope: Id<Stope> { kilograms_in(stope, loads, now) >= 0 }
  claim every stope: Id<Stope> {
    kilograms_in(stope, loads, now) - share(stope, at, loads, now)
      == kilograms_in(stope, loads, was) - share(stope, at, loads, was)
  } by {
    sum_differs_at(
      range_list(0, loads.size()),
      at,
      i => share(stope, i, loads, now),
      i => share(stope, i, loads, was),
    )
  }
}
