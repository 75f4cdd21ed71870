// Which stope each load is in. The mine's rules are claims on Ledger, and only this module can
// change one. The claims count in kilograms, which are a tonnage's `units`.
import idmap { Groups, Id, IdMap }
import ./mine { Load, Stope, Tonnes }

pub type Refusal = fired_later | no_room

pub type Ledger {
  pub readonly stopes: IdMap<Stope>,
  pub readonly loads: IdMap<Load>,
  links: Groups<Stope, Load>,
  // The tonnage assigned to each stope, in the order of `stopes`.
  totals: List<Tonnes>,
}
  // A load has at most one link, which is to a stope that exists.
  claim @links.joins(@stopes, @loads)

  // No load is in a stope that was fired after it was drawn.
  claim every load: Id<Load> {
    if @links.owner_of(load) is some(stope) {
      @stopes.at(stope).fired_at <= @loads.at(load).drawn_at
    }
  }

  // A stope's total is exactly what its loads weigh, and is within its fired tonnage and tolerance.
  claim @totals.size == @stopes.size()
  claim every at in 0..@totals.size {
    @totals[at].units == kilograms_in(@stopes.id_at(at), @loads, @links)
  }
  claim every at, stope in @stopes.values {
    0 <= @totals[at].units <= stope.fired.units + stope.tolerance.units
  }

spec fn kilograms_in(stope: Id<Stope>, loads: IdMap<Load>, links: Groups<Stope, Load>) -> Int {
  range_list(0, loads.size()).sum(at => share(stope, at, loads, links))
}

// What the load at this position adds to a stope.
spec fn share(stope: Id<Stope>, at: Int, loads: IdMap<Load>, links: Groups<Stope, Load>) -> Int {
  if 0 <= at < loads.size() and links.owner_of(loads.id_at(at)) == stope {
    loads.values[at].tonnes.units
  } else {
    0
  }
}

// Every load starts unallocated.
pub fn Ledger.new(take stopes: IdMap<Stope>, take loads: IdMap<Load>) -> Ledger {
  claim identical(result.stopes, stopes) and identical(result.loads, loads)
  claim every load: Id<Load> { result.stope_of(load) is none }

  totals = List.filled(stopes.size(), Tonnes(0))
  Ledger { stopes, loads, links: Groups.new(), totals }
}

// Returns none if the load is unallocated.
pub fn Ledger.stope_of(self, load: Id<Load>) -> Id<Stope>? { @links.owner_of(load) }

pub fn Ledger.drawn(self, stope: Id<Stope>) -> Tonnes {
  require @stopes.has(stope)
  claim result.units == kilograms_in(stope, @loads, @links)

  @totals[@stopes.position_of(stope)]
}

// Returns how much more may be assigned to the stope.
pub fn Ledger.room(self, stope: Id<Stope>) -> Tonnes {
  require @stopes.has(stope)
  spec limit = @stopes.at(stope).fired.units + @stopes.at(stope).tolerance.units
  claim 0 <= result.units == limit - kilograms_in(stope, @loads, @links)

  Tonnes(@stopes.at(stope).fired) + @stopes.at(stope).tolerance - @drawn(stope)
}

// Returns why the load can't go to the stope, or none if it can or is already there.
pub fn Ledger.refusal(self, load: Id<Load>, stope: Id<Stope>) -> Refusal? {
  require @loads.has(load) and @stopes.has(stope)
  claim (result is none) == is_allowed(self, load, stope)
  claim (result == :fired_later) == (@loads.at(load).drawn_at < @stopes.at(stope).fired_at)

  if @stopes.at(stope).fired_at > @loads.at(load).drawn_at { return :fired_later }
  if @stope_of(load) != stope and @loads.at(load).tonnes > @room(stope) { return :no_room }
  none
}

// Puts the load in the stope, and takes it out of any that it was in.
pub fn Ledger.assign(edit self, load: Id<Load>, stope: Id<Stope>) {
  require @loads.has(load) and @stopes.has(stope)
  spec was = old self

  // It's refused only if it would break a rule, and then nothing changes.
  claim succeeds == is_allowed(was, load, stope)
  claim if fails { identical(self, was) } else { is_move(was, self, load, stope) }

  if @refusal(load, stope) is some(reason) { fail reason }
  @unassign(load)
  spec before = @links
  @links.put(stope, load)
  @totals[@stopes.position_of(stope)] += @loads.at(load).tonnes
  proof relinked(load, @loads, before, @links)
}

pub fn Ledger.unassign(edit self, load: Id<Load>) {
  require @loads.has(load)
  claim is_move(old self, self, load, none)

  stope = @stope_of(load) else return
  spec before = @links
  _ = @links.remove_member(load)
  @totals[@stopes.position_of(stope)] -= @loads.at(load).tonnes
  proof relinked(load, @loads, before, @links)
}

// True if the load can be in the stope without breaking a rule.
pub spec fn is_allowed(ledger: Ledger, load: Id<Load>, stope: Id<Stope>) -> Bool {
  target = ledger.stopes.get(stope) else return false
  bucket = ledger.loads.get(load) else return false
  target.fired_at <= bucket.drawn_at
    and (ledger.stope_of(load) == stope
      or ledger.drawn(stope).units + bucket.tonnes.units
        <= target.fired.units + target.tolerance.units)
}

// True if the load is now in `to`, its exact tonnage has gone with it, and nothing else has
// changed.
pub spec fn is_move(was: Ledger, now: Ledger, load: Id<Load>, to: Id<Stope>?) -> Bool {
  identical(now.stopes, was.stopes)
    and identical(now.loads, was.loads)
    and was.loads.has(load)
    and (every other: Id<Load> {
      now.stope_of(other) == if other == load { to } else { was.stope_of(other) }
    })
    and (every stope: Id<Stope> {
      if was.stopes.has(stope) {
        now.drawn(stope).units
          == was.drawn(stope).units
            - (if was.stope_of(load) == stope { was.loads.at(load).tonnes.units } else { 0 })
            + (if to == stope { was.loads.at(load).tonnes.units } else { 0 })
      }
    })
}

// Changing one load's link changes what each stope's loads weigh by that load's share alone.
proof fn relinked(
  load: Id<Load>,
  loads: IdMap<Load>,
  was: Groups<Stope, Load>,
  now: Groups<Stope, Load>,
) {
  require loads.has(load)
  require every other: Id<Load> { other == load or now.owner_of(other) == was.owner_of(other) }

  spec at = loads.position_of(load)
  claim every stope: Id<Stope> { kilograms_in(stope, loads, now) >= 0 }
  claim every stope: Id<Stope> {
    kilograms_in(stope, loads, now) - share(stope, at, loads, now)
      == kilograms_in(stope, loads, was) - share(stope, at, loads, was)
  } by {
    sum_differs_at(
      range_list(0, loads.size()),
      at,
      i => share(stope, i, loads, now),
      i => share(stope, i, loads, was),
    )
  }
}
