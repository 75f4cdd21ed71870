// Which stope each load is in. The mine's rules are claims on Ledger, and only this module can
// change one. The claims count in kilograms, which are a tonnage's `units`.
part ledger_proofs

import idmap { Groups, Id, IdMap }
import ./mine { Load, Stope, Tonnes, list_order }

pub type Refusal = not_fired | fired_later | no_room | to_mend

// A load, and the stope that it's to go to, or none.
pub data Transfer { load: Id<Load>, to: Id<Stope>? }

// What some loads ask of a stope together. Those that are in it already add no kilograms. The sum
// may be more than a Tonnes can hold.
pub data Intake { earliest: Load, kilograms: i128 }

pub data Refused { reason: Refusal, stope: Id<Stope>, intake: Intake }

pub type Ledger {
  pub readonly stopes: IdMap<Stope>,
  pub readonly loads: IdMap<Load>,
  links: Groups<Stope, Load>,
  // The loads that the records give to a stope which can't have them. They count as unallocated.
  asides: Groups<Stope, Load>,
  // The tonnage assigned to each stope, in the order of `stopes`.
  totals: List<Tonnes>,
}
  // A load is in one stope that exists, or is set aside from one, or neither.
  claim @links.joins(@stopes, @loads) and @asides.joins(@stopes, @loads)
  claim every load: Id<Load> {
    @links.owner_of(load) is none or @asides.owner_of(load) is none
  }

  // No load is in a stope that's planned, or was fired after it was drawn.
  claim every load: Id<Load> {
    if @links.owner_of(load) is some(stope) {
      @stopes.at(stope).fired_at is some(fired_at) and fired_at <= @loads.at(load).drawn_at
    }
  }

  // A stope's total is exactly what its loads weigh, and is within its fired tonnage and tolerance.
  claim @totals.size == @stopes.size()
  claim every at in 0..@totals.size {
    @totals[at].units == kilograms_in(@stopes.id_at(at), @loads, @links)
  }
  claim every at, stope in @stopes.values {
    0 <= @totals[at].units <= stope.fired.units + stope.tolerance.units
  }

  // A stope's room goes to its oldest loads.
  claim every stope: Id<Stope> { @is_in_order(stope) }

spec fn kilograms_in(stope: Id<Stope>, loads: IdMap<Load>, links: Groups<Stope, Load>) -> Int {
  range_list(0, loads.size()).sum(at => share(stope, at, loads, links))
}

// What the load at this position adds to a stope.
spec fn share(stope: Id<Stope>, at: Int, loads: IdMap<Load>, links: Groups<Stope, Load>) -> Int {
  if 0 <= at < loads.size() and links.owner_of(loads.id_at(at)) == stope {
    loads.values[at].tonnes.units
  } else {
    0
  }
}

// Puts each load in the stope that's named for it, or sets it aside.
pub fn Ledger.new(
  take stopes: IdMap<Stope>,
  take loads: IdMap<Load>,
  take named: Groups<Stope, Load>,
) -> Ledger {
  proved require named.joins(stopes, loads)
  claim identical(result.stopes, stopes) and identical(result.loads, loads)
  claim every load: Id<Load> { result.named_stope(load) == named.owner_of(load) }
  claim result.is_settled()

  totals = List.filled(stopes.size(), Tonnes(0))
  var ledger = Ledger { stopes, loads, links: Groups.new(), asides: named, totals }
  ids = ledger.stopes.ids()
  for at, stope in ids {
    invariant every done in ids[..at] { ledger.is_settled_at(done) }

    ledger.settle(stope)
  }

  ledger
}

// Returns none if the load is unallocated, as one that's set aside is.
pub fn Ledger.stope_of(self, load: Id<Load>) -> Id<Stope>? { @links.owner_of(load) }

// Returns the stope that the load is in, or is set aside from.
pub fn Ledger.named_stope(self, load: Id<Load>) -> Id<Stope>? {
  @links.owner_of(load) else @asides.owner_of(load)
}

// Returns none unless the load is set aside.
pub fn Ledger.aside_reason(self, load: Id<Load>) -> Refusal? {
  claim (result is not none) == (@named_stope(load) != @stope_of(load))
  claim if result is some(reason) and @named_stope(load) is some(stope) {
    reason == match @stopes.at(stope).fired_at {
      none => :not_fired
      some(fired_at) => if fired_at <= @loads.at(load).drawn_at { :no_room } else { :fired_later }
    }
  }

  firing_refusal(@stopes.at(try @asides.owner_of(load)), @loads.at(load)) else :no_room
}

pub fn Ledger.aside_count(self) -> Int {
  @stopes.ids().sum(stope => @asides.members_of(stope).size)
}

pub fn Ledger.needs_mending(self, stope: Id<Stope>) -> Bool {
  claim result == any load: Id<Load> { @asides.owner_of(load) == stope }

  not @asides.members_of(stope).is_empty()
}

// Returns none if the stope had been fired when the load was drawn.
fn firing_refusal(stope: Stope, load: Load) -> Refusal? {
  fired_at = stope.fired_at else return :not_fired
  if fired_at > load.drawn_at { :fired_later } else { none }
}

pub fn Ledger.drawn(self, stope: Id<Stope>) -> Tonnes {
  require @stopes.has(stope)
  claim result.units == kilograms_in(stope, @loads, @links)

  @totals[@stopes.position_of(stope)]
}

// Returns how much more may be assigned to the stope.
pub fn Ledger.room(self, stope: Id<Stope>) -> Tonnes {
  require @stopes.has(stope)
  spec limit = @stopes.at(stope).fired.units + @stopes.at(stope).tolerance.units
  claim 0 <= result.units == limit - kilograms_in(stope, @loads, @links)

  Tonnes(@stopes.at(stope).fired) + @stopes.at(stope).tolerance - @drawn(stope)
}

// Returns why the load can't go to the stope, or none if it can or is already there.
pub fn Ledger.refusal(self, load: Id<Load>, stope: Id<Stope>) -> Refusal? {
  require @loads.has(load) and @stopes.has(stope)
  claim (result is none) == is_allowed(self, load, stope)
  claim (result == :not_fired) == (@stopes.at(stope).fired_at is none)
  claim (result == :fired_later) == is_fired_after(@stopes.at(stope), @loads.at(load))
  claim if result == :no_room { @loads.at(load).tonnes > @room(stope) }
  claim if result == :to_mend {
    @needs_mending(stope) and @loads.at(load).tonnes <= @room(stope)
  }

  if @stope_of(load) == stope { return none }
  bucket = @loads.at(load)
  @intake_refusal(Intake { earliest: bucket, kilograms: bucket.tonnes.units }, stope)
}

// Returns why the stope can't take these loads together, or none if it can.
pub fn Ledger.intake_refusal(self, intake: Intake, stope: Id<Stope>) -> Refusal? {
  require @stopes.has(stope)
  spec is_planned = @stopes.at(stope).fired_at is none
  spec is_early = is_fired_after(@stopes.at(stope), intake.earliest)
  spec is_over = intake.kilograms > @room(stope).units
  claim (result is none) == not (is_planned or is_early or is_over or @needs_mending(stope))
  claim (result == :not_fired) == is_planned
  claim (result == :fired_later) == is_early
  claim (result == :no_room) == (is_over and not is_planned and not is_early)

  if firing_refusal(@stopes.at(stope), intake.earliest) is some(reason) { return reason }
  if intake.kilograms > @room(stope).units { return :no_room }
  if @needs_mending(stope) { return :to_mend }
  none
}

// Takes each load out of any stope that it's in or set aside from, and puts it where it's to go.
// That may let others back in.
pub fn Ledger.transfer(edit self, transfers: [Transfer]) {
  proved require are_well_formed(self, transfers)
  spec was = old self

  // They're refused only if they would break a rule, and then nothing changes.
  claim succeeds == are_allowed(was, transfers)
  claim if fails { identical(self, was) } else { are_moved(was, self, transfers) }
  claim if was.is_settled() { @is_settled() }

  if @first_refusal(transfers) is some(refused) { fail refused }

  // Each stope is settled just once, since it may have very many loads set aside.
  left = @stopes_left_by(transfers)
  @relink(transfers)
  spec relinked = self
  @settle_each(left)
  proof moved_by_steps(was, relinked, self, transfers, left)
}

fn Ledger.first_refusal(self, transfers: [Transfer]) -> Refused? {
  proved require are_well_formed(self, transfers)
  claim (result is none) == are_allowed(self, transfers)
  claim if result is some(refused) {
    is_intake(self, transfers, refused.stope, refused.intake)
      and @stopes.has(refused.stope)
      and @intake_refusal(refused.intake, refused.stope) == refused.reason
  }

  for stope, intake in @intakes(transfers) {
    if @intake_refusal(intake, stope) is some(reason) { return Refused { reason, stope, intake } }
  }

  none
}

// Returns what the transfers ask of each stope that any of them goes to.
fn Ledger.intakes(self, transfers: [Transfer]) -> Map<Id<Stope>, Intake> {
  proved require are_well_formed(self, transfers)
  claim are_intakes(self, transfers, result)

  var intakes = Map<Id<Stope>, Intake>()
  for at, transfer in transfers {
    invariant are_intakes(self, transfers[..at], intakes)

    proof one_more(self, transfers, at)
    stope = transfer.to else continue
    load = @loads.at(transfer.load)
    edit intake = intakes.get_or_insert_by(stope, () => Intake { earliest: load, kilograms: 0 })
    if list_order(load) < list_order(intake.earliest) { intake.earliest = load }
    if @stope_of(transfer.load) != stope { intake.kilograms += load.tonnes.units }
  }

  intakes
}

fn Ledger.stopes_left_by(self, transfers: [Transfer]) -> List<Id<Stope>> {
  claim every stope: Id<Stope> { result.has(stope) == is_left(self, transfers, stope) }

  Set.of(transfers.filter_map(transfer => @named_stope(transfer.load))).keys()
}

// Puts each load where it's to go, and lets no other back in.
fn Ledger.relink(edit self, transfers: [Transfer]) {
  proved require are_well_formed(self, transfers) and are_allowed(self, transfers)
  spec was = old self
  claim are_relinked(was, self, transfers)

  for at, transfer in transfers {
    invariant are_relinked(was, self, transfers[..at])

    proof one_more(was, transfers, at)
    @unlink(transfer.load)
    if transfer.to is some(stope) { @link(transfer.load, stope) }
  }
}

fn Ledger.settle_each(edit self, stopes: [Id<Stope>]) {
  proved require every stope in stopes { @stopes.has(stope) }
  claim are_settled(old self, self, stopes)

  for at, stope in stopes {
    invariant are_settled(old self, self, stopes[..at])

    @settle(stope)
  }
}

// Takes in the stope's set-aside loads that were drawn since its firing, oldest first, up to the
// first that doesn't fit.
fn Ledger.settle(edit self, stope: Id<Stope>) {
  require @stopes.has(stope)
  spec was = old self
  claim has_same_records(was, self) and takes_in_only(was, self, stope)
  claim @is_settled_at(stope)
  claim every other: Id<Stope> {
    if was.is_settled_at(other) { @is_settled_at(other) }
  }

  waiting = @asides.members_of(stope)
    .filter(load => firing_refusal(@stopes.at(stope), @loads.at(load)) is none)
    .sorted_by(load => list_order(@loads.at(load)))
  for at, load in waiting {
    invariant has_same_records(was, self) and takes_in_only(was, self, stope)
    invariant every other: Id<Load> { @is_waiting(other, stope) == waiting[at..].has(other) }

    if @loads.at(load).tonnes > @room(stope) { return }
    @link(load, stope)
  }
}

fn Ledger.link(edit self, load: Id<Load>, stope: Id<Stope>) {
  proved require @stope_of(load) is none
    and is_in_time(self, load, stope)
    and @has_room(load, stope)
  proved require every other: Id<Load> {
    if @is_waiting(other, stope) { is_no_later(@loads, load, other) }
  }

  claim is_relinked(old self, self, load, stope)

  spec before = @links
  _ = @asides.remove_member(load)
  @links.put(stope, load)
  @totals[@stopes.position_of(stope)] += @loads.at(load).tonnes
  proof relinked(load, @loads, before, @links)
}

fn Ledger.unlink(edit self, load: Id<Load>) {
  require @loads.has(load)
  claim is_relinked(old self, self, load, none)

  spec before = @links
  _ = @asides.remove_member(load)
  stope = @links.remove_member(load) else return
  @totals[@stopes.position_of(stope)] -= @loads.at(load).tonnes
  proof relinked(load, @loads, before, @links)
}

// True if the load can be in the stope without breaking a rule.
pub spec fn is_allowed(ledger: Ledger, load: Id<Load>, stope: Id<Stope>) -> Bool {
  target = ledger.stopes.get(stope) else return false
  bucket = ledger.loads.get(load) else return false
  is_in_time(ledger, load, stope)
    and (ledger.stope_of(load) == stope
      or (not ledger.needs_mending(stope)
        and ledger.drawn(stope).units + bucket.tonnes.units
          <= target.fired.units + target.tolerance.units))
}

// True if the loads and the stopes exist, and no load is there twice.
pub spec fn are_well_formed(ledger: Ledger, transfers: [Transfer]) -> Bool {
  every at, transfer in transfers {
    ledger.loads.has(transfer.load)
      and (if transfer.to is some(stope) { ledger.stopes.has(stope) } else { true })
      and every earlier in 0..at { transfers[earlier].load != transfer.load }
  }
}

// True if each stope was fired in time for the loads that go to it, has none set aside, and has
// room for them all.
pub spec fn are_allowed(ledger: Ledger, transfers: [Transfer]) -> Bool {
  every transfer in transfers {
    if transfer.to is some(stope) {
      is_in_time(ledger, transfer.load, stope)
        and not ledger.needs_mending(stope)
        and arriving(ledger, transfers, stope) <= ledger.room(stope).units
    }
  }
}

// True if the intake has the earliest of the loads that go to the stope, and what they'd add to it.
spec fn is_intake(ledger: Ledger, transfers: [Transfer], stope: Id<Stope>, intake: Intake) -> Bool {
  intake.kilograms == arriving(ledger, transfers, stope)
    and (any transfer in transfers {
      transfer.to == stope and ledger.loads.get(transfer.load) == intake.earliest
    })
    and every transfer in transfers {
      if transfer.to == stope and ledger.loads.get(transfer.load) is some(load) {
        intake.earliest.drawn_at <= load.drawn_at
      }
    }
}

// What the loads weigh that go to the stope, and aren't in it already.
spec fn arriving(ledger: Ledger, transfers: [Transfer], stope: Id<Stope>) -> Int {
  transfers.sum(transfer => {
    is_arriving = transfer.to == stope and ledger.stope_of(transfer.load) != stope
    if is_arriving { weight(ledger, transfer.load) } else { 0 }
  })
}

// What the loads weigh that are in the stope, and go elsewhere.
spec fn leaving(ledger: Ledger, transfers: [Transfer], stope: Id<Stope>) -> Int {
  transfers.sum(transfer => {
    is_leaving = transfer.to != stope and ledger.stope_of(transfer.load) == stope
    if is_leaving { weight(ledger, transfer.load) } else { 0 }
  })
}

spec fn weight(ledger: Ledger, load: Id<Load>) -> Int {
  if ledger.loads.has(load) { ledger.loads.at(load).tonnes.units } else { 0 }
}

// True if each load is now where it was to go, its exact tonnage has gone with it, and nothing else
// has changed, except that loads which were set aside from a stope that one left may be in it
// again.
pub spec fn are_moved(was: Ledger, now: Ledger, transfers: [Transfer]) -> Bool {
  identical(now.stopes, was.stopes)
    and identical(now.loads, was.loads)
    and (every transfer in transfers {
      now.stope_of(transfer.load) == transfer.to and now.named_stope(transfer.load) == transfer.to
    })
    and (every other: Id<Load> {
      if not is_among(transfers, other) {
        now.named_stope(other) == was.named_stope(other)
          and (now.stope_of(other) == was.stope_of(other)
            or (now.stope_of(other) is some(stope) and is_left(was, transfers, stope)))
      }
    })
    and (every stope: Id<Stope> {
      if was.stopes.has(stope)
          and not (is_left(was, transfers, stope) and was.needs_mending(stope)) {
        now.drawn(stope).units
          == was.drawn(stope).units
            - leaving(was, transfers, stope)
            + arriving(was, transfers, stope)
      }
    })
}

spec fn is_among(transfers: [Transfer], load: Id<Load>) -> Bool {
  any transfer in transfers { transfer.load == load }
}

// True if one of the loads is in the stope, or is set aside from it.
spec fn is_left(ledger: Ledger, transfers: [Transfer], stope: Id<Stope>) -> Bool {
  any transfer in transfers { ledger.named_stope(transfer.load) == stope }
}

// The rule for setting aside, which takes no account of where any load is now. A load is in the
// stope that's named for it just if that was fired in time, and can hold it and all that are ahead.
pub spec fn stope_by_rule(ledger: Ledger, load: Id<Load>) -> Id<Stope>? {
  stope = try ledger.named_stope(load)
  if not is_in_time(ledger, load, stope) { return none }
  limit = ledger.stopes.at(stope).fired.units + ledger.stopes.at(stope).tolerance.units
  needed = range_list(0, ledger.loads.size()).sum(at => share_up_to(load, stope, at, ledger))
  if needed <= limit { stope } else { none }
}

// What the load at this position asks of the stope, if its turn is no later than `last`'s.
spec fn share_up_to(last: Id<Load>, stope: Id<Stope>, at: Int, ledger: Ledger) -> Int {
  if not 0 <= at < ledger.loads.size() { return 0 }
  load = ledger.loads.id_at(at)
  if ledger.named_stope(load) == stope
      and is_in_time(ledger, load, stope)
      and is_no_later(ledger.loads, load, last) {
    ledger.loads.values[at].tonnes.units
  } else {
    0
  }
}

spec fn Ledger.is_in_order(self, stope: Id<Stope>) -> Bool {
  every load: Id<Load> {
    every waiting: Id<Load> {
      if @links.owner_of(load) == stope and @is_waiting(waiting, stope) {
        is_no_later(@loads, load, waiting)
      }
    }
  }
}

// True if the load is set aside from the stope only for lack of room.
spec fn Ledger.is_waiting(self, load: Id<Load>, stope: Id<Stope>) -> Bool {
  @asides.owner_of(load) == stope and is_in_time(self, load, stope)
}

spec fn is_in_time(ledger: Ledger, load: Id<Load>, stope: Id<Stope>) -> Bool {
  ledger.stopes.has(stope)
    and ledger.loads.has(load)
    and ledger.stopes.at(stope).fired_at is some(fired_at)
    and fired_at <= ledger.loads.at(load).drawn_at
}

spec fn is_fired_after(stope: Stope, load: Load) -> Bool {
  stope.fired_at is some(fired_at) and load.drawn_at < fired_at
}

spec fn is_no_later(loads: IdMap<Load>, one: Id<Load>, other: Id<Load>) -> Bool {
  first = loads.get(one) else return false
  second = loads.get(other) else return false
  first.drawn_at < second.drawn_at
    or (first.drawn_at == second.drawn_at and first.ticket <= second.ticket)
}

// True if no load is set aside that could be in its stope.
pub spec fn Ledger.is_settled(self) -> Bool {
  every stope: Id<Stope> { @is_settled_at(stope) }
}

// True if each load that's waiting doesn't fit, or is behind one that doesn't.
spec fn Ledger.is_settled_at(self, stope: Id<Stope>) -> Bool {
  every load: Id<Load> {
    if @is_waiting(load, stope) {
      any first: Id<Load> {
        @is_waiting(first, stope)
          and is_no_later(@loads, first, load)
          and not @has_room(first, stope)
      }
    }
  }
}

spec fn Ledger.has_room(self, load: Id<Load>, stope: Id<Stope>) -> Bool {
  target = @stopes.get(stope) else return false
  bucket = @loads.get(load) else return false
  kilograms_in(stope, @loads, @links) + bucket.tonnes.units
    <= target.fired.units + target.tolerance.units
}
