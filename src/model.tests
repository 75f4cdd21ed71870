// A model of the mine's records, which is written from SPEC.md and NOTES.md and uses none of the
// program's code. It has few values, so that times tie and tonnages add up to just under, exactly
// and just over a stope's limit.
import random
import ./headings { loads_heading, stopes_heading }

// Each has part of its name that fits it best, and part that others may fit as well or better.
pub table Name | full: Str       | short: Str | vague: Str {
  north_1      | "1040 North 1"  | "40n1"     | "nor 1"
  north_10     | "1040 North 10" | "north 10" | "1040 n"
  south_1      | "1040 South 1"  | "sou"      | "1"
  upper_1      | "1065 North 1"  | "nor 65"   | "th"
}

// These are in order.
pub table Time | text: Str {
  old_year     | "2026-12-31 23:59:59"
  midnight     | "2027-01-01 00:00"
  just_after   | "2027-01-01 00:00:01"
  far_ahead    | "2999-01-01 00:00"
}

pub table Weight | kg: Int {
  nothing        | 0
  speck          | 1
  bucket         | 10_500
  heaped         | 10_501
  two_buckets    | 21_000
}

// A planned stope has no time.
pub data Stope { name: Name, fired_at: Time?, fired: Weight, tolerance: Weight }
pub data Load { number: Int, drawn_at: Time, loader: Text, weight: Weight, stope: Name? = none }
pub data Mine { stopes: List<Stope> = [], loads: List<Load> = [] }

pub type Outcome =
  | done
  | not_fired
  | fired_later
  | no_room
  | to_mend
  | conflict
  | stope_gone
  | bad_files

// What another program does to a file, with no regard for the rules.
pub type Edit =
  | add_load
  | remove_load
  | retime_load
  | reweigh_load
  | change_loader
  | set_stope
  | shuffle_loads
  | add_stope
  | remove_stope
  | retime_firing
  | clear_firing
  | resize_stope
  | shuffle_stopes

pub fn Load.ticket(self) -> Text { "B{@number}" }

fn pick<T: Copy>(edit rng: random.Rng, items: [T]) -> T { items[rng.below(items.size)] }

fn random_stope(edit rng: random.Rng, name: Name) -> Stope {
  Stope {
    name,
    fired_at: if rng.chance(0.15) { none } else { firing_time(edit rng) },
    fired: pick(edit rng, Weight.all[2..]),
    tolerance: pick(edit rng, Weight.all),
  }
}

// Firings lean early, so that most loads have somewhere to go.
fn firing_time(edit rng: random.Rng) -> Time { Time.all[min(rng.below(4), rng.below(4))] }

fn random_load(edit rng: random.Rng, number: Int) -> Load {
  Load {
    number,
    drawn_at: pick(edit rng, Time.all),
    loader: pick(edit rng, ["A", "A", "a", "C", ""]),
    weight: pick(edit rng, Weight.all),
  }
}

// Returns a mine with its rows in any order and some loads assigned. In half of them, that was done
// with no regard for the rules.
pub fn Mine.random(edit rng: random.Rng) -> Mine {
  var mine = Mine {}
  for name in rng.sample(Name.all, Size(rng.between(2, 4))) {
    mine.stopes.push(random_stope(edit rng, name))
  }

  for number in 0..rng.between(2, 5) { mine.loads.push(random_load(edit rng, number)) }
  rng.shuffle(edit mine.loads)
  if rng.chance(0.5) {
    for edit load in mine.loads {
      if rng.chance(0.8) { load.stope = pick(edit rng, mine.stopes[..2]).name }
    }
  } else {
    for load in copy mine.loads {
      if rng.chance(0.5) { _ = mine.change(load, pick(edit rng, mine.stopes).name) }
    }
  }

  mine
}

// `choice` picks the row. Each file keeps at least one row.
pub fn Mine.apply(edit self, kind: Edit, choice: u8, edit rng: random.Rng) {
  load = Int(choice) % @loads.size
  stope = Int(choice) % @stopes.size
  match kind {
    :add_load => {
      number = (@loads.map(each_load => each_load.number).max() else 0) + 1
      if @loads.size < 8 { @loads.insert(load, random_load(edit rng, number)) }
    }
    :remove_load => if @loads.size > 1 { _ = @loads.remove(load) }
    :retime_load => @loads[load].drawn_at = pick(edit rng, Time.all)
    :reweigh_load => @loads[load].weight = pick(edit rng, Weight.all)
    :change_loader => @loads[load].loader = if @loads[load].loader == "A" { "C" } else { "A" }
    :set_stope => @loads[load].stope = Name.all.get(rng.below(Name.all.size + 1))
    :shuffle_loads => rng.shuffle(edit @loads)
    :add_stope => if Name.all.first_where(name => @find(name) is none) is some(name) {
      @stopes.insert(stope, random_stope(edit rng, name))
    }
    :remove_stope => if @stopes.size > 1 { _ = @stopes.remove(stope) }
    :retime_firing => @stopes[stope].fired_at = pick(edit rng, Time.all)
    :clear_firing => @stopes[stope].fired_at = none
    :resize_stope => @stopes[stope].fired = pick(edit rng, Weight.all)
    :shuffle_stopes => rng.shuffle(edit @stopes)
  }
}

pub fn Mine.lists_every_stope(self) -> Bool {
  @loads.all(load => not (load.stope is some(name) and @find(name) is none))
}

fn Mine.find(self, name: Name) -> Stope? { @stopes.first_where(stope => stope.name == name) }

fn Stope.is_planned(self) -> Bool { @fired_at is none }

// What the screen shows under "Fired at".
fn Stope.firing(self) -> Str { @fired_at?.text else "planned" }

fn is_fired_later(stope: Stope, load: Load) -> Bool {
  stope.fired_at is some(time) and Int(time) > Int(load.drawn_at)
}

fn oldest_first(loads: [Load]) -> List<Load> {
  loads.sorted_by(load => (Int(load.drawn_at), load.ticket()))
}

// Returns why the load is set aside, if it is.
pub fn Mine.aside_reason(self, load: Load) -> Str? {
  stope = try @find(try load.stope)
  if stope.is_planned() { return "not fired" }
  if is_fired_later(stope, load) { return "fired later" }
  var kg = 0
  for other in oldest_first(@loads) {
    if other.stope != stope.name or is_fired_later(stope, other) { continue }
    kg += other.weight.kg
    if kg > stope.fired.kg + stope.tolerance.kg { return "no room" }
    if other == load { break }
  }

  none
}

pub fn Mine.is_aside(self, load: Load) -> Bool { @aside_reason(load) is not none }

pub fn Mine.is_assigned(self, load: Load) -> Bool { load.stope is not none and not @is_aside(load) }

fn Mine.needs_mending(self, stope: Stope) -> Bool {
  @loads.any(load => load.stope == stope.name and @is_aside(load))
}

fn Mine.drawn_kg(self, stope: Stope) -> Int {
  @loads.filter(load => load.stope == stope.name and @is_assigned(load)).sum(load => load.weight.kg)
}

fn Mine.room_kg(self, stope: Stope) -> Int {
  stope.fired.kg + stope.tolerance.kg - @drawn_kg(stope)
}

// Puts the load that a clerk saw in a stope or in none, unless that would break a rule.
pub fn Mine.change(edit self, seen: Load, to: Name?, was_aside: Bool = false) -> Outcome {
  if not @lists_every_stope() { return :bad_files }
  at = @loads.find(seen) else return :conflict
  if was_aside and not @is_aside(seen) { return :conflict }
  if to is some(name) {
    stope = @find(name) else return :conflict
    if seen.stope == name and @is_assigned(seen) { return :done }
    if stope.is_planned() { return :not_fired }
    if is_fired_later(stope, seen) { return :fired_later }
    if seen.weight.kg > @room_kg(stope) { return :no_room }
    if @needs_mending(stope) { return :to_mend }
  }

  @loads[at].stope = to
  :done
}

// Returns the load's run. Only the last of the times is over 30 minutes from the others.
pub fn Mine.run(self, load: Load) -> List<Load> {
  trail = @trail(load)
  at = trail.find(load) else panic("a load is in its own trail")
  trail.filter(other => {
    there = trail.find(other) else panic("it's from the trail")
    trail[min(at, there)..max(at, there) + 1].all(between => {
      (between.drawn_at is :far_ahead) == (load.drawn_at is :far_ahead)
        and between.stope == load.stope
        and @is_assigned(between) == @is_assigned(load)
    })
  })
}

// One load of a change to marked loads, or of an undo.
pub data Move { seen: Load, was_aside: Bool = false, to: Name? }

// What came of such a change, and part of what the screen should say if it wasn't done.
pub data Verdict { outcome: Outcome, words: Text = "" }

// Judges loads together, which are oldest first.
fn Mine.judge(self, loads: [Load], stope: Stope) -> Verdict {
  name = stope.name.full
  if stope.is_planned() {
    return Verdict { outcome: :not_fired, words: "{name} is planned" }
  }

  if loads.first_where(load => is_fired_later(stope, load)) is some(early) {
    words = "{name} was fired at {stope.firing()}, after {early.ticket()} was"
    return Verdict { outcome: :fired_later, words }
  }

  newcomers = loads.filter(load => not (load.stope == stope.name and @is_assigned(load)))
  over = newcomers.sum(load => load.weight.kg) - @room_kg(stope)
  if over > 0 {
    return Verdict { outcome: :no_room, words: "{name} is short of room by {F64(over) / 1000.0} t" }
  }

  if @needs_mending(stope) {
    return Verdict { outcome: :to_mend, words: "{name} has loads to mend" }
  }

  Verdict { outcome: :done }
}

// Makes all the moves, which are oldest first, or none.
pub fn Mine.change_all(edit self, moves: [Move]) -> Verdict {
  if not @lists_every_stope() {
    return Verdict { outcome: :bad_files, words: ": loads.csv, line " }
  }

  for move in moves {
    if not @loads.has(move.seen) or (move.was_aside and not @is_aside(move.seen)) {
      return Verdict { outcome: :conflict, words: "changed or removed {move.seen.ticket()}," }
    }
  }

  names = moves.filter_map(move => move.to)
  if names.first_where(name => @find(name) is none) is some(name) {
    return Verdict { outcome: :stope_gone, words: "Someone else has removed {name.full}," }
  }

  for name in names {
    loads = moves.filter(move => move.to == name).map(move => copy move.seen)
    verdict = @judge(loads, @find(name) else panic("none has gone"))
    if verdict.outcome is not :done { return verdict }
  }

  for edit load in @loads {
    if moves.first_where(move => move.seen == load) is some(move) { load.stope = move.to }
  }

  Verdict { outcome: :done }
}

// Returns the moves that take these back.
pub fn undo_of(moves: [Move]) -> List<Move> {
  moves
    .filter(move => move.seen.stope != move.to)
    .map(move => Move { seen: Load { ..move.seen, stope: move.to }, to: move.seen.stope })
}

pub fn total(loads: [Load]) -> Text { "{F64(loads.sum(load => load.weight.kg)) / 1000.0} t" }

fn in_tonnes(kg: Int, places: Int = 3) -> Text {
  "{kg / 1000}.{(kg % 1000).zero_pad(3).first_bytes(places)}".trim_suffix(".")
}

pub fn Mine.stopes_file(self) -> Text {
  stopes_heading
    + @stopes
      .map(stope => {
        tonnages = [stope.fired, stope.tolerance].map(weight => {
          if stope.is_planned() and weight is :nothing { "" } else { in_tonnes(weight.kg) }
        })

        "{stope.name.full},{stope.fired_at?.text else ""},{tonnages.join(",")}\n"
      })
      .join("")
}

pub fn Mine.loads_file(self) -> Text {
  loads_heading
    + @loads
      .map(load => {
        "{load.ticket()},{load.drawn_at.text},{load.loader},{in_tonnes(load.weight.kg)},{load.stope?.full else ""}\n"
      })
      .join("")
}

// Returns the loads in a tab, in the order that they're listed.
pub fn Mine.listed(self, are_assigned: Bool) -> List<Load> {
  oldest_first(@loads.filter(load => @is_assigned(load) == are_assigned))
}

// Every tonnage on the screen has as many decimal places as the most exact one needs.
fn Mine.shown(self, kg: Int) -> Text {
  weights = @loads.map(load => load.weight)
    + @stopes.map(stope => stope.fired)
    + @stopes.map(stope => stope.tolerance)
  places = [1000, 100, 10].count(unit => weights.any(weight => weight.kg % unit != 0))
  in_tonnes(kg, places)
}

pub fn Mine.load_line(self, load: Load) -> Text {
  place = "{load.stope?.full else ""} {@aside_reason(load) else ""}"
  line = "{load.ticket()} {load.drawn_at.text} {load.loader} {@shown(load.weight.kg)} {place}"
  line.words().list().join(" ")
}

// Returns the loads of this one's loader, itself among them, oldest first.
fn Mine.trail(self, load: Load) -> List<Load> {
  oldest_first(@loads).filter(other => {
    other == load or (load.loader != "" and other.loader.equals_no_case_ascii(load.loader))
  })
}

// Returns what the screen says of where the load's loader was.
pub fn Mine.loader_lines(self, load: Load) -> List<Text> {
  trail = @trail(load)
  at = trail.find(load) else panic("a load is in its own trail")
  before = trail[..at].last_where(other => @is_assigned(other))
  after = trail[at + 1..].first_where(other => @is_assigned(other))
  ["Same loader before: {stope_and_time(before)}", "Same loader after: {stope_and_time(after)}"]
}

fn stope_and_time(neighbor: Load?) -> Text {
  load = neighbor else return "none"
  "{load.stope?.full else ""} at {load.drawn_at.text}"
}

// Returns the stopes' rows on the screen while this load is selected, and these are marked.
pub fn Mine.stope_lines(self, selected: Load?, marked: [Load] = []) -> List<Text> {
  @stopes.map(stope => {
    var trial = copy self
    outcome = if marked.is_empty() {
      selected.map(load => trial.change(load, stope.name))
    } else {
      @judge(marked, stope).outcome
    }

    mark = match outcome {
      _ if stope.is_planned() => " not fired"
      some(:fired_later) => " fired later"
      some(:no_room) => " no room"
      else => if @needs_mending(stope) { " to mend" } else { "" }
    }

    tonnages = [stope.fired.kg, @drawn_kg(stope), @room_kg(stope)].map(kg => @shown(kg))
    "{stope.name.full} {stope.firing()} {tonnages.join(" ")}{mark}"
  })
}

// Returns what the screen should say once the clerk has asked for the change.
pub fn message(outcome: Outcome, load: Load, to: Name?) -> Text {
  subject = "{load.ticket()} ({F64(load.weight.kg) / 1000.0} t)"
  from_name = load.stope?.full else ""
  to_name = to?.full else ""
  match outcome {
    :done if to is none => "Unassigned {subject} from {from_name}."
    :done if load.stope is none => "Assigned {subject} to {to_name}."
    :done if load.stope == to => "{subject} is already in {to_name}."
    :done => "Moved {subject} from {from_name} to {to_name}."
    :not_fired => "{to_name} is planned"
    :fired_later => "{to_name} was fired at "
    :no_room => "{to_name} has room for "
    :to_mend => "{to_name} has loads to mend"
    :bad_files => "Couldn't save {load.ticket()}: loads.csv, line "
    :conflict | :stope_gone =>
      "Someone else has changed {load.ticket()} or that stope, so nothing was done."
  }
}
