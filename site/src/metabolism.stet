// The cell as time passes: food drips in, molecules arrive, stations fire and full platforms spill.
import random
import ./cell { Cell, Supply, ring_count }
import ./enzymes { Dial, Enzyme, Status }
import ./molecules { Kind, Molecule, Substance, beads_in }
import ./stations { Station }
import ./timetable { approach_ticks, reaction_ticks, ride_ticks, room }

part proofs/metabolism

// A meal of either food has this many beads.
pub const meal_beads = 24

// The cell breathes in whenever it has less oxygen than this, but only once in so many ticks.
const oxygen_wanted = 12
const breath_ticks = 18

// How long a molecule that has left is remembered, so that it can be seen drifting away.
pub const departure_ticks = 240

// `effort` is how much a food's drip has to swell for each molecule that it lets in. `serving` is
// how many molecules make a meal, which comes to `meal_beads`.
pub table Food | label: Str | supply: Supply | effort: Int | serving: Int {
  sugar        | "Sugar"    | :sugar         | 600         | 4
  amino        | "Amino"    | :amino         | 600         | 6
}

// `wait` is how much it has still to swell before its next drop.
data Drip { food: Food, dial: Dial = :normal, wait: Int = 0 }

pub data Departure { molecule: Molecule, since: Int, is_swept: Bool = false }

// `meal` is the number of the last dyed meal, or 0 if there hasn't been one. `meal_food` is what it
// was.
pub type Metabolism {
  pub readonly cell: Cell,
  pub readonly now: Int = 0,
  pub readonly departures: List<Departure> = [],
  pub readonly meal: Int = 0,
  pub readonly meal_food: Food? = none,
  enzymes: List<Enzyme>,
  drips: List<Drip>,
  rng: random.Rng,
}
  claim @enzymes.size == Station.all.size
  claim every station: Station { @enzymes[Int(station)].station == station }
  claim @drips.size == Food.all.size
  claim every food: Food {
    @drips[Int(food)].food == food and @drips[Int(food)].wait >= 0
  }
  // Nothing makes rings, so the wheel would stop for good if it lost them.
  claim @cell.rings() == ring_count
  claim every firing in @cell.firings { firing.tick <= @now }
  // The latest meal's dye is on just one meal's worth of beads, and later dyes are on none yet.
  claim @meal >= 0
  claim @meal == 0 or dyed_beads(@cell, @meal) == meal_beads
  claim every kind: Kind { may_have_entered(kind, @meal) or @cell.entered.of(kind) == 0 }

// Only food is dyed, so oxygen and carriers never are.
spec fn may_have_entered(kind: Kind, latest_meal: Int) -> Bool {
  kind.meal == 0 or (kind.meal <= latest_meal and kind.element is :carbon | :nitrogen)
}

// How many beads have come in with this meal's dye.
pub spec fn dyed_beads(cell: Cell, meal: Int) -> Int {
  cell.entered.of(Kind { element: :carbon, meal })
    + cell.entered.of(Kind { element: :nitrogen, meal })
}

pub fn Metabolism.new(seed: Int) -> Metabolism {
  Metabolism {
    cell: Cell(),
    enzymes: Station.all.map(station => Enzyme { station }),
    drips: Food.all.map(food => Drip { food }),
    rng: random.new(seed),
  }
}

// A cell with busy tracks and something in both stores, and every dial at Normal. A new one is
// empty, and left alone it would take minutes to lay down any protein.
pub fn Metabolism.settled() -> Metabolism {
  claim result.is_all_normal()

  // The stores fill quickly while the Melter and the Shredder can't break them down, the Motor
  // leaves charge for the Press and the Weaver, and the Stripper leaves aminos for the Weaver.
  var life = Metabolism(1)
  for station in [Station.melter, :shredder, :motor] { life.turn(station, :closed) }
  life.turn(:stripper, :slow)
  life.run(55 * timetable.ticks_per_second)

  // Then the stations that were held back get going again.
  for station in Station.all { life.turn(station, :normal) }
  life.run(15 * timetable.ticks_per_second)
  life
}

pub fn Metabolism.dial(self, station: Station) -> Dial { @enzymes[Int(station)].dial }

pub fn Metabolism.turn(edit self, station: Station, dial: Dial) {
  // It sets this station's dial, and changes nothing else.
  claim every other: Station {
    @dial(other) == if other == station { dial } else { (old self).dial(other) }
  }

  claim @enzymes.map(enzyme => enzyme.rest) == (old @enzymes).map(enzyme => enzyme.rest)
  claim identical(self, Metabolism { ..old self, enzymes: @enzymes })

  @enzymes[Int(station)].dial = dial
}

pub fn Metabolism.drip(self, food: Food) -> Dial { @drips[Int(food)].dial }

pub fn Metabolism.set_drip(edit self, food: Food, dial: Dial) {
  claim every other: Food {
    @drip(other) == if other == food { dial } else { (old self).drip(other) }
  }

  claim @drips.map(drip => drip.wait) == (old @drips).map(drip => drip.wait)
  claim identical(self, Metabolism { ..old self, drips: @drips })

  @drips[Int(food)].dial = dial
}

pub spec fn Metabolism.is_all_normal(self) -> Bool {
  (every station: Station { @dial(station) == :normal })
    and every food: Food { @drip(food) == :normal }
}

// Whether some of a dyed meal of this food has still to leave its dropper.
pub fn Metabolism.is_serving(self, food: Food) -> Bool {
  @cell.rides.any(
    ride => ride.is_from_dropper()
      and ride.molecule.substance == food.supply
      and ride.since > @now
      and ride.molecule.beads.any(bead => bead.kind.meal != 0)
  )
}

// Serves a meal of dyed food, on top of what drips in, and even if that drip is closed. It does
// nothing while the last meal of that food is still being served.
pub fn Metabolism.dye(edit self, food: Food) {
  spec is_refused = (old self).is_serving(food)
  claim if is_refused {
    identical(self, old self)
  } else {
    @meal == old @meal + 1 and @meal_food == food
  }

  claim before Cell.admit(_, _, _, due) { due == old @now }
  claim every substance: Substance {
    served = if substance == food.supply and not is_refused { food.serving } else { 0 }
    @cell.total(substance) == (old @cell).total(substance) + served
  }

  // The other food's dropper isn't affected.
  claim @cell.rides.filter(ride => ride.molecule.substance != food.supply)
    == (old @cell.rides).filter(ride => ride.molecule.substance != food.supply)

  // It turns no dial, and no station takes anything meanwhile.
  claim identical(self, Metabolism { ..old self, cell: @cell, meal: @meal, meal_food: @meal_food })
  claim identical(@cell.waiting, old @cell.waiting) and identical(@cell.batches, old @cell.batches)

  spec beads_each = if food == :sugar { 6 } else { 4 }
  prove food.supply.formula().count_of(:carbon) + food.supply.formula().count_of(:nitrogen)
    == beads_each

  if @is_serving(food) { return }
  @meal += 1
  @meal_food = food
  for k in 0..food.serving {
    invariant dyed_beads(@cell, @meal) == k * beads_each
    invariant every kind: Kind { may_have_entered(kind, @meal) or @cell.entered.of(kind) == 0 }

    @cell.admit(food.supply, @meal, @now)
  }
}

// Whether a sweep of the station is to take this. It's kept apart from `Station.sweeps`, which it
// checks.
spec fn is_leftover(molecule: Molecule, station: Station) -> Bool {
  station.needs(molecule.substance) > 0
    and molecule.substance is not :charged | :spent | :four | :five | :six
}

// Spills the leftovers that are waiting for the station, and returns whether there were any.
pub fn Metabolism.sweep(edit self, station: Station) -> Bool {
  claim terminates

  spec leftovers = (old @cell.waiting).filter(molecule => is_leftover(molecule, station))
  claim result == not leftovers.is_empty()
  claim if not result { identical(self, old self) }

  // They all go, and whatever else is waiting keeps its place.
  claim @cell.waiting == (old @cell.waiting).filter(molecule => not is_leftover(molecule, station))
  claim every kind: Kind {
    @cell.spilled.of(kind) == (old @cell.spilled).of(kind) + beads_in(leftovers, kind)
  }

  // It takes no time, turns no dial, begins no reaction, and stops nothing that's on its way.
  claim identical(self, Metabolism { ..old self, cell: @cell, departures: @departures })
  claim @cell.has_only_spilled(old @cell)

  // No sweep costs the cell anything that it couldn't get back.
  claim @cell.rings() == (old @cell).rings()
  claim @cell.total(:charged) == (old @cell).total(:charged)
    and @cell.total(:spent) == (old @cell).total(:spent)

  prove every molecule: Molecule {
    station.sweeps(molecule.substance) == is_leftover(molecule, station)
  }

  waiting = @cell.waiting.size
  while @cell.waiting.find_where(molecule => station.sweeps(molecule.substance)) is some(index) {
    invariant @cell.waiting.filter(molecule => not is_leftover(molecule, station))
      == (old @cell.waiting).filter(molecule => not is_leftover(molecule, station))
    invariant @cell.has_only_spilled(old @cell)
    invariant @cell.waiting.size <= waiting
    invariant @cell.waiting.size < waiting or identical(self, old self)

    spec before = @cell.waiting
    molecule = @cell.release(@cell.waiting[index].substance) else panic("it's waiting")
    proof keeps_the_rest(before, @cell.waiting, molecule, station)
    @departures.push(Departure { molecule, since: @now, is_swept: true })
  }

  proof splits_beads(old @cell.waiting, station)
  @cell.waiting.size < waiting
}

// This is what the page shows, so the rules are claimed again of the station that it asks about.
pub fn Metabolism.status(self, station: Station) -> Status {
  claim if result is :idle(named, _) {
    station.inputs.has(named) and @cell.at_hand(named) < station.needs(named)
  }

  // It lists everything that it lacks, once each, and nothing more.
  claim if result is :idle(named, others) {
    every substance: Substance {
      is_lacked = @cell.at_hand(substance) < station.needs(substance)
      ([named] + others).count_of(substance) == if is_lacked { 1 } else { 0 }
    }
  }

  // One that's open, has no reaction under way and lacks something always says so.
  spec is_empty_handed = every batch in @cell.batches { batch.station != station }
  spec is_short = any input in station.inputs { @cell.at_hand(input) < station.needs(input) }
  claim (result is :idle(_, _)) == (@dial(station) != :closed and is_empty_handed and is_short)
  claim (result == :closed) == (@dial(station) == :closed)

  @enzymes[Int(station)].status(@cell)
}

// Whether the station is closed, is recovering from a firing, or lacks something.
spec fn Metabolism.has_had_turn(self, station: Station) -> Bool {
  @dial(station) == :closed
    or @enzymes[Int(station)].rest > 0
    or any input in station.inputs { @cell.at_hand(input) < station.needs(input) }
}

// Whether the station has recovered by a tick's worth since `before`, or else has just fired.
spec fn Metabolism.has_moved_on(self, before: Metabolism, station: Station) -> Bool {
  @enzymes[Int(station)].rest <= max(before.enzymes[Int(station)].rest - @dial(station).speed, 0)
    or @cell.has_begun(station, @now)
}

spec fn Metabolism.has_dials_of(self, before: Metabolism) -> Bool {
  (every station: Station { @dial(station) == before.dial(station) })
    and every food: Food { @drip(food) == before.drip(food) }
}

spec fn Metabolism.has_chargers_closed(self) -> Bool {
  @dial(:furnace) == :closed and @dial(:trimmer) == :closed
}

// Whether no reaction has since been put down to a tick that had passed by then.
spec fn Metabolism.has_past_of(self, before: Metabolism) -> Bool {
  every station: Station {
    every tick: Int {
      tick > before.now or @cell.begun_by(station, tick) == before.cell.begun_by(station, tick)
    }
  }
}

pub fn Metabolism.run(edit self, ticks: Int) {
  claim terminates

  // A closed station never reaches for its ingredients, and so begins no reaction.
  claim before Cell.fire(_, station, _) { (old self).dial(station) != :closed }
  claim every station: Station {
    if @dial(station) == :closed { @cell.under_way(station) <= (old @cell).under_way(station) }
  }

  // Nothing but the Furnace and the Trimmer recharges a carrier.
  claim if @has_chargers_closed() { @cell.charge_in_sight() <= (old @cell).charge_in_sight() }

  // A closed drip starts no drop.
  claim before Cell.admit(_, supply, _, _) {
    every food: Food { food.supply != supply or (old self).drip(food) != :closed }
  }

  // Only the visitor turns dials, and no station is passed over.
  claim @has_dials_of(old self)
  claim if ticks > 0 {
    every station: Station { @has_had_turn(station) }
  }

  claim @now == old @now + max(ticks, 0)
  claim @has_past_of(old self)

  // Only a full platform spills, and none is left overflowing.
  claim before Cell.release(cell, substance) { cell.at_hand(substance) > room(substance) }
  claim if ticks > 0 {
    every substance: Substance { @cell.at_hand(substance) <= room(substance) }
  }

  for _ in 0..ticks { @step() }
}

fn Metabolism.step(edit self) {
  claim every station: Station {
    if @dial(station) == :closed { @cell.under_way(station) <= (old @cell).under_way(station) }
  }

  claim if @has_chargers_closed() { @cell.charge_in_sight() <= (old @cell).charge_in_sight() }
  claim @has_dials_of(old self)
  claim every station: Station { @has_had_turn(station) and @has_moved_on(old self, station) }
  claim @now == old @now + 1
  claim @has_past_of(old self)
  claim every substance: Substance { @cell.at_hand(substance) <= room(substance) }

  @now += 1
  @feed()
  @breathe()
  @finish_journeys()
  @fire_stations()
  @spill()
}

fn Metabolism.feed(edit self) {
  claim identical(@cell.batches, old @cell.batches)
  claim @cell.total(:charged) == (old @cell).total(:charged)
  claim before Cell.admit(_, _, _, due) { due == old @now }

  // A drop holds from one to four molecules, which all join the dropper's queue at once.
  for edit drip in @drips {
    drip.wait -= drip.dial.speed
    if drip.wait >= 0 { continue }
    molecules = @rng.between(1, 4)
    for _ in 0..molecules { @cell.admit(drip.food.supply, 0, @now) }
    drip.wait += molecules * drip.food.effort
  }
}

fn Metabolism.breathe(edit self) {
  if @now % breath_ticks != 0 { return }
  coming = @cell.rides.count(ride => ride.molecule.substance == :oxygen)
  if @cell.at_hand(:oxygen) + coming < oxygen_wanted { @cell.admit(:oxygen, 0, @now) }
}

fn Metabolism.finish_journeys(edit self) {
  claim @cell.charge_in_sight() <= (old @cell).charge_in_sight()
  claim every station: Station { @cell.under_way(station) <= (old @cell).under_way(station) }

  now = @now
  while @cell.batches.find_where(batch => now >= batch.since + approach_ticks + reaction_ticks)
      is some(index) {
    // A reaction that ends only delivers the charge that was already in sight.
    invariant @cell.charge_in_sight() <= (old @cell).charge_in_sight()
      and every station: Station { @cell.under_way(station) <= (old @cell).under_way(station) }

    @cell.react(index, now)
  }

  while @cell.rides.find_where(ride => now >= ride.since + ride_ticks(ride)) is some(index) {
    // An arrival changes neither.
    invariant @cell.charge_in_sight() <= (old @cell).charge_in_sight()
      and every station: Station { @cell.under_way(station) <= (old @cell).under_way(station) }

    @cell.arrive(index)
  }
}

// The Furnace has first call on spent carriers, or loose carbon would heap up in a healthy cell.
// The other stations draw lots for whatever is scarce.
fn Metabolism.fire_stations(edit self) {
  claim if @has_chargers_closed() { @cell.charge_in_sight() == (old @cell).charge_in_sight() }
  claim every station: Station {
    if @dial(station) == :closed { @cell.under_way(station) == (old @cell).under_way(station) }
  }

  claim every station: Station { @has_had_turn(station) and @has_moved_on(old self, station) }

  claim every station: Station {
    every tick: Int {
      tick >= @now or @cell.begun_by(station, tick) == (old @cell).begun_by(station, tick)
    }
  }

  var others = Station.all.filter(station => station != :furnace)
  @rng.shuffle(edit others)
  order = [Station.furnace] + others
  prove every station: Station { order.has(station) }
  for at, station in order {
    invariant every other: Station {
      if @dial(other) == :closed { @cell.under_way(other) == (old @cell).under_way(other) }
    }

    invariant @cell.rings() == ring_count
    invariant every done in order[..at] { @has_had_turn(done) }
    invariant every done in order[..at] { @has_moved_on(old self, done) }
    invariant every other: Station {
      @enzymes[Int(other)].rest <= (old @enzymes)[Int(other)].rest or @cell.has_begun(other, @now)
    }

    @enzymes[Int(station)].step(edit @cell, @now)
  }
}

fn Metabolism.spill(edit self) {
  claim identical(@cell.batches, old @cell.batches)
  claim @cell.total(:charged) == (old @cell).total(:charged)
  claim every substance: Substance {
    @cell.at_hand(substance) == min((old @cell).at_hand(substance), room(substance))
  }

  now = @now
  @departures.retain(departure => now < departure.since + departure_ticks)
  for at, substance in Substance.all {
    invariant every other: Substance {
      had = (old @cell).at_hand(other)
      @cell.at_hand(other) == if Int(other) < at { min(had, room(other)) } else { had }
    }

    @spill_platform(substance)
  }
}

fn Metabolism.spill_platform(edit self, substance: Substance) {
  claim identical(@cell.batches, old @cell.batches)
  claim @cell.total(:charged) == (old @cell).total(:charged)
  claim every other: Substance {
    had = (old @cell).at_hand(other)
    @cell.at_hand(other) == if other == substance { min(had, room(other)) } else { had }
  }

  while @cell.at_hand(substance) > room(substance) and @cell.release(substance) is some(molecule) {
    invariant min((old @cell).at_hand(substance), room(substance))
      <= @cell.at_hand(substance)
      <= (old @cell).at_hand(substance)

    @departures.push(Departure { molecule, since: @now })
  }
}
