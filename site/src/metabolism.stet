// The cell as time passes: food drips in, molecules arrive, stations fire and full platforms spill.
import random
import ./cell { Cell, Supply }
import ./enzymes { Dial, Enzyme, Status }
import ./molecules { Molecule, Substance }
import ./stations { Station }
import ./timetable { approach_ticks, reaction_ticks, ride_ticks, room }

// A drop holds from one to four molecules, which follow each other this many ticks apart.
const drop_gap = 32

// The cell breathes in whenever it has less oxygen than this, but only once in so many ticks.
const oxygen_wanted = 12
const breath_ticks = 18

// How long a molecule that has left is remembered, so that it can be seen drifting away.
pub const departure_ticks = 240

// `effort` is how much a food's drip has to swell for each molecule that it lets in. `serving` is
// how many molecules make a meal, which comes to 24 beads of either food.
pub table Food | label: Str | supply: Supply | effort: Int | serving: Int {
  sugar        | "Sugar"    | :sugar         | 600         | 4
  amino        | "Amino"    | :amino         | 600         | 6
}

// `wait` is how much it has still to swell before its next drop.
data Drip { food: Food, dial: Dial = :normal, wait: Int = 0 }

pub data Departure { molecule: Molecule, since: Int }

// `meal` is the number of the last dyed meal, or 0 if there hasn't been one.
pub type Metabolism {
  pub readonly cell: Cell,
  pub readonly now: Int = 0,
  pub readonly departures: List<Departure> = [],
  pub readonly meal: Int = 0,
  enzymes: List<Enzyme>,
  drips: List<Drip>,
  rng: random.Rng,
}
  claim @enzymes.size == Station.all.size
  claim every station: Station { @enzymes[Int(station)].station == station }
  claim @drips.size == Food.all.size
  claim every food: Food { @drips[Int(food)].food == food }

pub fn Metabolism.new(seed: Int) -> Metabolism {
  Metabolism {
    cell: Cell(),
    enzymes: Station.all.map(station => Enzyme { station }),
    drips: Food.all.map(food => Drip { food }),
    rng: random.new(seed),
  }
}

// The cell that a visitor first sees. A new one is empty, so this one has had a minute to fill its
// tracks and its stores.
pub fn Metabolism.settled() -> Metabolism {
  var life = Metabolism(1)
  for station in [Station.melter, :shredder, :motor] { life.turn(station, :closed) }
  life.turn(:stripper, :slow)
  life.run(55 * timetable.ticks_per_second)
  for station in Station.all { life.turn(station, :normal) }
  life.run(15 * timetable.ticks_per_second)
  life
}

pub fn Metabolism.dial(self, station: Station) -> Dial { @enzymes[Int(station)].dial }

pub fn Metabolism.turn(edit self, station: Station, dial: Dial) {
  // It sets this station's dial, and changes nothing else.
  claim every other: Station {
    @dial(other) == if other == station { dial } else { (old self).dial(other) }
  }

  claim identical(self, Metabolism { ..old self, enzymes: @enzymes })

  @enzymes[Int(station)].dial = dial
}

pub fn Metabolism.drip(self, food: Food) -> Dial { @drips[Int(food)].dial }

pub fn Metabolism.set_drip(edit self, food: Food, dial: Dial) {
  claim every other: Food {
    @drip(other) == if other == food { dial } else { (old self).drip(other) }
  }

  claim identical(self, Metabolism { ..old self, drips: @drips })

  @drips[Int(food)].dial = dial
}

// Serves a meal of dyed food, on top of what drips in.
pub fn Metabolism.dye(edit self, food: Food) {
  @meal += 1
  for k in 0..food.serving { @cell.admit(food.supply, @meal, @now + k * drop_gap) }
}

// This is what the page shows, so the rules are claimed again of the station that it asks about.
pub fn Metabolism.status(self, station: Station) -> Status {
  claim if result is :idle(lacking) {
    station.inputs.has(lacking) and @cell.at_hand(lacking) < station.needs(lacking)
  }

  // One that's open, has no reaction under way and lacks something always says so.
  spec is_empty_handed = every batch in @cell.batches { batch.station != station }
  spec is_short = any input in station.inputs { @cell.at_hand(input) < station.needs(input) }
  claim (result is :idle(_)) == (@dial(station) != :closed and is_empty_handed and is_short)
  claim (result == :closed) == (@dial(station) == :closed)

  @enzymes[Int(station)].status(@cell)
}

pub fn Metabolism.run(edit self, ticks: Int) {
  for _ in 0..ticks { @step() }
}

fn Metabolism.step(edit self) {
  @now += 1
  @feed()
  @breathe()
  @finish_journeys()
  @fire_stations()
  @spill()
}

fn Metabolism.feed(edit self) {
  for edit drip in @drips {
    drip.wait -= drip.dial.speed
    if drip.wait >= 0 { continue }
    molecules = @rng.between(1, 4)
    for k in 0..molecules { @cell.admit(drip.food.supply, 0, @now + k * drop_gap) }
    drip.wait += molecules * drip.food.effort
  }
}

fn Metabolism.breathe(edit self) {
  if @now % breath_ticks != 0 { return }
  coming = @cell.rides.count(ride => ride.molecule.substance == :oxygen)
  if @cell.at_hand(:oxygen) + coming < oxygen_wanted { @cell.admit(:oxygen, 0, @now) }
}

fn Metabolism.finish_journeys(edit self) {
  now = @now
  while @cell.batches.find_where(batch => now >= batch.since + approach_ticks + reaction_ticks)
      is some(index) {
    @cell.react(index, now)
  }

  while @cell.rides.find_where(ride => now >= ride.since + ride_ticks(ride)) is some(index) {
    @cell.arrive(index)
  }
}

// The Furnace has first call on spent carriers, or loose carbon would heap up in a healthy cell.
// The other stations draw lots for whatever is scarce.
fn Metabolism.fire_stations(edit self) {
  var others = Station.all.filter(station => station != :furnace)
  @rng.shuffle(edit others)
  for station in [Station.furnace] + others { @enzymes[Int(station)].step(edit @cell, @now) }
}

fn Metabolism.spill(edit self) {
  now = @now
  @departures.retain(departure => now < departure.since + departure_ticks)
  for substance in Substance.all {
    while @cell.at_hand(substance) > room(substance)
        and @cell.release(substance) is some(molecule) {
      @departures.push(Departure { molecule, since: now })
    }
  }
}
