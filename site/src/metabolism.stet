// The cell as time passes. This file has what it's made of and how it begins, and each thing that
// can happen to it has a part in metabolism/.
import random
import ./cell { Cell, Supply, ring_count }
import ./enzymes { Dial, Enzyme, Status }
import ./molecules { Kind, Molecule, Substance, beads_in }
import ./stations { Station }
import ./timetable { approach_ticks, reaction_ticks, ride_ticks, room }

part metabolism/drips, metabolism/meals, metabolism/states, metabolism/sweeping, metabolism/ticks
part proofs/metabolism

// How long a molecule that has left is remembered, so that it can be seen drifting away.
pub const departure_ticks = 240

// A molecule that left the cell at the tick `since`, by a sweep or else off a full platform.
pub data Departure { molecule: Molecule, since: Int, is_swept: Bool = false }

// `meal` is the number of the last dyed meal, or 0 if there hasn't been one. `meal_food` is what it
// was.
pub type Metabolism {
  pub readonly cell: Cell,
  pub readonly now: Int = 0,
  pub readonly departures: List<Departure> = [],
  pub readonly meal: Int = 0,
  pub readonly meal_food: Food? = none,
  enzymes: List<Enzyme>,
  drips: List<Drip>,
  rng: random.Rng,
}
  claim @enzymes.size == Station.all.size
  claim every station: Station { @enzymes[Int(station)].station == station }
  claim @drips.size == Food.all.size
  claim every food: Food {
    @drips[Int(food)].food == food and @drips[Int(food)].wait >= 0
  }
  // Nothing makes rings, so the wheel would stop for good if it lost them.
  claim @cell.rings() == ring_count
  claim every firing in @cell.firings { firing.tick <= @now }
  // The latest meal's dye is on just one meal's worth of beads, and later dyes are on none yet.
  claim @meal >= 0
  claim @meal == 0 or dyed_beads(@cell, @meal) == meal_beads
  claim every kind: Kind { may_have_entered(kind, @meal) or @cell.entered.of(kind) == 0 }

pub fn Metabolism.new(seed: Int) -> Metabolism {
  Metabolism {
    cell: Cell(),
    enzymes: Station.all.map(station => Enzyme { station }),
    drips: Food.all.map(food => Drip { food }),
    rng: random.new(seed),
  }
}

// A cell with busy tracks and something in both stores, and every dial at Normal. A new one is
// empty, and left alone it would take minutes to lay down any protein.
pub fn Metabolism.settled() -> Metabolism {
  claim result.is_all_normal()

  // The stores fill quickly while the Melter and the Shredder can't break them down, the Motor
  // leaves charge for the Press and the Weaver, and the Stripper leaves aminos for the Weaver.
  var life = Metabolism(1)
  for station in [Station.melter, :shredder, :motor] { life.turn(station, :closed) }
  life.turn(:stripper, :slow)
  life.run(55 * timetable.ticks_per_second)

  // Then the stations that were held back get going again.
  for station in Station.all { life.turn(station, :normal) }
  life.run(15 * timetable.ticks_per_second)
  life
}

pub spec fn Metabolism.is_all_normal(self) -> Bool {
  (every station: Station { @dial(station) == :normal })
    and every food: Food { @drip(food) == :normal }
}
