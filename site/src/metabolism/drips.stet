// What comes in by itself: food from the two drips, and oxygen.
part of metabolism

// The cell breathes in whenever it has less oxygen than this, but only once in so many ticks.
const oxygen_wanted = 12
const breath_ticks = 18

// `effort` is how much a food's drip has to swell for each molecule that it lets in. `serving` is
// how many molecules make a meal, which comes to `meal_beads`.
pub table Food | label: Str | supply: Supply | effort: Int | serving: Int {
  sugar        | "Sugar"    | :sugar         | 600         | 4
  amino        | "Amino"    | :amino         | 600         | 6
}

// `wait` is how much it has still to swell before its next drop.
data Drip { food: Food, dial: Dial = :normal, wait: Int = 0 }

pub fn Metabolism.drip(self, food: Food) -> Dial { @drips[Int(food)].dial }

pub fn Metabolism.set_drip(edit self, food: Food, dial: Dial) {
  claim every other: Food {
    @drip(other) == if other == food { dial } else { (old self).drip(other) }
  }

  claim @drips.map(drip => drip.wait) == (old @drips).map(drip => drip.wait)
  claim identical(self, Metabolism { ..old self, drips: @drips })

  @drips[Int(food)].dial = dial
}

fn Metabolism.feed(edit self) {
  claim identical(@cell.batches, old @cell.batches)
  claim @cell.total(:charged) == (old @cell).total(:charged)
  claim before Cell.admit(_, _, _, due) { due == old @now }

  // A drop holds from one to four molecules, which all join the dropper's queue at once.
  for edit drip in @drips {
    drip.wait -= drip.dial.speed
    if drip.wait >= 0 { continue }
    molecules = @rng.between(1, 4)
    for _ in 0..molecules { @cell.admit(drip.food.supply, 0, @now) }
    drip.wait += molecules * drip.food.effort
  }
}

fn Metabolism.breathe(edit self) {
  if @now % breath_ticks != 0 { return }
  coming = @cell.rides.count(ride => ride.molecule.substance == :oxygen)
  if @cell.at_hand(:oxygen) + coming < oxygen_wanted { @cell.admit(:oxygen, 0, @now) }
}
