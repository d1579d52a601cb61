// Dyed meals, which are served on top of what drips in.
part of metabolism

// A meal of either food has this many beads.
pub const meal_beads = 24

// Only food is dyed, so oxygen and carriers never are.
spec fn may_have_entered(kind: Kind, latest_meal: Int) -> Bool {
  kind.meal == 0 or (kind.meal <= latest_meal and kind.element is :carbon | :nitrogen)
}

// How many beads have come in with this meal's dye.
pub spec fn dyed_beads(cell: Cell, meal: Int) -> Int {
  cell.entered.of(Kind { element: :carbon, meal })
    + cell.entered.of(Kind { element: :nitrogen, meal })
}

// Whether some of a dyed meal of this food has still to leave its dropper.
pub fn Metabolism.is_serving(self, food: Food) -> Bool {
  @cell.rides.any(
    ride => ride.is_from_dropper()
      and ride.molecule.substance == food.supply
      and ride.since > @now
      and ride.molecule.beads.any(bead => bead.kind.meal != 0)
  )
}

// Serves a meal of dyed food, on top of what drips in, and even if that drip is closed. It does
// nothing while the last meal of that food is still being served.
pub fn Metabolism.dye(edit self, food: Food) {
  spec is_refused = (old self).is_serving(food)
  claim if is_refused {
    identical(self, old self)
  } else {
    @meal == old @meal + 1 and @meal_food == food
  }

  claim before Cell.admit(_, _, _, due) { due == old @now }
  claim every substance: Substance {
    served = if substance == food.supply and not is_refused { food.serving } else { 0 }
    @cell.total(substance) == (old @cell).total(substance) + served
  }

  // The other food's dropper isn't affected.
  claim @cell.rides.filter(ride => ride.molecule.substance != food.supply)
    == (old @cell.rides).filter(ride => ride.molecule.substance != food.supply)

  // It turns no dial, and no station takes anything meanwhile.
  claim identical(self, Metabolism { ..old self, cell: @cell, meal: @meal, meal_food: @meal_food })
  claim identical(@cell.waiting, old @cell.waiting) and identical(@cell.batches, old @cell.batches)

  spec beads_each = if food == :sugar { 6 } else { 4 }
  prove food.supply.formula().count_of(:carbon) + food.supply.formula().count_of(:nitrogen)
    == beads_each

  if @is_serving(food) { return }
  @meal += 1
  @meal_food = food
  for k in 0..food.serving {
    invariant dyed_beads(@cell, @meal) == k * beads_each
    invariant every kind: Kind { may_have_entered(kind, @meal) or @cell.entered.of(kind) == 0 }

    @cell.admit(food.supply, @meal, @now)
  }
}
