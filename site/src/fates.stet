// Where the atoms that came in have got to.
import ./cell { Cell }
import ./metabolism { Metabolism, meal_beads }
import ./molecules { Kind, Molecule, Substance, beads_in }
import ./stations { Station }

pub table Fate | label: Str {
  food         | "Food"
  fuel         | "Fuel"
  stores       | "Stores"
  exhaust      | "Exhaust"
  waste        | "Waste"
  spilled      | "Spilled"
}

// Fuel is whatever is on its way to being burned. The dye is never on oxygen or a carrier.
pub table fate_of(substance: Substance) -> Fate {
  :sugar or :chain or :amino => :food
  :fat or :protein           => :stores
  :exhaust                   => :exhaust
  :ammonia or :waste         => :waste
  else                       => :fuel
}

// The table agrees with what the stations do. Whatever it leaves as fuel is plain carbon.
pub proof fn follows_the_recipes(substance: Substance) {
  require substance != :oxygen and not substance.is_carrier()

  spec fate = fate_of(substance)
  claim (fate == :food) == (substance is :sugar | :amino or Station.opener.outputs.has(substance))
  claim (fate == :stores)
    == (Station.press.outputs.has(substance) or Station.weaver.outputs.has(substance))
  claim (fate == :exhaust) == Station.furnace.outputs.has(substance)
  claim (fate == :waste) == not substance.formula().has(:carbon)
  claim fate != :spilled
  claim if fate == :fuel {
    every element in substance.formula() { element == :carbon }
  }
}

spec fn inside_as(fate: Fate, molecules: [Molecule], kind: Kind) -> Int {
  molecules.sum(molecule => if fate_of(molecule.substance) == fate {
    molecule.count(kind)
  } else {
    0
  })
}

spec fn gone_as(fate: Fate, cell: Cell, kind: Kind) -> Int {
  match fate {
    :exhaust => cell.exhaled.of(kind)
    :waste => cell.excreted.of(kind)
    :spilled => cell.spilled.of(kind)
    else => 0
  }
}

spec fn beads_as(fate: Fate, cell: Cell, kind: Kind) -> Int {
  inside_as(fate, cell.contents(), kind) + gone_as(fate, cell, kind)
}

// How many beads of a kind have met each fate, in the order of Fate.all.
pub fn count(cell: Cell, kind: Kind) -> List<Int> {
  // Every bead that came in is accounted for, once.
  claim result.size == Fate.all.size and result.sum() == cell.entered.of(kind)

  // Each is under the fate of the molecule that it's in, or of the way that it left.
  claim every fate: Fate { result[Int(fate)] == beads_as(fate, cell, kind) }

  var counts = List.filled(Fate.all.size, 0)
  counts[Int(Fate.exhaust)] = cell.exhaled.of(kind)
  counts[Int(Fate.waste)] = cell.excreted.of(kind)
  counts[Int(Fate.spilled)] = cell.spilled.of(kind)
  inside = cell.molecules()
  for at, molecule in inside {
    invariant counts.sum()
      == cell.exhaled.of(kind)
        + cell.excreted.of(kind)
        + cell.spilled.of(kind)
        + beads_in(inside[..at], kind)
    invariant every fate: Fate {
      counts[Int(fate)] == inside_as(fate, inside[..at], kind) + gone_as(fate, cell, kind)
    }

    counts[Int(fate_of(molecule.substance))] += molecule.count(kind)
  }

  counts
}

// How many of a meal's atoms have met each fate, in the order of Fate.all.
pub data MealFates { carbon: List<Int>, nitrogen: List<Int> }

// The latest meal's fates. This is what the panel shows.
pub fn of_meal(life: Metabolism) -> MealFates {
  claim life.meal == 0 or result.carbon.sum() + result.nitrogen.sum() == meal_beads
  claim every fate: Fate {
    result.carbon[Int(fate)]
        == beads_as(fate, life.cell, Kind { element: :carbon, meal: life.meal })
      and result.nitrogen[Int(fate)]
        == beads_as(fate, life.cell, Kind { element: :nitrogen, meal: life.meal })
  }

  MealFates {
    carbon: count(life.cell, Kind { element: :carbon, meal: life.meal }),
    nitrogen: count(life.cell, Kind { element: :nitrogen, meal: life.meal }),
  }
}
