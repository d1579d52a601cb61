// Where the atoms that came in have got to.
import ./cell { Cell }
import ./molecules { Kind, Substance, beads_in }

pub table Fate | label: Str {
  food         | "Food"
  fuel         | "Fuel"
  stores       | "Stores"
  exhaust      | "Exhaust"
  waste        | "Waste"
}

// Fuel is whatever is on its way to being burned. The dye is never on oxygen or a carrier.
pub table fate_of(substance: Substance) -> Fate {
  :sugar or :chain or :amino => :food
  :fat or :protein           => :stores
  :exhaust                   => :exhaust
  :ammonia or :waste         => :waste
  else                       => :fuel
}

// How many beads of a kind have met each fate, in the order of Fate.all. Any that have spilled out
// of the cell count as waste.
pub fn count(cell: Cell, kind: Kind) -> List<Int> {
  // Every bead that came in is accounted for, once.
  claim result.size == Fate.all.size and result.sum() == cell.entered.of(kind)

  var counts = List.filled(Fate.all.size, 0)
  counts[Int(Fate.exhaust)] = cell.exhaled.of(kind)
  counts[Int(Fate.waste)] = cell.discarded.of(kind)
  inside = cell.molecules()
  for at, molecule in inside {
    invariant counts.sum()
      == cell.exhaled.of(kind) + cell.discarded.of(kind) + beads_in(inside[..at], kind)

    counts[Int(fate_of(molecule.substance))] += molecule.count(kind)
  }

  counts
}
