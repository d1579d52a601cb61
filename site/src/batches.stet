// The ingredients for one reaction, from when a station takes them until it has finished.
import ./molecules { Kind, Molecule, Substance, beads_in, molecules_in, restring, substances_of }
import ./stations { Station }

pub type Batch {
  pub readonly station: Station,
  pub readonly ingredients: List<Molecule>,
  pub readonly since: Int,
}
  // No reaction is ever under way without all of its ingredients.
  claim substances_of(@ingredients) == @station.inputs

// Takes the oldest of each ingredient out of `waiting`.
pub fn Batch.gather(edit waiting: List<Molecule>, station: Station, now: Int) -> Batch {
  proved require every substance: Substance {
    molecules_in(waiting, substance) >= station.needs(substance)
  }

  claim result.station == station
  claim every substance: Substance {
    molecules_in(waiting, substance)
      == molecules_in(old waiting, substance) - station.needs(substance)
  }

  claim every kind: Kind {
    beads_in(waiting, kind) + beads_in(result.ingredients, kind) == beads_in(old waiting, kind)
  }

  var ingredients = List<Molecule>()
  for at, input in station.inputs {
    invariant substances_of(ingredients) == station.inputs[..at]

    // Each bead that leaves a platform goes into the batch.
    invariant every kind: Kind {
      beads_in(waiting, kind) + beads_in(ingredients, kind) == beads_in(old waiting, kind)
    }

    oldest = waiting.find_where(molecule => molecule.substance == input)
      else panic("the caller has counted them")
    ingredients.push(waiting.remove(oldest))
  }

  Batch { station, ingredients, since: now }
}

pub fn Batch.products(self) -> List<Molecule> {
  claim every substance: Substance { molecules_in(result, substance) == @station.makes(substance) }
  claim every kind: Kind { beads_in(result, kind) == beads_in(@ingredients, kind) }

  proof stations.balances(@station)
  restring(@ingredients, @station.outputs)
}
