// Clearing a station's leftovers out of the cell.
part of metabolism

// Whether a sweep of the station is to take this. It's kept apart from `Station.sweeps`, which it
// checks.
spec fn is_leftover(molecule: Molecule, station: Station) -> Bool {
  station.needs(molecule.substance) > 0
    and molecule.substance is not :charged | :spent | :four | :five | :six
}

// Spills the leftovers that are waiting for the station, and returns whether there were any.
pub fn Metabolism.sweep(edit self, station: Station) -> Bool {
  claim terminates

  spec leftovers = (old @cell.waiting).filter(molecule => is_leftover(molecule, station))
  claim result == not leftovers.is_empty()
  claim if not result { identical(self, old self) }

  // They all go, and whatever else is waiting keeps its place.
  claim @cell.waiting == (old @cell.waiting).filter(molecule => not is_leftover(molecule, station))
  claim every kind: Kind {
    @cell.spilled.of(kind) == (old @cell.spilled).of(kind) + beads_in(leftovers, kind)
  }

  // It takes no time, turns no dial, begins no reaction, and stops nothing that's on its way.
  claim identical(self, Metabolism { ..old self, cell: @cell, departures: @departures })
  claim @cell.has_only_spilled(old @cell)

  // No sweep costs the cell anything that it couldn't get back.
  claim @cell.rings() == (old @cell).rings()
  claim @cell.total(:charged) == (old @cell).total(:charged)
    and @cell.total(:spent) == (old @cell).total(:spent)

  prove every molecule: Molecule {
    station.sweeps(molecule.substance) == is_leftover(molecule, station)
  }

  waiting = @cell.waiting.size
  while @cell.waiting.find_where(molecule => station.sweeps(molecule.substance)) is some(index) {
    invariant @cell.waiting.filter(molecule => not is_leftover(molecule, station))
      == (old @cell.waiting).filter(molecule => not is_leftover(molecule, station))
    invariant @cell.has_only_spilled(old @cell)
    invariant @cell.waiting.size <= waiting
    invariant @cell.waiting.size < waiting or identical(self, old self)

    spec before = @cell.waiting
    molecule = @cell.release(@cell.waiting[index].substance) else panic("it's waiting")
    proof keeps_the_rest(before, @cell.waiting, molecule, station)
    @departures.push(Departure { molecule, since: @now, is_swept: true })
  }

  proof splits_beads(old @cell.waiting, station)
  @cell.waiting.size < waiting
}
