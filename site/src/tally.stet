// A count of the beads of each kind that have crossed the membrane in one way.
import ./molecules { Element, Kind, Molecule }

pub type Tally { counts: Map<Kind, Int> = Map() }

pub fn Tally.new() -> Tally { Tally {} }

pub fn Tally.of(self, kind: Kind) -> Int { @counts.get(kind) else 0 }

// This counts dyed and plain beads together.
pub fn Tally.of_element(self, element: Element) -> Int {
  var total = 0
  for kind, count in @counts {
    if kind.element == element { total += count }
  }

  total
}

pub fn Tally.add(edit self, molecule: Molecule) {
  claim every kind: Kind { @of(kind) == (old self).of(kind) + molecule.count(kind) }

  for at, bead in molecule.beads {
    invariant every kind: Kind {
      @of(kind) == (old self).of(kind) + molecule.beads[..at].count(b => b.kind == kind)
    }

    @counts.get_or_insert(bead.kind, 0) += 1
  }
}
