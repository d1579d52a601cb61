// A count of the beads of each kind that have crossed the membrane in one way.
import ./molecules { Element, Kind, Molecule }

// `kinds` has an item for each bead, which ties the count of each element to those of its kinds.
pub type Tally {
  counts: Map<Kind, Int> = Map(),
  pub readonly kinds: ProofOnly<List<Kind>> = proof_only([]),
}
  claim every kind: Kind { (@counts.get(kind) else 0) == @kinds.count_of(kind) }
  claim every element: Element {
    @counts.entry_list().sum(entry => if entry.key.element == element { entry.value } else { 0 })
      == @kinds.count(kind => kind.element == element)
  }

pub fn Tally.new() -> Tally { Tally {} }

pub fn Tally.of(self, kind: Kind) -> Int {
  claim result == @kinds.count_of(kind)

  @counts.get(kind) else 0
}

pub spec fn Tally.atoms(self, element: Element) -> Int {
  @kinds.count(kind => kind.element == element)
}

// This counts dyed and plain beads together.
pub fn Tally.of_element(self, element: Element) -> Int {
  claim result == @atoms(element)

  @counts.entry_list().sum(entry => if entry.key.element == element { entry.value } else { 0 })
}

pub fn Tally.add(edit self, molecule: Molecule) {
  claim every kind: Kind { @of(kind) == (old self).of(kind) + molecule.count(kind) }
  claim every element: Element {
    @atoms(element) == (old self).atoms(element) + molecule.substance.formula().count_of(element)
  }

  for at, bead in molecule.beads {
    invariant every kind: Kind {
      @of(kind) == (old self).of(kind) + molecule.beads[..at].count(b => b.kind == kind)
    }

    invariant @kinds == (old @kinds) + molecule.beads[..at].map(b => b.kind)

    @counts.get_or_insert(bead.kind, 0) += 1
    @kinds = proof_only(@kinds + [bead.kind])
  }
}
