// Why the books balance for each element, given that each kind of bead is conserved.
part of accounts

// Each kind of bead is conserved, so the same beads are on both sides, and any count of them
// agrees.
proof fn balances(cell: Cell, element: Element) {
  require every kind: Kind { beads_in(cell.contents(), kind) == cell.beads(kind) }
  claim cell.entered.atoms(element)
    == cell.contents().sum(molecule => molecule.beads.count(bead => bead.kind.element == element))
      + cell.exhaled.atoms(element)
      + cell.excreted.atoms(element)
      + cell.spilled.atoms(element)

  spec found =
    kinds_in(cell.contents()) + cell.exhaled.kinds + cell.excreted.kinds + cell.spilled.kinds
  counts_kinds(cell.contents(), element)
  prove every kind: Kind { found.count_of(kind) == cell.entered.kinds.count_of(kind) }
  prove is_permutation(found, cell.entered.kinds)
  prove found.count(kind => kind.element == element) == cell.entered.atoms(element)
}

proof fn counts_kinds(molecules: [Molecule], element: Element) {
  claim every kind: Kind {
    kinds_in(molecules).count_of(kind) == beads_in(molecules, kind)
  }

  claim kinds_in(molecules).count(kind => kind.element == element)
    == molecules.sum(molecule => molecule.beads.count(bead => bead.kind.element == element))

  if molecules.size > 0 {
    counts_kinds(molecules[1..], element)
    counts_beads(molecules[0].beads, element)
    prove kinds_in(molecules)
      == molecules[0].beads.map(bead => bead.kind) + kinds_in(molecules[1..])
  }
}

proof fn counts_beads(beads: [Bead], element: Element) {
  claim every kind: Kind {
    beads.map(bead => bead.kind).count_of(kind) == beads.count(bead => bead.kind == kind)
  }

  claim beads.map(bead => bead.kind).count(kind => kind.element == element)
    == beads.count(bead => bead.kind.element == element)

  if beads.size > 0 { counts_beads(beads[1..], element) }
}
