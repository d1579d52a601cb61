// The books for each element. Each figure is counted separately, so that a student can check them.
import ./cell { Cell }
import ./molecules { Bead, Element, Kind, Molecule, beads_in, beads_of }

part proofs/accounts

pub data Account { entered: Int, inside: Int, left: Int }

spec fn kinds_in(molecules: [Molecule]) -> [Kind] { beads_of(molecules).map(bead => bead.kind) }

pub fn of(cell: Cell, element: Element) -> Account {
  // The sum that a student reads is right, and its figures count this element's beads.
  claim result.inside + result.left == result.entered
  claim result.entered == cell.entered.atoms(element)
  claim result.inside == kinds_in(cell.contents()).count(kind => kind.element == element)

  molecules = cell.molecules()
  proof balances(cell, element)
  proof counts_kinds(molecules, element)
  Account {
    entered: cell.entered.of_element(element),
    inside: molecules.sum(molecule => molecule.beads.count(bead => bead.kind.element == element)),
    left: cell.exhaled.of_element(element)
      + cell.excreted.of_element(element)
      + cell.spilled.of_element(element),
  }
}
