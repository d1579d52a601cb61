// The books for each element. Each figure is counted separately, so that a student can check them.
import ./cell { Cell }
import ./molecules { Element }

pub data Account { entered: Int, inside: Int, left: Int }

pub fn of(cell: Cell, element: Element) -> Account {
  Account {
    entered: cell.entered.of_element(element),
    inside: cell.molecules()
      .sum(molecule => molecule.beads.count(bead => bead.kind.element == element)),
    left: cell.exhaled.of_element(element) + cell.discarded.of_element(element),
  }
}
