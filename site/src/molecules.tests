fn serials(molecule: Molecule) -> List<Int> { molecule.beads.map(bead => bead.serial) }

test "a cut hands out the beads in order, and the dye goes with them" {
  ingredients = [Molecule(:fuel, 10, meal: 1), Molecule(:four, 20)]
  [six] = restring(ingredients, [:six]) else panic("one product was asked for")
  [five, soot] = restring([six], [:five, :soot]) else panic("two products were asked for")

  expect serials(five) == [10, 11, 20, 21, 22] and serials(soot) == [23]
  expect five.beads.map(bead => bead.kind.meal) == [1, 1, 0, 0, 0]
}

test "an amino's nitrogen ends up in the ammonia" {
  products = restring([Molecule(:amino, 0)], [:triplet, :ammonia])
  expect products[1].beads == [Bead { kind: Kind { element: :nitrogen }, serial: 3 }]
}
