import ./helpers { run_for }
import ./metabolism { Metabolism }

test "dyed and plain atoms go in the same account" {
  var cell = Cell()
  cell.admit(:amino, 0, 0)
  cell.admit(:amino, 1, 0)
  cell.admit(:amino, 2, 0)
  cell.arrive(0)
  expect cell.release(:amino) is not none

  // The wheel's eight rings have 32 carbons.
  expect of(cell, :carbon) == Account { entered: 41, inside: 38, left: 3 }
  expect of(cell, :nitrogen) == Account { entered: 3, inside: 2, left: 1 }
}

test "the books balance in a running cell" (element: Element, seconds: u8) {
  var life = Metabolism(1)
  life.dye(:amino)
  run_for(edit life, Int(seconds) % 32)
  account = of(life.cell, element)
  expect account.entered == account.inside + account.left
}
