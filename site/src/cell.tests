import ./enzymes { Enzyme }
import ./helpers { finish_rides }

test "the Furnace lacks each missing ingredient until it has arrived, and fires only when it has them all" {
  var cell = Cell()
  expect cell.lacks(:furnace) == [:soot, :oxygen, :spent] and not cell.fire(:furnace, 0)
  expect Enzyme { station: :furnace }.status(cell) == :idle(:spent, [:soot, :oxygen])

  expect cell.fire(:motor, 0)
  cell.react(0, 0)
  cell.admit(:oxygen, 0, 0)
  cell.admit(:amino, 0, 0)

  // What's still riding is of no use to a station.
  expect cell.lacks(:furnace) == [:soot, :oxygen, :spent]
  finish_rides(edit cell)
  expect cell.lacks(:furnace) == [:soot] and not cell.fire(:furnace, 0)

  for station in [Station.stripper, :clipper, :furnace] {
    expect cell.fire(station, 0)
    cell.react(0, 0)
    finish_rides(edit cell)
  }

  expect cell.at_hand(:exhaust) == 1 and cell.at_hand(:fuel) == 1 and cell.at_hand(:ammonia) == 1
  expect cell.at_hand(:charged) == 23 and cell.at_hand(:spent) == 1
}

test "two aminos aren't enough for the Weaver, which leaves them where they are" {
  var cell = Cell()
  for _ in 0..2 { cell.admit(:amino, 0, 0) }
  finish_rides(edit cell)
  expect not cell.fire(:weaver, 0)
  expect cell.at_hand(:amino) == 2 and cell.at_hand(:charged) == 24
}

test "the oldest molecule spills first, and a carrier never does" {
  var cell = Cell()
  cell.admit(:sugar, 7, 0)
  cell.admit(:sugar, 0, 0)
  finish_rides(edit cell)

  expect cell.release(:sugar) is not none and cell.release(:charged) is none
  expect cell.spilled.of(Kind { element: :carbon, meal: 7 }) == 6
  expect cell.spilled.of(Kind { element: :carbon }) == 0
}
