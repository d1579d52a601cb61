import ./cell { Supply }
import ./helpers { finish_rides, run_for }
import ./metabolism { Food, Metabolism }
import ./molecules { Element }

fn dyed(life: Metabolism, element: Element) -> List<Int> {
  count(life.cell, Kind { element, meal: life.meal })
}

// A cell that has had some dyed food, and one reaction at each of these stations in turn.
fn after_reactions(supply: Supply, count: Int, route: [Station]) -> Cell {
  var cell = Cell()
  for _ in 0..count { cell.admit(supply, 1, 0) }
  cell.admit(:oxygen, 0, 0)
  for station in route {
    finish_rides(edit cell)
    if not cell.fire(station, 0) { panic("the {station.label} can't fire") }
    cell.react(0, 0)
  }

  cell
}

const dyed_carbon = Kind { element: :carbon, meal: 1 }
const dyed_nitrogen = Kind { element: :nitrogen, meal: 1 }

test "two sugars' carbon changes its fate, station by station" {
  to_fuel: List<Station> = [
    :opener, :opener, :splitter, :splitter, :clipper, :clipper, :clipper, :clipper,
  ]
  expect count(after_reactions(:sugar, 2, [:opener]), dyed_carbon) == [12, 0, 0, 0, 0, 0]
  expect count(after_reactions(:sugar, 2, [:opener, :splitter]), dyed_carbon) == [6, 6, 0, 0, 0, 0]
  for wheel in 0..=3 {
    route = to_fuel + [Station.joiner, :trimmer, :shaver][..wheel]
    expect count(after_reactions(:sugar, 2, route), dyed_carbon) == [0, 12, 0, 0, 0, 0]
  }

  expect count(after_reactions(:sugar, 2, to_fuel + [:press, :furnace]), dyed_carbon)
    == [0, 3, 8, 1, 0, 0]
}

test "protein is a store, and ammonia is waste before it has left" {
  cell = after_reactions(:amino, 5, [:weaver, :stripper])
  expect count(cell, dyed_carbon) == [3, 3, 9, 0, 0, 0]
  expect count(cell, dyed_nitrogen) == [1, 0, 3, 0, 1, 0]
}

test "loose carbon that spills before a closed Furnace is Spilled, and none of it is exhaust or waste" {
  var life = Metabolism.settled()
  life.turn(:furnace, :closed)
  life.dye(:amino)
  run_for(edit life, 120)
  [_, _, _, exhaust, waste, spilled] = dyed(life, :carbon) else panic("there are six fates")
  expect exhaust == 0 and waste == 0 and spilled > 0
}

test "a dyed sugar meal scatters into fuel, stores and exhaust" {
  var life = Metabolism.settled()
  run_for(edit life, each(0, 15, 40, 100))
  life.dye(:sugar)
  expect dyed(life, :carbon) == [24, 0, 0, 0, 0, 0]

  run_for(edit life, 30)
  [food, fuel, stores, exhaust, waste, spilled] =
    dyed(life, :carbon) else panic("there are six fates")
  expect food == 0 and fuel > 0 and stores > 0 and exhaust > 0 and waste == 0 and spilled == 0
}

test "with the stores shut, all of an amino meal's carbon is exhaled and its nitrogen is waste" {
  var life = Metabolism.settled()
  for station in [Station.press, :weaver] { life.turn(station, :closed) }

  // At the usual drip, the fuel that the Press can't take would spill.
  life.set_drip(:sugar, :slow)
  life.dye(:amino)
  run_for(edit life, 120)
  expect dyed(life, :carbon) == [0, 0, 0, 18, 0, 0] and dyed(life, :nitrogen) == [0, 0, 0, 0, 6, 0]
}

test "a meal that spills before a closed station is Spilled" {
  var life = Metabolism.settled()
  life.turn(:opener, :closed)
  life.dye(:sugar)
  run_for(edit life, 90)
  expect dyed(life, :carbon) == [0, 0, 0, 0, 0, 24]
}

test "ammonia is waste while it waits for the Packer, and Spilled once it has fallen off" {
  var cell = after_reactions(:amino, 3, [:stripper, :stripper, :stripper])
  finish_rides(edit cell)
  expect count(cell, dyed_nitrogen) == [0, 0, 0, 0, 3, 0]
  expect cell.release(:ammonia) is not none
  expect count(cell, dyed_nitrogen) == [0, 0, 0, 0, 2, 1]

  // The Packer's waste leaves as it should.
  expect cell.fire(:packer, 0)
  cell.react(0, 0)
  finish_rides(edit cell)
  expect cell.release(:waste) is not none
  expect count(cell, dyed_nitrogen) == [0, 0, 0, 0, 2, 1]
}

test "a second meal is counted apart from the first" {
  var life = Metabolism.settled()
  life.dye(:amino)
  run_for(edit life, 20)
  life.dye(:sugar)
  expect dyed(life, :carbon) == [24, 0, 0, 0, 0, 0] and dyed(life, :nitrogen).sum() == 0
}
