import ./helpers { run_for }
import ./metabolism { Food, Metabolism }
import ./molecules { Element }
import ./stations { Station }

fn dyed(life: Metabolism, element: Element) -> List<Int> {
  count(life.cell, Kind { element, meal: life.meal })
}

test "a dyed sugar meal scatters into fuel, stores and exhaust" {
  var life = Metabolism.settled()
  run_for(edit life, each(0, 15, 40, 100))
  life.dye(:sugar)
  expect dyed(life, :carbon) == [24, 0, 0, 0, 0]

  run_for(edit life, 30)
  [food, fuel, stores, exhaust, waste] = dyed(life, :carbon) else panic("there are five fates")
  expect food == 0 and fuel > 0 and stores > 0 and exhaust > 0 and waste == 0
}

test "with the stores shut, all of an amino meal's carbon is exhaled and its nitrogen is waste" {
  var life = Metabolism.settled()
  for station in [Station.press, :weaver] { life.turn(station, :closed) }

  // At the usual drip, the fuel that the Press can't take would spill.
  life.set_drip(:sugar, :slow)
  life.dye(:amino)
  run_for(edit life, 120)
  expect dyed(life, :carbon) == [0, 0, 0, 18, 0] and dyed(life, :nitrogen) == [0, 0, 0, 0, 6]
}

test "a meal that spills before a closed station is waste" {
  var life = Metabolism.settled()
  life.turn(:opener, :closed)
  life.dye(:sugar)
  run_for(edit life, 90)
  expect dyed(life, :carbon) == [0, 0, 0, 0, 24]
}

test "a second meal is counted apart from the first" {
  var life = Metabolism.settled()
  life.dye(:amino)
  run_for(edit life, 20)
  life.dye(:sugar)
  expect dyed(life, :carbon) == [24, 0, 0, 0, 0] and dyed(life, :nitrogen).sum() == 0
}
