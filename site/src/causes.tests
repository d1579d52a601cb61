import ./blame { explain }
import ./enzymes { Dial }
import ./experiments { first_cell }
import ./helpers { named_lack, run_for }

test "a shortage is traced through idle stations to the one that's closed" {
  var life = Metabolism.settled()
  life.turn(:opener, :closed)
  life.turn(:stripper, :closed)
  run_for(edit life, 20)
  expect explain(find(life, :splitter)) == "It waits on the Opener, which is closed."
  expect find(life, :clipper) == [
    Cause {
      through: [],
      culprit: :station(:stripper),
      lacking: :triplet,
      rivals: [:station(:splitter)],
    },
    Cause { through: [:splitter], culprit: :station(:opener), lacking: :chain, rivals: [] },
  ]
  expect find(life, :opener).is_empty()
}

test "the Opener and the Splitter blame a closed sugar drip on every tick from 2:00 to 5:00" {
  var life = first_cell()
  life.set_drip(:sugar, :closed)
  run_for(edit life, 120)
  for _ in 0..=180 * 60 {
    for station in [Station.opener, :splitter] {
      expect find(life, station).map(cause => cause.culprit) == [Supplier.drip(:sugar)]
    }

    life.run(1)
  }
}

test "the Motor's hunger is traced across the cell to the Furnace" {
  var life = Metabolism.settled()
  life.turn(:furnace, :closed)
  run_for(edit life, 40)
  while life.status(:motor) == :working { life.run(1) }
  expect find(life, :motor) == [
    Cause {
      through: [],
      culprit: :station(:furnace),
      lacking: :charged,
      rivals: [:station(:trimmer)],
    },
  ]
}

// All that a station lacks if it's idle, by counting what's on the platforms.
pub fn lacked_by(life: Metabolism, station: Station) -> List<Substance> {
  if life.status(station) is not :idle(_, _) { return [] }
  Substance.all.filter(
    substance => life.cell.waiting.count(molecule => molecule.substance == substance)
      < station.inputs.count(input => input == substance)
  )
}

test "whatever is blamed is closed, and each station on the way lacks what the next one makes" (
  closed: List<Station>,
  ticks: u8,
) {
  var life = Metabolism(1)
  for station in closed { life.turn(station, :closed) }
  life.run(Int(ticks) * 4)
  for station in Station.all {
    for cause in find(life, station) {
      :station(culprit) = cause.culprit else panic("no drip is closed")
      expect closed.has(culprit)
      chain = [station] + cause.through + [culprit]
      for k in 1..chain.size {
        expect lacked_by(life, chain[k - 1]).any(lacking => chain[k].outputs.has(lacking))
      }
    }
  }
}

test "nothing is blamed for being slow or fast" {
  dial = each(Dial.slow, Dial.fast)
  var life = Metabolism(1)
  for station in Station.all { life.turn(station, dial) }
  for food in Food.all { life.set_drip(food, dial) }
  expect named_lack(life, :opener) == :sugar and named_lack(life, :splitter) == :chain
  expect Station.all.all(station => find(life, station).is_empty())
}

// A way from a station to a closure. `is_unnamed` has, for each step, whether it goes by an
// ingredient that the map doesn't name.
data Route { through: List<Station>, is_unnamed: List<Bool>, culprit: Supplier }

// Tries every way through idle stations, by anything that they lack.
fn routes_from(life: Metabolism, station: Station, passed: [Station]) -> List<Route> {
  var routes = List<Route>()
  for lacking in lacked_by(life, station) {
    step: List<Bool> = [named_lack(life, station) != lacking]
    for food in Food.all {
      if food.supply != lacking or life.drip(food) != :closed { continue }
      routes.push(Route { through: [], is_unnamed: step, culprit: :drip(food) })
    }

    for maker in Station.all {
      if maker.makes(lacking) == 0 or passed.has(maker) { continue }
      if life.dial(maker) == :closed {
        routes.push(Route { through: [], is_unnamed: step, culprit: :station(maker) })
      }

      for rest in routes_from(life, maker, passed + [station]) {
        routes.push(Route {
          through: [maker] + rest.through,
          is_unnamed: step + rest.is_unnamed,
          culprit: rest.culprit,
        })
      }
    }
  }

  routes
}

// Of the shortest routes, the first to be told keeps longest to what the map names.
fn expect_nearest_first(life: Metabolism) {
  for station in Station.all {
    (routes, causes) = (routes_from(life, station, []), find(life, station))
    expect causes.is_empty() == routes.is_empty()
    best = routes.min_by(route => (route.through.size, route.is_unnamed)) else continue
    expect (causes[0].through, causes[0].culprit) == (best.through, best.culprit)
  }
}

test "the nearest closure is found whenever there is one, however the dials are set" (
  turns: List<(Station, Dial)>,
  sugar: Dial,
  amino: Dial,
  ticks: u8,
) {
  var life = Metabolism(1)
  for (station, dial) in turns { life.turn(station, dial) }
  life.set_drip(:sugar, sugar)
  life.set_drip(:amino, amino)
  life.run(Int(ticks) * 4)
  expect_nearest_first(life)
}

fn expect_each_named_once(life: Metabolism) {
  suppliers = Station.all.map(station => Supplier.station(station))
    + Food.all.map(food => Supplier.drip(food))
  for station in Station.all {
    (told, routes) = (explain(find(life, station)) else "", routes_from(life, station, []))
    for supplier in suppliers {
      (name, dial) = match supplier {
        :station(other) => ("{other.label}", life.dial(other))
        :drip(food) => ("{food.name} drip", life.drip(food))
      }

      if dial != :closed { continue }
      is_behind = routes.any(route => route.culprit == supplier)
      expect told.split_text(name).list().size - 1 == if is_behind { 1 } else { 0 }
    }
  }
}

test "the panel names once each closure that holds a station up, and no other" (
  stations: List<Station>,
  foods: List<Food>,
  ticks: u8,
) {
  var life = Metabolism(1)
  for station in stations { life.turn(station, :closed) }
  for food in foods { life.set_drip(food, :closed) }
  life.run(Int(ticks) * 4)
  expect_each_named_once(life)
}

// A new cell's pool is full, so it takes a minute or two for stations to lack several things.
test "blame is whole and in order as the cell runs down, whichever one or two things are closed" {
  set_time_limit(4m)
  (first, second) = (each(0..16), each(0..16))
  if first > second { return }
  var life = first_cell()
  for k in [first, second] {
    if k < 14 {
      life.turn(Station.all[k], :closed)
    } else {
      life.set_drip(Food.all[k - 14], :closed)
    }
  }

  for _ in 0..15 {
    run_for(edit life, 10)
    expect_nearest_first(life)
    expect_each_named_once(life)
  }
}

test "in a tie upstream, the way that keeps to what the map names is told first" {
  var life = Metabolism(1)
  life.set_drip(:sugar, :closed)
  life.turn(:weaver, :closed)
  expect explain(find(life, :clipper))
    == "It waits on the Splitter, which waits on the Opener, which waits on the sugar drip, which is closed. It also waits on the Weaver, which is closed."

  // Now the Motor drains the pool, so that the Opener names carriers and not sugar.
  life.set_drip(:amino, :closed)
  run_for(edit life, 30)
  life.set_drip(:amino, :normal)
  expect life.status(:opener) == :idle(:charged, [:sugar])
  expect explain(find(life, :clipper))
    == "It waits on the Stripper, which waits on the Shredder, which waits on the Weaver, which is closed. It also waits on the sugar drip, which is closed."
}
