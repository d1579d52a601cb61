import ./enzymes { Dial }
import ./experiments { first_cell }
import ./helpers { run_for }

test "a shortage is traced through idle stations to the one that's closed" {
  var life = Metabolism.settled()
  life.turn(:opener, :closed)
  life.turn(:stripper, :closed)
  run_for(edit life, 20)
  expect explain(find(life, :splitter)) == "It waits on the Opener, which is closed."
  expect find(life, :clipper) == [
    Cause {
      through: [],
      culprit: :station(:stripper),
      lacking: :triplet,
      rivals: [:station(:splitter)],
    },
    Cause { through: [:splitter], culprit: :station(:opener), lacking: :chain, rivals: [] },
  ]
  expect find(life, :opener).is_empty()
}

test "a shortage can be traced to a drip" {
  var life = Metabolism.settled()
  life.set_drip(:sugar, :closed)
  run_for(edit life, 20)
  expect explain(find(life, :splitter))
    == "It waits on the Opener, which waits on the sugar drip, which is closed."
}

test "the Opener and the Splitter blame a closed sugar drip on every tick from 2:00 to 5:00" {
  var life = first_cell()
  life.set_drip(:sugar, :closed)
  run_for(edit life, 120)
  for _ in 0..=180 * 60 {
    for station in [Station.opener, :splitter] {
      expect find(life, station).map(cause => cause.culprit) == [Supplier.drip(:sugar)]
    }

    life.run(1)
  }
}

test "the Motor's hunger is traced across the cell to the Furnace" {
  var life = Metabolism.settled()
  life.turn(:furnace, :closed)
  run_for(edit life, 40)
  while life.status(:motor) == :working { life.run(1) }
  expect find(life, :motor) == [
    Cause {
      through: [],
      culprit: :station(:furnace),
      lacking: :charged,
      rivals: [:station(:trimmer)],
    },
  ]
}

test "whatever is blamed is closed, and each station on the way lacks what the next one makes" (
  closed: List<Station>,
  ticks: u8,
) {
  var life = Metabolism(1)
  for station in closed { life.turn(station, :closed) }
  life.run(Int(ticks) * 4)
  for station in Station.all {
    for cause in find(life, station) {
      :station(culprit) = cause.culprit else panic("no drip is closed")
      expect closed.has(culprit)
      chain = [station] + cause.through + [culprit]
      for k in 1..chain.size {
        expect life.status(chain[k - 1]) is :idle(lacking) and chain[k].outputs.has(lacking)
      }
    }
  }
}

test "nothing is blamed for being slow or fast" {
  dial = each(Dial.slow, Dial.fast)
  var life = Metabolism(1)
  for station in Station.all { life.turn(station, dial) }
  for food in Food.all { life.set_drip(food, dial) }
  expect life.status(:opener) == :idle(:sugar) and life.status(:splitter) == :idle(:chain)
  expect Station.all.all(station => find(life, station).is_empty())
}

// How many idle stations lie between this one and the nearest closure, by trying every route.
fn distance_to_closure(life: Metabolism, station: Station, passed: [Station]) -> Int? {
  :idle(lacking) = life.status(station) else return none
  makers = Station.all.filter(maker => maker.makes(lacking) > 0 and not passed.has(maker))
  if makers.any(maker => life.dial(maker) == :closed) { return 0 }
  if lacking == :sugar and life.drip(:sugar) == :closed { return 0 }
  if lacking == :amino and life.drip(:amino) == :closed { return 0 }
  makers
    .filter_map(maker => distance_to_closure(life, maker, passed + [station]))
    .min()
    .map(n => n + 1)
}

test "the nearest closure is found whenever there is one, however the dials are set" (
  turns: List<(Station, Dial)>,
  sugar: Dial,
  amino: Dial,
  ticks: u8,
) {
  var life = Metabolism(1)
  for (station, dial) in turns { life.turn(station, dial) }
  life.set_drip(:sugar, sugar)
  life.set_drip(:amino, amino)
  life.run(Int(ticks) * 4)
  for station in Station.all {
    expect find(life, station).first().map(cause => cause.through.size)
      == distance_to_closure(life, station, [])
  }
}

// The name of each closure that idle stations lead to from this one, by trying every route.
fn closures_behind(life: Metabolism, station: Station, passed: [Station]) -> List<Text> {
  :idle(lacking) = life.status(station) else return []
  var names = List<Text>()
  if lacking == :sugar and life.drip(:sugar) == :closed { names.push("sugar drip") }
  if lacking == :amino and life.drip(:amino) == :closed { names.push("amino drip") }
  for maker in Station.all {
    if maker.makes(lacking) == 0 or passed.has(maker) { continue }
    if life.dial(maker) == :closed { names.push(maker.label) }
    names.append(closures_behind(life, maker, passed + [station]))
  }

  names
}

test "the panel names once each closure that holds a station up, and no other" (
  stations: List<Station>,
  foods: List<Food>,
  ticks: u8,
) {
  var life = Metabolism(1)
  for station in stations { life.turn(station, :closed) }
  for food in foods { life.set_drip(food, :closed) }
  life.run(Int(ticks) * 4)
  closed = stations.map(station => "{station.label}") + foods.map(food => "{food.name} drip")
  for station in Station.all {
    (told, behind) = (explain(find(life, station)) else "", closures_behind(life, station, []))
    for name in closed {
      expect told.split_text(name).list().size - 1 == if behind.has(name) { 1 } else { 0 }
    }
  }
}

test "a long chain is told in order" {
  var life = Metabolism(1)
  life.set_drip(:sugar, :closed)
  expect explain(find(life, :clipper))
    == "It waits on the Splitter, which waits on the Opener, which waits on the sugar drip, which is closed."
}

test "the other closures are listed after the nearest" {
  var life = Metabolism(1)
  for station in [Station.melter, :opener, :shredder] { life.turn(station, :closed) }
  life.set_drip(:amino, :closed)
  expect explain(find(life, :joiner))
    == "It waits on the Melter, which is closed. It also waits on the Opener, the amino drip and the Shredder, which are closed. The Clipper is open, and can also give fuel."
}

test "two open suppliers are joined by an and" {
  var life = Metabolism(1)
  life.turn(:clipper, :closed)
  life.turn(:motor, :fast)
  while life.status(:furnace) != :idle(:soot) { life.run(1) }
  expect explain(find(life, :furnace))
    == "It waits on the Clipper, which is closed. The Trimmer and the Shaver are open, and can also give loose carbon."
}

test "the station that's asked about isn't offered to itself, though it's offered to others" {
  var life = Metabolism(1)
  life.set_drip(:amino, :closed)
  expect explain(find(life, :shredder))
    == "It waits on the Weaver, which waits on the amino drip, which is closed."
  expect explain(find(life, :weaver))
    == "It waits on the amino drip, which is closed. The Shredder is open, and can also give aminos."
}

// The sentence about who else could give this, by looking at every dial.
fn offer_of(life: Metabolism, substance: Substance, asked_about: Station) -> Text {
  var names = List<Text>()
  if substance == :sugar and life.drip(:sugar) != :closed { names.push("sugar drip") }
  if substance == :amino and life.drip(:amino) != :closed { names.push("amino drip") }
  for maker in Station.all {
    if maker == asked_about { continue }
    if maker.makes(substance) > 0 and life.dial(maker) != :closed { names.push(maker.label) }
  }

  ending = "open, and can also give {substance.label}."
  match names {
    [] => ""
    [only] => " The {only} is {ending}"
    else =>
      " The {names[..names.size - 1].join(", the ")} and the {names[names.size - 1]} are {ending}"
  }
}

test "the panel ends with each other open supplier of what the nearest closure would give, in order" (
  turns: List<(Station, Dial)>,
  sugar: Dial,
  amino: Dial,
  ticks: u8,
) {
  var life = Metabolism(1)
  for (station, dial) in turns { life.turn(station, dial) }
  life.set_drip(:sugar, sugar)
  life.set_drip(:amino, amino)
  life.run(Int(ticks) * 4)
  for station in Station.all {
    causes = find(life, station)
    told = explain(causes) else continue
    :idle(lacking) = life.status(causes[0].through.last() else station) else panic("it waits")
    expect told.ends_with("closed.{offer_of(life, lacking, station)}")
  }
}
