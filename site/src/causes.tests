import ./helpers { run_for }

test "a shortage is traced through idle stations to the one that's closed" {
  var life = Metabolism.settled()
  life.turn(:opener, :closed)
  life.turn(:stripper, :closed)
  run_for(edit life, 20)
  expect find(life, :splitter)?.sentence() == "It waits on the Opener, which is closed."
  expect find(life, :clipper) == Cause { through: [], culprit: :station(:stripper) }
  expect find(life, :opener) is none
}

test "a shortage can be traced to a drip" {
  var life = Metabolism.settled()
  life.set_drip(:sugar, :closed)
  run_for(edit life, 20)
  expect find(life, :splitter)?.sentence()
    == "It waits on the Opener, which waits on the sugar drip, which is closed."
}

test "the Motor's hunger is traced across the cell to the Furnace" {
  var life = Metabolism.settled()
  life.turn(:furnace, :closed)
  run_for(edit life, 40)
  while life.status(:motor) == :working { life.run(1) }
  expect find(life, :motor) == Cause { through: [], culprit: :station(:furnace) }
}

test "whatever is blamed is closed, and each station on the way lacks what the next one makes" (
  closed: List<Station>,
  ticks: u8,
) {
  var life = Metabolism(1)
  for station in closed { life.turn(station, :closed) }
  life.run(Int(ticks) * 4)
  for station in Station.all {
    cause = find(life, station) else continue
    :station(culprit) = cause.culprit else panic("no drip is closed")
    expect closed.has(culprit)
    chain = [station] + cause.through + [culprit]
    for k in 1..chain.size {
      expect life.status(chain[k - 1]) is :idle(lacking) and chain[k].outputs.has(lacking)
    }
  }
}
