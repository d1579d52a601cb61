test "a rotor turns at its dial's speed, and only while its station works" {
  (dial, turn) = each((Dial.closed, F32(0)), (Dial.slow, F32(0.025)), (Dial.fast, F32(0.2)))
  var life = Metabolism(1), rotors = Rotors()
  life.turn(:motor, dial)
  rotors.follow(life, 10)

  // A new cell has only what the Motor needs.
  for station in Station.all {
    expected = if station == :motor { turn } else { 0 }
    expect (station_stop(station, life, rotors).spin - expected).abs() < 1e-5
  }
}

test "a station flashes from when its ingredients are in until it lets the products go" {
  (ticks, flash) = each(
    (approach_ticks, F32(0)),
    (approach_ticks + reaction_ticks / 2, F32(0.5)),
    (approach_ticks + reaction_ticks, F32(0)),
  )
  var life = Metabolism(1)
  life.run(1)
  life.run(ticks)
  expect station_stop(:motor, life, Rotors()).flash == flash
  expect station_stop(:furnace, life, Rotors()).flash == 0
}
