fn is_near(a: Vec2, b: Vec2) -> Bool { (a - b).length() < 0.5 }

// Carriers come and go by the middle of the pool.
fn terminus(substance: Substance) -> Vec2 {
  if substance.is_carrier() { pool } else { platform(substance) }
}

test "every track joins its station to the right platform" (station: Station) {
  for input in station.inputs {
    way = way_in(station, input)
    expect is_near(way.at(0), terminus(input)) and is_near(way.at(1), stop(station))
  }

  for output in station.outputs {
    way = way_out(station, output)
    expect is_near(way.at(0), stop(station)) and is_near(way.at(1), terminus(output))
  }
}

test "no two stops crowd each other" {
  places = Station.all.map(stop) + Substance.all.filter(s => not s.is_carrier()).map(platform)
  for k, place in places {
    expect places[..k].all(other => (other - place).length() > 100)
  }
}

test "a path is travelled at an even speed, and its corners are cut" {
  path = Path.through([vec2(0, 0), vec2(100, 0), vec2(100, 100)])
  expect 185 < path.length < 195
  expect is_near(path.at(0.25), vec2(path.length / 4, 0)) and is_near(path.heading(0.9), vec2(0, 1))
  expect path.at(-1) == vec2(0, 0) and path.at(2) == vec2(100, 100)
}
