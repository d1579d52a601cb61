import ./enzymes { Dial }

// How far the water streams past in five seconds, once the Motor has had five at this setting.
fn swum(dial: Dial) -> F64 {
  var life = Metabolism.settled(), swimmer = Swimmer {}, start = 0.0
  life.turn(:motor, dial)
  for tick in 0..600 {
    if tick == 300 { start = swimmer.distance }
    life.run(1)
    swimmer.follow(life, 1)
  }

  swimmer.distance - start
}

test "the water streams past as fast as the Motor works" {
  expect swum(:closed) < 2.0 and 110.0 < swum(:normal) < 130.0
  expect 0.25 < swum(:slow) / swum(:normal) < 0.45
}
