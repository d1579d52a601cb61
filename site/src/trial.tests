import ./experiments { first_cell }
import ./helpers { Touch, pair, run_until }

// The ticks after 0:00 at which the latest meal's molecules leave their dropper.
fn meal_times(life: Metabolism) -> List<Int> {
  life.cell.rides
    .filter(ride => ride.is_from_dropper() and ride.molecule.beads[0].is_dyed(life.meal))
    .map(ride => ride.since - first_cell().now)
}

// Whether every bead is in the same place in both, at the same tick.
fn is_alike(a: Metabolism, b: Metabolism) -> Bool {
  (a.now, a.meal) == (b.now, b.meal)
    and a.cell.rides == b.cell.rides
    and a.cell.waiting == b.cell.waiting
    and a.cell.batches == b.cell.batches
    and a.departures == b.departures
}

test "each cell queues a meal in its own dropper, and the next has to wait for both" {
  var trial = Trial(first_cell())
  trial.set_drip(:amino, :closed)
  trial.run(310)
  trial.dye(:amino)
  expect meal_times(trial.yours) == [310, 342, 374, 406, 438, 470]
  expect meal_times(trial.control) == [397, 429, 461, 493, 525, 557]

  trial.run(190)
  before = copy trial
  trial.dye(:amino)
  expect not trial.yours.is_serving(:amino)
    and is_alike(trial.yours, before.yours)
    and is_alike(trial.control, before.control)

  trial.run(56)
  expect trial.is_serving(:amino) and not trial.is_serving(:sugar)
  trial.run(1)
  expect not trial.is_serving(:amino)
}

test "a meal that has left the control's dropper still holds up the next, until it has left yours" {
  var trial = Trial(Metabolism(1))
  trial.set_drip(:sugar, :fast)
  while trial.control.is_serving(:sugar) or not trial.yours.is_serving(:sugar) {
    trial.dye(:sugar)
    trial.run(1)
  }

  before = copy trial
  trial.dye(:sugar)
  expect is_alike(trial.yours, before.yours) and is_alike(trial.control, before.control)
}

test "whatever is touched, yours is as it would be alone, and the control has had only the meals" (
  touches: List<Touch>,
) {
  var trial = Trial(Metabolism(1)), alone = Metabolism(1), untouched = Metabolism(1)
  for touch in touches {
    match touch {
      :turn(station, dial) => {
        trial.turn(station, dial)
        alone.turn(station, dial)
      }
      :drip(food, dial) => {
        trial.set_drip(food, dial)
        alone.set_drip(food, dial)
      }
      :dye(food) => {
        trial.dye(food)
        if not alone.is_serving(food) and not untouched.is_serving(food) {
          alone.dye(food)
          untouched.dye(food)
        }
      }
      :sweep(station) => {
        trial.sweep(station)
        _ = alone.sweep(station)
      }
      :wait(ticks) => {
        trial.run(ticks)
        alone.run(ticks)
        untouched.run(ticks)
      }
    }

    expect is_alike(trial.yours, alone) and is_alike(trial.control, untouched)
  }
}

test "the latest sweep is noted with the clock's time, unless it found nothing" {
  var trial = Trial(first_cell())
  trial.sweep(:splitter)
  expect trial.last_sweep is none and is_alike(trial.yours, trial.control)

  trial.sweep(:melter)
  expect trial.last_sweep == Sweep { station: :melter, seconds: 0 }

  // That's the last tick of 0:02.
  trial.run(179)
  trial.sweep(:shredder)
  run_until(edit trial, 5)
  trial.sweep(:motor)
  expect trial.last_sweep == Sweep { station: :shredder, seconds: 2 }
}

test "a sweep takes the 7 triplets that wait for the Clipper, and not the 5 on their way" {
  var trial = Trial(first_cell())
  trial.turn(:clipper, :closed)
  run_until(edit trial, 10)
  expect trial.at_hand(:triplet).yours == 7
  trial.sweep(:clipper)
  expect trial.at_hand(:triplet).yours == 0
  expect trial.yours.cell.rides.count(ride => ride.molecule.substance == :triplet) == 5
  run_until(edit trial, 15)
  expect trial.at_hand(:triplet).yours == 7
}

test "the reaction that the Melter had begun still finishes after a sweep" {
  var trial = Trial(first_cell())
  [batch] = trial.yours.cell.batches.filter(batch => batch.station == :melter)
    else panic("it has one under way")
  trial.sweep(:melter)
  trial.run(timetable.approach_ticks + timetable.reaction_ticks)
  riding = trial.yours.cell.rides.filter(ride => ride.from == :melter)
  expect batch.products().all(fuel => riding.any(ride => ride.molecule == fuel))
}

test "left alone, both cells' counts start at 0, and grow until they cover a minute" {
  var trial = Trial(first_cell())
  expect Station.all.all(station => trial.count(station) == pair(0, 0))
  run_until(edit trial, 30)
  expect trial.count(:furnace) == pair(74, 74) and trial.count(:motor) == pair(27, 27)
  trial.run(59)
  expect trial.count(:furnace) == pair(74, 74)
  run_until(edit trial, 120)
  expect trial.count(:furnace) == pair(152, 152) and trial.count(:motor) == pair(60, 60)
}

// The reactions that began on this very tick, as they're seen from outside.
fn just_begun(life: Metabolism, tick: Int) -> List<(Station, Int)> {
  life.cell.batches.filter(batch => batch.since == life.now).map(batch => (batch.station, tick))
}

// How many of these began in the 3,600 ticks up to the last whole second.
fn plain_count(seen: [(Station, Int)], station: Station, now: Int) -> Int {
  taken_at = now - now % 60
  seen.count(((other, tick)) => other == station and taken_at - 3600 < tick <= taken_at)
}

test "however many ticks a frame has, each count is what's found by watching every tick" {
  set_time_limit(2m)
  ticks_a_frame = each(7, 18, 60, 131)
  var trial = Trial(first_cell()), alone = first_cell(), untouched = first_cell()
  trial.turn(:motor, :fast)
  alone.turn(:motor, :fast)
  var yours = List<(Station, Int)>(), control = List<(Station, Int)>(), now = 0
  while now < 100 * 60 {
    trial.run(ticks_a_frame)
    for _ in 0..ticks_a_frame {
      now += 1
      alone.run(1)
      untouched.run(1)
      yours.append(just_begun(alone, now))
      control.append(just_begun(untouched, now))
    }

    for station in Station.all {
      expect trial.count(station)
        == pair(plain_count(yours, station, now), plain_count(control, station, now))
    }
  }
}

// Whether a station is behind, when it has just begun these many reactions in each cell.
fn is_behind_at(yours: Int, control: Int) -> Bool {
  var trial = Trial(Metabolism(1))
  trial.readings.push(Reading { charged: pair(0, 0), begun: List.filled(14, pair(yours, control)) })
  trial.is_behind(:motor)
}

test is_behind_at {
  0, 0  => false
  0, 3  => false
  0, 4  => true
  3, 6  => false
  3, 7  => true
  4, 8  => true
  5, 9  => false
  5, 10 => true
  10, 0 => false
}
