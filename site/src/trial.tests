import ./experiments { first_cell }

// The ticks after 0:00 at which the latest meal's molecules leave their dropper.
fn exits(life: Metabolism) -> List<Int> {
  life.cell.rides
    .filter(ride => ride.is_from_dropper() and ride.molecule.beads[0].is_dyed(life.meal))
    .map(ride => ride.since - first_cell().now)
}

// Whether every bead is in the same place in both, at the same tick.
fn is_alike(a: Metabolism, b: Metabolism) -> Bool {
  (a.now, a.meal) == (b.now, b.meal)
    and a.cell.rides == b.cell.rides
    and a.cell.waiting == b.cell.waiting
    and a.cell.batches == b.cell.batches
    and a.departures == b.departures
}

test "each cell queues a meal in its own dropper, and the next has to wait for both" {
  var trial = Trial(first_cell())
  trial.set_drip(:amino, :closed)
  trial.run(310)
  trial.dye(:amino)
  expect exits(trial.yours) == [310, 342, 374, 406, 438, 470]
  expect exits(trial.control) == [397, 429, 461, 493, 525, 557]

  trial.run(190)
  before = copy trial
  trial.dye(:amino)
  expect not trial.yours.is_serving(:amino)
    and is_alike(trial.yours, before.yours)
    and is_alike(trial.control, before.control)

  trial.run(56)
  expect trial.is_serving(:amino) and not trial.is_serving(:sugar)
  trial.run(1)
  expect not trial.is_serving(:amino)
}

test "a meal that has left the control's dropper still holds up the next, until it has left yours" {
  var trial = Trial(Metabolism(1))
  trial.set_drip(:sugar, :fast)
  while trial.control.is_serving(:sugar) or not trial.yours.is_serving(:sugar) {
    trial.dye(:sugar)
    trial.run(1)
  }

  before = copy trial
  trial.dye(:sugar)
  expect is_alike(trial.yours, before.yours) and is_alike(trial.control, before.control)
}

type Touch = turn(Station, Dial) | drip(Food, Dial) | dye(Food) | wait(u8)

test "whatever is touched, yours is as it would be alone, and the control as if no dial had turned" (
  touches: List<Touch>,
) {
  var trial = Trial(Metabolism(1)), alone = Metabolism(1), untouched = Metabolism(1)
  for touch in touches {
    match touch {
      :turn(station, dial) => {
        trial.turn(station, dial)
        alone.turn(station, dial)
      }
      :drip(food, dial) => {
        trial.set_drip(food, dial)
        alone.set_drip(food, dial)
      }
      :dye(food) => {
        trial.dye(food)
        if not alone.is_serving(food) and not untouched.is_serving(food) {
          alone.dye(food)
          untouched.dye(food)
        }
      }
      :wait(ticks) => {
        trial.run(ticks)
        alone.run(ticks)
        untouched.run(ticks)
      }
    }

    expect is_alike(trial.yours, alone) and is_alike(trial.control, untouched)
  }
}
