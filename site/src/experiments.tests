// Each lesson makes a prediction, which is checked here against a cell that's left alone.
import ./helpers { firings, run_for }
import ./molecules { Substance }

fn after(experiment: Experiment?, seconds: Int) -> Metabolism {
  var trial = Trial(first_cell())
  if experiment is some(chosen) { chosen.set_up(edit trial) }
  var life = trial.yours
  run_for(edit life, seconds)
  life
}

// How many of the next 30 seconds' ticks the station spends short of this substance, in percent.
fn time_short(take life: Metabolism, station: Station, substance: Substance) -> Int {
  var running = life, short = 0
  for _ in 0..1800 {
    running.run(1)
    if running.status(station) == :idle(substance) { short += 1 }
  }

  short / 18
}

fn strokes(take life: Metabolism) -> Int {
  var running = life
  firings(edit running, :motor, 30)
}

test "left alone, the cell has no heaps and its Motor keeps going" {
  life = after(none, 60)
  expect [Substance.sugar, :soot, :ammonia, :six].all(
    substance => life.cell.at_hand(substance) <= 4
  )
  expect life.cell.at_hand(:fat) < 8 and strokes(life) >= 26
  expect time_short(life, :opener, :charged) < 15 and time_short(life, :trimmer, :spent) < 30
}

test "closing the Furnace" {
  life = after(:smother, 60)
  expect life.cell.at_hand(:soot) == 48 and life.cell.at_hand(:sugar) >= 8
  expect life.cell.carriers().0 <= 4 and time_short(life, :opener, :charged) > 50
}

test "jamming the wheel" {
  life = after(:jam, 60)
  expect life.cell.at_hand(:fuel) >= 20 and time_short(life, :press, :charged) > 50
}

test "lying still" {
  life = after(:rest, 60)
  expect life.cell.carriers().0 >= 18 and life.cell.at_hand(:six) >= 4
  expect time_short(life, :trimmer, :spent) > 40 and life.cell.at_hand(:fat) >= 8
}

test "sprinting" {
  var fresh = after(:sprint, 0)
  expect firings(edit fresh, :motor, 3) >= 6

  life = after(:sprint, 60)
  expect life.cell.at_hand(:charged) < 3 and 0 <= strokes(life) - strokes(after(none, 60)) <= 6
  expect time_short(life, :weaver, :charged) > 40 and time_short(life, :press, :charged) > 40
}

test "not eating" {
  expect strokes(after(:fast, 20)) > 10
  var life = after(:fast, 240)
  expect life.cell.at_hand(:fat) == 0 and life.cell.at_hand(:protein) == 0 and strokes(life) == 0

  life.set_drip(:sugar, :normal)
  run_for(edit life, 30)
  expect strokes(life) == 0

  life.set_drip(:amino, :normal)
  run_for(edit life, 60)
  expect strokes(life) > 20
}

test "closing the Packer" {
  life = after(:clog, 200)
  expect life.cell.at_hand(:ammonia) == 48 and strokes(life) >= 26
}
