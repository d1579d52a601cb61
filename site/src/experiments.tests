// Each lesson makes a prediction, which is checked here against a cell that's left alone.
import ./helpers { firings, named_lack, pair, run_for, run_until }
import ./molecules { Substance }

fn trial_after(experiment: Experiment?, seconds: Int) -> Trial {
  var trial = Trial(first_cell())
  if experiment is some(chosen) { chosen.set_up(edit trial) }
  run_until(edit trial, seconds)
  trial
}

fn after(experiment: Experiment?, seconds: Int) -> Metabolism {
  trial_after(experiment, seconds).yours
}

// How many of the next 30 seconds' ticks the station spends short of this substance, in percent.
fn time_short(take life: Metabolism, station: Station, substance: Substance) -> Int {
  var running = life, short = 0
  for _ in 0..1800 {
    running.run(1)
    if named_lack(running, station) == substance { short += 1 }
  }

  short / 18
}

fn strokes(take life: Metabolism) -> Int {
  var running = life
  firings(edit running, :motor, 30)
}

test "left alone, the cell has no heaps and its Motor keeps going" {
  life = after(none, 60)
  expect [Substance.sugar, :soot, :ammonia, :six].all(
    substance => life.cell.at_hand(substance) <= 4
  )
  expect life.cell.at_hand(:fat) < 8 and strokes(life) >= 26
  expect time_short(life, :opener, :charged) < 15 and time_short(life, :trimmer, :spent) < 30
}

test "closing the Furnace" {
  life = after(:smother, 60)
  expect life.cell.at_hand(:soot) == 48 and life.cell.at_hand(:sugar) >= 8
  expect life.cell.carriers().charged <= 4 and time_short(life, :opener, :charged) > 50
}

test "jamming the wheel" {
  life = after(:jam, 60)
  expect life.cell.at_hand(:fuel) >= 20 and time_short(life, :press, :charged) > 50
}

test "lying still" {
  life = after(:rest, 60)
  expect life.cell.carriers().charged >= 18 and life.cell.at_hand(:six) >= 4
  expect time_short(life, :trimmer, :spent) > 40 and life.cell.at_hand(:fat) >= 8
}

test "sprinting" {
  var fresh = after(:sprint, 0)
  expect firings(edit fresh, :motor, 3) >= 6

  life = after(:sprint, 60)
  expect life.cell.at_hand(:charged) < 3 and 0 <= strokes(life) - strokes(after(none, 60)) <= 6
  expect time_short(life, :weaver, :charged) > 40 and time_short(life, :press, :charged) > 40
}

test "not eating" {
  expect strokes(after(:starve, 20)) > 10
  var life = after(:starve, 240)
  expect life.cell.at_hand(:fat) == 0 and life.cell.at_hand(:protein) == 0 and strokes(life) == 0

  life.set_drip(:sugar, :normal)
  run_for(edit life, 30)
  expect strokes(life) == 0

  life.set_drip(:amino, :normal)
  run_for(edit life, 60)
  expect strokes(life) > 20
}

test "closing the Packer" {
  life = after(:clog, 200)
  expect life.cell.at_hand(:ammonia) == 48 and strokes(life) >= 26
}

// The rest check the lessons against the figures that Compare shows.

test "each station that a lesson says is starved is behind" {
  (experiment, station) = each(
    (Experiment.smother, Station.opener),
    (Experiment.jam, Station.press),
    (Experiment.rest, Station.trimmer),
  )
  expect [60, 120].all(seconds => trial_after(experiment, seconds).is_behind(station))
}

test "in a sprint or with the Packer closed, nothing falls behind" {
  var trial = trial_after(each(Experiment.sprint, Experiment.clog), 0)
  for second in 1..=300 {
    run_until(edit trial, second)
    expect not Station.all.any(station => trial.is_behind(station))
  }
}

test "a sprinting Motor is only a little ahead, and the others wait longer but nearly keep up" {
  trial = trial_after(:sprint, 60)
  expect [Station.motor, :press, :weaver].map(station => trial.count(station))
    == [pair(62, 57), pair(11, 12), pair(4, 5)]
  for station in [Station.opener, :press, :weaver] {
    expect time_short(trial.yours, station, :charged) > time_short(trial.control, station, :charged)
  }
}

test "lying still, the Press makes extra fat, but the full store gains little on the control's" {
  var trial = trial_after(:rest, 60), has_spilled_fat = false
  expect trial.at_hand(:fat) == pair(10, 6)
  while trial.seconds() < 120 {
    trial.run(1)
    if trial.yours.departures.any(gone => gone.molecule.substance == :fat) {
      has_spilled_fat = true
    }
  }

  expect has_spilled_fat
    and trial.count(:press) == pair(23, 13)
    and trial.at_hand(:fat) == pair(9, 8)
}

test "not eating, the Motor keeps up while the stores last, and in the end every station is behind" {
  early = trial_after(:starve, 60)
  expect early.count(:motor) == pair(60, 57)
  expect early.at_hand(:fat) == pair(2, 6) and early.at_hand(:protein) == pair(1, 6)
  late = trial_after(:starve, 180)
  expect Station.all.all(station => late.is_behind(station))
}
