import ../helpers { Touch, run_for }
import ../molecules { Element }

test "a drip's dial sets how much food comes in" {
  (dial, expected) = each((Dial.closed, 0), (Dial.slow, 10), (Dial.normal, 30), (Dial.fast, 80))
  var life = Metabolism(1)
  life.set_drip(:amino, dial)
  run_for(edit life, 100)
  expect expected
    <= life.cell.entered.of(Kind { element: :nitrogen })
    <= expected + min(expected, 4)
}

test "a closed drip lets in the rest of its drop and a dyed meal, and nothing else" {
  var life = Metabolism(1)
  for station in Station.all { life.turn(station, :closed) }
  life.run(1)
  drop = life.cell.rides.count(ride => ride.molecule.substance == :sugar)
  life.set_drip(:sugar, :closed)
  life.dye(:sugar)
  run_for(edit life, 60)
  expect drop > 1 and life.cell.at_hand(:sugar) == drop + 4
}

// The tick at which each molecule in this food's dropper or on its track leaves, and its meal.
fn dropper_times(life: Metabolism, food: Food) -> List<(Int, Int)> {
  life.cell.rides
    .filter(ride => ride.from is none and ride.molecule.substance == food.supply)
    .map(ride => (ride.since, ride.molecule.beads[0].kind.meal))
}

// Runs a new cell until a drop of three sugars has just fallen due in an empty dropper.
fn at_drop_of_three() -> Metabolism {
  var life = Metabolism(1)
  while dropper_times(life, :sugar) != [0, 32, 64].map(later => (life.now + later, 0)) {
    life.run(1)
  }

  life
}

test "a meal waits for the drop before it, and the next drop waits for the meal" {
  var life = at_drop_of_three()
  due = life.now
  life.run(10)
  life.dye(:sugar)
  expect dropper_times(life, :sugar).map(((tick, meal)) => (tick - due, meal))
    == [(0, 0), (32, 0), (64, 0), (96, 1), (128, 1), (160, 1), (192, 1)]

  // Even a fast drip takes 225 ticks to swell after a drop of three, so this one is hurried.
  life.drips[Int(Food.sugar)].wait = 0
  life.run(1)
  expect dropper_times(life, :sugar)[7] == (due + 224, 0)
}

test "a second press of the same dye does nothing until the first meal has left its dropper" {
  var life = Metabolism(1)
  life.set_drip(:amino, :closed)
  for _ in 0..2 { life.dye(:amino) }
  expect dropper_times(life, :amino) == [0, 32, 64, 96, 128, 160].map(tick => (tick, 1))

  life.run(159)
  life.dye(:amino)
  expect life.meal == 1

  life.run(1)
  life.dye(:amino)
  expect dropper_times(life, :amino).filter(((_, meal)) => meal == 2)
    == [192, 224, 256, 288, 320, 352].map(tick => (tick, 2))
}

// A dropper as a plain line, which is looked at in every tick. It holds each molecule's number and
// its meal. `seen` has the numbers of all that have ever joined it.
data Line { waiting: List<(Int, Int)> = [], last_exit: Int = -32, seen: Set<Int> = Set() }

// New molecules join the line, and the first leaves if it may. The cell has to agree.
fn Line.check(edit self, life: Metabolism, food: Food) {
  rides =
    life.cell.rides.filter(ride => ride.from is none and ride.molecule.substance == food.supply)
  for ride in rides {
    bead = ride.molecule.beads[0]
    if not @seen.has(bead.serial) { @waiting.push((bead.serial, bead.kind.meal)) }
    @seen.add(bead.serial)
  }

  if not @waiting.is_empty() and life.now - @last_exit >= 32 {
    (serial, _) = @waiting.remove(0)
    @last_exit = life.now
    expect rides.any(ride => ride.molecule.beads[0].serial == serial and ride.since == life.now)
  }

  expect rides.filter(ride => ride.since > life.now).map(ride => ride.molecule.beads[0].serial)
    == @waiting.map(((serial, _)) => serial)
}

test "whatever is touched, each dropper is a plain line, and its drip gives as much as ever" (
  touches: List<Touch>,
) {
  var life = Metabolism(1), undyed = Metabolism(1), lines = [Line {}, Line {}]
  for touch in touches {
    match touch {
      :turn(station, dial) => life.turn(station, dial)
      :drip(food, dial) => {
        life.set_drip(food, dial)
        undyed.set_drip(food, dial)
      }
      :dye(food) => {
        edit line = lines[Int(food)]
        (meal, seen) = (life.meal, line.seen.size)
        meals = if line.waiting.all(((_, dye)) => dye == 0) { 1 } else { 0 }
        life.dye(food)
        line.check(life, food)
        expect life.meal == meal + meals and line.seen.size == seen + meals * food.serving
      }
      :sweep(station) => _ = life.sweep(station)
      :wait(ticks) => for _ in 0..ticks {
        life.run(1)
        undyed.run(1)
        for food in Food.all { lines[Int(food)].check(life, food) }
      }
    }
  }

  for element in [Element.carbon, :nitrogen] {
    expect life.cell.entered.of(Kind { element }) == undyed.cell.entered.of(Kind { element })
  }
}

test "a queue stays short, even when a fast drip's food is dyed at every tick" {
  food = each(Food.all)
  var life = Metabolism(1)
  life.set_drip(food, :fast)
  for _ in 0..300 * timetable.ticks_per_second {
    life.dye(food)
    life.run(1)
    expect dropper_times(life, food)
      .all(((tick, _)) => tick - life.now < 10 * timetable.ticks_per_second)
  }

  expect life.meal >= 50
}
