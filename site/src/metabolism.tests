import ./experiments { first_cell }
import ./helpers { Touch, firings, named_lack, run_for, running_cell }
import ./molecules { Element, Kind }

test "left alone, a cell keeps every station going and fills both stores" {
  var life = running_cell(each(1..4))
  run_for(edit life, 180)
  expect life.cell.at_hand(:fat) >= 2 and life.cell.at_hand(:protein) >= 2
  expect firings(edit life, :motor, 30) >= 24
  for station in Station.all { expect firings(edit life, station, 60) > 0 }
}

test "closing the Furnace starves the Opener and the Motor of carriers, until it's opened again" {
  var life = running_cell(each(1..4))
  life.turn(:furnace, :closed)
  run_for(edit life, 40)
  expect firings(edit life, :motor, 20) <= 4
  expect life.cell.at_hand(:soot) == 48 and life.cell.at_hand(:sugar) >= 6
  expect life.cell.at_hand(:spent) >= 16

  life.turn(:furnace, :normal)
  run_for(edit life, 60)
  expect firings(edit life, :motor, 20) >= 16 and life.cell.at_hand(:soot) < 24
}

test "with the Furnace and the Trimmer closed the charge runs out, and either one brings it back" {
  var life = Metabolism.settled()
  for station in [Station.furnace, :trimmer] { life.turn(station, :closed) }
  run_for(edit life, 30)
  expect life.cell.carriers().charged <= 1 and firings(edit life, :motor, 10) == 0

  // Two seconds is too soon for any station to have spent the new charge.
  left = life.cell.carriers().charged
  life.turn(each(Station.furnace, Station.trimmer), :normal)
  run_for(edit life, 2)
  expect life.cell.carriers().charged > left
}

test "a starved cell stops, sugar alone can't restart it, and amino can" {
  var life = running_cell(1)
  for food in Food.all { life.set_drip(food, :closed) }
  run_for(edit life, 400)
  life.set_drip(:sugar, :normal)
  expect firings(edit life, :motor, 30) == 0
  expect named_lack(life, :opener) == :charged and named_lack(life, :splitter) == :chain

  life.set_drip(:amino, :normal)
  run_for(edit life, 60)
  expect firings(edit life, :motor, 20) >= 16
}

test "a dial sets how often a station fires when it has all that it needs" {
  (dial, expected) = each((Dial.closed, 0), (Dial.slow, 2), (Dial.normal, 4), (Dial.fast, 11))
  var life = Metabolism(1)
  life.turn(:motor, dial)
  expect firings(edit life, :motor, 4) == expected
}

test "a station that's closed in mid-reaction finishes that one, and begins no other" {
  station = each(Station.all)
  var life = Metabolism.settled()
  while life.cell.batches.all(batch => batch.station != station) { life.run(1) }
  life.turn(station, :closed)
  expect life.status(station) == :closed and firings(edit life, station, 20) == 0
  expect life.cell.batches.all(batch => batch.station != station)
}

test "a drip's dial sets how much food comes in" {
  (dial, expected) = each((Dial.closed, 0), (Dial.slow, 10), (Dial.normal, 30), (Dial.fast, 80))
  var life = Metabolism(1)
  life.set_drip(:amino, dial)
  run_for(edit life, 100)
  expect expected
    <= life.cell.entered.of(Kind { element: :nitrogen })
    <= expected + min(expected, 4)
}

test "whatever is touched, no platform overflows, no ring is lost and no bead is in two places" (
  touches: List<Touch>,
) {
  var life = Metabolism(1)
  for touch in touches {
    match touch {
      :turn(station, dial) => life.turn(station, dial)
      :drip(food, dial) => life.set_drip(food, dial)
      :dye(food) => life.dye(food)
      :sweep(station) => _ = life.sweep(station)
      :wait(ticks) => life.run(ticks)
    }
  }

  inside = life.cell.molecules()
  serials = inside.flat_map(molecule => molecule.beads.map(bead => bead.serial))
  expect Set.of(serials).size == serials.size
  expect inside.count(molecule => molecule.substance is :four | :five | :six) == 8
  expect Substance.all.all(substance => life.cell.at_hand(substance) <= room(substance))
}

test "a flooded cell with any one station closed stays within bounds, and recovers afterward" {
  var life = Metabolism(1)
  life.turn(each(Station.all), :closed)
  for food in Food.all { life.set_drip(food, :fast) }
  run_for(edit life, 200)
  expect life.cell.molecules().size < 330 and life.departures.size < 60
  expect life.cell.molecules().count(molecule => molecule.substance is :four | :five | :six) == 8

  for station in Station.all { life.turn(station, :normal) }
  for food in Food.all { life.set_drip(food, :normal) }
  run_for(edit life, 120)
  expect firings(edit life, :motor, 30) >= 20
}

test "a closed drip lets in the rest of its drop and a dyed meal, and nothing else" {
  var life = Metabolism(1)
  for station in Station.all { life.turn(station, :closed) }
  life.run(1)
  drop = life.cell.rides.count(ride => ride.molecule.substance == :sugar)
  life.set_drip(:sugar, :closed)
  life.dye(:sugar)
  run_for(edit life, 60)
  expect drop > 1 and life.cell.at_hand(:sugar) == drop + 4
}

// The tick at which each molecule in this food's dropper or on its track leaves, and its meal.
fn dropper_times(life: Metabolism, food: Food) -> List<(Int, Int)> {
  life.cell.rides
    .filter(ride => ride.from is none and ride.molecule.substance == food.supply)
    .map(ride => (ride.since, ride.molecule.beads[0].kind.meal))
}

// Runs a new cell until a drop of three sugars has just fallen due in an empty dropper.
fn at_drop_of_three() -> Metabolism {
  var life = Metabolism(1)
  while dropper_times(life, :sugar) != [0, 32, 64].map(later => (life.now + later, 0)) {
    life.run(1)
  }

  life
}

test "a meal waits for the drop before it, and the next drop waits for the meal" {
  var life = at_drop_of_three()
  due = life.now
  life.run(10)
  life.dye(:sugar)
  expect dropper_times(life, :sugar).map(((tick, meal)) => (tick - due, meal))
    == [(0, 0), (32, 0), (64, 0), (96, 1), (128, 1), (160, 1), (192, 1)]

  // Even a fast drip takes 225 ticks to swell after a drop of three, so this one is hurried.
  life.drips[Int(Food.sugar)].wait = 0
  life.run(1)
  expect dropper_times(life, :sugar)[7] == (due + 224, 0)
}

test "a second press of the same dye does nothing until the first meal has left its dropper" {
  var life = Metabolism(1)
  life.set_drip(:amino, :closed)
  for _ in 0..2 { life.dye(:amino) }
  expect dropper_times(life, :amino) == [0, 32, 64, 96, 128, 160].map(tick => (tick, 1))

  life.run(159)
  life.dye(:amino)
  expect life.meal == 1

  life.run(1)
  life.dye(:amino)
  expect dropper_times(life, :amino).filter(((_, meal)) => meal == 2)
    == [192, 224, 256, 288, 320, 352].map(tick => (tick, 2))
}

// A dropper as a plain line, which is looked at in every tick. It holds each molecule's number and
// its meal. `seen` has the numbers of all that have ever joined it.
data Line { waiting: List<(Int, Int)> = [], last_exit: Int = -32, seen: Set<Int> = Set() }

// New molecules join the line, and the first leaves if it may. The cell has to agree.
fn Line.check(edit self, life: Metabolism, food: Food) {
  rides =
    life.cell.rides.filter(ride => ride.from is none and ride.molecule.substance == food.supply)
  for ride in rides {
    bead = ride.molecule.beads[0]
    if not @seen.has(bead.serial) { @waiting.push((bead.serial, bead.kind.meal)) }
    @seen.add(bead.serial)
  }

  if not @waiting.is_empty() and life.now - @last_exit >= 32 {
    (serial, _) = @waiting.remove(0)
    @last_exit = life.now
    expect rides.any(ride => ride.molecule.beads[0].serial == serial and ride.since == life.now)
  }

  expect rides.filter(ride => ride.since > life.now).map(ride => ride.molecule.beads[0].serial)
    == @waiting.map(((serial, _)) => serial)
}

test "whatever is touched, each dropper is a plain line, and its drip gives as much as ever" (
  touches: List<Touch>,
) {
  var life = Metabolism(1), undyed = Metabolism(1), lines = [Line {}, Line {}]
  for touch in touches {
    match touch {
      :turn(station, dial) => life.turn(station, dial)
      :drip(food, dial) => {
        life.set_drip(food, dial)
        undyed.set_drip(food, dial)
      }
      :dye(food) => {
        edit line = lines[Int(food)]
        (meal, seen) = (life.meal, line.seen.size)
        meals = if line.waiting.all(((_, dye)) => dye == 0) { 1 } else { 0 }
        life.dye(food)
        line.check(life, food)
        expect life.meal == meal + meals and line.seen.size == seen + meals * food.serving
      }
      :sweep(station) => _ = life.sweep(station)
      :wait(ticks) => for _ in 0..ticks {
        life.run(1)
        undyed.run(1)
        for food in Food.all { lines[Int(food)].check(life, food) }
      }
    }
  }

  for element in [Element.carbon, :nitrogen] {
    expect life.cell.entered.of(Kind { element }) == undyed.cell.entered.of(Kind { element })
  }
}

test "a queue stays short, even when a fast drip's food is dyed at every tick" {
  food = each(Food.all)
  var life = Metabolism(1)
  life.set_drip(food, :fast)
  for _ in 0..300 * timetable.ticks_per_second {
    life.dye(food)
    life.run(1)
    expect dropper_times(life, food)
      .all(((tick, _)) => tick - life.now < 10 * timetable.ticks_per_second)
  }

  expect life.meal >= 50
}

// What a sweep of each station should clear, written out by hand.
table leftovers_of(station: Station) -> [Substance] {
  :furnace                      => [:soot, :oxygen]
  :opener                       => [:sugar]
  :splitter                     => [:chain]
  :clipper                      => [:triplet]
  :joiner or :press             => [:fuel]
  :melter                       => [:fat]
  :weaver or :stripper          => [:amino]
  :shredder                     => [:protein]
  :packer                       => [:ammonia]
  :trimmer or :shaver or :motor => []
}

// The first cell, once a heap has built up before this station.
fn blocked_at(station: Station) -> Metabolism {
  var life = first_cell()
  life.turn(station, :closed)
  run_for(edit life, 20)
  life
}

test "a sweep takes just the station's leftovers, at any dial, and a second one finds nothing" {
  station = each(Station.all)
  var life = blocked_at(station)
  life.turn(station, each(Dial.all))
  before = copy life
  heap = before.cell.waiting.filter(molecule => leftovers_of(station).has(molecule.substance))
  expect life.sweep(station) == (station is not :trimmer | :shaver | :motor)
  expect not life.sweep(station)

  expect life.cell.waiting == before.cell.waiting.filter(molecule => not heap.has(molecule))
  expect life.cell.rides == before.cell.rides and life.cell.batches == before.cell.batches
  expect life.now == before.now and life.enzymes == before.enzymes and life.drips == before.drips
  expect life.departures.size == before.departures.size + heap.size
  expect heap.all(molecule => life.departures.has(Departure {
    molecule,
    since: life.now,
    is_swept: true,
  }))

  for element in Element.all {
    expect life.cell.spilled.of_element(element) - before.cell.spilled.of_element(element)
      == heap.sum(molecule => molecule.substance.formula().count(bead => bead == element))
  }
}

test "the rings and the carriers that heap up before a closed station aren't swept" {
  (station, substance) = each(
    (Station.joiner, Substance.four),
    (Station.trimmer, Substance.six),
    (Station.shaver, Substance.five),
    (Station.motor, Substance.charged),
    (Station.furnace, Substance.spent),
  )
  var life = blocked_at(station)
  heap = life.cell.at_hand(substance)
  _ = life.sweep(station)
  expect heap >= 8 and life.cell.at_hand(substance) == heap
}

test "sweeping the Press takes the fuel that the Joiner was to have had" {
  var life = blocked_at(:joiner)
  life.turn(:joiner, :normal)
  expect life.status(:joiner) == :working
  expect life.sweep(:press) and named_lack(life, :joiner) == :fuel
}

test "a cell that has had every station swept gets going again" {
  var life = running_cell(each(1..4))
  for station in Station.all { _ = life.sweep(station) }
  run_for(edit life, 120)
  expect firings(edit life, :motor, 30) >= 20
}
