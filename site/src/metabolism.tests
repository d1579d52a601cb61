import ./helpers { Touch, firings, named_lack, run_for, running_cell }

test "left alone, a cell keeps every station going and fills both stores" {
  var life = running_cell(each(1..4))
  run_for(edit life, 180)
  expect life.cell.at_hand(:fat) >= 2 and life.cell.at_hand(:protein) >= 2
  expect firings(edit life, :motor, 30) >= 24
  for station in Station.all { expect firings(edit life, station, 60) > 0 }
}

test "closing the Furnace starves the Opener and the Motor of carriers, until it's opened again" {
  var life = running_cell(each(1..4))
  life.turn(:furnace, :closed)
  run_for(edit life, 40)
  expect firings(edit life, :motor, 20) <= 4
  expect life.cell.at_hand(:soot) == 48 and life.cell.at_hand(:sugar) >= 6
  expect life.cell.at_hand(:spent) >= 16

  life.turn(:furnace, :normal)
  run_for(edit life, 60)
  expect firings(edit life, :motor, 20) >= 16 and life.cell.at_hand(:soot) < 24
}

test "with the Furnace and the Trimmer closed the charge runs out, and either one brings it back" {
  var life = Metabolism.settled()
  for station in [Station.furnace, :trimmer] { life.turn(station, :closed) }
  run_for(edit life, 30)
  expect life.cell.carriers().charged <= 1 and firings(edit life, :motor, 10) == 0

  // Two seconds is too soon for any station to have spent the new charge.
  left = life.cell.carriers().charged
  life.turn(each(Station.furnace, Station.trimmer), :normal)
  run_for(edit life, 2)
  expect life.cell.carriers().charged > left
}

test "a starved cell stops, sugar alone can't restart it, and amino can" {
  var life = running_cell(1)
  for food in Food.all { life.set_drip(food, :closed) }
  run_for(edit life, 400)
  life.set_drip(:sugar, :normal)
  expect firings(edit life, :motor, 30) == 0
  expect named_lack(life, :opener) == :charged and named_lack(life, :splitter) == :chain

  life.set_drip(:amino, :normal)
  run_for(edit life, 60)
  expect firings(edit life, :motor, 20) >= 16
}

test "a dial sets how often a station fires when it has all that it needs" {
  (dial, expected) = each((Dial.closed, 0), (Dial.slow, 2), (Dial.normal, 4), (Dial.fast, 11))
  var life = Metabolism(1)
  life.turn(:motor, dial)
  expect firings(edit life, :motor, 4) == expected
}

test "a station that's closed in mid-reaction finishes that one, and begins no other" {
  station = each(Station.all)
  var life = Metabolism.settled()
  while life.cell.batches.all(batch => batch.station != station) { life.run(1) }
  life.turn(station, :closed)
  expect life.status(station) == :closed and firings(edit life, station, 20) == 0
  expect life.cell.batches.all(batch => batch.station != station)
}

test "whatever is touched, no platform overflows, no ring is lost and no bead is in two places" (
  touches: List<Touch>,
) {
  var life = Metabolism(1)
  for touch in touches {
    match touch {
      :turn(station, dial) => life.turn(station, dial)
      :drip(food, dial) => life.set_drip(food, dial)
      :dye(food) => life.dye(food)
      :sweep(station) => _ = life.sweep(station)
      :wait(ticks) => life.run(ticks)
    }
  }

  inside = life.cell.molecules()
  serials = inside.flat_map(molecule => molecule.beads.map(bead => bead.serial))
  expect Set.of(serials).size == serials.size
  expect inside.count(molecule => molecule.substance is :four | :five | :six) == 8
  expect Substance.all.all(substance => life.cell.at_hand(substance) <= room(substance))
}

test "a flooded cell with any one station closed stays within bounds, and recovers afterward" {
  var life = Metabolism(1)
  life.turn(each(Station.all), :closed)
  for food in Food.all { life.set_drip(food, :fast) }
  run_for(edit life, 200)
  expect life.cell.molecules().size < 330 and life.departures.size < 60
  expect life.cell.molecules().count(molecule => molecule.substance is :four | :five | :six) == 8

  for station in Station.all { life.turn(station, :normal) }
  for food in Food.all { life.set_drip(food, :normal) }
  run_for(edit life, 120)
  expect firings(edit life, :motor, 30) >= 20
}
