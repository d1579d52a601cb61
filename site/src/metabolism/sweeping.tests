import ../experiments { first_cell }
import ../helpers { firings, named_lack, run_for, running_cell }
import ../molecules { Element }

// What a sweep of each station should clear, written out by hand.
table leftovers_of(station: Station) -> [Substance] {
  :furnace                      => [:soot, :oxygen]
  :opener                       => [:sugar]
  :splitter                     => [:chain]
  :clipper                      => [:triplet]
  :joiner or :press             => [:fuel]
  :melter                       => [:fat]
  :weaver or :stripper          => [:amino]
  :shredder                     => [:protein]
  :packer                       => [:ammonia]
  :trimmer or :shaver or :motor => []
}

// The first cell, once a heap has built up before this station.
fn blocked_at(station: Station) -> Metabolism {
  var life = first_cell()
  life.turn(station, :closed)
  run_for(edit life, 20)
  life
}

test "a sweep takes just the station's leftovers, at any dial, and a second one finds nothing" {
  station = each(Station.all)
  var life = blocked_at(station)
  life.turn(station, each(Dial.all))
  before = copy life
  heap = before.cell.waiting.filter(molecule => leftovers_of(station).has(molecule.substance))
  expect life.sweep(station) == (station is not :trimmer | :shaver | :motor)
  expect not life.sweep(station)

  expect life.cell.waiting == before.cell.waiting.filter(molecule => not heap.has(molecule))
  expect life.cell.rides == before.cell.rides and life.cell.batches == before.cell.batches
  expect life.now == before.now and life.enzymes == before.enzymes and life.drips == before.drips
  expect life.departures.size == before.departures.size + heap.size
  expect heap.all(molecule => life.departures.has(Departure {
    molecule,
    since: life.now,
    is_swept: true,
  }))

  for element in Element.all {
    expect life.cell.spilled.of_element(element) - before.cell.spilled.of_element(element)
      == heap.sum(molecule => molecule.substance.formula().count(bead => bead == element))
  }
}

test "the rings and the carriers that heap up before a closed station aren't swept" {
  (station, substance) = each(
    (Station.joiner, Substance.four),
    (Station.trimmer, Substance.six),
    (Station.shaver, Substance.five),
    (Station.motor, Substance.charged),
    (Station.furnace, Substance.spent),
  )
  var life = blocked_at(station)
  heap = life.cell.at_hand(substance)
  _ = life.sweep(station)
  expect heap >= 8 and life.cell.at_hand(substance) == heap
}

test "sweeping the Press takes the fuel that the Joiner was to have had" {
  var life = blocked_at(:joiner)
  life.turn(:joiner, :normal)
  expect life.status(:joiner) == :working
  expect life.sweep(:press) and named_lack(life, :joiner) == :fuel
}

test "a cell that has had every station swept gets going again" {
  var life = running_cell(each(1..4))
  for station in Station.all { _ = life.sweep(station) }
  run_for(edit life, 120)
  expect firings(edit life, :motor, 30) >= 20
}
