import ./helpers { run_for }
import ./molecules { Substance }
import ./pool
import ./stations { Station }

// Runs the cell as the page does, with the crowd following each tick.
fn run_with_crowd(edit life: Metabolism, edit crowd: Crowd, ticks: Int) {
  for _ in 0..ticks {
    life.run(1)
    crowd.follow(life, 1)
  }
}

test "every molecule in the cell is in the crowd once, whole" {
  var life = Metabolism.settled(), crowd = Crowd(life)
  for _ in 0..20 {
    run_with_crowd(edit life, edit crowd, 17)
    inside = life.cell.waiting.size
      + life.cell.rides.size
      + life.cell.batches.sum(batch => batch.ingredients.size)
    expect crowd.figures.size == inside + life.departures.size
    expect crowd.places.size == crowd.figures.sum(figure => figure.molecule.beads.size)
    expect crowd.figures.count(figure => figure.molecule.substance.is_carrier()) == 24
  }
}

test "no bead ever jumps, even as it passes into another molecule" {
  var life = Metabolism.settled(), crowd = Crowd(life)
  for _ in 0..600 {
    before = crowd.places
    run_with_crowd(edit life, edit crowd, 1)
    for serial, place in crowd.places {
      if before.get(serial) is some(last) { expect (place - last).length() < 24 }
    }
  }
}

test "leftovers heap up round the platform before a closed station, without piling on each other" {
  (station, substance) = each(
    (Station.opener, Substance.sugar),
    (Station.furnace, Substance.soot),
    (Station.melter, Substance.fat),
  )
  var life = Metabolism.settled()
  life.turn(station, :closed)
  life.set_drip(:sugar, :fast)
  run_for(edit life, 200)
  var crowd = Crowd(life)
  run_with_crowd(edit life, edit crowd, 60)

  heap = life.cell.waiting
    .filter(molecule => molecule.substance == substance)
    .map(molecule => crowd.center_of(molecule))
  expect heap.size == timetable.room(substance)
  for k, center in heap {
    expect (center - transit.platform(substance)).length() < 95
      and membrane.distance_to(center) < -15
    expect heap[..k].all(other => (other - center).length() > shape_of(substance).radius)
  }
}

test "whatever spills is outside the cell before it has faded" (substance: Substance, serial: u8) {
  figure = drifting(
    Departure { molecule: Molecule(substance, serial), since: 0 },
    departure_ticks * 9 / 10,
  )
  expect figure.opacity > 0.1 and membrane.distance_to(middle_of(figure.places)) > 0
}

test "a swept heap drifts out of the cell with no jump, and then is gone" {
  set_time_limit(2m)
  station = each(Station.all.filter(other => other is not :trimmer | :shaver | :motor))
  var life = Metabolism.settled()
  life.turn(station, :closed)
  run_for(edit life, 120)
  var crowd = Crowd(life)
  serials = life.cell.waiting
    .filter(molecule => station.sweeps(molecule.substance))
    .flat_map(molecule => molecule.beads.map(bead => bead.serial))
  expect life.sweep(station)

  for tick in 1..departure_ticks {
    before = crowd.places
    run_with_crowd(edit life, edit crowd, 1)
    for serial in serials {
      (some(last), some(place)) =
        (before.get(serial), crowd.places.get(serial)) else panic("it's still drawn")
      expect (place - last).length() < 24
      if tick == departure_ticks - 1 { expect membrane.distance_to(place) > 0 }
    }
  }

  run_with_crowd(edit life, edit crowd, 1)
  expect serials.all(serial => not crowd.places.has(serial))
}

test "what's cleared while paused never comes back, though a later sweep is seen to drift" (
  cleared: List<Station>,
  later: Station,
  ticks: u8,
) {
  set_time_limit(2m)
  var life = Metabolism.settled(), crowd = Crowd(life)
  for station in cleared {
    _ = life.sweep(station)
    _ = crowd.remove_swept(life)
  }

  inside = life.cell.molecules()
  gone = Metabolism.settled().cell.waiting.filter(molecule => not inside.has(molecule))
  _ = life.sweep(later)
  for _ in 0..3 {
    life.run(Int(ticks) / 2 + 1)
    crowd.follow(life, Int(ticks) / 2 + 1)
    shown = crowd.figures.map(figure => figure.molecule)
    expect life.departures.all(
      departure => shown.has(departure.molecule) == not gone.has(departure.molecule)
    )
  }
}

test "the carriers stay inside the pool, even when they're all of one kind" {
  var life = Metabolism.settled()
  life.turn(each(Station.motor, Station.furnace), :closed)
  run_for(edit life, 30)
  var crowd = Crowd(life)
  for _ in 0..10 {
    run_with_crowd(edit life, edit crowd, 30)
    for molecule in life.cell.waiting {
      if molecule.substance.is_carrier() {
        expect (crowd.center_of(molecule) - transit.pool).length() < pool.radius - 8
      }
    }
  }
}

test "a molecule is halfway along its track when half of its time has passed" {
  fuel = Molecule(:fuel, 0)
  ride = Ride { molecule: fuel, from: :clipper, since: 100 }
  halfway = transit.stop(:clipper).mix(transit.platform(:fuel), 0.5)
  expect (middle_of(riding(ride, 100 + ride_ticks(ride) / 2).places) - halfway).length() < 2
}

test "a batch goes from its platform into its station" {
  var waiting: List<Molecule> = [Molecule(:triplet, 0)]
  batch = Batch.gather(edit waiting, :clipper, 100)
  (ticks, share) = each((0, F32(0)), (approach_ticks / 2, F32(0.5)), (approach_ticks + 5, F32(1)))
  expected = transit.platform(:triplet).mix(transit.stop(:clipper), share)
  expect (middle_of(reacting(batch, 100 + ticks)[0].places) - expected).length() < 2
}

test "single beads that all arrive along one line still spread into a heap" {
  var life = Metabolism(1), crowd = Crowd(life)
  life.turn(:packer, :closed)
  for _ in 0..200 {
    life.run(12)
    crowd.follow(life, 12)
  }

  heap = life.cell.waiting.filter(molecule => molecule.substance == :ammonia)
  off_track =
    heap.count(molecule => (crowd.center_of(molecule).x - transit.platform(:ammonia).x).abs() > 6)
  expect heap.size >= 8 and off_track >= heap.size / 2
}

// Lets heaps build up before a closed station, and then closes everything, so nothing disturbs
// them.
fn frozen_behind(closed: Station) -> Metabolism {
  var life = Metabolism.settled()
  life.turn(closed, :closed)
  run_for(edit life, 60)
  for station in Station.all { life.turn(station, :closed) }
  for food in metabolism.Food.all { life.set_drip(food, :closed) }
  run_for(edit life, 15)
  life
}

// How far the most restless molecule moves in a frame of this many ticks, once they've had time to
// settle.
fn shake(take frozen: Metabolism, ticks: Int) -> F32 {
  var life = frozen, crowd = Crowd(life), before = List<Vec2>()
  for _ in 0..150 {
    before = crowd.figures.map(figure => middle_of(figure.places))
    life.run(ticks)
    crowd.follow(life, ticks)
  }

  moves =
    List.filled_by(before.size, k => (middle_of(crowd.figures[k].places) - before[k]).length())
  moves.max() else panic("there are always carriers")
}

test "the heaps behind a closed Furnace lie still when the cell is hurried" {
  // That's three times as fast, at 60 frames a second.
  expect shake(frozen_behind(:furnace), 3) < 0.5
}

// The page runs at most 18 ticks in a frame.
type FrameTicks = Int where 1 <= it <= 18

test "any heap comes to rest, however many ticks there are to a frame" (
  closed: Station,
  ticks: FrameTicks,
) {
  set_time_limit(4m)
  expect shake(frozen_behind(closed), ticks) < 0.5
}
