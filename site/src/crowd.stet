// Where every bead is drawn. The cell only says which track, platform or station a molecule is at.
// Each bead eases toward its place there, and so is seen to pass from one molecule into the next.
import math { tau }
import shading { Vec2, direction, random, saturate, smoothstep }
import ./batches { Batch }
import ./cell { Ride }
import ./heaps
import ./membrane
import ./metabolism { Departure, Metabolism, departure_ticks }
import ./molecules { Molecule, Substance, molecules_in }
import ./shapes { bead_spacing, middle_of, shape_of }
import ./timetable { approach_ticks, ride_ticks }
import ./transit

// The share of the way to its place that a bead has still to go after a tick.
const lag: F32 = 0.8

// The most of a push that a molecule in a heap takes in one frame, which is about two ticks' worth.
// With more it overshoots, is pushed back in the next frame, and so shakes.
const most_push: F32 = 0.35

// Like ingredients set off for their station this many ticks apart.
const queue_ticks = 9

// A molecule, with a place for each of its beads.
pub data Figure { molecule: Molecule, places: List<Vec2>, opacity: F32 = 1 }

// `places` has where each bead was last drawn, by its serial number.
pub type Crowd { pub readonly figures: List<Figure> = [], places: Map<Int, Vec2> = Map() }

pub fn Crowd.new(life: Metabolism) -> Crowd {
  // The heaps take a moment to spread out.
  var crowd = Crowd {}
  for _ in 0..80 { crowd.follow(life, 3) }
  crowd
}

// Catches up with the cell, which has run for `ticks` since the last call.
pub fn Crowd.follow(edit self, life: Metabolism, ticks: Int) {
  now = life.now
  moving = life.cell.rides.map(ride => riding(ride, now))
    + life.cell.batches.flat_map(batch => reacting(batch, now))
  behind = lag.pow(F32(ticks))
  strength = min(most_push / (1 - behind), 1)

  // A swept molecule drifts out only if it's still in the picture.
  var figures = life.departures
    .filter(departure => not departure.is_swept or @has(departure.molecule))
    .map(departure => drifting(departure, now))
  for substance in Substance.all {
    figures.append(@heap(substance, life.cell.waiting, moving, now, strength))
  }

  figures.append(moving)

  var places = Map<Int, Vec2>()
  for edit figure in figures {
    for k, bead in figure.molecule.beads {
      if @places.get(bead.serial) is some(before) {
        figure.places[k] = figure.places[k].mix(before, behind)
      }

      places[bead.serial] = figure.places[k]
    }
  }

  (@figures, @places) = (figures, places)
}

fn Crowd.has(self, molecule: Molecule) -> Bool { @places.has(molecule.beads[0].serial) }

// Takes whatever has been swept out of the picture for good, and returns how it lay. Nothing else
// moves.
pub fn Crowd.remove_swept(edit self, life: Metabolism) -> List<Figure> {
  swept =
    life.departures.filter(departure => departure.is_swept).map(departure => departure.molecule)
  removed = @figures.filter(figure => swept.has(figure.molecule))
  @figures.retain(figure => not swept.has(figure.molecule))
  for molecule in swept {
    for bead in molecule.beads { _ = @places.swap_remove(bead.serial) }
  }

  removed
}

// A number from 0 to 1 that stays with a molecule, to keep it out of step with the others.
fn quirk(molecule: Molecule) -> F32 { random(molecule.beads[0].serial) }

// Each molecule tumbles slowly, at its own rate.
fn facing_of(molecule: Molecule, now: Int) -> Vec2 {
  turns = F64(quirk(molecule) - 0.5) * F64(now) / 500.0
  direction((quirk(molecule) + F32(turns - turns.floor())) * tau)
}

fn figure_at(molecule: Molecule, center: Vec2, now: Int) -> Figure {
  facing = facing_of(molecule, now)
  Figure {
    molecule,
    places: shape_of(molecule.substance).offsets.map(offset => center + offset.rotate(facing)),
  }
}

fn riding(ride: Ride, now: Int) -> Figure {
  progress = F32(now - ride.since) / F32(ride_ticks(ride))
  figure =
    figure_at(ride.molecule, transit.way_out(ride.from, ride.molecule.substance).at(progress), now)

  // Food that's still in its dropper can't be seen.
  Figure {
    ..figure,
    opacity: if ride.from is none { saturate(F32(now - ride.since) / 12) } else { 1 },
  }
}

// The ingredients ride in, and are then strung into one ring inside the station.
fn reacting(batch: Batch, now: Int) -> List<Figure> {
  age = now - batch.since
  if age >= approach_ticks { return strung(batch, now) }
  List.filled_by(batch.ingredients.size, k => {
    molecule = batch.ingredients[k]
    delay = molecules_in(batch.ingredients[..k], molecule.substance) * queue_ticks
    duration = approach_ticks - (batch.station.needs(molecule.substance) - 1) * queue_ticks
    way = transit.way_in(batch.station, molecule.substance)
    figure_at(molecule, way.at(F32(age - delay) / F32(duration)), now)
  })
}

fn strung(batch: Batch, now: Int) -> List<Figure> {
  (center, spin) = (transit.stop(batch.station), facing_of(batch.ingredients[0], now))
  ring = shapes.ring(batch.ingredients.sum(molecule => molecule.beads.size))
  var figures = List<Figure>(), from = 0
  for molecule in batch.ingredients {
    to = from + molecule.beads.size
    places = ring[from..to].map(offset => center + offset.rotate(spin) * bead_spacing)
    figures.push(Figure { molecule, places })
    from = to
  }

  figures
}

// A molecule that has left heads out through the nearest part of the membrane, and fades there.
fn drifting(departure: Departure, now: Int) -> Figure {
  (molecule, progress) = (departure.molecule, F32(now - departure.since) / F32(departure_ticks))
  start = transit.platform(molecule.substance)
  heading = membrane.outward(start).rotate(direction((quirk(molecule) - 0.5) * 1.4))
  reach = max(-membrane.distance_to(start), 0) * 1.4 + 150
  figure = figure_at(molecule, start + heading * (reach * progress), now)
  Figure { ..figure, opacity: smoothstep(1, 0.7, progress) }
}

// A heap makes way for molecules that are passing. The pool has so much traffic that it doesn't.
fn Crowd.heap(
  self,
  substance: Substance,
  waiting: [Molecule],
  moving: [Figure],
  now: Int,
  strength: F32,
) -> List<Figure> {
  var neighbors = List<Vec2>()
  for molecule in waiting {
    if heaps.are_together(molecule.substance, substance) { neighbors.push(@center_of(molecule)) }
  }

  for figure in moving {
    is_passing = figure.molecule.substance == substance and not substance.is_carrier()
    if is_passing { neighbors.push(@center_of(figure.molecule)) }
  }

  waiting.filter(molecule => molecule.substance == substance).map(molecule => {
    lean = direction(quirk(molecule) * tau) * 3
    center = heaps.jostle(substance, @center_of(molecule), lean, neighbors, strength)
    figure_at(molecule, center, now)
  })
}

// One that hasn't been drawn yet starts a little off its platform, so that no two coincide.
fn Crowd.center_of(self, molecule: Molecule) -> Vec2 {
  places = molecule.beads.filter_map(bead => @places.get(bead.serial))
  if not places.is_empty() { return middle_of(places) }
  transit.platform(molecule.substance) + direction(quirk(molecule) * 99) * (quirk(molecule) * 30)
}
