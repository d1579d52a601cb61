// The parts of the map that never change: its tracks, wires and platforms.
import shading { Rgb, direction }
import ./colors { Line, line_of }
import ./membrane
import ./molecules { Substance }
import ./paths { Path }
import ./stations { Station }
import ./strokes { Stroke, disc }
import ./transit { platform, way_in, way_out }

const track_radius: F32 = 4.5

// Tracks are darker than their line's color, so that the beads stand out on them.
pub const track_shade: F32 = 0.62

pub const store_radius: F32 = 84
const wire_dot_spacing: F32 = 9

// Wires lie under tracks, and tracks under platforms.
pub fn strokes() -> List<Stroke> {
  var all = [Substance.fat, :protein].flat_map(store) + drive_shaft()
  all.append(Station.all.flat_map(wire))
  for supply in [Substance.sugar, :amino, :oxygen] {
    all.append(track(way_out(none, supply), line_of(supply).color))
  }

  all.push(disc(transit.source(:oxygen), 11, Line.air.color))

  // Going backward puts the wheel's loose carbon over the ring that it crosses.
  for station in reverse Station.all { all.append(tracks_of(station)) }
  all + Substance.all.filter(substance => not substance.is_carrier()).flat_map(marker)
}

fn tracks_of(station: Station) -> List<Stroke> {
  var all = List<Stroke>()
  for substance in Substance.all {
    if substance.is_carrier() { continue }
    color = track_line(station, substance).color
    if station.inputs.has(substance) { all.append(track(way_in(station, substance), color)) }
    if station.outputs.has(substance) { all.append(track(way_out(station, substance), color)) }
  }

  all
}

// A branch keeps its own color all the way to the platform where it joins another line.
fn track_line(station: Station, substance: Substance) -> Line {
  match (station, substance) {
    (:press | :melter, _) => :fat
    (:stripper, :triplet) => :amino
    else => line_of(substance)
  }
}

// A track, with an arrowhead at its middle.
fn track(path: Path, color: Rgb) -> List<Stroke> {
  var all = List.filled_by(path.points.size - 1, k => Stroke {
    from: path.points[k],
    to: path.points[k + 1],
    radius: track_radius,
    color: color * track_shade,
  })

  (tip, heading) = (path.at(0.5), path.heading(0.5))
  for turn in [F32(-2.4), 2.4] {
    all.push(Stroke {
      from: tip,
      to: tip + heading.rotate(direction(turn)) * 6,
      radius: 1.1,
      color: colors.cytoplasm,
    })
  }

  all
}

// The dotted line from the pool to a station, if it uses carriers.
fn wire(station: Station) -> List<Stroke> {
  carrier = station.inputs.first_where(input => input.is_carrier()) else return []
  path = way_in(station, carrier)
  dots = (path.length / wire_dot_spacing).to_int_clamped(1, 500)
  List.filled_by(dots, k => disc(path.at(F32(k) / F32(dots)), 1.3, Line.wire.color, opacity: 0.6))
}

// A store is a sac round its platform.
fn store(substance: Substance) -> List<Stroke> {
  (at, color) = (platform(substance), line_of(substance).color)
  [
    disc(at, store_radius, color, opacity: 0.07),
    disc(at, store_radius - 2, colors.ink, opacity: 0.6),
  ]
}

// The Motor drives the hairs on the membrane.
fn drive_shaft() -> List<Stroke> {
  from = transit.stop(:motor)
  to = from - membrane.outward(from) * (membrane.distance_to(from) + 7)
  [Stroke { from, to, radius: track_radius, color: colors.membrane }]
}

fn marker(substance: Substance) -> List<Stroke> {
  (at, color) = (platform(substance), line_of(substance).color)
  [disc(at, 11, color), disc(at, 6.5, colors.ink)]
}
