// How each molecule's beads are arranged, so that substances can be told apart at a glance.
import math { tau }
import shading { Vec2, direction, vec2 }
import ./molecules { Substance }

pub const bead_radius: F32 = 5.3
pub const carrier_radius: F32 = 8
pub const bead_spacing: F32 = 11.4

// `offsets` go from the molecule's middle to each bead, and `radius` is the room that it takes in a
// heap. A ring's last bead is joined to its first.
pub data Shape { offsets: List<Vec2>, radius: F32, is_ring: Bool }

const shapes = Substance.all.map(measure)

pub fn shape_of(substance: Substance) -> read Shape { shapes[Int(substance)] }

fn measure(substance: Substance) -> Shape {
  places = sketch(substance)
  middle = middle_of(places)
  offsets = places.map(place => (place - middle) * bead_spacing)
  reach = offsets.map(offset => offset.length()).max() else 0
  radius = if substance.is_carrier() {
    carrier_radius + 1.5
  } else {
    reach * 0.92 + bead_radius + 3.5
  }

  Shape { offsets, radius, is_ring: substance is :sugar | :four | :five | :six }
}

// Neighboring beads are about 1 apart.
fn sketch(substance: Substance) -> List<Vec2> {
  count = substance.formula().size
  match substance {
    :sugar | :four | :five => ring(count)
    :six => [vec2(0, 0), vec2(1, 0), vec2(2, 0), vec2(1.5, 0.87), vec2(1, 1.73), vec2(0.5, 0.87)]
    :chain => ring(count + 2)[..count]
    :exhaust => [vec2(0, 0), vec2(-1, 0), vec2(1, 0)]
    :fat | :protein => fold(count, 4)
    else => List.filled_by(count, k => vec2(F32(k) * 0.87, F32(k % 2) * 0.5))
  }
}

pub fn ring(count: Size) -> List<Vec2> {
  turn = tau / F32(max(count, 2))
  List.filled_by(count, k => direction(turn * F32(k)) * (0.5 / (turn / 2).sin()))
}

// A chain that doubles back after each row of `width` beads.
fn fold(count: Size, width: Size) -> List<Vec2> {
  List.filled_by(count, k => {
    (row, along) = (k / width, k % width)
    vec2(F32(if row % 2 == 0 { along } else { width - 1 - along }), F32(row) * 1.05)
  })
}

pub fn middle_of(places: [Vec2]) -> Vec2 {
  var sum = Vec2.zero()
  for place in places { sum += place }
  sum / F32(max(places.size, 1))
}
