// Lines on the map that something can travel along.
import shading { Vec2, direction }

const corner_radius: F32 = 22
const curve_pieces = 16

pub type Path { pub readonly points: List<Vec2>, pub readonly length: F32 } where points.size >= 2

fn Path.of(take points: List<Vec2>) -> Path {
  var length: F32 = 0
  for k in 1..points.size { length += (points[k] - points[k - 1]).length() }
  Path { points, length }
}

// Straight runs between these points, with each corner rounded off.
pub fn Path.through(corners: [Vec2]) -> Path {
  require corners.size >= 2

  var points: List<Vec2> = [corners[0]]
  for k in 1..corners.size - 1 {
    corner = corners[k]
    before = corner + (corners[k - 1] - corner).normalize_or_zero() * corner_radius
    after = corner + (corners[k + 1] - corner).normalize_or_zero() * corner_radius
    points.append(curve(before, corner, after, 5))
  }

  points.push(corners[corners.size - 1])
  Path.of(points)
}

// A curve that bows out to one side by `bow` times its length, or to the other if that's negative.
pub fn Path.bowed(from: Vec2, to: Vec2, bow: F32) -> Path {
  Path.of(
    curve(from, from.mix(to, 0.5) + (to - from).perpendicular() * (2 * bow), to, curve_pieces)
  )
}

// The shorter way round a circle, between two points that are on it.
pub fn Path.around(center: Vec2, from: Vec2, to: Vec2) -> Path {
  (start, end) = (from - center, to - center)
  turn = start.cross(end).atan2(start.dot(end))
  Path.of(
    List.filled_by(
      curve_pieces + 1,
      k => center + start.rotate(direction(turn * F32(k) / F32(curve_pieces))),
    )
  )
}

fn curve(from: Vec2, pull: Vec2, to: Vec2, pieces: Size) -> List<Vec2> {
  List.filled_by(pieces + 1, k => {
    progress = F32(k) / F32(pieces)
    from.mix(pull, progress).mix(pull.mix(to, progress), progress)
  })
}

// The point that's this share of the way along. It stays at an end for a share outside 0 to 1.
pub fn Path.at(self, progress: F32) -> Vec2 {
  var remaining = max(progress, 0) * @length
  for k in 1..@points.size {
    piece = (@points[k] - @points[k - 1]).length()
    if remaining < piece { return @points[k - 1].mix(@points[k], remaining / piece) }
    remaining -= piece
  }

  @points[@points.size - 1]
}

pub fn Path.heading(self, progress: F32) -> Vec2 {
  (@at(progress + 0.02) - @at(progress - 0.02)).normalize_or_zero()
}
