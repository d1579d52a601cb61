// How molecules settle into a heap while they wait.
import shading { Vec2 }
import ./membrane
import ./molecules { Substance }
import ./pool
import ./shapes { shape_of }
import ./transit

// Each substance has a heap to itself, except that the two kinds of carrier share the pool.
pub fn are_together(one: Substance, other: Substance) -> Bool {
  one == other or (one.is_carrier() and other.is_carrier())
}

// Where a molecule goes next. It's drawn toward its platform, and pushed by its neighbors. Each
// has its own `lean` to one side, or those that came down one track would stay in a line.
// `strength` scales the pull and the pushes, but a wall always puts it right back.
pub fn jostle(
  substance: Substance,
  center: Vec2,
  lean: Vec2,
  neighbors: [Vec2],
  strength: F32,
) -> Vec2 {
  radius = shape_of(substance).radius
  pull: F32 = if substance.is_carrier() { 0.07 } else { 0.04 }
  center.mix(transit.platform(substance) + lean, pull * strength)
    + shove(center, radius, neighbors) * strength
    + rebound(substance, center, radius)
}

// How far a molecule is pushed by those that overlap it. It doesn't push itself, being no way off.
fn shove(center: Vec2, radius: F32, neighbors: [Vec2]) -> Vec2 {
  var sum = Vec2.zero()
  for neighbor in neighbors {
    overlap = 2 * radius - (center - neighbor).length()
    if overlap > 0 {
      sum += (center - neighbor).normalize_or_zero() * (overlap * 0.8)
    }
  }

  sum
}

// How far a molecule is pushed back in by the membrane, or a carrier by the rim of the pool.
fn rebound(substance: Substance, center: Vec2, radius: F32) -> Vec2 {
  (outside, outward) = if substance.is_carrier() {
    ((center - transit.pool).length() - pool.radius, (center - transit.pool).normalize_or_zero())
  } else {
    (membrane.distance_to(center), membrane.outward(center))
  }

  outward * -max(outside + radius + 8, 0)
}
