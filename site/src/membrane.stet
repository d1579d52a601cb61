// The cell's body, and the water round it.
import shading { Rgb, Vec2, abs, exp, fract, noise, smoothstep, vec2 }
import ./colors
import ./strokes { coverage }
import ./transit

// The cell is a box with very round corners.
const center = transit.size / 2
const half_size = vec2(612, 385)
const corner_radius: F32 = 245

// This is negative inside the cell.
pub fn distance_to(at: Vec2) -> F32 {
  beyond = (at - center).abs() - half_size + corner_radius
  beyond.max(Vec2.zero()).length() + min(max(beyond.x, beyond.y), 0) - corner_radius
}

// The direction of the shortest way out.
pub fn outward(at: Vec2) -> Vec2 {
  here = distance_to(at)
  vec2(distance_to(at + vec2(1, 0)) - here, distance_to(at + vec2(0, 1)) - here).normalize_or_zero()
}

pub fn color_at(at: Vec2, time: F32, grain: F32) -> Rgb {
  outside = distance_to(at)
  body = if outside > 0 { water(at, outside, time) } else { cytoplasm(at, -outside, time, grain) }

  // A membrane has two layers.
  wall = body.mix(colors.membrane * 0.13, coverage(abs(outside) - 5, grain))
  wall.mix(colors.membrane, coverage(abs(abs(outside) - 5) - 1.1, grain))
}

fn water(at: Vec2, outside: F32, time: F32) -> Rgb {
  murk = noise(at * 0.004 + vec2(time * 0.03, 0))
  colors.water * (0.7 + murk * 0.9) + colors.membrane * (0.05 * exp(-outside / 26))
}

fn cytoplasm(at: Vec2, depth: F32, time: F32, grain: F32) -> Rgb {
  clouds = noise(at * 0.007 + vec2(time * 0.04, time * -0.025))
  grid = coverage(((at / 35).map(fract) - 0.5).length() * 35 - 0.9, grain)
  colors.cytoplasm * (0.72 + clouds * 0.4 + grid * 0.9)
    + colors.membrane * (0.06 * exp(-depth / 30))
}
