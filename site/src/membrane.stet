// The cell's body, and the water round it.
import math
import shading { Rgb, Vec2, abs, exp, fract, noise, smoothstep, vec2 }
import ./colors
import ./strokes { coverage }
import ./transit

// The cell is a box with very round corners.
const center = transit.size / 2
const half_size = vec2(612, 385)
const corner_radius: F32 = 245

pub const perimeter: F32 = 4 * (half_size.x + half_size.y) - (8 - math.tau) * corner_radius

// This is negative inside the cell.
pub fn distance_to(at: Vec2) -> F32 {
  beyond = (at - center).abs() - half_size + corner_radius
  beyond.max(Vec2.zero()).length() + min(max(beyond.x, beyond.y), 0) - corner_radius
}

// The direction of the shortest way out.
pub fn outward(at: Vec2) -> Vec2 {
  here = distance_to(at)
  vec2(distance_to(at + vec2(1, 0)) - here, distance_to(at + vec2(0, 1)) - here).normalize_or_zero()
}

// `swum` is how far the water has streamed past, and `charge` is the share of the carriers that are
// charged, whose light fills the whole cell.
pub data Weather { time: F32, swum: F32, charge: F32 }

pub fn color_at(at: Vec2, weather: Weather, grain: F32) -> Rgb {
  outside = distance_to(at)
  body = if outside > 0 {
    water(at, outside, weather)
  } else {
    cytoplasm(at, -outside, weather, grain)
  }

  // A membrane has two layers.
  wall = body.mix(colors.membrane * 0.13, coverage(abs(outside) - 5, grain))
  wall.mix(colors.membrane, coverage(abs(abs(outside) - 5) - 1.1, grain))
}

fn water(at: Vec2, outside: F32, weather: Weather) -> Rgb {
  upstream = at - vec2(weather.swum, 0)
  murk = noise(upstream * 0.004)
  streaks = smoothstep(0.72, 1, noise(upstream * vec2(0.008, 0.09))) * murk
  colors.water * (0.7 + murk * 0.9)
    + colors.membrane * (0.05 * exp(-outside / 26) + streaks * 0.035)
}

fn cytoplasm(at: Vec2, depth: F32, weather: Weather, grain: F32) -> Rgb {
  clouds = noise(at * 0.007 + vec2(0.04, -0.025) * weather.time)
  grid = coverage(((at / 35).map(fract) - 0.5).length() * 35 - 0.9, grain)
  colors.cytoplasm * ((0.72 + clouds * 0.4 + grid * 0.9) * (0.62 + weather.charge * 0.55))
    + colors.membrane * (0.06 * exp(-depth / 30))
    + colors.membrane * (0.16 * weather.charge * exp(-(at - transit.pool).length() / 130))
}
