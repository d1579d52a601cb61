// Draws the stations and the droppers, each as a ring that shows what it's doing.
import gpu
import graphics { RenderPass }
import math
import shading { Quad, Rgb, Rgba, Vec2, abs, exp, round, saturate, sin, smoothstep }
import ./colors { line_of }
import ./enzymes { Dial }
import ./metabolism { Food, Metabolism }
import ./stations { Station }
import ./strokes { coverage }
import ./timetable { approach_ticks, reaction_ticks }
import ./transit

pub const radius: F32 = 24

// The marks for the dial's setting are this far out, and this many radians apart.
pub const pip_radius = radius + 6.5
pub const first_pip: F32 = -1.15
pub const pip_angle: F32 = 0.36

// `pips` is how many of the dial's three marks are lit. `flash` rises to 1 as a reaction ends.
data Stop { at: Vec2, color: Rgb, pips: F32, spin: F32 = 0, flash: F32 = 0 }

// How far round each station's rotor is. It turns at its dial's speed while the station works.
pub type Rotors { turns: List<F32> }

pub fn Rotors.new() -> Rotors { Rotors { turns: List.filled(Station.all.size, F32(0)) } }

pub fn Rotors.follow(edit self, life: Metabolism, ticks: Int) {
  for station in Station.all {
    if not life.is_working(station) { continue }
    edit turn = @turns[Int(station)]
    turn = shading.fract(turn + F32(life.dial(station).speed * ticks) * 0.0025)
  }
}

pub fn draw(edit pass: RenderPass, life: Metabolism, rotors: Rotors, grain: F32) {
  stops = Station.all.map(station => station_stop(station, life, rotors))
    + Food.all.map(food => dropper(food, life))
  pass.draw_quads(
    gpu.Buffer.of(stops),
    :premultiplied,
    stop => Quad.square(stop.at, radius * 2.2),
    (pixel, stop) => stop.color_at(pixel.position_2d() - stop.at, grain),
  )
}

fn station_stop(station: Station, life: Metabolism, rotors: Rotors) -> Stop {
  oldest = life.cell.batches.find_where(batch => batch.station == station)
  age = oldest.map(index => life.now - life.cell.batches[index].since) else 0
  Stop {
    at: transit.stop(station),
    color: ring_color(life.dial(station), life.is_working(station)),
    pips: F32(Int(life.dial(station))),
    spin: rotors.turns[Int(station)],
    flash: saturate(F32(age - approach_ticks) / F32(reaction_ticks)),
  }
}

table ring_color(dial: Dial, is_working: Bool) -> Rgb {
  :closed | _     => colors.closed
  _       | false => colors.idle
  _       | true  => colors.paper
}

fn dropper(food: Food, life: Metabolism) -> Stop {
  dial = life.drip(food)
  color = if dial == :closed { colors.closed } else { line_of(food.supply).color }
  Stop { at: transit.source(food.supply), color, pips: F32(Int(dial)) }
}

fn Stop.color_at(self, offset: Vec2, grain: F32) -> Rgba {
  outside = offset.length() - radius
  halo = (
    @color * (0.25 * @flash * exp(-outside / 6) * smoothstep(radius, radius / 2, outside))
  ).with_alpha(0)
  body = colors.ink.mix(@color, max(coverage(abs(outside + 2) - 2.2, grain), @face(offset, grain)))
  @with_pips(halo, offset, grain).mix(body.opaque(), coverage(outside - 2.5, grain))
}

// A closed stop has a bar across it, and an open one a rotor that turns as it works.
fn Stop.face(self, offset: Vec2, grain: F32) -> F32 {
  if @pips == 0 {
    return coverage(max(abs(offset.x) - 13, abs(offset.y) - 3.5), grain)
  }

  blades = sin((offset.y.atan2(offset.x + 1e-4) - @spin * math.tau) * 3 + offset.length() * 0.16)
  0.1 * coverage(max(blades * offset.length() / 3, abs(offset.length() - 10.5) - 6), grain)
}

// The marks are three dashes at the top right.
fn Stop.with_pips(self, under: Rgba, offset: Vec2, grain: F32) -> Rgba {
  along = (offset.y.atan2(offset.x + 1e-4) - first_pip) / pip_angle
  nearest = shading.clamp(round(along), 0, 2)
  outside = max(
    abs(offset.length() - pip_radius) - 2,
    (abs(along - nearest) - 0.39) * pip_angle * pip_radius,
  )
  color = if nearest < @pips { colors.paper } else { colors.idle * 0.3 }
  under.mix(color.opaque(), coverage(outside, grain))
}
