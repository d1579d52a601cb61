// Draws the molecules: glossy beads on threads, and carriers that shine while they're charged.
import gpu
import graphics { RenderPass }
import shading { Quad, Rgb, Rgba, Vec2, abs, exp, saturate, smoothstep, vec2, white }
import ./colors
import ./crowd { Figure }
import ./shapes { bead_radius, bead_spacing, carrier_radius, shape_of }
import ./strokes { Stroke, coverage }

data Ball { at: Vec2, color: Rgb, heart: Rgb, opacity: F32 }

data Carrier { at: Vec2, is_charged: Bool }

pub fn draw(edit pass: RenderPass, figures: [Figure], meal: Int, grain: F32) {
  var threads = List<Stroke>(), balls = List<Ball>(), carriers = List<Carrier>()
  for figure in figures {
    substance = figure.molecule.substance
    if substance.is_carrier() {
      carriers.push(Carrier { at: figure.places[0], is_charged: substance == :charged })
    } else {
      threads.append(threads_of(figure))
      balls.append(balls_of(figure, meal))
    }
  }

  strokes.draw(edit pass, threads, grain)
  pass.draw_quads(
    gpu.Buffer.of(balls),
    :alpha,
    ball => Quad.square(ball.at, bead_radius + grain),
    (pixel, ball) => ball.color_at(pixel.position_2d(), grain),
  )
  pass.draw_quads(
    gpu.Buffer.of(carriers),
    :premultiplied,
    carrier => Quad.square(carrier.at, carrier_radius * 3),
    (pixel, carrier) => carrier.color_at(pixel.position_2d(), grain),
  )
}

// A dyed carbon is green all through. A dyed nitrogen keeps a blue heart, to be told from it.
fn balls_of(figure: Figure, meal: Int) -> List<Ball> {
  List.filled_by(figure.places.size, k => {
    bead = figure.molecule.beads[k]
    plain = colors.of_element(bead.kind.element)
    color = if bead.is_dyed(meal) { colors.dye } else { plain }
    heart = if bead.is_dyed(meal) and bead.kind.element == :nitrogen {
      plain * plain
    } else {
      color
    }

    Ball { at: figure.places[k], color, heart, opacity: figure.opacity }
  })
}

// A dark casing sets the molecule off from the track, and a thread inside it joins each two beads.
fn threads_of(figure: Figure) -> List<Stroke> {
  (places, opacity) = (figure.places, figure.opacity)
  var casings = List<Stroke>(), threads = List<Stroke>()
  for k, from in places {
    is_last = k == places.size - 1
    next = if not is_last {
      places[k + 1]
    } else if shape_of(figure.molecule.substance).is_ring {
      places[0]
    } else {
      from
    }

    // Beads that are still far apart haven't joined yet.
    to = if (next - from).length() < bead_spacing * 2.2 { next } else { from }
    casings.push(Stroke { from, to, radius: bead_radius + 2, color: colors.ink, opacity })
    threads.push(Stroke { from, to, radius: 1.7, color: colors.paper * 0.45, opacity })
  }

  casings + threads
}

fn Ball.color_at(self, at: Vec2, grain: F32) -> Rgba {
  offset = (at - @at) / bead_radius
  from_light = (offset - vec2(-0.35, -0.4)).length()
  color = @color.mix(@heart, smoothstep(0.7, 0.55, offset.length()))
  lit = color * (1.1 - 0.36 * from_light * from_light)
    + white * (0.3 * smoothstep(0.45, 0.1, from_light))
  lit.with_alpha(@opacity * coverage((offset.length() - 1) * bead_radius, grain))
}

// A carrier is a diamond, which no atom is. A spent one is hollow.
fn Carrier.color_at(self, at: Vec2, grain: F32) -> Rgba {
  offset = at - @at
  outside = (abs(offset.x) + abs(offset.y)) * 0.55 + offset.length() * 0.35 - carrier_radius
  body = coverage(outside, grain)
  if not @is_charged {
    return colors.spent.mix(colors.ink, coverage(outside + 2, grain)).opaque() * body
  }

  glow = colors.charge * (
    0.3 * exp(-max(outside, 0) / 3.5)
      * smoothstep(carrier_radius * 3, carrier_radius * 2, offset.length())
  )
  glow.with_alpha(0)
    .mix(colors.charge.mix(white, saturate(-outside / carrier_radius - 0.45)).opaque(), body)
}
