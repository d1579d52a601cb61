// The pool that the carriers rest in. Its rim is a gauge with a segment for each of them, wherever
// it is, and the segment is lit while that carrier is charged.
import gpu
import graphics { RenderPass }
import math { tau }
import shading { Quad, Rgba, Vec2, abs, floor, fract }
import ./cell { pool_size }
import ./colors
import ./strokes { coverage }
import ./transit

pub const radius: F32 = 84

pub fn draw(edit pass: RenderPass, charged: Int, grain: F32) {
  pass.draw_quads(
    gpu.Buffer.of([F32(charged)]),
    :alpha,
    _ => Quad.square(transit.pool, radius + 10),
    (pixel, lit) => color_at(pixel.position_2d() - transit.pool, lit, grain),
  )
}

// The segments are counted clockwise from the top.
fn color_at(offset: Vec2, lit: F32, grain: F32) -> Rgba {
  around = fract(offset.x.atan2(1e-4 - offset.y) / tau) * pool_size
  outside = max(
    abs(offset.length() - radius) - 3.5,
    (abs(fract(around) - 0.5) - 0.4) * tau * radius / pool_size,
  )
  water = colors.ink + colors.charge * (0.006 * lit / pool_size)
  segment = if floor(around) < lit { colors.charge } else { colors.spent * 0.2 }
  water.mix(segment, coverage(outside, grain))
    .with_alpha(coverage(offset.length() - radius - 7, grain))
}
