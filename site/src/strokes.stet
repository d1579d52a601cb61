// A line with round ends, which is what most of the map is drawn with. One of no length is a disc.
import gpu
import graphics { RenderPass }
import shading { Quad, Rgb, Vec2, saturate }

pub data Stroke { from: Vec2, to: Vec2, radius: F32, color: Rgb, opacity: F32 = 1 }

pub fn disc(center: Vec2, radius: F32, color: Rgb, opacity: F32 = 1) -> Stroke {
  Stroke { from: center, to: center, radius, color, opacity }
}

// How much of a pixel a shape covers, if the pixel's center is this far outside it. `grain` is the
// width of a pixel.
pub fn coverage(outside: F32, grain: F32) -> F32 { saturate(0.5 - outside / grain) }

fn Stroke.quad(self, grain: F32) -> Quad {
  span = @to - @from
  Quad.rectangle(
    @from.mix(@to, 0.5),
    shading.vec2(span.length(), 0) + 2 * (@radius + grain),
    span.y.atan2(span.x + 1e-4),
  )
}

fn Stroke.distance_to(self, at: Vec2) -> F32 {
  span = @to - @from
  along = saturate((at - @from).dot(span) / max(span.length_squared(), 1e-4))
  (at - @from - span * along).length() - @radius
}

pub fn draw(edit pass: RenderPass, strokes: [Stroke], grain: F32) {
  pass.draw_quads(
    gpu.Buffer.of(strokes),
    :alpha,
    stroke => stroke.quad(grain),
    (pixel, stroke) => stroke.color.with_alpha(
      stroke.opacity * coverage(stroke.distance_to(pixel.position_2d()), grain)
    ),
  )
}
