// The hairs that the cell swims with. They beat as hard as the Motor works, which shows at a glance
// whether the cell has charge to spare.
import gpu
import graphics { RenderPass }
import math { tau }
import shading { Quad, Rgba, Vec2, abs, direction, mix, sin }
import ./colors
import ./membrane
import ./metabolism { Metabolism }
import ./strokes { coverage }
import ./transit

const hair_count = 168
const hair_length: F32 = 34
const waves_round_the_cell: F32 = 12

// `vigor` is about 1 when the Motor runs at its normal pace. `beat` is the angle that the hairs
// have reached in their stroke, and `distance` is how far the cell has swum.
pub data Swimmer { vigor: F32 = 1, beat: F32 = 0, distance: F64 = 0.0 }

pub fn Swimmer.follow(edit self, life: Metabolism, ticks: Int) {
  effort = F32(life.cell.batches.count(batch => batch.station == :motor)) * 0.8
  @vigor = mix(effort, @vigor, F32(0.985).pow(F32(ticks)))
  @beat = shading.modulo(@beat + @vigor * F32(ticks) * 0.09, tau)
  @distance += F64(@vigor) * F64(ticks) * 0.4
}

pub data Hair { root: Vec2, outward: Vec2, phase: F32 }

pub const hairs = plant_hairs()

// Walks round the membrane in even steps, stepping back on to it each time.
fn plant_hairs() -> List<Hair> {
  var root = shading.vec2(transit.size.x / 2, 0), all = List<Hair>()
  for k in 0..hair_count {
    root -= membrane.outward(root) * membrane.distance_to(root)
    outward = membrane.outward(root)
    all.push(Hair {
      root: root + outward * 5,
      outward,
      phase: F32(k) / F32(hair_count) * waves_round_the_cell * tau,
    })

    root += outward.perpendicular() * (membrane.perimeter / F32(hair_count))
  }

  all
}

pub fn draw(edit pass: RenderPass, swimmer: Swimmer, grain: F32) {
  (vigor, beat) = (min(swimmer.vigor, 1.2), swimmer.beat)
  pass.draw_quads(
    gpu.Buffer.of(hairs),
    :alpha,
    hair => Quad.square(hair.root + hair.outward * (hair_length / 2), hair_length * 0.9),
    (pixel, hair) => hair.color_at(pixel.position_2d(), vigor, beat, grain),
  )
}

// A hair that isn't driven shrinks, droops and dims.
fn Hair.color_at(self, at: Vec2, vigor: F32, beat: F32, grain: F32) -> Rgba? {
  along = (at - @root).dot(@outward) / (hair_length * mix(0.55, 0.9, vigor))
  if along < 0 or along > 1 { return none }
  bend = mix(0.9, sin(beat - @phase - along * 1.6), min(vigor, 1)) * along * along * 15
  outside = abs((at - @root).dot(@outward.perpendicular()) - bend) - mix(1.8, 0.6, along)
  colors.membrane.with_alpha(
    coverage(outside, grain * 1.3) * mix(0.25, 0.8, vigor) * (1 - along * along * 0.7)
  )
}
