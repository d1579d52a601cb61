// The glow that dyed beads leave behind them, which traces the routes that a meal has taken.
import gpu
import graphics { Frame, RenderPass, Texture }
import shading { Camera2d, Quad, Vec2, exp, smoothstep }
import ./colors
import ./crowd { Figure }
import ./metabolism { Metabolism }
import ./transit

// The trails are kept in the map's own units, so that they stay put when the view moves.
const whole_map = Camera2d { top_left: Vec2.zero(), size: transit.size }
const spot_radius: F32 = 15
const wipe_radius = spot_radius * 2
const fade_ticks: F32 = 130

// A circle in which the glow is rubbed out.
data Wipe { center: Vec2, radius: F32 }

const everywhere = Wipe { center: transit.size / 2, radius: transit.size.x }

// The glow itself stays on the GPU. `meal` is whose glow that is, or none if it isn't this cell's
// yet, and `drawn_at` is the tick that it was last drawn at. `wipes` stand until the cell runs.
pub type Trails { meal: Int? = none, drawn_at: Int, wipes: List<Wipe> = [] }

pub fn Trails.new(life: Metabolism) -> Trails { Trails { drawn_at: life.now } }

// Rubs out the glow round these molecules' dyed beads.
pub fn Trails.wipe_round(edit self, figures: [Figure], meal: Int) {
  @wipes.append(dyed_places(figures, meal).map(center => Wipe { center, radius: wipe_radius }))
}

pub fn Trails.end_wipes(edit self) { @wipes.clear() }

// Fades the last frame's trails, wipes those that are to go, and adds a spot under each dyed bead.
// All of another meal's are to go.
pub fn Trails.extend(edit self, edit frame: Frame, figures: [Figure], life: Metabolism) -> Texture {
  kept = exp(-F32(life.now - @drawn_at) / fade_ticks)
  wipes = gpu.Buffer.of(if @meal == life.meal { @wipes } else { [everywhere] })
  spots = dyed_places(figures, life.meal)
  (@meal, @drawn_at) = (life.meal, life.now)
  frame.render_to_persistent_texture(0, 700, 450, (edit pass, before) => {
    pass.camera = whole_map
    pass.fill(pixel => pixel.sample(before, pixel.uv).rgb() * kept)
    pass.draw_quads(
      wipes,
      :multiply,
      wipe => Quad.square(wipe.center, wipe.radius),
      (pixel, wipe) => shading.gray(
        if (pixel.position_2d() - wipe.center).length() < wipe.radius { 0 } else { 1 }
      ).opaque(),
    )
    pass.draw_quads(
      gpu.Buffer.of(spots),
      :max,
      spot => Quad.square(spot, spot_radius),
      (pixel, spot) => shading.gray(
        smoothstep(spot_radius, 2, (pixel.position_2d() - spot).length())
      ).opaque(),
    )
  })
}

fn dyed_places(figures: [Figure], meal: Int) -> List<Vec2> {
  var places = List<Vec2>()
  for figure in figures {
    for k, bead in figure.molecule.beads {
      if bead.is_dyed(meal) and figure.opacity == 1 { places.push(figure.places[k]) }
    }
  }

  places
}

pub fn draw(edit pass: RenderPass, trails: Texture) {
  pass.draw_quads(
    gpu.Buffer.of([transit.size]),
    :add,
    size => Quad.rectangle(size / 2, size, 0),
    (pixel, _) => colors.dye.with_alpha(pixel.sample(trails, pixel.uv).r.powi(2) * 0.42),
  )
}
