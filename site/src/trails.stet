// The glow that dyed beads leave behind them, which traces the routes that a meal has taken.
import gpu
import graphics { Frame, RenderPass, Texture }
import shading { Camera2d, Quad, Vec2, exp, smoothstep }
import ./colors
import ./crowd { Crowd, Figure }
import ./transit

// The trails are kept in the map's own units, so that they stay put when the view moves.
const whole_map = Camera2d { top_left: Vec2.zero(), size: transit.size }
const spot_radius: F32 = 15
const wipe_radius = spot_radius * 2
const fade_ticks: F32 = 130

// Fades the last frame's trails by `ticks`, or wipes them if that's none, and adds a spot under
// each bead of this meal. A heap that has been cleared away takes its glow with it.
pub fn extend(edit frame: Frame, crowd: Crowd, meal: Int, ticks: Int?) -> Texture {
  kept = ticks.map(passed => exp(-F32(passed) / fade_ticks)) else 0
  spots = crowd.figures.flat_map(figure => dyed_places(figure, meal))
  wiped = crowd.just_cleared.flat_map(figure => dyed_places(figure, meal))
  frame.render_to_persistent_texture(0, 700, 450, (edit pass, before) => {
    pass.camera = whole_map
    pass.fill(pixel => pixel.sample(before, pixel.uv).rgb() * kept)
    pass.draw_quads(
      gpu.Buffer.of(wiped),
      :multiply,
      spot => Quad.square(spot, wipe_radius),
      (pixel, spot) => shading.gray(
        if (pixel.position_2d() - spot).length() < wipe_radius { 0 } else { 1 }
      ).opaque(),
    )
    pass.draw_quads(
      gpu.Buffer.of(spots),
      :max,
      spot => Quad.square(spot, spot_radius),
      (pixel, spot) => shading.gray(
        smoothstep(spot_radius, 2, (pixel.position_2d() - spot).length())
      ).opaque(),
    )
  })
}

fn dyed_places(figure: Figure, meal: Int) -> List<Vec2> {
  var places = List<Vec2>()
  for k, bead in figure.molecule.beads {
    if bead.is_dyed(meal) and figure.opacity == 1 { places.push(figure.places[k]) }
  }

  places
}

pub fn draw(edit pass: RenderPass, trails: Texture) {
  pass.draw_quads(
    gpu.Buffer.of([transit.size]),
    :add,
    size => Quad.rectangle(size / 2, size, 0),
    (pixel, _) => colors.dye.with_alpha(pixel.sample(trails, pixel.uv).r.powi(2) * 0.42),
  )
}
