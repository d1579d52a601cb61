// Draws one frame, from back to front.
import browser
import graphics { Frame }
import shading { Camera2d }
import ./beads
import ./colors
import ./crowd { Crowd }
import ./membrane
import ./metabolism { Metabolism }
import ./stops
import ./strokes
import ./tracks

const map_strokes = tracks.strokes()

pub fn draw(
  canvas: HTMLCanvasElement,
  camera: Camera2d,
  life: Metabolism,
  crowd: Crowd,
  time: F32,
) {
  frame = Frame.new(canvas)
  grain = camera.size.y / F32(frame.height)
  frame.render_to_screen(colors.water, (edit pass) => {
    pass.camera = camera
    pass.fill(pixel => membrane.color_at(pixel.position_2d(), time, grain))
    strokes.draw(edit pass, map_strokes, grain)
    stops.draw(edit pass, life, grain)
    beads.draw(edit pass, crowd.figures, grain)
  })
}
