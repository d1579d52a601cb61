// Draws one frame, from back to front.
import browser
import graphics { Frame }
import shading { Camera2d }
import ./beads
import ./cell { pool_size }
import ./cilia { Swimmer }
import ./colors
import ./crowd { Crowd }
import ./membrane { Weather }
import ./metabolism { Metabolism }
import ./pool
import ./stops { Rotors }
import ./strokes
import ./timetable { ticks_per_second }
import ./tracks
import ./trails { Trails }

const map_strokes = tracks.strokes()

// What the picture has to remember from one frame to the next. None of it affects the cell.
pub type Scene { crowd: Crowd, rotors: Rotors, trails: Trails, swimmer: Swimmer = Swimmer {} }

pub fn Scene.new(life: Metabolism) -> Scene {
  Scene { crowd: Crowd(life), rotors: Rotors(), trails: Trails(life) }
}

// Catches up with the cell, which has run for `ticks` since the last call.
pub fn Scene.follow(edit self, life: Metabolism, ticks: Int) {
  @crowd.follow(life, ticks)
  @rotors.follow(life, ticks)
  @swimmer.follow(life, ticks)
  @trails.end_wipes()
}

// Swept molecules leave the picture at once, with their glow, in place of drifting out.
pub fn Scene.remove_swept(edit self, life: Metabolism) {
  @trails.wipe_round(@crowd.remove_swept(life), life.meal)
}

pub fn Scene.draw(edit self, canvas: HTMLCanvasElement, camera: Camera2d, life: Metabolism) {
  var frame = Frame.new(canvas)
  grain = camera.size.y / F32(frame.height)
  charged = life.cell.carriers().charged
  weather = Weather {
    time: F32(life.now) / ticks_per_second,
    swum: F32(@swimmer.distance),
    charge: F32(charged) / pool_size,
  }

  glow = @trails.extend(edit frame, @crowd.figures, life)
  frame.render_to_screen(colors.water, (edit pass) => {
    pass.camera = camera
    pass.fill(pixel => membrane.color_at(pixel.position_2d(), weather, grain))
    cilia.draw(edit pass, @swimmer, grain)
    strokes.draw(edit pass, map_strokes, grain)
    trails.draw(edit pass, glow)
    pool.draw(edit pass, charged, grain)
    stops.draw(edit pass, life, @rotors, grain)
    beads.draw(edit pass, @crowd.figures, life.meal, grain)
  })
}
