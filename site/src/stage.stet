// The canvas, and the map that lies over it. The canvas fills the stage, and each frame is drawn to
// line up with wherever the map then is.
import browser
import gpu
import graphics
import page { Rect }
import shading { Camera2d, vec2 }
import extra/zoomable { Zoom, Zoomable }
import ./labels { Labels }
import ./presses
import ./session
import ./transit
import ./viewport { Layout }

var screen: HTMLCanvasElement? = none
var has_gpu: Bool? = none
var zoom = Zoom()

// A browser may take its GPU away, as after a long sleep, and then have none for a while.
task find_gpu {
  loop {
    @has_gpu = await gpu.start()
    if @has_gpu == true {
      await gpu.lost()
      @has_gpu = none
    }

    await sleep(2s)
  }
}

task paint {
  run while @has_gpu == true and @screen is some(canvas)

  loop {
    _ = await Window.next_frame()
    graphics.resize_to_display(canvas)
    if find_camera() is some(camera) { session.draw(canvas, camera) }
  }
}

fn find_camera() -> Camera2d? {
  (window, map) = (try page.rect("#picture"), try page.rect("#map"))
  if map.width < 1.0 or window.height < 1.0 { return none }
  units_per_pixel = transit.size.x / F32(map.width)
  Camera2d {
    top_left: vec2(F32(window.x - map.x), F32(window.y - map.y)) * units_per_pixel,
    size: vec2(F32(window.width), F32(window.height)) * units_per_pixel,
  }
}

// Shows the stop that has the focus, unless a pointer put it there, which isn't `:focus-visible`.
fn follow_keyboard() {
  if not page.exists(".stop :focus-visible") { return }
  layout = Layout {
    stage: box_of(".stage"),
    cover: box_of(".zoomable-buttons"),
    map: box_of("#map"),
  }

  buttons = [box_of(".stop:focus-within .down"), box_of(".stop:focus-within .up")]
  @zoom = viewport.showing(@zoom, layout, box_of(".stop:focus-within .ring"), buttons)
}

fn box_of(selector: Str) -> Rect { page.rect(selector) else panic("{selector} is always drawn") }

pub view Stage() {
  <presses.Surface class="stage" zoom={edit @zoom}>
    <canvas
      id="picture"
      role="img"
      aria-label="A cell drawn as a transit map, with molecules of beads riding between its stations"
      on.mount={@screen = element}
    ></canvas>
    <Zoomable label="Map of the cell" zoom={edit @zoom} most={4.0} fills={true} wheel_zooms={true}>
      <div id="map" on.focusin={follow_keyboard()}><Labels/></div>
    </Zoomable>
    if @has_gpu == false {
      <p class="alert" role="alert">"This page needs WebGPU to draw the cell."</p>
    }
  </presses.Surface>
}
