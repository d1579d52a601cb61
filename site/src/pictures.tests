// Helpers for tests that look at what the GPU has drawn.
import shading { Rgb, Vec2 }
import test_tabs { BrowserTab, TestColor, css, open_blank_tab, wait }
import ./browsing { map_box, use_few_frames }
import ./transit

// Drawing in software is slow, so it's only turned on by `look`.
pub fn open_cell(width: Int = 1320, height: Int = 640, is_paused: Bool = false) -> BrowserTab {
  tab = open_blank_tab()
  tab.add_gpu()
  tab.resize(width, height)
  tab.visit("/")
  if is_paused { tab.click("Pause") }
  look(tab)
  tab
}

pub fn look(tab: BrowserTab) {
  tab.set_gpu_drawing(true)
  wait(50ms)
  tab.set_gpu_drawing(false)
}

// Lets the cell run, in few frames so that it's quick, and then draws it.
pub fn run_and_look(tab: BrowserTab, time: Duration) {
  use_few_frames(tab)
  wait(time)
  tab.set_frame_rate(60)
  look(tab)
}

// The picture's color under a place on the map.
pub fn color_on_map(tab: BrowserTab, at: Vec2) -> TestColor {
  (map, canvas) = (map_box(tab), tab.bounding_box(css("canvas")))
  scale = map.width / F64(transit.size.x)
  tab.color_at(
    css("canvas"),
    map.x - canvas.x + F64(at.x) * scale,
    map.y - canvas.y + F64(at.y) * scale,
  )
}

pub fn looks_like(seen: TestColor, color: Rgb, slack: F32 = 24) -> Bool {
  wanted = color.to_srgb() * 255
  max(
    (F32(seen.r) - wanted.r).abs(),
    max((F32(seen.g) - wanted.g).abs(), (F32(seen.b) - wanted.b).abs()),
  ) <= slack
}
