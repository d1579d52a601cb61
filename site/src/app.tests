// What the page draws as the cell runs.
import math
import shading { direction, vec2 }
import test_tabs { BrowserTab, becomes_true, css, open_tab, wait }
import ./browsing { map_box, open_slowly, use_few_frames }
import ./colors { Line }
import ./pictures { color_on_map, look, looks_like, open_cell, run_and_look }
import ./pool
import ./transit
import ./tracks { track_shade }
import ./tables { your_fates }

with test_tabs

test "the cell and its lines are drawn under the map, even when it's zoomed" {
  set_time_limit(8m)
  tab = open_cell()
  expect looks_like(color_on_map(tab, vec2(700, 20)), colors.water, slack: 10)
  expect looks_like(color_on_map(tab, vec2(700, 130)), colors.cytoplasm, slack: 14)
  expect looks_like(color_on_map(tab, vec2(700, 60)), colors.membrane, slack: 50)
  expect looks_like(color_on_map(tab, vec2(1085, 262)), Line.fat.color * track_shade)
  expect looks_like(color_on_map(tab, vec2(440, 490)), Line.nitrogen.color * track_shade)

  tab.click("Zoom in")
  look(tab)
  expect map_box(tab).height > 1000.0
  expect looks_like(color_on_map(tab, vec2(440, 490)), Line.nitrogen.color * track_shade)
}

test "leftovers heap up before a closed station, and the next one goes dark and says why" {
  set_time_limit(8m)
  tab = open_cell()
  tab.click("Opener")
  for _ in 0..2 { tab.click("Turn the Opener down") }
  run_and_look(tab, 45s)

  expect tab.texts(css("#stop-splitter small")) == ["short of open sugar"]
  expect looks_like(color_on_map(tab, transit.stop(:splitter) + vec2(0, 22)), colors.idle)
  expect tab.texts(css(".platform", showing: "sugar")) == ["sugar 12", "open sugar"]

  // A row across the heap, well above the track, crosses several beads.
  row = List.filled_by(25, k => transit.platform(:sugar) + vec2(F32(k) * 4 - 50, -32))
  expect row.count(at => looks_like(color_on_map(tab, at), colors.paper, slack: 60)) >= 4
}

fn lit_segments(tab: BrowserTab) -> List<Bool> {
  List.filled_by(24, k => {
    at = transit.pool + direction((F32(k) + 0.5 - 6) / 24 * math.tau) * pool.radius
    looks_like(color_on_map(tab, at), colors.charge)
  })
}

// How many of some points, well out from the top of the membrane, have a hair on them.
fn hairs_reaching(tab: BrowserTab) -> Int {
  List.filled_by(40, k => color_on_map(tab, vec2(600 + F32(k) * 3, 39))).count(seen => seen.g > 65)
}

test "closing the Furnace empties the pool's gauge, starves distant stations and stills the hairs" {
  set_time_limit(8m)
  tab = open_cell()
  expect lit_segments(tab).count(is_lit => is_lit) >= 14 and hairs_reaching(tab) >= 3

  for _ in 0..2 { tab.click("Turn the Furnace down") }
  run_and_look(tab, 25s)
  expect not lit_segments(tab)[6..].has(true) and hairs_reaching(tab) == 0
  for station in ["opener", "weaver", "motor"] {
    expect becomes_true(
      5s,
      () => tab.texts(css("#stop-{station} small")) == ["short of charged carriers"],
    )
  }
}

// The points along the sugar line, from its dropper to the Opener, that are this color.
fn on_sugar_line(tab: BrowserTab, color: shading.Rgb) -> Int {
  List
    .filled_by(40, k => vec2(70 + F32(k) * 5, 177))
    .count(at => looks_like(color_on_map(tab, at), color, slack: 60))
}

// A trail is green, but much dimmer than a dyed bead.
fn trail_beside_amino_line(tab: BrowserTab) -> Int {
  List
    .filled_by(24, k => color_on_map(tab, vec2(100 + F32(k) * 3, 408)))
    .count(seen => seen.b + 10 < seen.g < 180)
}

test "a dyed meal is drawn green, leaves a trail, and loses its dye when another is served" {
  set_time_limit(8m)
  tab = open_cell()
  expect on_sugar_line(tab, colors.dye) >= 2
  expect your_fates(tab) == [24, 0, 0, 0, 0, 0]
  expect trail_beside_amino_line(tab) == 0

  tab.click("Dye aminos")
  use_few_frames(tab)
  tab.set_gpu_drawing(true)
  wait(2s)
  expect on_sugar_line(tab, colors.dye) == 0 and tab.count(css(".beads .nitrogen")) == 6
  expect trail_beside_amino_line(tab) >= 8
}

// A cell in which a dyed amino meal has just left its trail. It goes on being drawn.
fn open_amino_trail() -> BrowserTab {
  tab = open_cell()
  tab.click("Dye aminos")
  use_few_frames(tab)
  tab.set_gpu_drawing(true)
  wait(2s)
  tab
}

test "a meal's trail stays while the cell is paused, and goes when another meal is dyed" {
  set_time_limit(8m)
  tab = open_amino_trail()
  tab.click("Pause")
  wait(200ms)
  expect trail_beside_amino_line(tab) >= 8

  // The last of these aminos is still in the dropper, so this dyes nothing.
  tab.click("Dye aminos")
  wait(200ms)
  expect tab.is_disabled("Dye aminos") and trail_beside_amino_line(tab) >= 8

  tab.click("Dye sugar")
  wait(200ms)
  expect trail_beside_amino_line(tab) == 0
}

test "however the dye comes to be on another meal, nothing glows where that one hasn't been" {
  set_time_limit(8m)
  button = each("Dye sugar", "Dye aminos", "Start over", "Sprint")
  tab = open_amino_trail()
  tab.click("Experiments")
  expect becomes_true(5s, () => tab.is_enabled(button))
  expect trail_beside_amino_line(tab) >= 8

  tab.click(button)
  wait(200ms)
  expect trail_beside_amino_line(tab) == 0
}

test "the panel follows a dyed meal into fuel, stores and exhaust" {
  set_time_limit(8m)
  tab = open_slowly()
  wait(30s)
  counts = your_fates(tab)
  expect counts.sum() == 24 and counts[0] == 0 and counts[1..4].all(count => count > 0)
  expect tab.count(css("#fates tr:nth-child(3) i")) == counts[2]
}

test "on a phone, the whole map fits above the panel" {
  set_time_limit(8m)
  tab = open_cell(width: 390, height: 800)
  (map, panel) = (map_box(tab), tab.bounding_box(css("aside")))
  expect map.x >= 0.0 and 380.0 < map.width <= 390.0 and map.y + map.height <= panel.y
  expect not tab.overflows_horizontally(css("html"))
    and not tab.overflows_horizontally(css("aside"))
  expect looks_like(color_on_map(tab, vec2(440, 490)), Line.nitrogen.color * track_shade)
}

test "the same cell is drawn again after the GPU has been lost" {
  set_time_limit(8m)
  tab = open_cell()
  tab.click("Furnace: Closed")
  tab.lose_gpu(missing_for: 1s)
  run_and_look(tab, 4s)
  expect looks_like(color_on_map(tab, transit.stop(:furnace)), colors.closed)
}

test "a browser without WebGPU is told so" {
  tab = open_tab("/")
  expect tab.is_visible("This page needs WebGPU to draw the cell.")
}
