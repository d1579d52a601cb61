import shading { vec2 }
import test_tabs { css, open_tab, wait }
import ./colors { Line }
import ./pictures { color_on_map, look, looks_like, open_cell }

with test_tabs

test "the cell and its lines are drawn under the map, even when it's zoomed" {
  tab = open_cell()
  expect looks_like(color_on_map(tab, vec2(700, 20)), colors.water, slack: 10)
  expect looks_like(color_on_map(tab, vec2(700, 130)), colors.cytoplasm, slack: 14)
  expect looks_like(color_on_map(tab, vec2(700, 60)), colors.membrane, slack: 50)
  expect looks_like(color_on_map(tab, vec2(1085, 262)), Line.fat.color)
  expect looks_like(color_on_map(tab, vec2(440, 490)), Line.nitrogen.color)

  tab.click("Zoom in")
  look(tab)
  expect tab.bounding_box(css("#map")).height > 1000.0
  expect looks_like(color_on_map(tab, vec2(440, 490)), Line.nitrogen.color)
}

test "a browser without WebGPU is told so" {
  tab = open_tab("/")
  expect tab.is_visible("This page needs WebGPU to draw the cell.")
}
