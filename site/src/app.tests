import shading { vec2 }
import test_tabs { css, open_tab, wait }
import ./colors { Line }
import ./crowd { Crowd }
import ./metabolism { Metabolism }
import ./molecules { Substance }
import ./pictures { color_on_map, look, looks_like, open_cell }
import ./tracks { track_shade }

with test_tabs

test "the cell and its lines are drawn under the map, even when it's zoomed" {
  tab = open_cell()
  expect looks_like(color_on_map(tab, vec2(700, 20)), colors.water, slack: 10)
  expect looks_like(color_on_map(tab, vec2(700, 130)), colors.cytoplasm, slack: 14)
  expect looks_like(color_on_map(tab, vec2(700, 60)), colors.membrane, slack: 50)
  expect looks_like(color_on_map(tab, vec2(1085, 262)), Line.fat.color * track_shade)
  expect looks_like(color_on_map(tab, vec2(440, 490)), Line.nitrogen.color * track_shade)

  tab.click("Zoom in")
  look(tab)
  expect tab.bounding_box(css("#map")).height > 1000.0
  expect looks_like(color_on_map(tab, vec2(440, 490)), Line.nitrogen.color * track_shade)
}

// The page has run for a moment by the first picture, but what's in a heap has hardly moved.
test "each waiting bead is drawn in its place, in its element's color" {
  tab = open_cell()
  life = Metabolism.settled()
  for substance in [Substance.fat, :protein, :oxygen] {
    newest = life.cell.waiting.last_where(molecule => molecule.substance == substance)
      else panic("the heap is empty")
    figure = Crowd(life).figures.first_where(figure => figure.molecule == newest)
      else panic("it isn't in the crowd")
    for k, bead in newest.beads {
      expect looks_like(
        color_on_map(tab, figure.places[k]),
        colors.of_element(bead.kind.element),
        slack: 60,
      )
    }
  }
}

test "a browser without WebGPU is told so" {
  tab = open_tab("/")
  expect tab.is_visible("This page needs WebGPU to draw the cell.")
}
