import test_tabs { BoundingBox, BrowserTab, css, open_tab }
import ./browsing { map_box }
import ./stations { Station }

with test_tabs

fn open_zoomed(times: Int, width: Int = 1320, height: Int = 760) -> BrowserTab {
  tab = open_tab("/")
  tab.resize(width, height)
  tab.click("Pause")
  for _ in 0..times { tab.click("Zoom in") }
  tab
}

// Whether a stop's ring and both of its buttons are on the stage, and clear of the zoom buttons.
// The browser rounds its layout, so they may be half a pixel over the edge.
fn is_in_view(tab: BrowserTab, stop: Str) -> Bool {
  [stage, ring, down, up, cover] = tab.bounding_boxes(
    css(".stage, {stop} :is(.ring, .nudge), .zoomable-buttons")
  ) else panic("a stop has a ring and two buttons")
  [ring, down, up].all(
    part => stage.x - 0.5 <= part.x
      and part.x + part.width <= stage.x + stage.width + 0.5
      and stage.y - 0.5 <= part.y
      and part.y + part.height <= stage.y + stage.height + 0.5
      and not part.overlaps(cover)
  )
}

test "Tab from the Furnace to the Opener brings the Opener into view, at the same zoom" {
  set_time_limit(2m)
  tab = open_zoomed(2)
  width = map_box(tab).width
  tab.focus("Furnace")
  expect not is_in_view(tab, "#stop-opener")
  for _ in 0..3 { tab.press("tab") }
  expect tab.is_focused("Opener") and is_in_view(tab, "#stop-opener")
  expect map_box(tab).width == width

  shown = map_box(tab)
  tab.press("tab")
  expect tab.is_focused("Turn the Opener down") and map_box(tab) == shown
}

// Presses a key that takes the focus to a stop. That has to end up in view, at the same zoom, and
// the map may only move if it wasn't.
fn reach(tab: BrowserTab, key: Str, stop: Str) {
  (before, was_in_view) = (map_box(tab), is_in_view(tab, stop))
  tab.press(key)
  expect tab.count(css("{stop} :focus")) == 1 and is_in_view(tab, stop)
  after = map_box(tab)
  expect (after.width - before.width).abs() < 0.01
  if was_in_view { expect after == before }
}

test "whichever stop the keyboard reaches is in view, in any window and at any zoom" {
  set_time_limit(4m)
  (width, height) = each((1320, 760), (1900, 500), (390, 800))
  tab = open_zoomed(each(0..=2), width, height)
  drips = ["sugar", "amino"].map(food => ".stop:has(#dropper-{food})")
  stops = drips.flat_map(drip => List.filled(2, drip))
    + Station.all.flat_map(station => List.filled(3, "#stop-{station.name}"))
  expect tab.count(css("#map button")) == stops.size

  tab.focus(css(".zoomable-frame"))
  for stop in stops { reach(tab, "tab", stop) }
  tab.press("tab")
  for stop in stops.reversed() { reach(tab, "shift+tab", stop) }
}

// Drags the map until the middle of the Clipper's ring is at this place on the stage.
fn drag_clipper_to(tab: BrowserTab, x: F64, y: F64) {
  ring = tab.bounding_box("Clipper")
  (across, down) = (x - ring.x - ring.width / 2.0, y - ring.y - ring.height / 2.0)
  tab.point_at(css(".stage"), 900.0, 60.0)
  tab.pointer_down()
  tab.point_at(css(".stage"), 900.0 + across, 60.0 + down)
  tab.pointer_up()
}

test "a stop that's only partly in view is left there by a pointer, and shown by the keyboard" {
  set_time_limit(4m)

  // The stage is 984 by 760. These cut off its − button, its + button, the top of its ring or the
  // bottom, or put a corner of it under the zoom buttons.
  (x, y) = each((140.0, 380.0), (844.0, 380.0), (492.0, 80.0), (492.0, 680.0), (780.0, 645.0))
  tab = open_zoomed(2)
  drag_clipper_to(tab, x, y)
  dragged = map_box(tab)
  tab.click("Clipper")
  expect tab.is_focused("Clipper") and map_box(tab) == dragged
  expect not is_in_view(tab, "#stop-clipper")

  reach(tab, "tab", "#stop-clipper")
}

test "the map goes no further than its own edge to show a drip" {
  set_time_limit(2m)
  tab = open_zoomed(2)
  tab.focus(css(".zoomable-frame"))
  tab.press("tab")
  expect tab.is_focused("Turn the sugar drip down") and map_box(tab).x == 0.0
}
