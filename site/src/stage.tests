import test_tabs { BoundingBox, BrowserTab, css, open_tab }

with test_tabs

fn open_zoomed(times: Int, width: Int = 1320, height: Int = 760) -> BrowserTab {
  tab = open_tab("/")
  tab.resize(width, height)
  tab.click("Pause")
  for _ in 0..times { tab.click("Zoom in") }
  tab
}

fn map_box(tab: BrowserTab) -> BoundingBox { tab.bounding_box(css("#map")) }

// Whether a stop's ring and both of its buttons are on the stage, and clear of the zoom buttons.
// The browser rounds its layout, so they may be half a pixel over the edge.
fn is_in_view(tab: BrowserTab, stop: Str) -> Bool {
  (stage, cover) = (tab.bounding_box(css(".stage")), tab.bounding_box(css(".zoomable-buttons")))
  parts = tab.bounding_boxes(css("{stop} :is(.ring, .nudge)"))
  expect parts.size == 3
  parts.all(
    part => stage.x - 0.5 <= part.x
      and part.x + part.width <= stage.x + stage.width + 0.5
      and stage.y - 0.5 <= part.y
      and part.y + part.height <= stage.y + stage.height + 0.5
      and not part.overlaps(cover)
  )
}

test "Tab from the Furnace to the Opener brings the Opener into view, at the same zoom" {
  set_time_limit(2m)
  tab = open_zoomed(2)
  width = map_box(tab).width
  tab.focus("Furnace")
  expect not is_in_view(tab, "#stop-opener")
  for _ in 0..3 { tab.press("tab") }
  expect tab.is_focused("Opener") and is_in_view(tab, "#stop-opener")
  expect map_box(tab).width == width

  shown = map_box(tab)
  tab.press("tab")
  expect tab.is_focused("Turn the Opener down") and map_box(tab) == shown
}
