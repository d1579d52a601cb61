import test_tabs { BoundingBox, BrowserTab, css, open_tab }
import ./browsing { middle }
import ./stations { Station }

with test_tabs

fn pressed(tab: BrowserTab, name: Str) -> List<Text> {
  tab.texts(css("[aria-label='{name}'] [aria-pressed=true]"))
}

test "each station's buttons, on the map and in the panel, turn that station alone" {
  tab = open_tab("/")
  tab.click("Pause")
  for station in Station.all {
    tab.click(station.label)
    expect pressed(tab, station.label) == ["Normal"]
    tab.click("Turn the {station.label} down")
    expect pressed(tab, station.label) == ["Slow"] and tab.count(css("#map .closed")) == 0

    tab.click("{station.label}: Closed")
    expect tab.count(css("#map .closed")) == 1
    expect tab.texts(css("#stop-{station.name} small")) == ["closed"]

    tab.click("Turn the {station.label} up")
    expect pressed(tab, station.label) == ["Slow"]
  }
}

test "a button on the map turns its own station, even while another is chosen" {
  tab = open_tab("/")
  tab.click("Pause")
  tab.hover("Motor")
  tab.click("Turn the Motor up")
  expect pressed(tab, "Motor") == ["Fast"]

  tab.click("Furnace")
  expect pressed(tab, "Furnace") == ["Normal"]
}

test "each drip's buttons turn that drip alone" {
  (name, other) = each(("Sugar drip", "Amino drip"), ("Amino drip", "Sugar drip"))
  tab = open_tab("/")
  for setting in ["Closed", "Slow", "Fast", "Normal"] {
    tab.click("{name}: {setting}")
    expect pressed(tab, name) == [setting] and pressed(tab, other) == ["Normal"]
  }
}

// Moves the pointer a pixel at a time from a stop's ring to one of its buttons, and presses it. As
// a hand would, it misses the button's middle, here by `miss` times its width to the side.
fn glide_and_press(tab: BrowserTab, ring: Str, button: Str, miss: F64) {
  tab.hover(ring)
  target = tab.bounding_box(button)
  ((from_x, from_y), (to_x, to_y)) = (middle(tab.bounding_box(ring)), middle(target))
  (across, down) = (to_x - from_x, to_y - from_y)
  length = (across * across + down * down).sqrt()
  aside = miss * target.width / length
  for step in 0..=length.to_int_clamped() {
    share = F64(step) / length
    tab.point_at(
      css("main"),
      from_x + (across - down * aside) * share,
      from_y + (down + across * aside) * share,
    )
  }

  tab.pointer_down()
  tab.pointer_up()
}

test "a dropper's button is still there when a slow pointer gets to it" {
  set_time_limit(4m)
  tab = open_tab("/")
  tab.resize(1920, 1000)
  tab.click("Pause")
  glide_and_press(tab, css("#dropper-amino"), "Turn the amino drip up", -0.25)
  expect pressed(tab, "Amino drip") == ["Fast"]
}

test "each stop's buttons overlap its ring, so the pointer never leaves the stop on the way" {
  set_time_limit(4m)
  tab = open_tab("/")
  tab.click("Pause")
  rings = tab.bounding_boxes(css(".stop .ring"))
  expect rings.size == Station.all.size + 2
  for side in ["down", "up"] {
    for k, button in tab.bounding_boxes(css(".stop .{side}")) {
      ((ring_x, ring_y), (x, y)) = (middle(rings[k]), middle(button))
      apart = ((x - ring_x) * (x - ring_x) + (y - ring_y) * (y - ring_y)).sqrt()
      expect (rings[k].width + button.width) / 2.0 - apart >= button.width / 8.0
    }
  }
}
