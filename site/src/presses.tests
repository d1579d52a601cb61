// What a mouse or a finger does to the stations and drips on the map.
import test_tabs { BrowserTab, css, open_blank_tab, wait }

with test_tabs

fn open_touch_screen(width: Int = 1180, height: Int = 820) -> BrowserTab {
  tab = open_blank_tab()
  tab.add_touch_screen()
  tab.resize(width, height)
  tab.visit("/")
  tab.tap("Pause")
  tab
}

fn chosen(tab: BrowserTab) -> Text { tab.name_of(css("#map [aria-pressed=true]")) }

fn changes(tab: BrowserTab) -> Text {
  tab.tap("Compare")
  tab.texts(css("#changes"))[0]
}

fn tap_at(tab: BrowserTab, target: Str, x: F64, y: F64) {
  tab.finger_down(target, x, y)
  tab.finger_up()
}

test "a tap on the edge of a station only chooses it, and a tap on a button that's showing turns it" {
  set_time_limit(2m)
  tab = open_touch_screen()
  middle = tab.bounding_box("Opener").width / 2.0
  for (station, x, y) in [
    ("Opener", 2.0, middle),
    ("Motor", middle, middle),
    ("Opener", 2.0, middle),
    ("Packer", middle, 2.0),
  ] {
    tap_at(tab, station, x, y)
    expect chosen(tab) == station
  }

  expect changes(tab) == "Every dial is at Normal."
  tab.tap("Turn the Packer up")
  expect changes(tab) == "Changed: Packer Fast."
}
