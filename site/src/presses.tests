// What a mouse or a finger does to the stations and drips on the map.
import test_tabs { BoundingBox, BrowserTab, css, open_blank_tab, wait }
import ./metabolism { Food }
import ./stations { Station }

with test_tabs

fn open_touch_screen(width: Int = 1180, height: Int = 820) -> BrowserTab {
  tab = open_blank_tab()
  tab.add_touch_screen()
  tab.resize(width, height)
  tab.visit("/")
  tab.click("Pause")
  tab
}

fn chosen(tab: BrowserTab) -> Text { tab.name_of(css("#map [aria-pressed=true]")) }

fn changes(tab: BrowserTab) -> Text {
  tab.click("Compare")
  tab.texts(css("#changes"))[0]
}

fn tap_at(tab: BrowserTab, target: Str, x: F64, y: F64) {
  tab.finger_down(target, x, y)
  tab.finger_up()
}

test "a tap on the edge of a station only chooses it, and a tap on a button that's showing turns it" {
  set_time_limit(2m)
  tab = open_touch_screen()
  middle = tab.bounding_box("Opener").width / 2.0
  for (station, x, y) in [
    ("Opener", 2.0, middle),
    ("Motor", middle, middle),
    ("Opener", 2.0, middle),
    ("Packer", middle, 2.0),
  ] {
    tap_at(tab, station, x, y)
    expect chosen(tab) == station
  }

  expect changes(tab) == "Every dial is at Normal."
  tab.tap("Turn the Packer up")
  expect changes(tab) == "Changed: Packer Fast."
}

fn middle_of(box: BoundingBox) -> (F64, F64) { (box.x + box.width / 2.0, box.y + box.height / 2.0) }

// Each stop's selector, and the name of its dial.
fn stops() -> List<(Text, Text)> {
  Food.all.map(food => (".stop:has(#dropper-{food.name})", "{food.name} drip"))
    + Station.all.map(station => ("#stop-{station.name}", "{station.label}"))
}

test "wherever a stop is tapped while its buttons are hidden, it's chosen and nothing is turned" {
  set_time_limit(8m)
  (width, height) = each((1180, 820), (390, 800))
  tab = open_touch_screen(width, height)

  // A button that's disabled mustn't swallow the tap either.
  tab.click("Opener")
  tab.click("Opener: Closed")
  for (stop, name) in stops() {
    [ring, down, up] = tab.bounding_boxes(css("{stop} :is(.ring, .nudge)"))
      else panic("a stop has a ring and two buttons")
    elsewhere = if name == "Motor" { "Furnace" } else { "Motor" }
    for button in [down, up] {
      ((x, y), (button_x, button_y)) = (middle_of(ring), middle_of(button))

      // These are where the button overlaps the ring, and just outside the ring.
      for share in [0.74, 0.86] {
        tab.click(elsewhere)
        wait(1s)
        tap_at(tab, css(".stage"), x + (button_x - x) * share, y + (button_y - y) * share)
        if share == 0.74 {
          expect chosen(tab) == if name.ends_with("drip") { elsewhere } else { name }
        }
      }

      expect changes(tab) == "Changed: Opener Closed."
    }
  }
}

test "once a stop has been tapped, each tap of its buttons turns its dial by one notch" {
  set_time_limit(4m)
  tab = open_touch_screen()
  for (ring, name) in [("#dropper-sugar", "sugar drip"), ("#stop-press .ring", "Press")] {
    tab.tap(css(ring))
    for _ in 0..2 { tab.tap("Turn the {name} down") }
    expect changes(tab) == "Changed: {name} Closed."
    tab.tap(css(ring))
    for _ in 0..2 { tab.tap("Turn the {name} up") }
    expect changes(tab) == "Every dial is at Normal."
  }
}

fn map_box(tab: BrowserTab) -> BoundingBox { tab.bounding_box(css("#map")) }

type Pointer = mouse | finger

// Presses at a point of the stage, moves across by each of these in turn, and lets go. It returns
// how far the map has moved.
fn slide(tab: BrowserTab, pointer: Pointer, from: (F64, F64), path: [F64]) -> F64 {
  ((x, y), before, stage) = (from, map_box(tab), css(".stage"))
  if pointer == :mouse {
    tab.point_at(stage, x, y)
    tab.pointer_down()
    for across in path { tab.point_at(stage, x + across, y) }
    tab.pointer_up()
  } else {
    tab.finger_down(stage, x, y)
    for across in path { tab.finger_move(stage, x + across, y) }
    tab.finger_up()
  }

  wait(1s)
  map_box(tab).x - before.x
}

// Puts a finger on each point, in order, and moves the one that's `moved` across.
fn pinch(tab: BrowserTab, points: [(F64, F64)], moved: Int, across: F64) {
  for k, (x, y) in points { tab.finger_down(css(".stage"), x, y, finger: k + 1) }
  tab.finger_move(css(".stage"), points[moved].0 + across, points[moved].1, finger: moved + 1)
  for k in 0..points.size { tab.finger_up(finger: k + 1) }
  wait(1s)
}

fn is_untouched(tab: BrowserTab) -> Bool {
  chosen(tab) == "Furnace" and changes(tab) == "Every dial is at Normal."
}

test "a drag or a pinch from the Clipper moves the map as one from beside it does" {
  set_time_limit(4m)
  tab = open_touch_screen()
  for _ in 0..2 { tab.click("Zoom in") }
  for pointer in Pointer.all {
    (x, y) = middle_of(tab.bounding_box("Clipper"))
    expect slide(tab, pointer, (x, y), [-100.0]) == -100.0
    expect slide(tab, pointer, (x, y + 150.0), [-100.0]) == -100.0
    expect slide(tab, pointer, (x, y + 150.0), [100.0]) == 100.0
  }

  ((x, y), width) = (middle_of(tab.bounding_box("Clipper")), map_box(tab).width)
  pinch(tab, [(x, y), (x + 300.0, y)], 1, -100.0)
  expect (map_box(tab).width / width - 2.0 / 3.0).abs() < 0.01
  expect is_untouched(tab)
}
