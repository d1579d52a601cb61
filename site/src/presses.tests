// What a mouse or a finger does to the stations and drips on the map.
import shading { Vec2, direction }
import test_tabs { BrowserTab, css, open_blank_tab, open_tab, wait }
import ./browsing { changes, chosen_on_map, map_box, middle, open_drawer, pressed, set_dial }
import ./colors
import ./metabolism { Food }
import ./pictures { color_on_map, look, looks_like, open_cell, run_and_look }
import ./stations { Station }
import ./stops
import ./transit

with test_tabs

fn open_touch_screen(width: Int = 1180, height: Int = 820) -> BrowserTab {
  tab = open_blank_tab()
  tab.add_touch_screen()
  tab.resize(width, height)
  tab.visit("/")
  tab.click("Pause")
  tab
}

fn tap_at(tab: BrowserTab, target: Str, x: F64, y: F64) {
  tab.finger_down(target, x, y)
  tab.finger_up()
}

test "clicking a station on the map brings its details to the front" {
  tab = open_tab("/")
  tab.click("Experiments")
  expect tab.count(css("#state")) == 0
  tab.click("Press")
  expect tab.has_text(css(".inspector"), "The Press packs spare fuel into fat.")
}

test "each station's buttons, on the map and in the panel, turn that station alone" {
  tab = open_tab("/")
  tab.click("Pause")
  for station in Station.all {
    tab.click(station.label)
    expect pressed(tab, station.label) == ["Normal"]
    tab.click("Turn the {station.label} down")
    expect pressed(tab, station.label) == ["Slow"] and tab.count(css("#map .closed")) == 0

    tab.click("{station.label}: Closed")
    expect tab.count(css("#map .closed")) == 1
    expect tab.texts(css("#stop-{station.name} small")) == ["closed"]

    tab.click("Turn the {station.label} up")
    expect pressed(tab, station.label) == ["Slow"]
  }
}

test "a button on the map turns its own station, even while another is chosen" {
  tab = open_tab("/")
  tab.click("Pause")
  tab.hover("Motor")
  tab.click("Turn the Motor up")
  expect pressed(tab, "Motor") == ["Fast"]

  tab.click("Furnace")
  expect pressed(tab, "Furnace") == ["Normal"]
}

test "a station's button chooses it and a drip's doesn't, and neither changes the open tab" {
  set_time_limit(2m)
  tab = open_tab("/")
  tab.click("Ledger")
  for (ring, name) in [("#stop-motor .ring", "Motor"), ("#dropper-amino", "amino drip")] {
    tab.hover(css(ring))
    tab.click("Turn the {name} up")
    expect chosen_on_map(tab) == "Motor" and open_drawer(tab) == "Ledger"
  }

  expect changes(tab) == "Changed: amino drip Fast, Motor Fast."
}

fn lit_pips(tab: BrowserTab, center: Vec2) -> Int {
  [F32(0), 1, 2].count(
    k => looks_like(
      color_on_map(
        tab,
        center + direction(stops.first_pip + k * stops.pip_angle) * stops.pip_radius,
      ),
      colors.paper,
      slack: 50,
    )
  )
}

test "a station's buttons turn its dial, and its ring shows the setting" {
  set_time_limit(8m)
  tab = open_cell()
  press = transit.stop(:press)
  expect lit_pips(tab, press) == 2

  tab.click("Press")
  tab.click("Turn the Press up")
  look(tab)
  expect lit_pips(tab, press) == 3 and tab.is_disabled("Turn the Press up")

  for _ in 0..3 { tab.click("Turn the Press down") }
  run_and_look(tab, 3s)
  expect lit_pips(tab, press) == 0 and tab.texts(css("#stop-press small")) == ["closed"]
  expect looks_like(color_on_map(tab, press), colors.closed)
  expect lit_pips(tab, transit.stop(:packer)) == 2

  // Those quick presses weren't taken for a call to zoom.
  expect tab.is_disabled("Zoom out")
}

test "a dropper has a dial too" {
  set_time_limit(8m)
  tab = open_cell()
  tab.hover(css("#dropper-amino"))
  tab.click("Turn the amino drip down")
  look(tab)
  expect lit_pips(tab, transit.source(:amino)) == 1 and lit_pips(tab, transit.source(:sugar)) == 2
  expect tab.attribute("Amino drip: Slow", "aria-pressed") == "true"

  tab.click("Sugar drip: Fast")
  look(tab)
  expect lit_pips(tab, transit.source(:sugar)) == 3
}

// Moves the pointer a pixel at a time from a stop's ring to one of its buttons, and presses it. As
// a hand would, it misses the button's middle, here by `miss` times its width to the side.
fn glide_and_press(tab: BrowserTab, ring: Str, button: Str, miss: F64) {
  tab.hover(ring)
  target = tab.bounding_box(button)
  ((from_x, from_y), (to_x, to_y)) = (middle(tab.bounding_box(ring)), middle(target))
  (across, down) = (to_x - from_x, to_y - from_y)
  length = (across * across + down * down).sqrt()
  aside = miss * target.width / length
  for step in 0..=length.to_int_clamped() {
    share = F64(step) / length
    tab.point_at(
      css("main"),
      from_x + (across - down * aside) * share,
      from_y + (down + across * aside) * share,
    )
  }

  tab.pointer_down()
  tab.pointer_up()
}

test "a dropper's button is still there when a slow pointer gets to it" {
  set_time_limit(4m)
  tab = open_tab("/")
  tab.resize(1920, 1000)
  tab.click("Pause")
  glide_and_press(tab, css("#dropper-amino"), "Turn the amino drip up", -0.25)
  expect pressed(tab, "Amino drip") == ["Fast"]
}

test "each stop's buttons overlap its ring, so the pointer never leaves the stop on the way" {
  set_time_limit(4m)
  tab = open_tab("/")
  tab.click("Pause")
  rings = tab.bounding_boxes(css(".stop .ring"))
  expect rings.size == Station.all.size + 2
  for side in ["down", "up"] {
    for k, button in tab.bounding_boxes(css(".stop .{side}")) {
      ((ring_x, ring_y), (x, y)) = (middle(rings[k]), middle(button))
      apart = ((x - ring_x) * (x - ring_x) + (y - ring_y) * (y - ring_y)).sqrt()
      expect (rings[k].width + button.width) / 2.0 - apart >= button.width / 8.0
    }
  }
}

test "a tap on the edge of a station only chooses it, and a tap on a button that's showing turns it" {
  set_time_limit(2m)
  tab = open_touch_screen()
  radius = tab.bounding_box("Opener").width / 2.0
  for (station, x, y) in [
    ("Opener", 2.0, radius),
    ("Motor", radius, radius),
    ("Opener", 2.0, radius),
    ("Packer", radius, 2.0),
  ] {
    tap_at(tab, station, x, y)
    expect chosen_on_map(tab) == station
  }

  expect changes(tab) == "Every dial is at Normal."
  tab.tap("Turn the Packer up")
  expect changes(tab) == "Changed: Packer Fast."
}

// Each stop's selector, and the name of its dial.
fn every_stop() -> List<(Text, Text)> {
  Food.all.map(food => (".stop:has(#dropper-{food.name})", "{food.name} drip"))
    + Station.all.map(station => ("#stop-{station.name}", "{station.label}"))
}

test "wherever a stop is tapped while its buttons are hidden, it's chosen and nothing is turned" {
  set_time_limit(8m)
  (width, height) = each((1180, 820), (390, 800))
  tab = open_touch_screen(width, height)

  // A button that's disabled mustn't swallow the tap either.
  set_dial(tab, "Opener", "Closed")
  for (stop, name) in every_stop() {
    [ring, down, up] = tab.bounding_boxes(css("{stop} :is(.ring, .nudge)"))
      else panic("a stop has a ring and two buttons")
    elsewhere = if name == "Motor" { "Furnace" } else { "Motor" }
    for button in [down, up] {
      ((x, y), (button_x, button_y)) = (middle(ring), middle(button))

      // These are where the button overlaps the ring, and just outside the ring.
      for share in [0.74, 0.86] {
        tab.click(elsewhere)
        wait(1s)
        tap_at(tab, css(".stage"), x + (button_x - x) * share, y + (button_y - y) * share)
        if share == 0.74 {
          expect chosen_on_map(tab) == if name.ends_with("drip") { elsewhere } else { name }
        }
      }

      expect changes(tab) == "Changed: Opener Closed."
    }
  }
}

test "once a stop has been tapped, each tap of its buttons turns its dial by one notch" {
  set_time_limit(4m)
  tab = open_touch_screen()
  for (ring, name) in [("#dropper-sugar", "sugar drip"), ("#stop-press .ring", "Press")] {
    tab.tap(css(ring))
    for _ in 0..2 { tab.tap("Turn the {name} down") }
    expect changes(tab) == "Changed: {name} Closed."
    tab.tap(css(ring))
    for _ in 0..2 { tab.tap("Turn the {name} up") }
    expect changes(tab) == "Every dial is at Normal."
  }
}

fn hold_mouse(tab: BrowserTab, target: Str) {
  tab.hover(target)
  tab.pointer_down()
  wait(1500ms)
  tab.pointer_up()
}

test "a press that's held for a second and a half still chooses a station, or turns its dial" {
  set_time_limit(2m)
  tab = open_touch_screen()
  tab.finger_down("Motor", 20.0, 20.0)
  wait(1500ms)
  tab.finger_up()
  expect chosen_on_map(tab) == "Motor"

  hold_mouse(tab, "Packer")
  expect chosen_on_map(tab) == "Packer"
  hold_mouse(tab, "Turn the Packer up")
  expect changes(tab) == "Changed: Packer Fast."
}

type Pointer = mouse | finger

// Presses at a point of the stage, moves across by each of these in turn, and lets go. It returns
// how far the map has moved.
fn slide(tab: BrowserTab, pointer: Pointer, from: (F64, F64), path: [F64]) -> F64 {
  ((x, y), before, stage) = (from, map_box(tab), css(".stage"))
  if pointer == :mouse {
    tab.point_at(stage, x, y)
    tab.pointer_down()
    for across in path { tab.point_at(stage, x + across, y) }
    tab.pointer_up()
  } else {
    tab.finger_down(stage, x, y)
    for across in path { tab.finger_move(stage, x + across, y) }
    tab.finger_up()
  }

  wait(1s)
  map_box(tab).x - before.x
}

// Puts a finger on each point, in order, and moves the one that's `moved` across.
fn pinch(tab: BrowserTab, points: [(F64, F64)], moved: Int, across: F64) {
  for k, (x, y) in points { tab.finger_down(css(".stage"), x, y, finger: k + 1) }
  tab.finger_move(css(".stage"), points[moved].0 + across, points[moved].1, finger: moved + 1)
  for k in 0..points.size { tab.finger_up(finger: k + 1) }
  wait(1s)
}

test "a drag or a pinch from the Clipper moves the map as one from beside it does" {
  set_time_limit(4m)
  tab = open_touch_screen()
  for _ in 0..2 { tab.click("Zoom in") }
  for pointer in Pointer.all {
    (x, y) = middle(tab.bounding_box("Clipper"))
    expect slide(tab, pointer, (x, y), [-100.0]) == -100.0
    expect slide(tab, pointer, (x, y + 150.0), [-100.0]) == -100.0
    expect slide(tab, pointer, (x, y + 150.0), [100.0]) == 100.0
  }

  ((x, y), width) = (middle(tab.bounding_box("Clipper")), map_box(tab).width)
  pinch(tab, [(x, y), (x + 300.0, y)], 1, -100.0)
  expect (map_box(tab).width / width - 2.0 / 3.0).abs() < 0.01
  expect chosen_on_map(tab) == "Furnace" and changes(tab) == "Every dial is at Normal."
}

test "a drag that ends over the panel moves the map all the way, and doesn't spoil the next click" {
  set_time_limit(2m)
  tab = open_touch_screen()
  for _ in 0..2 { tab.click("Zoom in") }
  (x, y) = middle(tab.bounding_box("Clipper"))
  expect (slide(tab, :mouse, (x, y), [50.0, 1000.0 - x]) - (1000.0 - x)).abs() < 1.0

  for _ in 0..2 { tab.click("Zoom out") }
  for button in ["Motor", "Turn the Motor up"] { tab.click(button) }
  expect changes(tab) == "Changed: Motor Fast."
}

// One of each kind of thing that can be pressed on the map. The last is disabled once the Furnace
// is Fast.
const parts = ["#stop-clipper .ring", "#dropper-amino", "#stop-furnace .down", "#stop-furnace .up"]

// Makes the Furnace Fast, zooms in once, and drags the map until this part is in view.
fn open_on(part: Str) -> BrowserTab {
  tab = open_touch_screen()
  tab.click("Furnace: Fast")
  tab.click("Zoom in")
  if part.contains("dropper") { _ = slide(tab, :mouse, (100.0, 6.0), [600.0]) }
  if part.contains("furnace") { _ = slide(tab, :mouse, (700.0, 6.0), [-600.0]) }
  tab
}

fn is_as_opened(tab: BrowserTab) -> Bool {
  chosen_on_map(tab) == "Furnace" and changes(tab) == "Changed: Furnace Fast."
}

test "a drag from any part of a stop moves the map and does nothing else, even if it comes back" {
  set_time_limit(4m)
  part = each(parts)
  (tab, way) = (open_on(part), if part.contains("dropper") { -1.0 } else { 1.0 })
  for pointer in Pointer.all {
    for path in [[30.0 * way, 0.0], [30.0 * way, 12.0 * way]] {
      expect slide(tab, pointer, middle(tab.bounding_box(css(part))), path) == path[1]
      expect is_as_opened(tab)
    }
  }
}

test "a pinch with either finger on any part of a stop zooms, and does nothing else" {
  set_time_limit(4m)
  part = each(parts)
  (tab, way) = (open_on(part), if part.contains("furnace") { -1.0 } else { 1.0 })
  for is_first in [true, false] {
    ((x, y), width) = (middle(tab.bounding_box(css(part))), map_box(tab).width)
    on_stop = (x, y)
    beside = (x + 200.0 * way, y)
    if is_first {
      pinch(tab, [on_stop, beside], 1, 40.0 * way)
    } else {
      pinch(tab, [beside, on_stop], 0, 40.0 * way)
    }

    expect (map_box(tab).width / width - 1.2).abs() < 0.01 and is_as_opened(tab)
  }
}

test "however far a press on a station slips, it either chooses it or moves the map" {
  set_time_limit(4m)
  (tab, pointer) = (open_on("#stop-clipper .ring"), each(Pointer.all))
  for slip in [1.0, 2.0, 3.0, 4.0, 5.0, 6.0, 8.0, 10.0, 12.0, 14.0, 20.0] {
    tab.click("Joiner")
    moved = slide(tab, pointer, middle(tab.bounding_box("Clipper")), [slip])
    expect (moved, chosen_on_map(tab)) == (0.0, "Clipper")
      or (moved, chosen_on_map(tab)) == (slip, "Joiner")
    if slip <= 2.0 { expect moved == 0.0 }
    if slip == 20.0 { expect moved == slip }
  }
}

test "a press on a button that slips by two pixels still turns it" {
  set_time_limit(2m)
  tab = open_on("#stop-furnace .down")
  for pointer in Pointer.all {
    expect slide(tab, pointer, middle(tab.bounding_box("Turn the Furnace down")), [2.0]) == 0.0
  }

  expect changes(tab) == "Changed: Furnace Slow."
}

test "a right click chooses nothing, and a press that leaves the stage doesn't spoil the next tap" {
  set_time_limit(2m)
  tab = open_touch_screen()
  tab.right_click("Clipper")
  expect chosen_on_map(tab) == "Furnace"

  _ = slide(tab, :mouse, middle(tab.bounding_box("Zoom in")), [300.0])
  tab.finger_down("Motor", 20.0, 20.0)
  tab.cancel_touch()
  expect chosen_on_map(tab) == "Furnace"
  tab.tap("Clipper")
  expect chosen_on_map(tab) == "Clipper"
}

fn click_at(tab: BrowserTab, x: F64, y: F64) {
  tab.point_at(css(".stage"), x, y)
  tab.pointer_down()
  tab.pointer_up()
}

test "quick presses of any part of a stop leave the map still, though two on the bare map zoom it" {
  set_time_limit(4m)
  part = each(parts)
  tab = open_on(part)
  (before, (x, y)) = (map_box(tab), middle(tab.bounding_box(css(part))))
  for _ in 0..2 { click_at(tab, x, y) }
  expect map_box(tab) == before

  wait(1s)
  for _ in 0..2 { tap_at(tab, css(".stage"), x, y) }
  expect map_box(tab) == before

  wait(1s)
  for _ in 0..2 { tap_at(tab, css(".stage"), 400.0, 6.0) }
  expect map_box(tab).width != before.width
}

test "a quick press on a station and another just off it don't zoom, in either order" {
  set_time_limit(2m)
  tab = open_touch_screen()
  ring = tab.bounding_box("Clipper")
  for heights in [[2.0, -2.0], [-2.0, 2.0]] {
    for down in heights { click_at(tab, middle(ring).0, ring.y + down) }
    expect chosen_on_map(tab) == "Clipper" and tab.is_disabled("Zoom out")
    wait(1s)
  }
}

test "the keyboard still chooses and turns after a drag" {
  set_time_limit(2m)
  tab = open_on("#stop-clipper .ring")
  _ = slide(tab, :finger, middle(tab.bounding_box("Clipper")), [60.0])
  tab.press_in("Clipper", "enter")
  expect chosen_on_map(tab) == "Clipper"
  tab.press_in("Turn the Clipper down", "space")
  expect changes(tab) == "Changed: Furnace Fast, Clipper Slow."
}
