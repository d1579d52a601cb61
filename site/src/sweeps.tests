// The Sweep button, and what the page shows after it's pressed.
import shading { vec2 }
import test_tabs { BrowserTab, TestColor, css, open_tab, wait }
import ./browsing { changes, ledger_lines, open_closed, open_slowly, set_dial }
import ./experiments { Experiment }
import ./molecules { Substance }
import ./pictures { color_on_map, look, looks_like, open_cell, run_and_look }
import ./tables { pairs_in, row, your_fates }
import ./colors
import ./transit

with test_tabs

fn sweep(tab: BrowserTab, station: Str) {
  tab.click(station)
  tab.click("Sweep")
}

fn platform(tab: BrowserTab, name: Str) -> Text { tab.texts(css(".platform", showing: name))[0] }

test "sweeping a closed Splitter spills the whole meal at once, though the cell is paused" {
  set_time_limit(2m)
  tab = open_closed(["Splitter"], 20s)
  expect platform(tab, "open sugar") == "open sugar 9" and your_fates(tab) == [24, 0, 0, 0, 0, 0]
  expect ledger_lines(tab)[0] == "carbon 220 inside + 103 out = 323 in"

  sweep(tab, "Splitter")
  expect tab.texts(css("time")) == ["0:20"] and tab.attribute("Pause", "aria-pressed") == "true"
  expect platform(tab, "open sugar") == "open sugar"
  expect pairs_in(tab, "#fates") == [(0, 0), (0, 20), (0, 4), (0, 0), (0, 0), (24, 0)]
  expect ledger_lines(tab)[0] == "carbon 166 inside + 157 out = 323 in"
  expect changes(tab) == "Changed: Splitter Closed. Last swept: Splitter at 0:20."

  tab.click("Start over")
  expect changes(tab) == "Every dial is at Normal."
}

test "the triplets that were on their way to a swept Clipper heap up again" {
  set_time_limit(2m)
  tab = open_closed(["Clipper"], 10s)
  expect platform(tab, "triplets") == "triplets 7" and your_fates(tab) == [18, 6, 0, 0, 0, 0]
  sweep(tab, "Clipper")
  expect platform(tab, "triplets") == "triplets" and your_fates(tab) == [18, 6, 0, 0, 0, 0]

  tab.click("Play")
  wait(5s + 100ms)
  expect tab.texts(css("time")) == ["0:15"] and platform(tab, "triplets") == "triplets 7"
}

test "a cell whose fat is swept away has less of it than the control, and melts less" {
  set_time_limit(2m)
  tab = open_slowly()
  sweep(tab, "Melter")
  expect changes(tab) == "Every dial is at Normal. Last swept: Melter at 0:00."
  expect row(tab, "Fat") == (0, 4)
  wait(30s)
  expect row(tab, "Fat") == (2, 5) and row(tab, "Melter") == (2, 4)
}

test "sweeping the Stripper's one amino leaves the protein" {
  set_time_limit(2m)
  tab = open_closed(["Stripper"], 30s)
  expect platform(tab, "aminos") == "aminos 1" and platform(tab, "protein") == "protein 7"
  expect ledger_lines(tab)[2] == "nitrogen 26 inside + 6 out = 32 in"

  sweep(tab, "Stripper")
  expect platform(tab, "aminos") == "aminos" and platform(tab, "protein") == "protein 7"
  expect ledger_lines(tab)[2] == "nitrogen 25 inside + 7 out = 32 in"
}

test "with nothing to sweep, a press leaves the two cells the same" {
  set_time_limit(2m)
  tab = open_slowly()
  sweep(tab, each("Splitter", "Motor"))
  expect changes(tab) == "Every dial is at Normal."
  wait(60s)
  pairs = pairs_in(tab, "aside")
  expect tab.texts(css("time")) == ["1:00"]
  expect pairs.size == 14 + 3 + 6 and pairs.all(((yours, control)) => yours == control)
}

test "Compare names only the latest sweep that found something" {
  set_time_limit(2m)
  tab = open_slowly()
  sweep(tab, "Melter")
  wait(65s)
  sweep(tab, "Shredder")
  wait(2s)
  sweep(tab, "Motor")
  expect changes(tab) == "Every dial is at Normal. Last swept: Shredder at 1:05."
}

test "sweeps and a meal in a cell with two closures leave the control's meal alone" {
  set_time_limit(2m)
  tab = open_slowly()
  set_dial(tab, "Opener", "Closed")
  tab.click("Dye aminos")
  set_dial(tab, "Stripper", "Closed")
  wait(5s)
  for station in ["Weaver", "Opener"] { sweep(tab, station) }
  wait(25s)
  expect changes(tab) == "Changed: Opener Closed, Stripper Closed. Last swept: Opener at 0:05."
  expect pairs_in(tab, "#fates") == [(0, 0), (0, 0), (16, 20), (0, 2), (0, 2), (8, 0)]
}

test "Start over and each experiment forget the sweep" {
  set_time_limit(2m)
  button = each(["Start over"] + Experiment.all.map(experiment => experiment.title))
  tab = open_slowly()
  sweep(tab, "Melter")
  expect changes(tab).contains("swept")
  tab.click("Experiments")
  tab.click(button)
  expect not changes(tab).contains("swept") and row(tab, "Fat") == (4, 4)
}

// How many points on a row of the map, above or through the open sugar's platform, are dyed.
fn dyed_across(tab: BrowserTab, y: F32) -> Int {
  List
    .filled_by(24, k => color_on_map(tab, vec2(385 + F32(k) * 6, y)))
    .count(seen => looks_like(seen, colors.dye, slack: 60))
}

test "a swept meal is seen to drift out, and none of it is left after starting over" {
  set_time_limit(8m)
  (heap, outside): (F32, F32) = (165, 45)
  tab = open_cell()
  set_dial(tab, "Splitter", "Closed")
  run_and_look(tab, 20s)
  expect dyed_across(tab, heap) >= 2 and dyed_across(tab, outside) == 0

  tab.click("Sweep")
  run_and_look(tab, 1800ms)
  expect dyed_across(tab, heap) == 0 and dyed_across(tab, outside) >= 2

  // Trails are wiped by the next frame, so that one has to be drawn.
  tab.set_gpu_drawing(true)
  tab.click("Start over")
  tab.click("Pause")
  look(tab)
  expect dyed_across(tab, heap) == 0 and dyed_across(tab, outside) == 0
}

// The picture along two rows through a platform's heap, which are clear of its track.
fn heap_colors(tab: BrowserTab, substance: Substance) -> List<TestColor> {
  List.filled_by(36, k => {
    offset = vec2(F32(k / 2) * 6 - 51, if k % 2 == 0 { -20 } else { 20 })
    color_on_map(tab, transit.platform(substance) + offset)
  })
}

// Beads and the dye's glow all have more green than the cytoplasm and its wires.
fn lit_in_heap(tab: BrowserTab, substance: Substance) -> Int {
  heap_colors(tab, substance).count(seen => seen.g > 100 and seen.g >= seen.r - 10)
}

test "a heap that's swept while paused leaves the picture for good, and the next heap lies still" {
  set_time_limit(8m)
  tab = open_cell()
  set_dial(tab, "Splitter", "Closed")
  run_and_look(tab, 20s)
  tab.click("Pause")
  look(tab)
  expect platform(tab, "open sugar") == "open sugar 9" and lit_in_heap(tab, :chain) >= 10
  expect platform(tab, "sugar") == "sugar 5" and lit_in_heap(tab, :sugar) >= 5
  sugars = heap_colors(tab, :sugar)

  tab.click("Sweep")
  run_and_look(tab, 900ms)
  expect lit_in_heap(tab, :chain) == 0 and heap_colors(tab, :sugar) == sugars
  expect tab.texts(css("time")) == ["0:20"]

  tab.click("Play")
  look(tab)
  expect lit_in_heap(tab, :chain) == 0
  run_and_look(tab, 1750ms)
  expect dyed_across(tab, 45) == 0
}

test "Sweep keeps the keyboard's focus, whether or not there was anything to sweep" {
  tab = open_slowly()
  tab.click("Melter")
  tab.focus("Melter: Fast")
  tab.press("tab")
  expect platform(tab, "fat") == "fat 4"
  for key in ["enter", "space"] {
    tab.press(key)
    wait(200ms)
    expect platform(tab, "fat") == "fat" and tab.is_focused("Sweep")
  }
}
