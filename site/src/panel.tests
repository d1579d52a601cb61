import test_tabs { BrowserTab, becomes_true, css, open_tab, wait }
import ./browsing { open_slowly, set_dial }
import ./experiments { Experiment }
import ./tables { pairs_in, row, your_fates }
import ./stations { Station }

with test_tabs

test "each fate's row has its own count, and a bead for each carbon and nitrogen" {
  tab = open_slowly()
  tab.click("Pause")
  tab.click("Dye aminos")
  expect your_fates(tab) == [24, 0, 0, 0, 0, 0]
  expect tab.texts(css("#fates .name")) == ["Food", "Fuel", "Stores", "Exhaust", "Waste", "Spilled"]
  expect tab.count(css("#fates i")) == 24 and tab.count(css("#fates .nitrogen")) == 6

  // With the Stripper and the Shredder closed, the Weaver stores the whole meal as protein.
  for station in ["Stripper", "Shredder"] { set_dial(tab, station, "Closed") }

  tab.click("Amino drip: Closed")
  tab.click("Play")
  wait(15s)
  expect your_fates(tab) == [0, 0, 24, 0, 0, 0]
  expect tab.count(css("#fates tr:nth-child(3) i")) == 24
  expect tab.count(css("#fates tr:nth-child(3) .nitrogen")) == 6
}

test "each Dye button waits for its own meal, and keeps the focus meanwhile" {
  tab = open_tab("/")
  tab.click("Pause")
  tab.press_in("Dye sugar", "enter")
  expect tab.is_disabled("Dye sugar") and tab.is_focused("Dye sugar")
  expect tab.is_enabled("Dye aminos")

  // The sugars are no longer the latest meal, but they're still in their dropper.
  tab.click("Dye aminos")
  tab.click("Dye sugar")
  expect tab.is_disabled("Dye sugar") and tab.count(css("#fates .nitrogen")) == 6
  expect tab.texts(css("#meal")) == ["Follow one meal: aminos"]

  tab.click("Start over")
  expect tab.is_enabled("Dye sugar") and tab.is_enabled("Dye aminos")
  expect tab.texts(css("#meal")) == ["Follow one meal: sugar"]
}

test "with the wheel jammed, most of the meal spills, and none of the control's does" {
  set_time_limit(2m)
  tab = open_slowly()
  tab.click("Experiments")
  tab.click("Jam the wheel")
  wait(60s)
  expect pairs_in(tab, "#fates") == [(0, 0), (0, 8), (0, 2), (8, 14), (0, 0), (16, 0)]
  expect tab.count(css("#fates tr:nth-child(6) i")) == 16
}

test "whatever has a tooltip can be reached by the keyboard, in every drawer" {
  tab = open_tab("/")
  tab.click("Pause")
  tab.click(each(session.Drawer.all).label)
  tips = tab.count(css("[data-tip]"))
  expect tips > 0 and tab.count(css("[data-tip]:is(button:enabled, [tabindex='0'])")) == tips
}

test "a Dye button waits for the control's dropper too" {
  set_time_limit(2m)
  tab = open_tab("/")
  tab.click("Amino drip: Closed")

  // These waits end just after ticks 310, 500, 556 and 557. Yours have all left by tick 470.
  wait(5170ms)
  tab.click("Dye aminos")
  expect row(tab, "Food") == (24, 24) and tab.texts(css("#meal")) == ["Follow one meal: aminos"]

  wait(3170ms)
  tab.click("Ledger")
  before = tab.texts(css(".ledger p"))
  tab.click("Dye aminos")
  expect tab.texts(css(".ledger p")) == before and before.size == 4
  wait(930ms)
  expect tab.is_disabled("Dye aminos")
  wait(17ms)
  expect tab.is_enabled("Dye aminos")
}

fn open_short_window() -> BrowserTab {
  tab = open_slowly()
  tab.resize(1280, 650)
  tab
}

// Whether all of it is in that window, with the panel scrolled to its top.
fn is_readable(tab: BrowserTab, selector: Str) -> Bool {
  box = tab.bounding_box(css(selector))
  tab.bounding_box(css("h1")).y >= 0.0 and box.y >= 0.0 and box.y + box.height <= 650.0
}

test "in a 1280x650 window, each lesson can be read without scrolling" {
  set_time_limit(2m)
  tab = open_short_window()
  tab.click("Experiments")
  for experiment in Experiment.all {
    tab.click(experiment.title)
    expect tab.texts(css("#lesson")) == [experiments.lesson(experiment)]
      and is_readable(tab, "#lesson")
  }

  expect not tab.overflows_horizontally(css("[role=tablist]"))
}

test "in a 1280x650 window, a long state can be read without scrolling, and moves no Dye button" {
  set_time_limit(4m)
  tab = open_short_window()
  tab.click("Pause")
  for name in ["Sugar drip", "Amino drip"] { tab.click("{name}: Closed") }
  for name in ["Shredder", "Press"] { set_dial(tab, name, "Closed") }

  // Every station leaves room for ten lines.
  for station in Station.all {
    tab.click(station.label)
    expect tab.bounding_box(css("#state")).y + 10.0 * 19.6 <= 650.0
  }

  dye_button = tab.bounding_box("Dye sugar")
  tab.click("Joiner")
  tab.click("Play")
  expect becomes_true(60s, () => tab.texts(css("#state"))[0].size > 280)
  expect is_readable(tab, "#state") and is_readable(tab, "#count")
  expect is_readable(tab, ".activity button")
  expect tab.bounding_box("Dye sugar") == dye_button
}

test "in a 1280x650 window, a state with three lacks and nine closures can be read without scrolling" {
  set_time_limit(4m)
  tab = open_short_window()

  // With nothing to spend them, the carriers all end up charged.
  for name in ["Opener", "Press", "Weaver", "Packer", "Motor"] { set_dial(tab, name, "Closed") }
  wait(10s)
  for name in ["Sugar drip", "Amino drip"] { tab.click("{name}: Closed") }
  for name in ["Trimmer", "Shaver", "Shredder", "Stripper", "Splitter", "Melter"] {
    set_dial(tab, name, "Closed")
  }

  wait(15s)
  tab.click("Pause")
  dye_button = tab.bounding_box("Dye sugar")
  for name in ["Opener", "Press", "Weaver", "Packer", "Clipper", "Furnace"] {
    set_dial(tab, name, "Normal")
    tab.click("Sweep")
  }

  expect tab.texts(css("#state")) == [
    "Short of spent carriers: it has 0 of 1. Also short of loose carbon: it has 0 of 1. Also short of oxygen: it has 0 of 1. It waits on the Motor, which is closed. It also waits on the Trimmer, the Shaver, the sugar drip, the Melter, the amino drip, the Shredder, the Stripper and the Splitter, which are closed. The Opener, the Press, the Weaver and the Packer are open, and can also give spent carriers.",
  ]
  expect is_readable(tab, "#state") and tab.bounding_box("Dye sugar") == dye_button
}

test "a station's state is in view when it's clicked, even if the panel was scrolled to its foot" {
  set_time_limit(2m)
  tab = open_short_window()
  tab.click("Furnace: Closed")
  tab.click("Compare")
  tab.scroll_by(css("aside"), 0.0, 2000.0)
  expect tab.bounding_box(css("h1")).y < 0.0
  tab.click("Motor")
  state = tab.bounding_box(css("#state"))
  expect tab.bounding_box(css(".inspector")).y >= 0.0 and state.y + state.height <= 650.0
}
