import test_tabs { css, open_tab, wait }
import ./tables { figures, row, your_fates }

with test_tabs

test "each fate's row has its own count, and a bead for each carbon and nitrogen" {
  tab = open_tab("/")
  tab.set_frame_rate(10)
  tab.click("Pause")
  tab.click("Dye aminos")
  expect your_fates(tab) == [24, 0, 0, 0, 0, 0]
  expect tab.texts(css("#fates .name")) == ["Food", "Fuel", "Stores", "Exhaust", "Waste", "Spilled"]
  expect tab.count(css("#fates i")) == 24 and tab.count(css("#fates .nitrogen")) == 6

  // With the Stripper and the Shredder closed, the Weaver stores the whole meal as protein.
  for station in ["Stripper", "Shredder"] {
    tab.click(station)
    tab.click("{station}: Closed")
  }

  tab.click("Amino drip: Closed")
  tab.click("Play")
  wait(15s)
  expect your_fates(tab) == [0, 0, 24, 0, 0, 0]
  expect tab.count(css("#fates tr:nth-child(3) i")) == 24
  expect tab.count(css("#fates tr:nth-child(3) .nitrogen")) == 6
}

test "each Dye button waits for its own meal, and keeps the focus meanwhile" {
  tab = open_tab("/")
  tab.click("Pause")
  tab.press_in("Dye sugar", "enter")
  expect tab.is_disabled("Dye sugar") and tab.is_focused("Dye sugar")
  expect tab.is_enabled("Dye aminos")

  // The sugars are no longer the latest meal, but they're still in their dropper.
  tab.click("Dye aminos")
  tab.click("Dye sugar")
  expect tab.is_disabled("Dye sugar") and tab.count(css("#fates .nitrogen")) == 6
  expect tab.texts(css("#meal")) == ["Follow one meal: aminos"]

  tab.click("Start over")
  expect tab.is_enabled("Dye sugar") and tab.is_enabled("Dye aminos")
  expect tab.texts(css("#meal")) == ["Follow one meal: sugar"]
}

test "with the wheel jammed, most of the meal spills, and none of the control's does" {
  set_time_limit(2m)
  tab = open_tab("/")
  tab.set_frame_rate(10)
  tab.click("Experiments")
  tab.click("Jam the wheel")
  wait(60s)
  expect figures(tab, "#fates") == [(0, 0), (0, 8), (0, 2), (8, 14), (0, 0), (16, 0)]
  expect tab.count(css("#fates tr:nth-child(6) i")) == 16
}

test "whatever has a tooltip can be reached by the keyboard, in every drawer" {
  tab = open_tab("/")
  tab.click("Pause")
  tab.click(each(session.Drawer.all).label)
  tips = tab.count(css("[data-tip]"))
  expect tips > 0 and tab.count(css("[data-tip]:is(button:enabled, [tabindex='0'])")) == tips
}

test "a Dye button waits for the control's dropper too" {
  set_time_limit(2m)
  tab = open_tab("/")
  tab.click("Amino drip: Closed")

  // These waits end just after ticks 310, 500, 556 and 557. Yours have all left by tick 470.
  wait(5170ms)
  tab.click("Dye aminos")
  expect row(tab, "Food") == (24, 24) and tab.texts(css("#meal")) == ["Follow one meal: aminos"]

  wait(3170ms)
  tab.click("Ledger")
  before = tab.texts(css(".ledger p"))
  tab.click("Dye aminos")
  expect tab.texts(css(".ledger p")) == before and before.size == 4
  wait(930ms)
  expect tab.is_disabled("Dye aminos")
  wait(17ms)
  expect tab.is_enabled("Dye aminos")
}
