// The clock, and starting over.
import test_tabs { css, open_tab, wait }
import ./browsing { chosen_on_map, open_drawer, open_slowly }
import ./tables { row }

with test_tabs

test "the cell stands still while it's paused, and runs three times as fast when asked" {
  tab = open_slowly()
  tab.click("Pause")
  wait(5s)
  expect tab.texts(css("time")) == ["0:00"] and row(tab, "Food") == (24, 24)

  tab.click("Play")
  wait(2500ms)
  expect tab.texts(css("time")) == ["0:02"]

  tab.click("Three times as fast")
  wait(20s)
  expect tab.texts(css("time")) == ["1:02"]
}

test "with only two frames a second, the clock counts a tenth of a second for each" {
  tab = open_tab("/")
  tab.set_frame_rate(2)
  wait(10s)
  expect tab.texts(css("time")) == ["0:02"]
}

test "Start over plays a paused cell from 0:00, and keeps the chosen station and the open tab" {
  tab = open_slowly()
  for button in ["Weaver", "Ledger"] { tab.click(button) }
  wait(10s)
  tab.click("Pause")
  expect tab.texts(css("time")) == ["0:10"]

  tab.click("Start over")
  expect tab.attribute("Play", "aria-pressed") == "true"
  wait(5s)
  expect tab.texts(css("time")) == ["0:05"]
  expect chosen_on_map(tab) == "Weaver" and open_drawer(tab) == "Ledger"
}
