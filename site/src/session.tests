// The clock, and starting over.
import test_tabs { css, wait }
import ./browsing { open_slowly }
import ./tables { row }

with test_tabs

test "the cell stands still while it's paused, and runs three times as fast when asked" {
  tab = open_slowly()
  tab.click("Pause")
  wait(5s)
  expect tab.texts(css("time")) == ["0:00"] and row(tab, "Food") == (24, 24)

  tab.click("Play")
  wait(2500ms)
  expect tab.texts(css("time")) == ["0:02"]

  tab.click("Three times as fast")
  wait(20s)
  expect tab.texts(css("time")) == ["1:02"]
}
