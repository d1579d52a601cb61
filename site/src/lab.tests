import test_tabs { css, open_tab, wait }
import ./browsing { open_slowly }
import ./tables { row }

with test_tabs

test "an experiment starts from a fresh cell, and starting over undoes it" {
  tab = open_tab("/")
  tab.click("Sugar drip: Closed")
  tab.click("Experiments")
  tab.click("Jam the wheel")
  expect tab.texts(css("#map .closed")) == ["closed"]
    and tab.count(css("#stop-joiner .closed")) == 1
  expect tab.attribute("Sugar drip: Normal", "aria-pressed") == "true"
  expect tab.has_text(css("#lesson"), "With the Joiner closed")

  tab.click("Start over")
  expect tab.count(css("#map .closed")) == 0
    and tab.has_text(css("#lesson"), "Guess what will happen")
}

test "clicking a station on the map brings its details to the front" {
  tab = open_tab("/")
  tab.click("Experiments")
  expect tab.count(css("#state")) == 0
  tab.click("Press")
  expect tab.has_text(css(".inspector"), "The Press packs spare fuel into fat.")
}

test "the cell stands still while it's paused, and runs three times as fast when asked" {
  tab = open_slowly()
  tab.click("Pause")
  wait(5s)
  expect tab.texts(css("time")) == ["0:00"] and row(tab, "Food") == (24, 24)

  tab.click("Play")
  wait(2500ms)
  expect tab.texts(css("time")) == ["0:02"]

  tab.click("Three times as fast")
  wait(20s)
  expect tab.texts(css("time")) == ["1:02"]
}
