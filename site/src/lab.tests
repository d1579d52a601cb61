import test_tabs { css, open_tab }

with test_tabs

test "an experiment starts from a fresh cell, and starting over undoes it" {
  tab = open_tab("/")
  tab.click("Sugar drip: Closed")
  tab.click("Experiments")
  tab.click("Jam the wheel")
  expect tab.texts(css("#map .closed")) == ["closed"]
    and tab.count(css("#stop-joiner .closed")) == 1
  expect tab.attribute("Sugar drip: Normal", "aria-pressed") == "true"
  expect tab.has_text(css("#lesson"), "With the Joiner closed")

  tab.click("Start over")
  expect tab.count(css("#map .closed")) == 0
    and tab.has_text(css("#lesson"), "Guess what will happen")
}
