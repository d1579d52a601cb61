import test_tabs { css, open_tab, wait }
import ./browsing { chosen_on_map, open_drawer, open_slowly }

with test_tabs

test "an experiment starts from a fresh cell, and starting over undoes it" {
  tab = open_tab("/")
  tab.click("Sugar drip: Closed")
  tab.click("Experiments")
  tab.click("Jam the wheel")
  expect tab.texts(css("#map .closed")) == ["closed"]
    and tab.count(css("#stop-joiner .closed")) == 1
  expect tab.attribute("Sugar drip: Normal", "aria-pressed") == "true"
  expect tab.has_text(css("#lesson"), "With the Joiner closed")

  tab.click("Start over")
  expect tab.count(css("#map .closed")) == 0
    and tab.has_text(css("#lesson"), "Guess what will happen")
}

test "an experiment keeps a hurried pace and the open tab, and chooses the station to watch" {
  tab = open_slowly()
  for button in ["Three times as fast", "Experiments", "Lie still"] { tab.click(button) }
  wait(5s)
  expect tab.texts(css("time")) == ["0:15"] and open_drawer(tab) == "Experiments"

  watched = tab.texts(css(".lab button")).map(title => {
    tab.click(title)
    chosen_on_map(tab)
  })

  expect watched == ["Opener", "Press", "Trimmer", "Motor", "Melter", "Packer"]
}
