import test_tabs { css, open_tab, wait }
import ./browsing { open_slowly, set_dial }
import ./experiments { first_cell }

with test_tabs

test "each platform's label counts the molecules that are waiting on it" {
  tab = open_tab("/")
  tab.click("Pause")
  waiting = first_cell().cell.waiting
  expected = Substance.all.filter(substance => not substance.is_carrier()).map(substance => {
    count = waiting.count(molecule => molecule.substance == substance)
    if count > 0 { "{substance.label} {count}" } else { "{substance.label}" }
  })

  expect tab.texts(css(".platform")) == expected and tab.count(css(".platform b")) >= 3
}

test "a platform with one molecule shows the 1, and an empty one shows no count" {
  set_time_limit(2m)
  tab = open_slowly()
  expect tab.texts(css(".platform", showing: "open sugar")) == ["open sugar"]
  set_dial(tab, "Stripper", "Closed")
  wait(30s)
  expect tab.texts(css(".platform", showing: "aminos")) == ["aminos 1"]
}
