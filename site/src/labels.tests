import test_tabs { css, open_tab }
import ./experiments { first_cell }

with test_tabs

test "each platform's label counts the molecules that are waiting on it" {
  tab = open_tab("/")
  tab.click("Pause")
  waiting = first_cell().cell.waiting
  expected = Substance.all.filter(substance => not substance.is_carrier()).map(substance => {
    count = waiting.count(molecule => molecule.substance == substance)
    if count > 1 { "{substance.label} {count}" } else { "{substance.label}" }
  })

  expect tab.texts(css(".platform")) == expected and tab.count(css(".platform b")) >= 3
}
