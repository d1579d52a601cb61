import test_tabs { BrowserTab, css, open_tab, wait }
import ./browsing { ledger_lines, open_slowly }
import ./experiments { first_cell }
import ./tables { pairs_in, row }

with test_tabs

// The three numbers on each of the ledger's lines.
fn ledger_numbers(tab: BrowserTab) -> List<List<Int>> {
  tab.texts(css(".ledger p span"))
    .map(line => line.replace(",", "").words().list().filter_map(word => word.to_int()))
}

test "the ledger shows the cell's own figures" {
  tab = open_tab("/")
  tab.click("Pause")
  tab.click("Ledger")
  cell = first_cell().cell
  (nitrogen, carriers) = (accounts.of(cell, :nitrogen), cell.carriers())
  lines = tab.texts(css(".ledger p"))
  expect lines[2]
    == "nitrogen {nitrogen.inside} inside + {nitrogen.left} out = {nitrogen.entered} in"
  expect lines[3] == "carriers {carriers.charged} charged + {carriers.spent} spent = 24"
}

test "each element's line has that element's figures" {
  tab = open_tab("/")
  tab.click("Pause")
  tab.click("Ledger")
  before = ledger_numbers(tab)
  cell = first_cell().cell
  for k, element in [Element.carbon, :oxygen, :nitrogen] {
    inside =
      cell.molecules().sum(molecule => molecule.substance.formula().count(bead => bead == element))
    expect tab.texts(css(".ledger p b"))[k].trim() == element.name and before[k][0] == inside
    expect before[k][1] > 0 and before[k][0] + before[k][1] == before[k][2]
  }

  // Six aminos have 18 carbons and 6 nitrogens, and they count from when they're served.
  tab.click("Dye aminos")
  for k, added in [18, 0, 6] {
    expect ledger_numbers(tab)[k] == [before[k][0] + added, before[k][1], before[k][2] + added]
  }
}

test "the ledger of a cell that has been left alone for five minutes" {
  set_time_limit(4m)
  tab = open_slowly()
  wait(5m)
  expect tab.texts(css("time")) == ["5:00"]
  expect ledger_lines(tab) == [
    "carbon 245 inside + 822 out = 1,067 in",
    "oxygen 40 inside + 1,628 out = 1,668 in",
    "nitrogen 25 inside + 88 out = 113 in",
    "carriers 9 charged + 15 spent = 24",
  ]
}

test "150 presses of a Dye button serve one meal, and it's unavailable until that has left" {
  set_time_limit(2m)
  tab = open_tab("/")
  tab.click("Amino drip: Closed")
  tab.click("Ledger")
  wait(10s)
  tab.click("Pause")
  before = ledger_numbers(tab)
  for _ in 0..150 { tab.click("Dye aminos") }
  expect ledger_numbers(tab)[0][2] == before[0][2] + 18
    and ledger_numbers(tab)[2][2] == before[2][2] + 6
  expect row(tab, "Food") == (24, 24)
  expect tab.is_disabled("Dye aminos") and tab.is_enabled("Dye sugar")

  // In both cells, the sixth leaves after 160 ticks, which is 2,667 ms.
  tab.click("Play")
  wait(2600ms)
  expect tab.is_disabled("Dye aminos") and tab.is_enabled("Dye sugar")
  wait(150ms)
  expect tab.is_enabled("Dye aminos")
}

test "the chart falls when the Furnace is closed, and keeps only the latest readings" {
  set_time_limit(2m)
  tab = open_slowly()
  tab.click("Furnace: Closed")
  tab.click("Three times as fast")
  tab.click("Ledger")
  wait(10s)
  early = tab.attribute(css("polyline.yours"), "points") else ""
  heights = early.split(' ').list().map(point => 24 - (point.cut(',').1?.to_int() else 99))
  expect heights[0] == first_cell().cell.carriers().charged and 0 <= heights[heights.size - 1] <= 5

  wait(25s)
  points = (tab.attribute(css("polyline.yours"), "points") else "").split(' ').list()
  expect points.size == 91 and points[0].starts_with("0,") and points[90].starts_with("90,")
}

// The charged carriers that one of the chart's lines shows, oldest first.
fn charted(tab: BrowserTab, line: Str) -> List<Int> {
  points = tab.attribute(css("polyline.{line}"), "points") else panic("it has points")
  points.split(' ')
    .list()
    .map(point => 24 - (point.cut(',').1?.to_int() else panic("it's a number")))
}

test "the chart has a labeled line for each cell, and both begin again on starting over" {
  set_time_limit(2m)
  tab = open_tab("/")

  // At 13 frames a second, the clock reaches most whole seconds partway through a frame.
  tab.set_frame_rate(each(13, 60))
  tab.click("Furnace: Closed")
  tab.click("Three times as fast")
  tab.click("Ledger")
  wait(4200ms)
  var closed = first_cell(), untouched = first_cell(), yours = List<Int>(), control = List<Int>()
  closed.turn(:furnace, :closed)
  for _ in 0..=12 {
    yours.push(closed.cell.carriers().charged)
    control.push(untouched.cell.carriers().charged)
    closed.run(60)
    untouched.run(60)
  }

  expect charted(tab, "yours") == yours and charted(tab, "control") == control and yours != control
  expect tab.texts(css(".legend .yours")) == ["Yours"]
    and tab.texts(css(".legend .control")) == ["Control"]

  tab.click("Start over")
  expect charted(tab, "yours") == [yours[0]] and charted(tab, "control") == [yours[0]]
}

test "the sums on the page hold, whatever is pressed while the cell runs" {
  set_time_limit(4m)
  tab = open_slowly()
  for _ in 0..8 {
    tab.run_random_steps(10)
    tab.click("Three times as fast")
    wait(1s)
    tab.click("Ledger")
    lines = ledger_numbers(tab)
    expect lines.size == 4 and lines.all(line => line[0] + line[1] == line[2]) and lines[3][2] == 24
    expect tab.count(css("#fates i")) == 24
    fates = pairs_in(tab, "#fates")
    expect fates.sum(((yours, _)) => yours) == 24 and fates.sum(((_, control)) => control) == 24
  }
}
