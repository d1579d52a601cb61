import test_tabs { becomes_true, css, open_tab, role, wait }

with test_tabs

test "clicking a station shows its recipe, bead by bead" {
  tab = open_tab("/")
  tab.click("Weaver")
  (takes, gives) = ("[aria-label=Takes]", "[aria-label=Gives]")
  expect tab.count(css("{takes} svg")) == 5 and tab.count(css("{takes} .charged")) == 2
  expect tab.count(css("{gives} svg")) == 3 and tab.count(css("{gives} .spent")) == 2
  for side in [takes, gives] {
    expect tab.count(css("{side} .carbon")) == 9 and tab.count(css("{side} .nitrogen")) == 3
  }
}

test "an idle station says what it lacks, and which closure is to blame" {
  set_time_limit(2m)
  tab = open_tab("/")
  tab.set_frame_rate(10)
  tab.click("Furnace: Closed")
  expect tab.texts(css("#state")) == ["Closed."]

  tab.click("Motor")
  wait(20s)
  blame = "Short of charged carriers: it has 1 of 2. It waits on the Furnace, which is closed."
  expect becomes_true(20s, () => tab.texts(css("#state")) == [blame])
}
