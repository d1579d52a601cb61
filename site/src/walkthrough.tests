// README.md's first experiment, step by step.
import test_tabs { BrowserTab, css, wait }
import ./browsing { ledger_lines, open_slowly, set_dial }
import ./experiments { Experiment, first_cell }
import ./helpers { run_until }
import ./stations { Station }
import ./tables { row }
import ./timetable { ticks_per_second }
import ./trial { Trial }

with test_tabs

fn expect_readings(tab: BrowserTab) {
  expect tab.texts(css("time")) == ["1:00"]
  expect tab.texts(css(".platform", showing: "loose carbon")) == ["loose carbon 48"]
  expect tab.texts(css(".stop:has(.behind) b")) == ["Opener", "Splitter", "Press", "Motor"]
  expect tab.texts(css("#count, #state")) == [
    "Yours 7, control 22 behind",
    "Short of charged carriers: it has 1 of 2. It waits on the Furnace, which is closed. The Trimmer is open, and can also give charged carriers.",
  ]
  expect row(tab, "Exhaust") == (0, 14)
}

fn open_at_one_minute() -> BrowserTab {
  tab = open_slowly()
  for button in ["Experiments", "Close the Furnace"] { tab.click(button) }
  wait(1m)
  tab
}

test "the first experiment runs as README.md shows" {
  set_time_limit(4m)
  tab = open_at_one_minute()
  for button in ["Pause", "Opener"] { tab.click(button) }
  expect_readings(tab)
  expect ledger_lines(tab)[3].ends_with("spent = 24")

  set_dial(tab, "Furnace", "Normal")
  tab.click("Play")
  wait(90s + 500ms)
  expect tab.texts(css("time")) == ["2:30"] and tab.count(css(".behind")) == 0
}

test "its readings stand for as long as the clock reads 1:00" {
  set_time_limit(4m)
  tab = open_at_one_minute()
  tab.click("Opener")
  tab.set_frame_rate(ticks_per_second)
  while tab.texts(css("time")) != ["1:01"] {
    expect_readings(tab)
    wait(10ms)
  }
}

test "nothing is behind at 2:30, whichever tick of 1:00 the Furnace is opened on" {
  set_time_limit(2m)
  var closed = Trial(first_cell())
  Experiment.smother.set_up(edit closed)
  run_until(edit closed, 60)
  for _ in 0..ticks_per_second {
    var opened = copy closed
    opened.turn(:furnace, :normal)
    run_until(edit opened, 150)
    expect not Station.all.any(station => opened.is_behind(station))
    closed.run(1)
  }
}
