import test_tabs { BrowserTab, css, open_tab, wait }
import ./browsing { changes, open_drawer, open_slowly, set_dial }
import ./tables { pairs_in, row }

with test_tabs

// The stations that Compare calls behind. The map has to agree.
fn behind(tab: BrowserTab) -> List<Text> {
  names = tab.texts(css("#counts tr:has(.behind) .name"))
  expect tab.texts(css(".stop:has(.behind) .words > b")) == names
  expect tab.texts(css("#map .behind")) == List.filled(names.size, "behind")
  names
}

test "left alone, every pair of figures is equal and nothing is behind, at either pace" {
  set_time_limit(4m)
  (pace, five_seconds) = each(("Play", 5s), ("Three times as fast", 5s / 3))
  tab = open_tab("/")

  // Five seconds on the clock is then a whole number of frames, at either pace.
  tab.set_frame_rate(12)
  tab.click(pace)
  tab.click("Compare")
  expect tab.texts(css("#counts .name")) == Station.all.map(station => "{station.label}")
  expect tab.texts(css("#stocks .name")) == ["Fat", "Protein", "Charged carriers"]
  expect tab.texts(css("#counts th"))[1..] == ["Yours", "Control"]
  expect pairs_in(tab, "#counts") == List.filled(14, (0, 0))
  for step in 1..=24 {
    wait(five_seconds + 1ms)
    expect open_drawer(tab) == "Compare"
    expect pairs_in(tab, "aside").all(((yours, control)) => yours == control)
    expect tab.count(css(".behind")) == 0 and changes(tab) == "Every dial is at Normal."
    if step == 6 {
      expect row(tab, "Furnace") == (74, 74) and row(tab, "Motor") == (27, 27)
    }
  }

  expect tab.texts(css("time")) == ["2:00"]
  expect row(tab, "Furnace") == (152, 152) and row(tab, "Motor") == (60, 60)
}

test "a Slow Joiner leaves the wheel and the Motor behind, and then the Furnace" {
  set_time_limit(4m)
  tab = open_slowly()
  tab.hover("Joiner")
  tab.click("Turn the Joiner down")
  expect changes(tab) == "Changed: Joiner Slow."

  wait(60s)
  expect behind(tab) == ["Joiner", "Trimmer", "Shaver", "Motor"]
  expect tab.texts(css("#counts .behind")) == List.filled(4, "behind")
  expect ["Joiner", "Trimmer", "Shaver", "Motor", "Furnace"].map(name => row(tab, name))
    == [(18, 47), (20, 48), (21, 47), (23, 57), (91, 150)]
  expect pairs_in(tab, "#stocks") == [(8, 6), (4, 6), (5, 11)]

  wait(60s)
  expect behind(tab).has("Furnace") and row(tab, "Furnace") == (76, 152)
  expect row(tab, "Motor") == (15, 60)
}

test "with the wheel jammed, the closed Joiner isn't behind, nor is a Weaver that's only 3 short" {
  set_time_limit(4m)
  tab = open_slowly()
  tab.click("Experiments")
  tab.click("Jam the wheel")
  tab.click("Compare")
  wait(60s)
  expect ["Joiner", "Press", "Weaver"].map(name => row(tab, name)) == [(0, 47), (5, 12), (2, 5)]
  expect ["Joiner", "Press", "Weaver"].filter(name => behind(tab).has(name)) == ["Press"]
}

test "a Furnace that's opened again is behind until it catches up, and starting over clears it all" {
  set_time_limit(4m)
  tab = open_slowly()
  tab.click("Furnace: Closed")
  tab.click("Compare")
  wait(30s)
  expect not behind(tab).has("Furnace")
  for _ in 0..2 { tab.click("Turn the Furnace up") }
  expect row(tab, "Furnace") == (0, 74) and behind(tab).has("Furnace")
  expect changes(tab) == "Every dial is at Normal."

  wait(30s)
  expect row(tab, "Furnace") == (97, 150) and behind(tab).is_empty()
  wait(60s)
  expect row(tab, "Furnace") == (168, 152)

  tab.click("Start over")
  expect pairs_in(tab, "#counts") == List.filled(14, (0, 0))
}

test "the changed dials are listed with the drips first, and then in the order of the recipes" {
  tab = open_tab("/")
  tab.click("Pause")
  set_dial(tab, "Joiner", "Slow")
  tab.click("Compare")
  tab.click("Sugar drip: Fast")
  expect open_drawer(tab) == "Compare" and changes(tab) == "Changed: sugar drip Fast, Joiner Slow."

  set_dial(tab, "Furnace", "Closed")
  tab.click("Amino drip: Slow")
  expect changes(tab) == "Changed: sugar drip Fast, amino drip Slow, Furnace Closed, Joiner Slow."
}

test "all the bars are on one scale, whichever cell has the highest count" {
  set_time_limit(4m)
  tab = open_slowly()
  tab.click(each("Sugar drip: Closed", "Sugar drip: Fast"))
  tab.click("Turn the Furnace up")
  tab.click("Compare")
  expect tab.count(css(".bars i")) == 28

  wait(20s)
  counts = pairs_in(tab, "#counts").flat_map(((yours, control)) => [yours, control])
  full = tab.bounding_boxes(css(".bars"))[0].width
  for k, bar in tab.bounding_boxes(css(".bars i")) {
    expect (bar.width - full * F64(counts[k]) / F64(counts.max() else 0)).abs() < 0.1
  }
}
