import test_tabs { BrowserTab, becomes_true, css, open_tab, role, wait }
import ./browsing { open_closed, open_slowly, set_dial, use_few_frames }
import ./experiments { first_cell }

with test_tabs

test "clicking a station shows its recipe, bead by bead" {
  tab = open_tab("/")
  tab.click("Weaver")
  (takes, gives) = ("[aria-label=Takes]", "[aria-label=Gives]")
  expect tab.count(css("{takes} svg")) == 5 and tab.count(css("{takes} .charged")) == 2
  expect tab.count(css("{gives} svg")) == 3 and tab.count(css("{gives} .spent")) == 2
  for side in [takes, gives] {
    expect tab.count(css("{side} .carbon")) == 9 and tab.count(css("{side} .nitrogen")) == 3
  }
}

test "an idle station says what it lacks, and which closure is to blame" {
  set_time_limit(2m)
  tab = open_slowly()
  tab.click("Furnace: Closed")
  expect tab.texts(css("#state")) == ["Closed."]

  tab.click("Motor")
  wait(20s)
  blame = "Short of charged carriers: it has 1 of 2. It waits on the Furnace, which is closed. The Trimmer is open, and can also give charged carriers."
  expect becomes_true(20s, () => tab.texts(css("#state")) == [blame])
}

test "a closure that hardly matters doesn't hide the one that has stopped the wheel" {
  set_time_limit(2m)
  tab = open_slowly()
  for station in ["Packer", "Motor"] { set_dial(tab, station, "Closed") }

  tab.click("Trimmer")
  wait(20s)
  expect becomes_true(20s, () => tab.has_text(css("#state"), "Short of spent carriers"))
  expect tab.texts(css("#state")) == [
    "Short of spent carriers: it has 0 of 1. It waits on the Packer, which is closed. It also waits on the Motor, which is closed. The Opener, the Press and the Weaver are open, and can also give spent carriers.",
  ]
}

// Waits until the map shows these stations short of these things, all at once, and pauses there.
// It returns what the panel says of the first, after its count.
fn blame_when(tab: BrowserTab, shortages: [(Station, Substance)]) -> Text {
  tab.click(shortages[0].0.label)
  use_few_frames(tab)
  expect becomes_true(
    60s,
    () => shortages.all(
      ((station, lacking)) => tab.texts(css("#stop-{station.name} small"))
        == ["short of {lacking.label}"]
    ),
  )
  tab.click("Pause")
  tab.texts(css("#state"))[0].cut_text(". ").1 else ""
}

test "with the Melter closed, the Press is told that the Clipper gives fuel too" {
  tab = open_tab("/")
  set_dial(tab, "Melter", "Closed")
  expect blame_when(tab, [(:press, :fuel)])
    == "It waits on the Melter, which is closed. The Clipper is open, and can also give fuel."
}

test "with the Shredder closed, the Packer is told who else gives what the Stripper lacks" {
  tab = open_tab("/")
  set_dial(tab, "Shredder", "Closed")
  expect blame_when(tab, [(:packer, :ammonia), (:stripper, :amino)])
    == "It waits on the Stripper, which waits on the Shredder, which is closed. The amino drip is open, and can also give aminos."
}

test "with the Motor closed, the Trimmer is told of the four others that spend carriers" {
  set_time_limit(2m)
  tab = open_tab("/")
  set_dial(tab, "Motor", "Closed")
  expect blame_when(tab, [(:trimmer, :spent)])
    == "It waits on the Motor, which is closed. The Opener, the Press, the Weaver and the Packer are open, and can also give spent carriers."
}

test "a slow Trimmer is called open, and a closed one is blamed instead" {
  set_time_limit(2m)
  tab = open_tab("/")
  set_dial(tab, "Furnace", "Closed")
  set_dial(tab, "Trimmer", "Slow")
  expect blame_when(tab, [(:opener, :charged)])
    == "It waits on the Furnace, which is closed. The Trimmer is open, and can also give charged carriers."

  set_dial(tab, "Trimmer", "Closed")
  expect blame_when(tab, [(:opener, :charged)])
    == "It waits on the Furnace, which is closed. It also waits on the Trimmer, which is closed."
}

test "a starved Shredder isn't offered as its own source of aminos, but is still the Weaver's" {
  set_time_limit(4m)
  tab = open_tab("/")
  tab.click("Amino drip: Closed")
  tab.click("Three times as fast")
  expect blame_when(tab, [(:shredder, :protein), (:weaver, :amino)])
    == "It waits on the Weaver, which waits on the amino drip, which is closed."
  expect blame_when(tab, [(:weaver, :amino)])
    == "It waits on the amino drip, which is closed. The Shredder is open, and can also give aminos."
}

test "the Station tab gives both counts, and a station that's behind still says what it lacks" {
  set_time_limit(2m)
  tab = open_slowly()
  set_dial(tab, "Joiner", "Slow")
  wait(60s)
  expect tab.texts(css("#count")) == ["Yours 18, control 47 behind"]
  tab.click("Furnace")
  expect tab.texts(css("#count")) == ["Yours 91, control 150"]

  // The Joiner is only slow, so nothing is blamed.
  expect blame_when(tab, [(:trimmer, :six)]) == ""
  expect tab.texts(css("#state")) == ["Short of six-rings: it has 0 of 1."]
  expect tab.texts(css(":is(#stop-trimmer, #count) .behind")) == ["behind", "behind"]

  set_dial(tab, "Trimmer", "Closed")
  expect tab.count(css(":is(#stop-trimmer, #count) .behind")) == 0
}

test "each station's state is its own, and no dial is blamed until it's closed" {
  tab = open_tab("/")
  tab.click("Pause")
  cell = first_cell().cell
  var idle = 0
  for setting in ["Slow", "Fast"] {
    for name in ["Sugar drip", "Amino drip"] { tab.click("{name}: {setting}") }
    for station in Station.all { set_dial(tab, station.label, setting) }

    for station in Station.all {
      tab.click(station.label)
      shortages = station.inputs.filter_map(input => {
        has = cell.waiting.count(molecule => molecule.substance == input)
        needs = station.inputs.count(other => other == input)
        if has < needs { some("Short of {input.label}: it has {has} of {needs}.") } else { none }
      })

      state = tab.texts(css("#state"))[0]
      if shortages.is_empty() or cell.batches.any(batch => batch.station == station) {
        expect state == "Working."
      } else {
        expect shortages.has(state)
        idle += 1
      }
    }
  }

  expect idle >= 4
}

test "Tab goes on from the dial to Sweep, and then to each molecule in the recipe, and shows its name" {
  tab = open_tab("/")
  tab.click("Pause")
  tab.click("Clipper")
  tab.focus("Clipper: Fast")
  tab.press("tab")
  expect tab.is_focused("Sweep")
  for name in ["triplets", "fuel", "loose carbon"] {
    tab.press("tab")
    wait(1s)
    expect tab.texts(role(:tooltip)) == [name]
  }
}

test "the recipe stays put as a closure's blame comes and goes" {
  set_time_limit(2m)
  tab = open_tab("/")
  tab.click("Pause")
  set_dial(tab, "Motor", "Closed")
  tab.click("Shaver")
  expect tab.texts(css("#state")) == ["Working."]
  below_dial = tab.bounding_box(css(".recipe")).y - tab.bounding_box(css("#state")).y

  tab.click("Play")
  expect blame_when(tab, [(:trimmer, :spent)]).ends_with("can also give spent carriers.")
  expect (tab.bounding_box(css(".recipe")).y - tab.bounding_box(css("#state")).y - below_dial).abs()
    < 1.0
}

fn state_of(tab: BrowserTab, station: Str) -> Text {
  tab.click(station)
  tab.texts(css("#state"))[0]
}

test "a closed sugar drip is blamed, though the Opener is short of carriers too" {
  set_time_limit(4m)
  tab = open_closed(["Sugar drip"], 2m)
  expect tab.texts(css("#stop-opener small")) == ["short of charged carriers"]
  expect state_of(tab, "Opener")
    == "Short of charged carriers: it has 0 of 2. Also short of sugar: it has 0 of 1. It waits on the sugar drip, which is closed."
  expect state_of(tab, "Splitter")
    == "Short of open sugar: it has 0 of 1. It waits on the Opener, which waits on the sugar drip, which is closed."
}

test "a closed Furnace is told first, and doesn't hide the closed sugar drip" {
  set_time_limit(4m)
  expect state_of(open_closed(["Sugar drip", "Furnace"], 2m), "Opener")
    == "Short of charged carriers: it has 0 of 2. Also short of sugar: it has 0 of 1. It waits on the Furnace, which is closed. It also waits on the sugar drip, which is closed. The Trimmer is open, and can also give charged carriers."
}

test "in Stop eating, the Melter blames both drips" {
  set_time_limit(4m)
  tab = open_slowly()
  tab.click("Experiments")
  tab.click("Stop eating")
  wait(2m)
  expect state_of(tab, "Melter")
    == "Short of fat: it has 0 of 1. It waits on the Press, which waits on the Clipper, which waits on the Stripper, which waits on the amino drip, which is closed. It also waits on the sugar drip, which is closed. The Shredder is open, and can also give aminos."
}

test "a Packer that has half of its ammonia says so, and blames the closed Stripper" {
  set_time_limit(4m)
  expect state_of(open_closed(["Stripper"], 1m), "Packer")
    == "Short of charged carriers: it has 0 of 1. Also short of ammonia: it has 1 of 2. It waits on the Stripper, which is closed."
}
