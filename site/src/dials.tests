import test_tabs { BrowserTab, css, open_tab }
import ./stations { Station }

with test_tabs

fn pressed(tab: BrowserTab, name: Str) -> List<Text> {
  tab.texts(css("[aria-label='{name}'] [aria-pressed=true]"))
}

test "each station's buttons, on the map and in the panel, turn that station alone" {
  tab = open_tab("/")
  tab.click("Pause")
  for station in Station.all {
    tab.click(station.label)
    expect pressed(tab, station.label) == ["Normal"]
    tab.click("Turn the {station.label} down")
    expect pressed(tab, station.label) == ["Slow"] and tab.count(css("#map .closed")) == 0

    tab.click("{station.label}: Closed")
    expect tab.count(css("#map .closed")) == 1
    expect tab.texts(css("#stop-{station.name} small")) == ["closed"]

    tab.click("Turn the {station.label} up")
    expect pressed(tab, station.label) == ["Slow"]
  }
}

test "a button on the map turns its own station, even while another is chosen" {
  tab = open_tab("/")
  tab.click("Pause")
  tab.hover("Motor")
  tab.click("Turn the Motor up")
  expect pressed(tab, "Motor") == ["Fast"]

  tab.click("Furnace")
  expect pressed(tab, "Furnace") == ["Normal"]
}

test "each drip's buttons turn that drip alone" {
  (name, other) = each(("Sugar drip", "Amino drip"), ("Amino drip", "Sugar drip"))
  tab = open_tab("/")
  for setting in ["Closed", "Slow", "Fast", "Normal"] {
    tab.click("{name}: {setting}")
    expect pressed(tab, name) == [setting] and pressed(tab, other) == ["Normal"]
  }
}
