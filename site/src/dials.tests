// The panel's dials. The buttons on the map are in presses.tests.
import test_tabs { open_tab }
import ./browsing { pressed }

with test_tabs

test "each drip's buttons turn that drip alone" {
  (name, other) = each(("Sugar drip", "Amino drip"), ("Amino drip", "Sugar drip"))
  tab = open_tab("/")
  for setting in ["Closed", "Slow", "Fast", "Normal"] {
    tab.click("{name}: {setting}")
    expect pressed(tab, name) == [setting] and pressed(tab, other) == ["Normal"]
  }
}
