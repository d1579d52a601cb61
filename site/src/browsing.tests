// Helpers for tests that open the page, press its controls and read its words.
import test_tabs { BoundingBox, BrowserTab, css, open_tab, wait }

// A long wait is quicker to test in few frames. Ten a second is the fewest that the clock keeps up
// with, and a wait of whole seconds then ends on the very tick at which the clock reaches one.
pub fn use_few_frames(tab: BrowserTab) { tab.set_frame_rate(10) }

// A fresh page that gets few frames. Its clock reads 0:00 until the test waits.
pub fn open_slowly() -> BrowserTab {
  tab = open_tab("/")
  use_few_frames(tab)
  tab
}

// Closes these drips and stations at 0:00, and pauses when the clock reaches `time`.
pub fn open_closed(names: [Str], time: Duration) -> BrowserTab {
  tab = open_slowly()
  for name in names { set_dial(tab, name, "Closed") }
  wait(time)
  tab.click("Pause")
  tab
}

// Sets a dial in the panel. A station's is only there once the station has been chosen.
pub fn set_dial(tab: BrowserTab, name: Str, setting: Str) {
  if not name.ends_with("drip") { tab.click(name) }
  tab.click("{name}: {setting}")
}

// The settings that look pressed in the panel's dial of this name.
pub fn pressed(tab: BrowserTab, name: Str) -> List<Text> {
  tab.texts(css("[aria-label='{name}'] [aria-pressed=true]"))
}

// The station that's chosen on the map.
pub fn chosen_on_map(tab: BrowserTab) -> Text { tab.name_of(css("#map [aria-pressed=true]")) }

// The name of the panel's tab that's open.
pub fn open_drawer(tab: BrowserTab) -> Text { tab.name_of(css("[role=tab][aria-selected=true]")) }

// Opens Compare, and reads what it says has been turned and swept.
pub fn changes(tab: BrowserTab) -> Text {
  tab.click("Compare")
  tab.texts(css("#changes"))[0]
}

pub fn map_box(tab: BrowserTab) -> BoundingBox { tab.bounding_box(css("#map")) }

pub fn middle(box: BoundingBox) -> (F64, F64) {
  (box.x + box.width / 2.0, box.y + box.height / 2.0)
}

// Opens the Ledger, and reads its four lines.
pub fn ledger_lines(tab: BrowserTab) -> List<Text> {
  tab.click("Ledger")
  tab.texts(css(".ledger p"))
}
