// Helpers for tests that read the tables of pairs.
import test_tabs { BrowserTab, css }

// Each row's figures, yours and then the control's, in the tables under this selector.
pub fn pairs_in(tab: BrowserTab, within: Str) -> List<(Int, Int)> {
  numbers = tab.texts(css("{within} td:is(.yours, .control)"))
    .map(text => text.to_int() else panic("it's a number"))
  List.filled_by(numbers.size / 2, k => (numbers[2 * k], numbers[2 * k + 1]))
}

// The figures in the panel's row that has this name.
pub fn row(tab: BrowserTab, name: Str) -> (Int, Int) {
  pairs_in(tab, "aside")[
    tab.texts(css("aside td .name")).find(name) else panic("{name} has no row")
  ]
}

// How many of the meal's atoms have met each fate in the student's cell.
pub fn your_fates(tab: BrowserTab) -> List<Int> {
  pairs_in(tab, "#fates").map(((yours, _)) => yours)
}
