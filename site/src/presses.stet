// What a press on the map is for. A tap shows a stop's buttons before the browser picks the target
// of its click, so this goes by where the press began.
import ./session
import ./stations { Station }

// A button that turns a dial is known by its label.
pub type Target = drip | station(Station) | button(Text)

var began_on: Target? = none

pub fn begin_on(target: Target) { @began_on = target }

// A station doesn't wait for the click, which may go to a button that has just appeared.
pub fn end_on(station: Station) {
  if @began_on == Target.station(station) { session.choose(station) }
}

// Whether a click of this button is meant for it. One that comes from a key has no count.
pub fn is_for(label: Str, click: PointerEvent) -> Bool {
  click.click_count == 0 or @began_on == Target.button(label)
}
