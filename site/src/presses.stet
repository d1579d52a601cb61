// What a press on the map is for. The map hears every press, so that it can be dragged or pinched
// from anywhere, and only a tap or a click is for a stop. That goes by where the press began, since
// a tap shows a stop's buttons before the browser picks the target of its click.
import extra/gestures { Pointers }
import ./session
import ./stations { Station }

// A button that turns a dial is known by its label, and `stop` is any other part of a stop.
pub type Target = map | stop | station(Station) | button(Text)

var pointers = Pointers()

// What a press has landed on, while it's on its way up to the stage.
var landed_on = Target.map

// What the latest press began on, and whether it ended as anything but a tap.
var began_on = Target.map
var is_drag = false

var was_stop_tapped = false

// The innermost target is the first to say so.
pub fn land_on(target: Target) {
  if @landed_on == :map { @landed_on = target }
}

pub fn begin(event: PointerEvent) {
  (@began_on, @landed_on, @is_drag) = (@landed_on, :map, false)
  if event.button == 0 { @pointers.press(event) }
}

pub fn move(event: PointerEvent) { _ = @pointers.move(event) }

pub fn cancel(event: PointerEvent) { @pointers.cancel(event) }

// Returns whether this was a tap that mustn't zoom, since it or the one before it was on a stop.
pub fn end(event: PointerEvent) -> Bool {
  @is_drag = not @pointers.lift(event)
  if @is_drag { return false }

  // A station doesn't wait for the click, which may go to a button that has just appeared.
  if @began_on is :station(station) { session.choose(station) }
  follows_stop = @was_stop_tapped
  @was_stop_tapped = @began_on != :map
  follows_stop or @was_stop_tapped
}

// A click that comes from a key has no count, and belongs to no press.
pub fn may_choose(click: PointerEvent) -> Bool { click.click_count == 0 or not @is_drag }

pub fn may_turn(click: PointerEvent, label: Str) -> Bool {
  click.click_count == 0 or (not @is_drag and @began_on == Target.button(label))
}
