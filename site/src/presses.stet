// All that a press on the map does. The map hears every press, so that it can be dragged or pinched
// from anywhere, and only a tap, a click or a key acts on a stop.
import browser
import extra/gestures { Pointers }
import extra/zoomable { Zoom }
import ./session
import ./suppliers { Supplier, all_suppliers }

// Each stop has a ring, a − button and a + button.
pub type Piece = ring | down | up

pub data Target { stop: Supplier, piece: Piece }

const targets = all_suppliers.flat_map(stop => Piece.all.map(piece => Target { stop, piece }))

// `target` is what it began on, or none for the bare map, and `zoom` is how the map lay then.
data Press { target: Target? = none, zoom: Zoom = Zoom(), is_drag: Bool = false }

var latest = Press {}

fn act_on(target: Target) {
  match (target.stop, target.piece) {
    (:station(station), :ring) => session.choose(station)
    (:drip(_), :ring) => {}
    (stop, :down) => session.nudge(stop, -1)
    (stop, :up) => session.nudge(stop, 1)
  }
}

// Follows each press on what's inside it, from its start to its end.
pub view Surface(edit zoom: Zoom, children: view(), ...div) {
  var pointers = Pointers()
  var was_stop_tapped = false

  fn begin(event: PointerEvent) {
    @latest = Press { target: target_of(event), zoom: @zoom }
    if event.button == 0 { @pointers.press(event) }
  }

  fn end(event: PointerEvent) {
    @latest.is_drag = not @pointers.lift(event)
    if @latest.is_drag { return }

    // A ring can't wait for its click. A long touch has none, and a short one's may go to a button
    // that the touch has just revealed.
    if @latest.target is some(target) and target.piece == :ring { act_on(target) }

    // The map takes any two quick taps as a call to zoom, so that's undone if either was on a stop.
    is_stop_tapped = @latest.target is not none
    if is_stop_tapped or @was_stop_tapped { @zoom = @latest.zoom }
    @was_stop_tapped = is_stop_tapped
  }

  // An element that heard both a press and its moves would capture them, so there are two.
  <div
    on.pointermove={_ = @pointers.move(event)}
    on.pointerup={end(event)}
    on.pointerleave={@pointers.cancel(event)}
    ...
  >
    <div on.pointerdown={begin(event)}>children()</div>
  </div>
}

// A click that comes from a key has no count, and belongs to no press. Any other counts only after
// a tap, and turns a dial only by the button that the tap began on.
fn is_meant(click: PointerEvent, target: Target) -> Bool {
  click.click_count == 0
    or (not @latest.is_drag and (target.piece == :ring or @latest.target == target))
}

pub view Button(target: Target, children: view() = view() {}, ...button) {
  live number = target.number()

  <button data-target={@number} on.click={if is_meant(event, target) { act_on(target) }} ...>
    children()
  </button>
}

// Each piece has its number in `data-target`, by which a press finds what it began on.
pub fn Target.number(self) -> Int { targets.find(self) else panic("they're all listed") }

fn target_of(event: PointerEvent) -> Target? {
  pressed = try browser.event_of(event.handle)?.target
  number = try pressed.as<Element>()?.get_attribute("data-target")?.to_int()
  targets[number]
}
