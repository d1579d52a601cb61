// The words and buttons that lie over the map.
import shading { Vec2 }
import ./colors { line_of }
import ./enzymes { Dial }
import ./metabolism { Food }
import ./molecules { Substance }
import ./presses
import ./session
import ./shapes { shape_of }
import ./stations { Station }
import ./tracks
import ./transit

// Each label goes on a side of its stop that's clear of tracks.
type Side = above | below | left | right

table station_side(station: Station) -> Side {
  :opener or :splitter or :clipper or :stripper or :press => :above
  :joiner or :trimmer                                     => :below
  :weaver or :packer or :shaver                           => :left
  :furnace or :melter or :shredder or :motor              => :right
}

table platform_side(substance: Substance) -> Side {
  :triplet or :five or :protein or :fuel or :soot => :below
  :four or :exhaust                  => :left
  :six or :fat or :ammonia or :waste => :right
  else                               => :above
}

// The least distance from a platform to its label.
table clearance(substance: Substance) -> F32 {
  :fat or :protein => tracks.store_radius
  :oxygen          => 58
  :sugar or :amino => 30
  :soot            => 44
  else             => 14
}

pub view Labels() {
  for substance in Substance.all {
    if not substance.is_carrier() { <PlatformLabel substance={substance}/> }
  }
  <Pin at={transit.pool} class="pool above">
    <span class="words"><b>"Carrier pool"</b></span>
  </Pin>
  for food in Food.all {
    <Pin at={transit.source(food.supply)} class="stop dropper below">
      <span class="ring" id="dropper-{food.name}"></span>
      <span class="words"><b>"{food.label} drip"</b></span>
      <Nudges
        name="the {food.name} drip"
        dial={session.trial.yours.drip(food)}
        on.turn={session.set_drip(food, value)}
      />
    </Pin>
  }
  for station in Station.all { <StationLabel station={station}/> }
}

view Pin(at: Vec2, children: view(), ...div) {
  <div
    style.left="{100 * at.x / transit.size.x}%"
    style.top="{100 * at.y / transit.size.y}%"
    on.pointerdown={presses.land_on(:stop)}
    ...
  >
    children()
  </div>
}

// The name keeps out of the way of the heap as that grows.
view PlatformLabel(substance: Substance) {
  live count = session.trial.yours.cell.at_hand(substance)
  live heap_radius = shape_of(substance).radius * (F32(max(@count, 1)) / 0.7).sqrt()

  <Pin
    at={transit.platform(substance)}
    class="platform {platform_side(substance).name} line-{line_of(substance).name}"
  >
    <span class="words" style.--reach={max(@heap_radius, clearance(substance)).to_int_clamped()}>
      {substance.label}
      if @count > 0 { " " <b>{@count}</b> }
    </span>
  </Pin>
}

view StationLabel(station: Station) {
  live status = session.trial.yours.status(station)
  live is_behind = session.trial.is_behind(station)

  <Pin
    at={transit.stop(station)}
    class="stop {station_side(station).name}"
    id="stop-{station.name}"
  >
    <button
      class="plain ring"
      aria-label={station.label}
      aria-pressed={session.chosen_station == station}
      on.pointerdown={presses.land_on(:station(station))}
      on.click={if presses.may_choose(event) { session.choose(station) }}
    ></button>
    <span class="words">
      <b>{station.label}</b>
      if @is_behind { <strong class="behind">"behind"</strong> }
      match @status {
        :working => {}
        :closed => <small class="closed">"closed"</small>
        :idle(named, _) => <small class="lack" class.carrier={named.is_carrier()}>
          "short of {named.label}"
        </small>
      }
    </span>
    <Nudges
      name="the {station.label}"
      dial={session.trial.yours.dial(station)}
      on.turn={session.turn(station, value)}
    />
  </Pin>
}

view Nudges(name: Str, dial: Dial, on.turn: Dial) {
  <Nudge
    class="down"
    label="Turn {name} down"
    disabled={dial == :closed}
    on.press={on.turn(dial.nudged(-1))}
  >
    "−"
  </Nudge>
  <Nudge
    class="up"
    label="Turn {name} up"
    disabled={dial == :fast}
    on.press={on.turn(dial.nudged(1))}
  >
    "+"
  </Nudge>
}

view Nudge(label: Str, children: view(), on.press, ...button) {
  <button
    class="plain nudge"
    aria-label={label}
    on.pointerdown={presses.land_on(:button(label))}
    on.click={if presses.may_turn(event, label) { on.press() }}
    ...
  >
    children()
  </button>
}
