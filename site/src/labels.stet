// The words and buttons that lie over the map. presses.stet has what pressing them does.
import shading { Vec2 }
import ./colors { line_of }
import ./enzymes { Dial }
import ./metabolism { Food }
import ./molecules { Substance }
import ./presses { Target }
import ./session
import ./shapes { shape_of }
import ./stations { Station }
import ./suppliers { Supplier }
import ./tracks
import ./transit

// Each label goes on a side of its stop that's clear of tracks.
type Side = above | below | left | right

table station_side(station: Station) -> Side {
  :opener or :splitter or :clipper or :stripper or :press => :above
  :joiner or :trimmer                                     => :below
  :weaver or :packer or :shaver                           => :left
  :furnace or :melter or :shredder or :motor              => :right
}

table platform_side(substance: Substance) -> Side {
  :triplet or :five or :protein or :fuel or :soot => :below
  :four or :exhaust                  => :left
  :six or :fat or :ammonia or :waste => :right
  else                               => :above
}

// The least distance from a platform to its label.
table clearance(substance: Substance) -> F32 {
  :fat or :protein => tracks.store_radius
  :oxygen          => 58
  :sugar or :amino => 30
  :soot            => 44
  else             => 14
}

pub view Labels() {
  for substance in Substance.all {
    if not substance.is_carrier() { <PlatformLabel substance={substance}/> }
  }
  <Pin at={transit.pool} class="pool above">
    <span class="words"><b>"Carrier pool"</b></span>
  </Pin>
  for food in Food.all { <DripLabel food={food}/> }
  for station in Station.all { <StationLabel station={station}/> }
}

view Pin(at: Vec2, children: view(), ...div) {
  <div style.left="{100 * at.x / transit.size.x}%" style.top="{100 * at.y / transit.size.y}%" ...>
    children()
  </div>
}

// The name keeps out of the way of the heap as that grows.
view PlatformLabel(substance: Substance) {
  live count = session.trial.yours.cell.at_hand(substance)
  live heap_radius = shape_of(substance).radius * (F32(max(@count, 1)) / 0.7).sqrt()

  <Pin
    at={transit.platform(substance)}
    class="platform {platform_side(substance).name} line-{line_of(substance).name}"
  >
    <span class="words" style.--reach={max(@heap_radius, clearance(substance)).to_int_clamped()}>
      {substance.label}
      if @count > 0 { " " <b>{@count}</b> }
    </span>
  </Pin>
}

view DripLabel(food: Food) {
  live number = Target { stop: :drip(food), piece: :ring }.number()

  <Pin at={transit.source(food.supply)} class="stop dropper below">
    <span class="ring" id="dropper-{food.name}" data-target={@number}></span>
    <span class="words"><b>"{food.label} drip"</b></span>
    <Nudges stop={:drip(food)} dial={session.trial.yours.drip(food)}/>
  </Pin>
}

view StationLabel(station: Station) {
  live status = session.trial.yours.status(station)
  live is_behind = session.trial.is_behind(station)

  <Pin
    at={transit.stop(station)}
    class="stop {station_side(station).name}"
    id="stop-{station.name}"
  >
    <presses.Button
      target={Target { stop: :station(station), piece: :ring }}
      class="plain ring"
      aria-label={station.label}
      aria-pressed={session.chosen_station == station}
    />
    <span class="words">
      <b>{station.label}</b>
      if @is_behind { <strong class="behind">"behind"</strong> }
      match @status {
        :working => {}
        :closed => <small class="closed">"closed"</small>
        :idle(named, _) => <small class="lack" class.carrier={named.is_carrier()}>
          "short of {named.label}"
        </small>
      }
    </span>
    <Nudges stop={:station(station)} dial={session.trial.yours.dial(station)}/>
  </Pin>
}

view Nudges(stop: Supplier, dial: Dial) {
  <presses.Button
    target={Target { stop, piece: :down }}
    class="plain nudge down"
    aria-label="Turn {stop.title()} down"
    disabled={dial == :closed}
  >
    "−"
  </presses.Button>
  <presses.Button
    target={Target { stop, piece: :up }}
    class="plain nudge up"
    aria-label="Turn {stop.title()} up"
    disabled={dial == :fast}
  >
    "+"
  </presses.Button>
}
