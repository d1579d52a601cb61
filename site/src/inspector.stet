// The chosen station: its recipe in beads, its dial, its Sweep button, and why it's idle if it is.
import ./blame
import ./causes
import ./dials { DialButtons }
import ./enzymes { Status }
import ./metabolism { Food }
import ./molecules { Substance }
import ./session
import ./shapes { bead_radius, shape_of }
import ./stations { Station }
import ./trial { count_seconds }

table purpose(station: Station) -> Str {
  :furnace  => "burns loose carbon, and recharges most of the cell's carriers."
  :opener   => "spends charge to crack a sugar open. It pays off later."
  :splitter => "cuts an open sugar in half."
  :clipper  => "cuts a carbon off a triplet, which leaves fuel."
  :joiner   => "loads fuel on to one of the wheel's eight rings."
  :trimmer  => "cuts off the ring's oldest carbon, and recharges a carrier."
  :shaver   => "cuts off another carbon, so the ring can go round again."
  :press    => "packs spare fuel into fat."
  :melter   => "breaks fat back into fuel, faster when there's more of it."
  :weaver   => "strings spare aminos into protein."
  :shredder => "cuts protein back into aminos, faster when there's more of it."
  :stripper => "takes the nitrogen off an amino. It needs no charge to start."
  :packer   => "binds ammonia into waste, which can leave the cell."
  :motor    => "spends charge to beat the hairs that the cell swims with."
}

fn lack_text(station: Station, lacking: Substance) -> Text {
  "{lacking.label}: it has {session.trial.yours.cell.at_hand(lacking)} of {station.needs(lacking)}."
}

pub view Inspector(station: Station) {
  live status = session.trial.yours.status(station)
  live count = session.trial.count(station)
  live cause = blame.explain(causes.find(session.trial.yours, station))
  live has_closure = Station.all.any(other => session.trial.yours.dial(other) == :closed)
    or Food.all.any(food => session.trial.yours.drip(food) == :closed)

  <div class="inspector" class.roomy={@has_closure}>
    <p><b>"The {station.label}"</b> " {purpose(station)}"</p>
    <DialButtons
      name={station.label}
      dial={session.trial.yours.dial(station)}
      on.turn={session.turn(station, value)}
    />
    <div class="activity">
      <p>
        <small>"Reactions in the last {count_seconds} s"</small>
        <span id="count">
          "Yours " <b>{@count.yours}</b> ", control " <b>{@count.control}</b>
          if session.trial.is_behind(station) { " " <strong class="behind">"behind"</strong> }
        </span>
      </p>
      <button
        class="small filled"
        data-tip="Clears this station's leftovers out of the cell. Carriers and the wheel's rings stay."
        on.click={session.sweep(station)}
      >
        "Sweep"
      </button>
    </div>
    <p id="state">
      match @status {
        :closed => <b class="closed">"Closed."</b>
        :working => <b>"Working."</b>
        :idle(named, others) => {
          <b class.carrier={named.is_carrier()}>"Short of {lack_text(station, named)}"</b>
          for other in others { " " <b>"Also short of {lack_text(station, other)}"</b> }
        }
      }
      if @cause is some(sentence) { " {sentence}" }
    </p>
    <div class="recipe">
      <Parts label="Takes" substances={station.inputs}/>
      <Parts label="Gives" substances={station.outputs}/>
    </div>
  </div>
}

view Parts(label: Str, substances: [Substance]) {
  <div class="parts" role="group" aria-label={label}>
    <small>{label}</small>
    for k, substance in substances key k { <Sketch substance={substance}/> }
  </div>
}

// A molecule in the shape that it has on the map.
view Sketch(substance: Substance) {
  offsets = shape_of(substance).offsets
  half_width = (offsets.map(offset => offset.x.abs()).max() else 0) + 8

  <svg
    viewBox="{-half_width} -19 {2 * half_width} 38"
    width={2 * half_width}
    height="38"
    role="img"
    aria-label={substance.label}
    tabindex="0"
    data-tip={substance.label}
  >
    if substance.is_carrier() {
      <path class={substance.name} d="M0 -7.5 L7 0 L0 7.5 L-7 0 Z"/>
    } else {
      for k, element in substance.formula() key k {
        <circle class={element.name} cx={offsets[k].x} cy={offsets[k].y} r={bead_radius}/>
      }
    }
  </svg>
}
