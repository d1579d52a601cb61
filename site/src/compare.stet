// The student's cell beside its control.
import ./metabolism { Food, Metabolism }
import ./pairs { PairTable }
import ./session
import ./stations { Station }
import ./trial { count_seconds }

fn changed_dials(life: Metabolism) -> Text {
  drips = Food.all
    .filter(food => life.drip(food) != :normal)
    .map(food => "{food.name} drip {life.drip(food).label}")
  stations = Station.all
    .filter(station => life.dial(station) != :normal)
    .map(station => "{station.label} {life.dial(station).label}")
  changed = drips + stations
  if changed.is_empty() { "Every dial is at Normal." } else { "Changed: {changed.join(", ")}." }
}

pub view Compare() {
  live counts = Station.all.map(station => session.trial.count(station))
  live stocks = [
    session.trial.at_hand(:fat), session.trial.at_hand(:protein), session.trial.charged(),
  ]

  // The highest count of all fills its bar. At 0:00 they're all 0.
  live scale = F64(max(@counts.map(count => max(count.yours, count.control)).max() else 0, 1))

  <div class="compare">
    <p id="changes">
      {changed_dials(session.trial.yours)}
      if session.trial.last_sweep is some(sweep) {
        " Last swept: {sweep.station.label} at {session.clock_text(sweep.seconds)}."
      }
    </p>
    <PairTable
      id="counts"
      label="Reactions in the last {count_seconds} s"
      names={Station.all.map(station => station.label)}
      pairs={@counts}
    >
      view picture(index) {
        <span class="bars">
          <i class="yours" style.width="{100.0 * F64(@counts[index].yours) / @scale}%"></i>
          <i class="control" style.width="{100.0 * F64(@counts[index].control) / @scale}%"></i>
          if session.trial.is_behind(Station.all[index]) {
            <strong class="behind">"behind"</strong>
          }
        </span>
      }
    </PairTable>
    <PairTable
      id="stocks"
      label="Right now"
      names={["Fat", "Protein", "Charged carriers"]}
      pairs={@stocks}
    />
    <small>
      "The control is a second cell that gets the same meals, and whose dials stay at Normal."
    </small>
  </div>
}
