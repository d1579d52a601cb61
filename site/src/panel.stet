// The controls and readings beside the map.
import icons { Icon }
import widgets/tabs
import ./compare { Compare }
import ./dials { DialButtons }
import ./fates { Fate }
import ./inspector { Inspector }
import ./lab { Lab }
import ./ledger { Ledger }
import ./metabolism { Food }
import ./pairs { PairTable }
import ./session { Drawer, Pace }
import ./trial { Pair }

pub view Panel() {
  <aside>
    <header>
      <h1>"Where the Carbon Goes"</h1>
      <p>
        "Beads are atoms, diamonds carry charge, and stations are enzymes. Click a station to turn it up or down."
      </p>
      <ul class="key" aria-label="Key">
        for name in ["carbon", "oxygen", "nitrogen", "charged", "spent"] {
          <li class="key-{name}">{name}</li>
        }
      </ul>
    </header>
    <Pacing/>
    <Feeding/>
    <Drawers/>
    <Dyeing/>
  </aside>
}

view Pacing() {
  <div class="pacing">
    <div class="segmented" role="group" aria-label="Speed">
      for pace in Pace.all {
        <button
          class="small"
          aria-label={pace.label}
          data-tip={pace.label}
          aria-pressed={session.pace == pace}
          on.click={session.set_pace(pace)}
        >
          match pace {
            :paused => <Icon name={icons.pause}/>
            :playing => <Icon name={icons.play}/>
            :hurrying => <Icon name={icons.fast_forward}/>
          }
        </button>
      }
    </div>
    <time>{session.clock_text(session.seconds)}</time>
    <button class="small ghost" on.click={session.start(none)}>
      <Icon name={icons.rotate_ccw}/>"Start over"
    </button>
  </div>
}

view Drawers() {
  <section>
    <tabs.Tabs
      id="drawers"
      aria-label="Details"
      items={Drawer.all}
      selected={session.drawer}
      on.select={session.open(value)}
    >
      view label(drawer) { {drawer.label} }
    </tabs.Tabs>
    <tabs.Panel id="drawers">
      match session.drawer {
        :station => <Inspector station={session.chosen_station}/>
        :compare => <Compare/>
        :experiments => <Lab/>
        :ledger => <Ledger/>
      }
    </tabs.Panel>
  </section>
}

view Feeding() {
  <section>
    <h2>"Food"</h2>
    for food in Food.all {
      <div class="setting">
        <b class="line-{food.name}">{food.label}</b>
        <DialButtons
          name="{food.label} drip"
          dial={session.trial.yours.drip(food)}
          on.turn={session.set_drip(food, value)}
        />
      </div>
    }
  </section>
}

view Dyeing() {
  live yours = fates.of_meal(session.trial.yours)
  live control = fates.of_meal(session.trial.control)
  live totals = List.filled_by(Fate.all.size, k => Pair {
    yours: @yours.carbon[k] + @yours.nitrogen[k],
    control: @control.carbon[k] + @control.nitrogen[k],
  })

  <section class="meal">
    <h2 id="meal">
      "Follow one meal"
      if session.trial.yours.meal_food is some(food) { ": " <b>{food.supply.label}</b> }
    </h2>
    <div class="pair">
      <DyeButton food={:sugar} label="Dye sugar"/>
      <DyeButton food={:amino} label="Dye aminos"/>
    </div>
    <PairTable
      id="fates"
      label="Where the dyed atoms are"
      names={Fate.all.map(fate => fate.label)}
      pairs={@totals}
    >
      view picture(index) {
        <Beads carbon={@yours.carbon[index]} nitrogen={@yours.nitrogen[index]}/>
      }
    </PairTable>
  </section>
}

// A press makes it unavailable for a while, and `disabled` would take the keyboard's focus off it.
view DyeButton(food: Food, label: Str) {
  <button class="dye" aria-disabled={session.trial.is_serving(food)} on.click={session.dye(food)}>
    {label}
  </button>
}

view Beads(carbon: Int, nitrogen: Int) {
  <span class="beads">
    for _ in 0..carbon { <i></i> }
    for _ in 0..nitrogen { <i class="nitrogen"></i> }
  </span>
}
