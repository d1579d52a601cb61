// Traces an idle station's shortage back to something that's been closed.
import ./metabolism { Food, Metabolism }
import ./molecules { Substance }
import ./stations { Station }

pub type Culprit = station(Station) | drip(Food)

// `through` has the idle stations between the one that was asked about and the culprit, in order.
pub data Cause { through: List<Station>, culprit: Culprit }

data Lead { through: List<Station>, lacking: Substance }

spec fn is_closed(life: Metabolism, culprit: Culprit) -> Bool {
  match culprit {
    :station(station) => life.dial(station) == :closed
    :drip(food) => life.drip(food) == :closed
  }
}

spec fn supplies(culprit: Culprit, substance: Substance) -> Bool {
  match culprit {
    :station(station) => station.outputs.has(substance)
    :drip(food) => food.supply == substance
  }
}

// Whether the station is idle for lack of something that the supplier gives.
spec fn waits_on(life: Metabolism, station: Station, supplier: Culprit) -> Bool {
  life.status(station) is :idle(lacking) and supplies(supplier, lacking)
}

// Whether `first` waits on the supplier by way of these stations, each of which waits on the next.
spec fn leads_to(life: Metabolism, first: Station, through: [Station], supplier: Culprit) -> Bool {
  last = through.last() else return waits_on(life, first, supplier)
  waits_on(life, last, supplier)
    and leads_to(life, first, through[..through.size - 1], :station(last))
}

spec fn Lead.is_sound(self, life: Metabolism, first: Station) -> Bool {
  every supplier: Culprit {
    if supplies(supplier, @lacking) { leads_to(life, first, @through, supplier) }
  }
}

// Follows only the suppliers that are idle themselves, and finds the nearest closure among them.
// It's none if there isn't one, as when a station is just waiting for its next delivery.
pub fn find(life: Metabolism, station: Station) -> Cause? {
  // Whatever is blamed is closed, and each station on the way to it waits on the next.
  claim if result is some(cause) {
    is_closed(life, cause.culprit) and leads_to(life, station, cause.through, cause.culprit)
  }

  // A station that waits directly on something closed is always told so.
  claim every supplier: Culprit {
    if waits_on(life, station, supplier) and is_closed(life, supplier) {
      result is some(cause) and cause.through.is_empty()
    }
  }

  :idle(first) = life.status(station) else return none
  var leads = Deque<Lead>(), seen = Set.of([station])
  leads.push_back(Lead { through: [], lacking: first })
  while leads.pop_front() is some(lead) {
    invariant every queued in leads { queued.is_sound(life, station) }
    invariant closed_source(life, first) is none
      or (leads.size == 1 and leads[0] == Lead { through: [], lacking: first })

    if closed_source(life, lead.lacking) is some(culprit) {
      return Cause { through: lead.through, culprit }
    }

    prove lead.is_sound(life, station)
    for maker in makers_of(lead.lacking) {
      if not seen.has(maker) and life.status(maker) is :idle(lacking) {
        prove leads_to(life, station, lead.through, :station(maker))
        seen.add(maker)
        leads.push_back(Lead { through: lead.through + [maker], lacking })
      }
    }
  }

  none
}

fn makers_of(substance: Substance) -> List<Station> {
  claim every station: Station { result.has(station) == station.outputs.has(substance) }

  Station.all.filter(station => station.outputs.has(substance))
}

fn closed_source(life: Metabolism, substance: Substance) -> Culprit? {
  claim if result is some(culprit) { is_closed(life, culprit) and supplies(culprit, substance) }
  claim if result is none {
    every supplier: Culprit {
      not (is_closed(life, supplier) and supplies(supplier, substance))
    }
  }

  if Food.all.first_where(food => food.supply == substance and life.drip(food) == :closed)
      is some(food) {
    return Culprit.drip(food)
  }

  Culprit.station(try makers_of(substance).first_where(maker => life.dial(maker) == :closed))
}

pub fn Cause.sentence(self) -> Text {
  closed = match @culprit {
    :station(station) => "the {station.label}"
    :drip(food) => "the {food.name} drip"
  }

  steps = @through.map(station => "the {station.label}, which waits on ").join("")
  "It waits on {steps}{closed}, which is closed."
}
