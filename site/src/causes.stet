// Traces an idle station's shortage back to something that's been closed.
import ./metabolism { Food, Metabolism }
import ./molecules { Substance }
import ./stations { Station }

pub type Culprit = station(Station) | drip(Food)

// `through` has the idle stations between the one that was asked about and the culprit, in order.
pub data Cause { through: List<Station>, culprit: Culprit }

data Lead { through: List<Station>, lacking: Substance }

// Follows only the suppliers that are idle themselves, and finds the nearest closure among them.
// It's none if there isn't one, as when a station is just waiting for its next delivery.
pub fn find(life: Metabolism, station: Station) -> Cause? {
  :idle(first) = life.status(station) else return none
  var leads = Deque<Lead>(), seen = Set.of([station])
  leads.push_back(Lead { through: [], lacking: first })
  while leads.pop_front() is some(lead) {
    if closed_source(life, lead.lacking) is some(culprit) {
      return Cause { through: lead.through, culprit }
    }

    for maker in makers_of(lead.lacking) {
      if not seen.has(maker) and life.status(maker) is :idle(lacking) {
        seen.add(maker)
        leads.push_back(Lead { through: lead.through + [maker], lacking })
      }
    }
  }

  none
}

fn makers_of(substance: Substance) -> List<Station> {
  Station.all.filter(station => station.outputs.has(substance))
}

fn closed_source(life: Metabolism, substance: Substance) -> Culprit? {
  if Food.all.first_where(food => food.supply == substance and life.drip(food) == :closed)
      is some(food) {
    return Culprit.drip(food)
  }

  Culprit.station(try makers_of(substance).first_where(maker => life.dial(maker) == :closed))
}

pub fn Cause.sentence(self) -> Text {
  closed = match @culprit {
    :station(station) => "the {station.label}"
    :drip(food) => "the {food.name} drip"
  }

  steps = @through.map(station => "the {station.label}, which waits on ").join("")
  "It waits on {steps}{closed}, which is closed."
}
