// Traces an idle station's shortage back to whatever has been closed, and finds who else could
// help.
import ./metabolism { Food, Metabolism }
import ./molecules { Substance }
import ./stations { Station }

part proofs/causes

pub type Supplier = station(Station) | drip(Food)

// `through` has the idle stations between the one that was asked about and the culprit, in order.
// `lacking` is what the culprit would give to the station that waits directly on it, and `rivals`
// has the open suppliers of that, apart from the station that was asked about.
pub data Cause {
  through: List<Station>,
  culprit: Supplier,
  lacking: Substance,
  rivals: List<Supplier>,
}

data Lead { through: List<Station>, lacking: Substance }

spec fn is_closed(life: Metabolism, supplier: Supplier) -> Bool {
  match supplier {
    :station(station) => life.dial(station) == :closed
    :drip(food) => life.drip(food) == :closed
  }
}

spec fn supplies(supplier: Supplier, substance: Substance) -> Bool {
  match supplier {
    :station(station) => station.outputs.has(substance)
    :drip(food) => food.supply == substance
  }
}

// This goes by the platforms and the recipe, and not by what the station says that it lacks.
spec fn is_idle_without(life: Metabolism, station: Station, substance: Substance) -> Bool {
  life.status(station) is :idle(_) and life.cell.at_hand(substance) < station.needs(substance)
}

// Whether the station is idle, and lacks anything that the supplier gives.
spec fn waits_on(life: Metabolism, station: Station, supplier: Supplier) -> Bool {
  any substance: Substance {
    is_idle_without(life, station, substance) and supplies(supplier, substance)
  }
}

// Whether `first` waits on the supplier by way of these stations, each of which waits on the next.
spec fn leads_to(life: Metabolism, first: Station, through: [Station], supplier: Supplier) -> Bool {
  last = through.last() else return waits_on(life, first, supplier)
  waits_on(life, last, supplier)
    and leads_to(life, first, through[..through.size - 1], :station(last))
}

spec fn Lead.is_sound(self, life: Metabolism, first: Station) -> Bool {
  life.status(@through.last() else first) == :idle(@lacking) and every supplier: Supplier {
    if supplies(supplier, @lacking) { leads_to(life, first, @through, supplier) }
  }
}

// Whether the leads also have whatever each of their idle suppliers lacks.
spec fn is_followed(life: Metabolism, lead: Lead, leads: [Lead]) -> Bool {
  every maker: Station {
    if maker.outputs.has(lead.lacking) and life.status(maker) is :idle(lacking) {
      leads.any(other => other.lacking == lacking)
    }
  }
}

// Follows only the suppliers that are idle themselves, and finds every closure among them, nearest
// first. There's none when a station is just waiting for its next delivery.
pub fn find(life: Metabolism, station: Station) -> List<Cause> {
  claim terminates

  // Whatever is blamed is closed, and each station on the way to it waits on the next.
  claim every cause in result {
    is_closed(life, cause.culprit) and leads_to(life, station, cause.through, cause.culprit)
  }

  // Its rivals are just the open suppliers of what it would give to the last station on the way,
  // apart from the station that's asked about.
  claim every cause in result {
    is_idle_without(life, cause.through.last() else station, cause.lacking)
      and supplies(cause.culprit, cause.lacking)
  }

  claim every cause in result {
    every supplier: Supplier {
      cause.rivals.has(supplier)
        == (supplier != :station(station)
          and not is_closed(life, supplier)
          and supplies(supplier, cause.lacking))
    }
  }

  // No closure that holds the station up goes unnamed, however far upstream it is.
  claim every supplier: Supplier {
    every through: List<Station> {
      if is_closed(life, supplier) and leads_to(life, station, through, supplier) {
        result.any(cause => cause.culprit == supplier)
      }
    }
  }

  // A station that waits directly on something closed is told that first.
  claim every supplier: Supplier {
    if waits_on(life, station, supplier) and is_closed(life, supplier) {
      result.first() is some(cause) and cause.through.is_empty()
    }
  }

  leads = trace_back(life, station)
  var causes = List<Cause>()
  for at, lead in leads {
    invariant every supplier: Supplier {
      if is_closed(life, supplier) and leads[..at].any(done => supplies(supplier, done.lacking)) {
        causes.any(cause => cause.culprit == supplier)
      }
    }

    invariant if at == 0 {
      causes.is_empty()
    } else if not sources(life, leads[0].lacking, closed: true).is_empty() {
      causes.first() is some(cause) and cause.through == leads[0].through
    }

    unnamed = sources(life, lead.lacking, closed: true)
      .filter(culprit => not causes.any(cause => cause.culprit == culprit))
    rivals = sources(life, lead.lacking, closed: false).filter(rival => rival != :station(station))
    causes.append(unnamed.map(culprit => Cause {
      through: lead.through,
      culprit,
      lacking: lead.lacking,
      rivals,
    }))
  }

  prove every supplier: Supplier {
    every through: List<Station> {
      if leads_to(life, station, through, supplier) {
        leads.any(lead => supplies(supplier, lead.lacking))
      }
    }
  } by {
    reaches(life, station, leads, through, supplier)
  }

  causes
}

// What the station lacks, then what the idle makers of that lack, and so on.
fn trace_back(life: Metabolism, station: Station) -> List<Lead> {
  claim every lead in result {
    lead.is_sound(life, station) and is_followed(life, lead, result)
  }

  claim if life.status(station) is :idle(lacking) {
    result.first() == Lead { through: [], lacking }
  }

  :idle(first) = life.status(station) else return []
  var leads: List<Lead> = [Lead { through: [], lacking: first }], next = 0
  while next < leads.size {
    decreases unlisted(Substance.all, leads) + leads.size - next
    invariant 0 <= next <= leads.size and leads.first() == Lead { through: [], lacking: first }
    invariant every lead in leads { lead.is_sound(life, station) }
    invariant every done in leads[..next] { is_followed(life, done, leads) }

    lead = copy leads[next]
    makers = makers_of(lead.lacking)
    spec before = leads
    for at, maker in makers {
      invariant leads.size >= before.size and leads[..before.size] == before
      invariant unlisted(Substance.all, leads) + leads.size
        <= unlisted(Substance.all, before) + before.size
      invariant every other in leads { other.is_sound(life, station) }
      invariant every done in makers[..at] {
        if life.status(done) is :idle(lacking) { leads.any(other => other.lacking == lacking) }
      }

      :idle(lacking) = life.status(maker) else continue
      if leads.any(other => other.lacking == lacking) { continue }
      prove leads_to(life, station, lead.through, :station(maker))
      found = Lead { through: lead.through + [maker], lacking }
      proof lists_one_more(Substance.all, leads, found)
      prove Substance.all.count_of(lacking) >= 1 by { cases lacking }
      spec fewer = unlisted(Substance.all, leads + [found])
      prove fewer < unlisted(Substance.all, leads)
      leads.push(found)
      prove unlisted(Substance.all, leads) == fewer
    }

    next += 1
  }

  leads
}

fn makers_of(substance: Substance) -> List<Station> {
  claim every station: Station { result.has(station) == station.outputs.has(substance) }

  Station.all.filter(station => station.outputs.has(substance))
}

// The closed suppliers, or else the open ones. A drip comes first, and then the recipes' order.
fn sources(life: Metabolism, substance: Substance, closed: Bool) -> List<Supplier> {
  claim every supplier: Supplier {
    result.has(supplier) == (is_closed(life, supplier) == closed and supplies(supplier, substance))
  }

  drips =
    Food.all.filter(food => food.supply == substance and (life.drip(food) == :closed) == closed)
  makers = makers_of(substance).filter(maker => (life.dial(maker) == :closed) == closed)
  drips.map(food => Supplier.drip(food)) + makers.map(maker => Supplier.station(maker))
}

fn Supplier.title(self) -> Text {
  match self {
    :station(station) => "the {station.label}"
    :drip(food) => "the {food.name} drip"
  }
}

// As in "the A, the B and the C", with the verb that follows it. It's none if there are none.
fn listed(suppliers: [Supplier]) -> (Text, Str)? {
  var titles = suppliers.map(supplier => supplier.title())
  last = try titles.pop()
  if titles.is_empty() { (last, "is") } else { ("{titles.join(", ")} and {last}", "are") }
}

// Tells the way to the nearest closure, and then names the others, and the nearest one's rivals.
pub fn explain(causes: [Cause]) -> Text? {
  nearest = try causes.first()
  steps = nearest.through.map(station => "the {station.label}, which waits on ").join("")
  var told = "It waits on {steps}{nearest.culprit.title()}, which is closed."
  if listed(causes[1..].map(cause => cause.culprit)) is some((others, verb)) {
    told.add(" It also waits on {others}, which {verb} closed.")
  }

  if listed(nearest.rivals) is some((rivals, verb)) {
    capitalized = rivals[..1].upper_ascii() + rivals[1..]
    told.add(" {capitalized} {verb} open, and can also give {nearest.lacking.label}.")
  }

  told
}
