// Traces an idle station's shortage back to whatever has been closed, and finds who else could
// help. blame.stet puts that into words.
import ./metabolism { Food, Metabolism }
import ./molecules { Substance }
import ./stations { Station }
import ./suppliers { Supplier }

part proofs/causes

// `through` has the idle stations between the one that was asked about and the culprit, in order.
// `lacking` is what the culprit would give to the station that waits directly on it, and `rivals`
// has the open suppliers of that, apart from the station that was asked about.
pub data Cause {
  through: List<Station>,
  culprit: Supplier,
  lacking: Substance,
  rivals: List<Supplier>,
}

// `ranks` has a number for each step of the way, which is 0 where it goes by the ingredient that
// the map names.
data Lead { through: List<Station>, lacking: Substance, ranks: List<Int> }

spec fn is_closed(life: Metabolism, supplier: Supplier) -> Bool {
  match supplier {
    :station(station) => life.dial(station) == :closed
    :drip(food) => life.drip(food) == :closed
  }
}

spec fn supplies(supplier: Supplier, substance: Substance) -> Bool {
  match supplier {
    :station(station) => station.outputs.has(substance)
    :drip(food) => food.supply == substance
  }
}

// This goes by the platforms and the recipe, and not by what the station says that it lacks.
spec fn is_idle_without(life: Metabolism, station: Station, substance: Substance) -> Bool {
  life.status(station) is :idle(_, _) and life.cell.at_hand(substance) < station.needs(substance)
}

// Whether the station is idle, and lacks anything that the supplier gives.
spec fn waits_on(life: Metabolism, station: Station, supplier: Supplier) -> Bool {
  any substance: Substance {
    is_idle_without(life, station, substance) and supplies(supplier, substance)
  }
}

// Whether `first` waits on the supplier by way of these stations, each of which waits on the next.
spec fn leads_to(life: Metabolism, first: Station, through: [Station], supplier: Supplier) -> Bool {
  last = through.last() else return waits_on(life, first, supplier)
  waits_on(life, last, supplier)
    and leads_to(life, first, through[..through.size - 1], :station(last))
}

spec fn Lead.is_sound(self, life: Metabolism, first: Station) -> Bool {
  is_idle_without(life, @through.last() else first, @lacking) and every supplier: Supplier {
    if supplies(supplier, @lacking) { leads_to(life, first, @through, supplier) }
  }
}

// Whether there's a lead for the substance, with at most this many stations on the way.
spec fn has_lead(leads: [Lead], substance: Substance, within: Int) -> Bool {
  leads.any(lead => lead.lacking == substance and lead.through.size <= within)
}

// Whether there's one for everything that the station lacks, if it's idle.
spec fn covers(leads: [Lead], life: Metabolism, station: Station, within: Int) -> Bool {
  every substance: Substance {
    if is_idle_without(life, station, substance) { has_lead(leads, substance, within) }
  }
}

// Whether the leads also have whatever each of this one's idle suppliers lacks.
spec fn is_followed(life: Metabolism, lead: Lead, leads: [Lead]) -> Bool {
  every maker: Station {
    if maker.outputs.has(lead.lacking) { covers(leads, life, maker, lead.through.size + 1) }
  }
}

spec fn is_nearest_first(leads: [Lead]) -> Bool {
  every later in 0..leads.size {
    every earlier in 0..later { leads[earlier].through.size <= leads[later].through.size }
  }
}

// Follows only the suppliers that are idle themselves, and finds every closure among them, nearest
// first. There's none when a station is just waiting for its next delivery.
pub fn find(life: Metabolism, station: Station) -> List<Cause> {
  claim terminates

  // Whatever is blamed is closed, and each station on the way to it waits on the next.
  claim every cause in result {
    is_closed(life, cause.culprit) and leads_to(life, station, cause.through, cause.culprit)
  }

  // Its rivals are just the open suppliers of what it would give to the last station on the way,
  // apart from the station that's asked about.
  claim every cause in result {
    is_idle_without(life, cause.through.last() else station, cause.lacking)
      and supplies(cause.culprit, cause.lacking)
  }

  claim every cause in result {
    every supplier: Supplier {
      cause.rivals.has(supplier)
        == (supplier != :station(station)
          and not is_closed(life, supplier)
          and supplies(supplier, cause.lacking))
    }
  }

  // No closure that holds the station up goes unnamed, however far upstream it is.
  claim every supplier: Supplier {
    every through: List<Station> {
      if is_closed(life, supplier) and leads_to(life, station, through, supplier) {
        result.any(cause => cause.culprit == supplier)
      }
    }
  }

  // None is nearer than the one that's told first.
  claim every supplier: Supplier {
    every through: List<Station> {
      if is_closed(life, supplier) and leads_to(life, station, through, supplier) {
        result.first() is some(cause) and cause.through.size <= through.size
      }
    }
  }

  leads = trace_back(life, station)
  var causes = List<Cause>()
  for at, lead in leads {
    invariant every supplier: Supplier {
      if is_closed(life, supplier) and leads[..at].any(done => supplies(supplier, done.lacking)) {
        causes.any(cause => cause.culprit == supplier)
      }
    }

    invariant if causes.first() is some(cause) {
      every other in leads[at..] { cause.through.size <= other.through.size }
    }

    invariant every done in leads[..at] {
      every supplier: Supplier {
        if is_closed(life, supplier) and supplies(supplier, done.lacking) {
          causes.first() is some(cause) and cause.through.size <= done.through.size
        }
      }
    }

    unnamed = sources(life, lead.lacking, closed: true)
      .filter(culprit => not causes.any(cause => cause.culprit == culprit))
    rivals = sources(life, lead.lacking, closed: false).filter(rival => rival != :station(station))
    causes.append(unnamed.map(culprit => Cause {
      through: lead.through,
      culprit,
      lacking: lead.lacking,
      rivals,
    }))
  }

  prove every supplier: Supplier {
    every through: List<Station> {
      if leads_to(life, station, through, supplier) {
        leads.any(lead => supplies(supplier, lead.lacking) and lead.through.size <= through.size)
      }
    }
  } by {
    reaches(life, station, leads, through, supplier)
  }

  causes
}

// What the station lacks, then what the idle makers of that lack, and so on. Of leads that are
// equally far, the first is the one that keeps longest to the ingredients that the map names.
fn trace_back(life: Metabolism, station: Station) -> List<Lead> {
  claim every lead in result {
    lead.is_sound(life, station) and is_followed(life, lead, result)
  }

  claim covers(result, life, station, 0) and is_nearest_first(result)

  var leads = List<Lead>(), pending = leads_at(life, station, [], [])
  while not pending.is_empty() {
    decreases (unlisted(Substance.all, leads), pending.size)
    invariant every lead in leads { lead.is_sound(life, station) }
    invariant every lead in pending { lead.is_sound(life, station) }
    invariant covers(leads + pending, life, station, 0)
    invariant every done in leads { is_followed(life, done, leads + pending) }
    invariant is_nearest_first(leads)
    invariant every done in leads {
      every lead in pending { done.through.size <= lead.through.size }
    }

    spec before = leads + pending

    // Sorts are stable, so the first one breaks the second's ties.
    pending.sort_by(lead => lead.ranks[..])
    pending.sort_by(lead => lead.through.size)
    lead = pending.remove(0)
    if not leads.any(other => other.lacking == lead.lacking) {
      pending.append(lead.onward(life))
      proof lists_one_more(Substance.all, leads, lead)
      proof is_listed(lead.lacking)
      leads.push(lead)
    }

    prove every other in before { has_lead(leads + pending, other.lacking, other.through.size) }
  }

  leads
}

// The leads that are one step further upstream.
fn Lead.onward(self, life: Metabolism) -> List<Lead> {
  claim is_followed(life, self, result)
  claim every lead in result { lead.through.size == @through.size + 1 }
  claim every first: Station {
    if @is_sound(life, first) {
      every lead in result { lead.is_sound(life, first) }
    }
  }

  leads =
    makers_of(@lacking).flat_map(maker => leads_at(life, maker, copy @through + [maker], @ranks))
  prove every first: Station {
    every lead in leads {
      if @is_sound(life, first) { lead.is_sound(life, first) }
    }
  } by {
    goes_on(life, first, self, lead)
  }

  leads
}

// A lead for each thing that a station lacks. `through` and `ranks` are those of the way to it.
fn leads_at(life: Metabolism, station: Station, through: [Station], ranks: [Int]) -> List<Lead> {
  claim covers(result, life, station, through.size)
  claim every lead in result {
    lead.through == through and is_idle_without(life, station, lead.lacking)
  }

  :idle(named, others) = life.status(station) else return []
  lacks = [named] + others
  List.filled_by(lacks.size, rank => Lead { through, lacking: lacks[rank], ranks: ranks + [rank] })
}

fn makers_of(substance: Substance) -> List<Station> {
  claim every station: Station { result.has(station) == station.outputs.has(substance) }

  Station.all.filter(station => station.outputs.has(substance))
}

// The closed suppliers, or else the open ones. A drip comes first, and then the recipes' order.
fn sources(life: Metabolism, substance: Substance, closed: Bool) -> List<Supplier> {
  claim every supplier: Supplier {
    result.has(supplier) == (is_closed(life, supplier) == closed and supplies(supplier, substance))
  }

  drips =
    Food.all.filter(food => food.supply == substance and (life.drip(food) == :closed) == closed)
  makers = makers_of(substance).filter(maker => (life.dial(maker) == :closed) == closed)
  drips.map(food => Supplier.drip(food)) + makers.map(maker => Supplier.station(maker))
}
