// Why the search for closures misses none, and comes to an end.
part of causes

// Leads that have all been followed cover every route, however long, and by a way that's no longer.
proof fn reaches(
  life: Metabolism,
  first: Station,
  leads: [Lead],
  through: [Station],
  supplier: Supplier,
) {
  require every lead in leads { is_followed(life, lead, leads) }
  require covers(leads, life, first, 0)
  claim if leads_to(life, first, through, supplier) {
    leads.any(lead => supplies(supplier, lead.lacking) and lead.through.size <= through.size)
  }

  if through.last() is some(last) {
    reaches(life, first, leads, through[..through.size - 1], :station(last))
  }
}

// A sound lead is still sound when it goes on through an idle maker of what it lacks.
proof fn goes_on(life: Metabolism, first: Station, from: Lead, to: Lead) {
  require to.through.last() is some(maker)
    and to.through == from.through + [maker]
    and maker.outputs.has(from.lacking)
    and is_idle_without(life, maker, to.lacking)
  claim if from.is_sound(life, first) { to.is_sound(life, first) }

  prove to.through[..to.through.size - 1] == from.through
}

proof fn is_listed(substance: Substance) { claim Substance.all.count_of(substance) >= 1 }

// How many of these substances have no lead yet.
spec fn unlisted(substances: [Substance], leads: [Lead]) -> Int {
  substances.count(substance => not leads.any(lead => lead.lacking == substance))
}

proof fn lists_one_more(substances: [Substance], leads: [Lead], found: Lead) {
  require not leads.any(lead => lead.lacking == found.lacking)
  claim unlisted(substances, leads + [found])
    == unlisted(substances, leads) - substances.count_of(found.lacking)

  if substances.size > 0 { lists_one_more(substances[1..], leads, found) }
}
