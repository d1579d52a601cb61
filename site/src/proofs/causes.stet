// Why the search for closures misses none, and comes to an end.
part of causes

// Leads that have all been followed cover every route, however long.
proof fn reaches(
  life: Metabolism,
  first: Station,
  leads: [Lead],
  through: [Station],
  supplier: Supplier,
) {
  require every lead in leads { is_followed(life, lead, leads) }
  require if life.status(first) is :idle(lacking) { leads.any(lead => lead.lacking == lacking) }
  claim if leads_to(life, first, through, supplier) {
    leads.any(lead => supplies(supplier, lead.lacking))
  }

  if through.last() is some(last) {
    reaches(life, first, leads, through[..through.size - 1], :station(last))
  }
}

// How many of these substances have no lead yet.
spec fn unlisted(substances: [Substance], leads: [Lead]) -> Int {
  substances.count(substance => not leads.any(lead => lead.lacking == substance))
}

proof fn lists_one_more(substances: [Substance], leads: [Lead], found: Lead) {
  require not leads.any(lead => lead.lacking == found.lacking)
  claim unlisted(substances, leads + [found])
    == unlisted(substances, leads) - substances.count_of(found.lacking)

  if substances.size > 0 { lists_one_more(substances[1..], leads, found) }
}
