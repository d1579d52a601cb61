// Why the search for closures misses none.
part of causes

// Leads that have all been followed cover every route, however long.
proof fn reaches(
  life: Metabolism,
  first: Station,
  leads: [Lead],
  through: [Station],
  supplier: Culprit,
) {
  require every lead in leads { is_followed(life, lead, leads) }
  require if life.status(first) is :idle(lacking) { leads.any(lead => lead.lacking == lacking) }
  claim if leads_to(life, first, through, supplier) {
    leads.any(lead => supplies(supplier, lead.lacking))
  }

  if through.last() is some(last) {
    reaches(life, first, leads, through[..through.size - 1], :station(last))
  }
}
