// Puts the causes of a shortage into English, for the Station tab.
import ./causes { Cause }
import ./suppliers { Supplier }

// Tells the way to the nearest closure, and then names the others, and the nearest one's rivals.
pub fn explain(causes: [Cause]) -> Text? {
  nearest = try causes.first()
  steps = nearest.through.map(station => "the {station.label}, which waits on ").join("")
  var told = "It waits on {steps}{nearest.culprit.title()}, which is closed."
  if listed(causes[1..].map(cause => cause.culprit)) is some((others, verb)) {
    told.add(" It also waits on {others}, which {verb} closed.")
  }

  if listed(nearest.rivals) is some((rivals, verb)) {
    capitalized = rivals[..1].upper_ascii() + rivals[1..]
    told.add(" {capitalized} {verb} open, and can also give {nearest.lacking.label}.")
  }

  told
}

// As in "the A, the B and the C", with the verb that follows it. It's none if there are none.
fn listed(suppliers: [Supplier]) -> (Text, Str)? {
  var titles = suppliers.map(supplier => supplier.title())
  last = try titles.pop()
  if titles.is_empty() { (last, "is") } else { ("{titles.join(", ")} and {last}", "are") }
}
