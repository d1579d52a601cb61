// The enzymes, and what each one takes and gives.
import ./molecules { Substance, spell }

// Inputs end with any carriers or ring, since an idle station names the last that it lacks.
pub table Station | label: Str | inputs: [Substance]                          | outputs: [Substance] {
  furnace         | "Furnace"  | [:soot, :oxygen, :spent]                     | [:exhaust, :charged]
  opener          | "Opener"   | [:sugar, :charged, :charged]                 | [:chain, :spent, :spent]
  splitter        | "Splitter" | [:chain]                                     | [:triplet, :triplet]
  clipper         | "Clipper"  | [:triplet]                                   | [:fuel, :soot]
  joiner          | "Joiner"   | [:fuel, :four]                               | [:six]
  trimmer         | "Trimmer"  | [:six, :spent]                               | [:five, :soot, :charged]
  shaver          | "Shaver"   | [:five]                                      | [:four, :soot]
  press           | "Press"    | [:fuel, :fuel, :fuel, :fuel, :charged, :charged] | [:fat, :spent, :spent]
  melter          | "Melter"   | [:fat]                                       | [:fuel, :fuel, :fuel, :fuel]
  weaver          | "Weaver"   | [:amino, :amino, :amino, :charged, :charged] | [:protein, :spent, :spent]
  shredder        | "Shredder" | [:protein]                                   | [:amino, :amino, :amino]
  stripper        | "Stripper" | [:amino]                                     | [:triplet, :ammonia]
  packer          | "Packer"   | [:ammonia, :ammonia, :charged]               | [:waste, :spent]
  motor           | "Motor"    | [:charged, :charged]                         | [:spent, :spent]
}

// Every recipe balances, bead for bead.
pub proof fn balances(station: Station) {
  claim spell(station.inputs) == spell(station.outputs) by { cases station }

  // The two longest recipes have to be spelled out for the prover.
  prove spell(Station.press.inputs) == spell(Station.press.outputs)
  prove spell(Station.weaver.inputs) == spell(Station.weaver.outputs)
}

pub fn Station.needs(self, substance: Substance) -> Int {
  @inputs.count(input => input == substance)
}

const ingredient_lists = Station.all.map(station => without_repeats(station.inputs))

// Each of its inputs once, in the recipe's order.
pub fn Station.ingredients(self) -> [Substance] {
  claim every substance: Substance {
    result.count_of(substance) == if @inputs.has(substance) { 1 } else { 0 }
  }

  ingredient_lists[Int(self)]
}

fn without_repeats(substances: [Substance]) -> List<Substance> {
  var once = List<Substance>()
  for substance in substances {
    if not once.has(substance) { once.push(substance) }
  }

  once
}

pub fn Station.makes(self, substance: Substance) -> Int {
  @outputs.count(output => output == substance)
}

// Whether a sweep of this station clears this substance's platform. Nothing makes carriers or the
// wheel's rings, so they have to stay.
pub fn Station.sweeps(self, substance: Substance) -> Bool {
  @inputs.has(substance) and not substance.is_carrier() and substance is not :four | :five | :six
}

// A station gives back as many carriers as it borrows.
pub proof fn returns_carriers(station: Station) {
  claim station.needs(:charged) + station.needs(:spent)
      == station.makes(:charged) + station.makes(:spent) by {
    cases station
  }
}

pub proof fn returns_rings(station: Station) {
  claim station.needs(:four) + station.needs(:five) + station.needs(:six)
      == station.makes(:four) + station.makes(:five) + station.makes(:six) by {
    cases station
  }
}

// No station can recharge the carriers that it spends. Only the Furnace and the Trimmer recharge
// any, and five others spend them.
pub proof fn relies_on_others(station: Station) {
  claim station.needs(:charged) == 0 or station.makes(:charged) == 0
  claim (station.makes(:charged) > 0) == (station is :furnace | :trimmer)
  claim (station.needs(:charged) > 0) == (station is :opener | :press | :weaver | :packer | :motor)
}
