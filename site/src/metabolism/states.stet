// Each station's dial, and whether it's closed, working or idle.
part of metabolism

pub fn Metabolism.dial(self, station: Station) -> Dial { @enzymes[Int(station)].dial }

pub fn Metabolism.turn(edit self, station: Station, dial: Dial) {
  // It sets this station's dial, and changes nothing else.
  claim every other: Station {
    @dial(other) == if other == station { dial } else { (old self).dial(other) }
  }

  claim @enzymes.map(enzyme => enzyme.rest) == (old @enzymes).map(enzyme => enzyme.rest)
  claim identical(self, Metabolism { ..old self, enzymes: @enzymes })

  @enzymes[Int(station)].dial = dial
}

// This is what the page shows, so the rules are claimed again of the station that it asks about.
pub fn Metabolism.status(self, station: Station) -> Status {
  claim if result is :idle(named, _) {
    station.inputs.has(named) and @cell.at_hand(named) < station.needs(named)
  }

  // It lists everything that it lacks, once each, and nothing more.
  claim if result is :idle(named, others) {
    every substance: Substance {
      is_lacked = @cell.at_hand(substance) < station.needs(substance)
      ([named] + others).count_of(substance) == if is_lacked { 1 } else { 0 }
    }
  }

  // One that's open, has no reaction under way and lacks something always says so.
  spec is_empty_handed = every batch in @cell.batches { batch.station != station }
  spec is_short = any input in station.inputs { @cell.at_hand(input) < station.needs(input) }
  claim (result is :idle(_, _)) == (@dial(station) != :closed and is_empty_handed and is_short)
  claim (result == :closed) == (@dial(station) == :closed)

  @enzymes[Int(station)].status(@cell)
}

// The picture asks this of every station in every frame, so it doesn't list what's lacking.
pub fn Metabolism.is_working(self, station: Station) -> Bool {
  claim result == (@status(station) == :working)

  @dial(station) != :closed
    and (@cell.batches.any(batch => batch.station == station) or @cell.has_all_for(station))
}
