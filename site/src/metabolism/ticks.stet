// What happens in each tick: molecules arrive, stations fire and full platforms spill.
part of metabolism

// Whether the station is closed, is recovering from a firing, or lacks something.
spec fn Metabolism.has_had_turn(self, station: Station) -> Bool {
  @dial(station) == :closed
    or @enzymes[Int(station)].rest > 0
    or any input in station.inputs { @cell.at_hand(input) < station.needs(input) }
}

// Whether the station has recovered by a tick's worth since `before`, or else has just fired.
spec fn Metabolism.has_moved_on(self, before: Metabolism, station: Station) -> Bool {
  @enzymes[Int(station)].rest <= max(before.enzymes[Int(station)].rest - @dial(station).speed, 0)
    or @cell.has_begun(station, @now)
}

spec fn Metabolism.has_dials_of(self, before: Metabolism) -> Bool {
  (every station: Station { @dial(station) == before.dial(station) })
    and every food: Food { @drip(food) == before.drip(food) }
}

spec fn Metabolism.has_chargers_closed(self) -> Bool {
  @dial(:furnace) == :closed and @dial(:trimmer) == :closed
}

// Whether no reaction has since been put down to a tick that had passed by then.
spec fn Metabolism.has_past_of(self, before: Metabolism) -> Bool {
  every station: Station {
    every tick: Int {
      tick > before.now or @cell.begun_by(station, tick) == before.cell.begun_by(station, tick)
    }
  }
}

pub fn Metabolism.run(edit self, ticks: Int) {
  claim terminates

  // A closed station never reaches for its ingredients, and so begins no reaction.
  claim before Cell.fire(_, station, _) { (old self).dial(station) != :closed }
  claim every station: Station {
    if @dial(station) == :closed { @cell.under_way(station) <= (old @cell).under_way(station) }
  }

  // Nothing but the Furnace and the Trimmer recharges a carrier.
  claim if @has_chargers_closed() { @cell.charge_in_sight() <= (old @cell).charge_in_sight() }

  // A closed drip starts no drop.
  claim before Cell.admit(_, supply, _, _) {
    every food: Food { food.supply != supply or (old self).drip(food) != :closed }
  }

  // Only the visitor turns dials, and no station is passed over.
  claim @has_dials_of(old self)
  claim if ticks > 0 {
    every station: Station { @has_had_turn(station) }
  }

  claim @now == old @now + max(ticks, 0)
  claim @has_past_of(old self)

  // Only a full platform spills, and none is left overflowing.
  claim before Cell.release(cell, substance) { cell.at_hand(substance) > room(substance) }
  claim if ticks > 0 {
    every substance: Substance { @cell.at_hand(substance) <= room(substance) }
  }

  for _ in 0..ticks { @step() }
}

fn Metabolism.step(edit self) {
  claim every station: Station {
    if @dial(station) == :closed { @cell.under_way(station) <= (old @cell).under_way(station) }
  }

  claim if @has_chargers_closed() { @cell.charge_in_sight() <= (old @cell).charge_in_sight() }
  claim @has_dials_of(old self)
  claim every station: Station { @has_had_turn(station) and @has_moved_on(old self, station) }
  claim @now == old @now + 1
  claim @has_past_of(old self)
  claim every substance: Substance { @cell.at_hand(substance) <= room(substance) }

  @now += 1
  @feed()
  @breathe()
  @finish_journeys()
  @fire_stations()
  @spill()
}

fn Metabolism.finish_journeys(edit self) {
  claim @cell.charge_in_sight() <= (old @cell).charge_in_sight()
  claim every station: Station { @cell.under_way(station) <= (old @cell).under_way(station) }

  now = @now
  while @cell.batches.find_where(batch => now >= batch.since + approach_ticks + reaction_ticks)
      is some(index) {
    // A reaction that ends only delivers the charge that was already in sight.
    invariant @cell.charge_in_sight() <= (old @cell).charge_in_sight()
      and every station: Station { @cell.under_way(station) <= (old @cell).under_way(station) }

    @cell.react(index, now)
  }

  while @cell.rides.find_where(ride => now >= ride.since + ride_ticks(ride)) is some(index) {
    // An arrival changes neither.
    invariant @cell.charge_in_sight() <= (old @cell).charge_in_sight()
      and every station: Station { @cell.under_way(station) <= (old @cell).under_way(station) }

    @cell.arrive(index)
  }
}

// The Furnace has first call on spent carriers, or loose carbon would heap up in a healthy cell.
// The other stations draw lots for whatever is scarce.
fn Metabolism.fire_stations(edit self) {
  claim if @has_chargers_closed() { @cell.charge_in_sight() == (old @cell).charge_in_sight() }
  claim every station: Station {
    if @dial(station) == :closed { @cell.under_way(station) == (old @cell).under_way(station) }
  }

  claim every station: Station { @has_had_turn(station) and @has_moved_on(old self, station) }

  claim every station: Station {
    every tick: Int {
      tick >= @now or @cell.begun_by(station, tick) == (old @cell).begun_by(station, tick)
    }
  }

  var others = Station.all.filter(station => station != :furnace)
  @rng.shuffle(edit others)
  order = [Station.furnace] + others
  prove every station: Station { order.has(station) }
  for at, station in order {
    invariant every other: Station {
      if @dial(other) == :closed { @cell.under_way(other) == (old @cell).under_way(other) }
    }

    invariant @cell.rings() == ring_count
    invariant every done in order[..at] { @has_had_turn(done) }
    invariant every done in order[..at] { @has_moved_on(old self, done) }
    invariant every other: Station {
      @enzymes[Int(other)].rest <= (old @enzymes)[Int(other)].rest or @cell.has_begun(other, @now)
    }

    @enzymes[Int(station)].step(edit @cell, @now)
  }
}

fn Metabolism.spill(edit self) {
  claim identical(@cell.batches, old @cell.batches)
  claim @cell.total(:charged) == (old @cell).total(:charged)
  claim every substance: Substance {
    @cell.at_hand(substance) == min((old @cell).at_hand(substance), room(substance))
  }

  now = @now
  @departures.retain(departure => now < departure.since + departure_ticks)
  for at, substance in Substance.all {
    invariant every other: Substance {
      had = (old @cell).at_hand(other)
      @cell.at_hand(other) == if Int(other) < at { min(had, room(other)) } else { had }
    }

    @spill_platform(substance)
  }
}

fn Metabolism.spill_platform(edit self, substance: Substance) {
  claim identical(@cell.batches, old @cell.batches)
  claim @cell.total(:charged) == (old @cell).total(:charged)
  claim every other: Substance {
    had = (old @cell).at_hand(other)
    @cell.at_hand(other) == if other == substance { min(had, room(other)) } else { had }
  }

  while @cell.at_hand(substance) > room(substance) and @cell.release(substance) is some(molecule) {
    invariant min((old @cell).at_hand(substance), room(substance))
      <= @cell.at_hand(substance)
      <= (old @cell).at_hand(substance)

    @departures.push(Departure { molecule, since: @now })
  }
}
