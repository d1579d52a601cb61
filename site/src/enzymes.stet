// When each station fires, and what it says when it doesn't.
import ./cell { Cell }
import ./molecules { Substance }
import ./stations { Station }

// `speed` is how much a station recovers, or a drip swells, in each tick.
pub table Dial | label: Str | speed: Int {
  closed       | "Closed"   | 0
  slow         | "Slow"     | 1
  normal       | "Normal"   | 3
  fast         | "Fast"     | 8
}

// The setting that's this many notches higher, or the last that there is.
pub fn Dial.nudged(self, notches: Int) -> Dial {
  claim Int(result) == min(max(Int(self) + notches, Int(Dial.closed)), Int(Dial.fast))

  Dial.all[(Int(self) + notches).clamp(0, Dial.all.size - 1)]
}

// How much a station has to recover between one firing and the next. A store is broken down faster
// the fuller it is, so that it settles at a level that follows how well the cell is fed.
fn effort(station: Station, cell: Cell) -> Size {
  match station {
    :furnace => 48
    :splitter | :clipper | :trimmer | :shaver => 150
    :motor => 180
    :joiner => 195
    :opener | :packer => 360
    :stripper => 570
    :press | :weaver => 480
    :melter => 200 + 5500 / (cell.at_hand(:fat) + 2)
    :shredder => 300 + 14_000 / (cell.at_hand(:protein) + 2)
  }
}

// A station is working while it has a reaction under way, or has all that it needs for the next.
// An idle one has all that it lacks: the ingredient that the map names, and then the others in its
// recipe's order.
pub type Status = closed | working | idle(named: Substance, others: List<Substance>)

// `rest` is how much it has still to recover.
pub data Enzyme { station: Station, dial: Dial = :normal, rest: Size = 0 }

// Recovers for one tick, and then fires if it can.
pub fn Enzyme.step(edit self, edit cell: Cell, now: Int) {
  // A closed station takes nothing, and an open one that has recovered waits only for ingredients.
  claim if @dial == :closed { identical(cell, old cell) }
  claim @dial == :closed or @rest > 0 or not cell.has_all_for(@station)
  claim @station == old @station and @dial == old @dial

  // It fires whenever it's ready, and nothing but a firing sets it back.
  spec recovered = max(old @rest - (old @dial).speed, 0)
  spec is_ready = old @dial != :closed and recovered == 0 and (old cell).has_all_for(old @station)
  claim if is_ready {
    cell.has_begun(@station, now)
  } else {
    @rest == recovered and identical(cell, old cell)
  }

  claim every other: Station {
    if (old cell).has_begun(other, now) { cell.has_begun(other, now) }
  }

  // A firing is put down to this very tick.
  claim every firing in cell.firings { firing.tick == now or (old cell).firings.has(firing) }
  claim every other: Station {
    every tick: Int {
      tick >= now or cell.begun_by(other, tick) == (old cell).begun_by(other, tick)
    }
  }

  // It only ever takes, and only for itself.
  claim @station is :furnace | :trimmer or cell.charge_in_sight() == (old cell).charge_in_sight()
  claim every substance: Substance { cell.at_hand(substance) <= (old cell).at_hand(substance) }
  claim cell.rings() == (old cell).rings()
  claim every other: Station {
    other == @station or cell.under_way(other) == (old cell).under_way(other)
  }

  if @dial == :closed { return }
  @rest = max(@rest - @dial.speed, 0)
  if @rest == 0 and cell.fire(@station, now) { @rest = effort(@station, cell) }
}

pub fn Enzyme.status(self, cell: Cell) -> Status {
  // An idle station names an ingredient that it really lacks.
  claim if result is :idle(named, _) {
    @station.inputs.has(named) and cell.at_hand(named) < @station.needs(named)
  }

  // It lists everything that it lacks, once each, and nothing more.
  claim if result is :idle(named, others) {
    every substance: Substance {
      is_lacked = cell.at_hand(substance) < @station.needs(substance)
      ([named] + others).count_of(substance) == if is_lacked { 1 } else { 0 }
    }
  }

  // One that's open, has no reaction under way and lacks something always says so.
  spec is_empty_handed = every batch in cell.batches { batch.station != @station }
  spec is_short = any input in @station.inputs { cell.at_hand(input) < @station.needs(input) }
  claim (result is :idle(_, _)) == (@dial != :closed and is_empty_handed and is_short)
  claim (result == :closed) == (@dial == :closed)

  if @dial == :closed { return :closed }
  if cell.batches.any(batch => batch.station == @station) { return :working }

  // The map names the last. A recipe ends with its carriers or its ring, and those are the shortage
  // that a student can't see by looking back along the station's own track.
  var lacks = cell.lacks(@station)
  named = lacks.pop() else return :working
  :idle(named, lacks)
}
