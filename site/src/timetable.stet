// How long each journey takes. The cell's time is counted in ticks.
import ./cell { Ride }
import ./molecules { Substance }
import ./transit

pub const ticks_per_second = 60

// A batch takes this long to reach its station, and then this long to react.
pub const approach_ticks = 56
pub const reaction_ticks = 18

const carrier_ticks = 44

// In the map's units for each tick. The gases have the busiest tracks, and would crowd them.
fn speed(substance: Substance) -> F32 {
  if substance is :oxygen | :exhaust { 1.9 } else { 1.2 }
}

pub fn ride_ticks(ride: Ride) -> Int {
  substance = ride.molecule.substance
  if substance.is_carrier() { return carrier_ticks }
  (transit.way_out(ride.from, substance).length / speed(substance)).to_int_clamped(1, 1000)
}

// How many molecules a platform can hold. When there are more, the oldest leaves the cell. The
// wheel has room for all of its rings, and the pool for all of its carriers.
pub table room(substance: Substance) -> Int {
  :exhaust or :waste                 => 0
  :protein or :four or :five or :six => 8
  :fat                               => 10
  :sugar or :chain                   => 12
  :triplet or :amino or :oxygen      => 16
  :fuel or :charged or :spent        => 24
  :soot or :ammonia                  => 48
}
