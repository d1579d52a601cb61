// All the matter in the cell. Other modules can only move it through these methods, so the rules
// here hold whatever they do, and whenever they do it.
import ./batches { Batch }
import ./molecules { Kind, Molecule, Substance, beads_in, molecules_in }
import ./stations { Station }
import ./tally { Tally }

pub const pool_size = 24
pub const ring_count = 8

// Like products leave their station this many ticks apart.
const departure_gap = 22

// Food leaves its dropper at least this many ticks apart.
const drop_gap = 32

// What can come in from outside.
pub type Supply = Substance where it is :sugar | :amino | :oxygen

// A molecule on its way to its platform, from a station or else from outside. It sets off at
// the tick `since`.
pub data Ride { molecule: Molecule, from: Station?, since: Int }

// Oxygen comes from outside too, but has no dropper.
pub fn Ride.is_from_dropper(self) -> Bool {
  @from is none and @molecule.substance is :sugar | :amino
}

pub data Carriers { charged: Int, spent: Int }

// The start of one reaction.
pub data Firing { station: Station, tick: Int }

// A molecule rides to its platform, waits there, and is then taken in a batch or leaves the cell.
// `waiting` has the oldest first. `dropped` has every ride that a dropper has ever been given, in
// the order that they fell due, and `last_exits` has when each dropper's latest one sets off.
// `firings` has every reaction that has ever begun, and `begun` has how many each station has had.
pub type Cell {
  pub readonly rides: List<Ride> = [],
  pub readonly waiting: List<Molecule> = [],
  pub readonly batches: List<Batch> = [],
  pub readonly entered: Tally = Tally(),
  pub readonly exhaled: Tally = Tally(),
  pub readonly excreted: Tally = Tally(),
  pub readonly spilled: Tally = Tally(),
  next_serial: Int = 0,
  last_exits: Map<Substance, Int> = Map(),
  pub readonly dropped: ProofOnly<List<Ride>> = proof_only([]),
  pub readonly begun: List<Int> = List.filled(Station.all.size, 0),
  pub readonly firings: ProofOnly<List<Firing>> = proof_only([]),
}
  // No atom is made or lost, and none changes its element or its dye.
  claim every kind: Kind {
    @entered.of(kind)
      == beads_inside(@rides, @waiting, @batches, kind)
        + @exhaled.of(kind)
        + @excreted.of(kind)
        + @spilled.of(kind)
  }
  // Charged and spent carriers always add up to the same number.
  claim molecules_inside(@rides, @waiting, @batches, :charged)
      + molecules_inside(@rides, @waiting, @batches, :spent)
    == pool_size
  // Only whole exhaust is ever exhaled, with two oxygens to each carbon.
  claim @exhaled.atoms(:oxygen) == 2 * @exhaled.atoms(:carbon) and @exhaled.atoms(:nitrogen) == 0
  // Only the Packer's waste is excreted, and that's all nitrogen.
  claim @excreted.atoms(:carbon) == 0 and @excreted.atoms(:oxygen) == 0
  // A dropper's molecules leave in the order that they fell due, and never too close together.
  claim every ride in @rides { not ride.is_from_dropper() or @dropped.has(ride) }
  claim every later in 0..@dropped.size {
    every earlier in 0..later {
      @dropped[earlier].molecule.substance != @dropped[later].molecule.substance
        or @dropped[earlier].since + drop_gap <= @dropped[later].since
    }
  }
  // `last_exits` agrees with that history.
  claim every ride in @dropped {
    @last_exits.get(ride.molecule.substance) is some(last) and ride.since <= last
  }
  claim every supply, last in @last_exits {
    @dropped.any(ride => ride.molecule.substance == supply and ride.since == last)
  }
  // `begun` agrees with the history of firings.
  claim @begun.size == Station.all.size
  claim every station: Station {
    @begun[Int(station)] == @firings.count(firing => firing.station == station)
  }

spec fn beads_inside(rides: [Ride], waiting: [Molecule], batches: [Batch], kind: Kind) -> Int {
  rides.sum(ride => ride.molecule.count(kind))
    + beads_in(waiting, kind)
    + batches.sum(batch => beads_in(batch.ingredients, kind))
}

spec fn molecules_inside(
  rides: [Ride],
  waiting: [Molecule],
  batches: [Batch],
  substance: Substance,
) -> Int {
  rides.count(ride => ride.molecule.substance == substance)
    + molecules_in(waiting, substance)
    + batches.sum(batch => batch.station.needs(substance))
}

pub spec fn Cell.beads(self, kind: Kind) -> Int { beads_inside(@rides, @waiting, @batches, kind) }

// This counts those on the move too.
pub spec fn Cell.total(self, substance: Substance) -> Int {
  molecules_inside(@rides, @waiting, @batches, substance)
}

pub spec fn Cell.contents(self) -> [Molecule] {
  @waiting + @rides.map(ride => ride.molecule) + @batches.flat_map(batch => batch.ingredients)
}

// Everything in the cell, wherever it is.
pub fn Cell.molecules(self) -> List<Molecule> {
  claim result == @contents()
  claim every kind: Kind { beads_in(result, kind) == @beads(kind) }

  var all = @waiting + @rides.map(ride => ride.molecule)
  for at, batch in @batches {
    invariant every kind: Kind {
      beads_in(all, kind) == beads_inside(@rides, @waiting, @batches[..at], kind)
    }

    all.extend(batch.ingredients)
  }

  all
}

// How many carriers are charged and how many are spent, wherever they are.
pub fn Cell.carriers(self) -> Carriers {
  claim result.charged == @total(:charged)
    and result.spent == @total(:spent)
    and result.charged + result.spent == pool_size

  Carriers { charged: @count(:charged), spent: @count(:spent) }
}

fn Cell.count(self, substance: Substance) -> Int {
  claim result == @total(substance)

  @rides.count(ride => ride.molecule.substance == substance)
    + @at_hand(substance)
    + @batches.sum(batch => batch.station.needs(substance))
}

// How many are on their platform, where a station can take them.
pub fn Cell.at_hand(self, substance: Substance) -> Int {
  claim if substance.is_carrier() { result <= pool_size }
  claim if substance is :four | :five | :six { result <= @rings() }

  prove every other: Substance { @total(other) >= molecules_in(@waiting, other) }
  molecules_in(@waiting, substance)
}

pub spec fn Cell.under_way(self, station: Station) -> Int {
  @batches.count(batch => batch.station == station)
}

// Whether the station took the ingredients for a reaction at this tick.
pub spec fn Cell.has_begun(self, station: Station, tick: Int) -> Bool {
  @batches.any(batch => batch.station == station and batch.since == tick)
}

// How many reactions the station had begun by the end of this tick.
pub spec fn Cell.begun_by(self, station: Station, tick: Int) -> Int {
  @firings.count(firing => firing.station == station and firing.tick <= tick)
}

// How many carriers are charged, or will be by reactions that are under way.
pub spec fn Cell.charge_in_sight(self) -> Int {
  @total(:charged) + @batches.sum(batch => batch.station.makes(:charged))
}

pub spec fn Cell.rings(self) -> Int { @total(:four) + @total(:five) + @total(:six) }

// Whether nothing has changed since `before`, but what's waiting and what has spilled.
pub spec fn Cell.has_only_spilled(self, before: Cell) -> Bool {
  identical(self, Cell { ..before, waiting: @waiting, spilled: @spilled })
}

// A new cell has only its carriers, all charged, and the rings that go round the wheel.
pub fn Cell.new() -> Cell {
  claim every kind: Kind { kind.meal == 0 or result.entered.of(kind) == 0 }
  claim result.rings() == ring_count

  var waiting = List<Molecule>(), entered = Tally(), next_serial = 0
  for k in 0..pool_size + ring_count {
    invariant every kind: Kind { entered.of(kind) == beads_in(waiting, kind) }
    invariant molecules_in(waiting, :charged) == min(k, pool_size)
      and molecules_in(waiting, :spent) == 0
    invariant molecules_in(waiting, :four) == max(k - pool_size, 0)
      and molecules_in(waiting, :five) + molecules_in(waiting, :six) == 0

    molecule = Molecule(if k < pool_size { :charged } else { :four }, next_serial)
    next_serial += molecule.beads.size
    entered.add(molecule)
    waiting.push(molecule)
  }

  Cell { waiting, entered, next_serial }
}

// The molecule is in the cell from now on, though food may have to wait its turn in its dropper.
pub fn Cell.admit(edit self, supply: Supply, meal: Int, now: Int) {
  claim every other: Substance {
    @total(other) == (old self).total(other) + (if other == supply { 1 } else { 0 })
  }

  claim every kind: Kind {
    added = if kind.meal == meal { supply.formula().count_of(kind.element) } else { 0 }
    @entered.of(kind) == (old @entered).of(kind) + added
  }

  // It sets off at once, or else as soon as the gap after another from its dropper allows.
  claim @rides.last() is some(ride)
    and @rides == old @rides + [ride]
    and ride.from is none
    and ride.molecule.substance == supply
    and @dropped == if supply == :oxygen { old @dropped } else { old @dropped + [ride] }
  claim @rides.last() is some(ride)
    and (ride.since == now or any ahead in old @dropped {
      ahead.molecule.substance == supply and now < ride.since == ahead.since + drop_gap
    })

  molecule = Molecule(supply, @next_serial, meal)
  @next_serial += molecule.beads.size
  @entered.add(molecule)
  since = if @last_exits.get(supply) is some(last) { max(now, last + drop_gap) } else { now }
  ride = Ride { molecule, from: none, since }
  if ride.is_from_dropper() {
    @last_exits[supply] = since
    @dropped = proof_only(@dropped + [ride])
  }

  @rides.push(ride)
}

pub fn Cell.arrive(edit self, index: Size) {
  require index < @rides.size
  claim identical(@batches, old @batches)
  claim every kind: Kind { @beads(kind) == (old self).beads(kind) }
  claim every substance: Substance { @total(substance) == (old self).total(substance) }

  @waiting.push(@rides.remove(index).molecule)
}

// Everything that the station is short of, once each, in its recipe's order.
pub fn Cell.lacks(self, station: Station) -> List<Substance> {
  claim every substance: Substance {
    result.count_of(substance) == if @at_hand(substance) < station.needs(substance) { 1 } else { 0 }
  }

  station.ingredients().filter(input => @at_hand(input) < station.needs(input))
}

pub fn Cell.has_all_for(self, station: Station) -> Bool {
  claim result == every substance: Substance { @at_hand(substance) >= station.needs(substance) }

  // Carriers come last, and are what a station most often waits for.
  station.ingredients().last_where(input => @at_hand(input) < station.needs(input)) is none
}

// The station takes its ingredients off their platforms if they're all there, and else takes none.
pub fn Cell.fire(edit self, station: Station, now: Int) -> Bool {
  claim result
    == every substance: Substance { (old self).at_hand(substance) >= station.needs(substance) }
  claim if not result { identical(self, old self) }
  claim if result {
    @batches.map(batch => batch.station) == (old @batches).map(batch => batch.station) + [station]
  }

  claim if result { @firings == old @firings + [Firing { station, tick: now }] }
  claim every kind: Kind { @beads(kind) == (old self).beads(kind) }
  claim if result {
    every substance: Substance {
      @at_hand(substance) == (old self).at_hand(substance) - station.needs(substance)
    }
  }

  claim every substance: Substance { @total(substance) == (old self).total(substance) }

  if not @has_all_for(station) { return false }
  @batches.push(Batch.gather(edit @waiting, station, now))
  @begun[Int(station)] += 1
  @firings = proof_only(@firings + [Firing { station, tick: now }])
  true
}

// The reaction itself.
pub fn Cell.react(edit self, index: Size, now: Int) {
  require index < @batches.size
  spec station = old @batches[index].station
  claim every substance: Substance {
    @total(substance)
      == (old self).total(substance) - station.needs(substance) + station.makes(substance)
  }

  claim every kind: Kind { @beads(kind) == (old self).beads(kind) }

  claim @rings() == (old self).rings()
  claim @charge_in_sight() <= (old self).charge_in_sight()
  claim every other: Station { @under_way(other) <= (old self).under_way(other) }

  batch = @batches.remove(index)
  products = batch.products()
  proof stations.returns_carriers(batch.station)
  proof stations.returns_rings(batch.station)
  @rides.append(dispatch(products, batch.station, now))

  // This keeps the proofs about carriers and rings short.
  prove every substance: Substance {
    molecules_inside(@rides, @waiting, @batches, substance)
      == (old self).total(substance) - station.needs(substance) + station.makes(substance)
  }
}

fn dispatch(products: [Molecule], from: Station, now: Int) -> List<Ride> {
  claim result.map(ride => ride.molecule) == products

  List.filled_by(products.size, k => {
    ahead = molecules_in(products[..k], products[k].substance)
    Ride { molecule: products[k], from, since: now + ahead * departure_gap }
  })
}

// The molecule of this substance that has waited longest leaves the cell. A carrier never does.
pub fn Cell.release(edit self, substance: Substance) -> Molecule? {
  claim (result is none) == (substance.is_carrier() or (old self).at_hand(substance) == 0)
  claim if result is some(gone) {
    gone.substance == substance and @at_hand(substance) == (old self).at_hand(substance) - 1
  }

  claim every other: Substance {
    other == substance or @at_hand(other) == (old self).at_hand(other)
  }

  claim if result is some(gone) {
    any at in 0..(old @waiting).size {
      (old @waiting)[at] == gone and @waiting == (old @waiting)[..at] + (old @waiting)[at + 1..]
    }
  }

  claim if result is none { identical(self, old self) }
  claim every other: Substance {
    other == substance or @total(other) == (old self).total(other)
  }

  claim @total(:charged) == (old self).total(:charged)
  claim identical(@firings, old @firings)

  // Exhaust is exhaled, the Packer's waste is excreted, and anything else is spilled.
  claim substance == :exhaust or identical(@exhaled, old @exhaled)
  claim substance == :waste or identical(@excreted, old @excreted)
  claim if substance is :exhaust | :waste { identical(@spilled, old @spilled) }

  if substance.is_carrier() { return none }
  gone = @waiting.remove(try @waiting.find_where(molecule => molecule.substance == substance))
  prove gone.substance == substance
  prove Substance.exhaust.formula().count_of(:carbon) == 1
  prove Substance.exhaust.formula().count_of(:oxygen) == 2
  match substance {
    :exhaust => @exhaled.add(gone)
    :waste => @excreted.add(gone)
    else => @spilled.add(gone)
  }

  gone
}
