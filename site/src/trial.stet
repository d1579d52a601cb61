// The student's cell, and beside it the control, which gets the same meals and nothing else.
import ./enzymes { Dial }
import ./metabolism { Food, Metabolism }
import ./molecules { Substance }
import ./stations { Station }
import ./timetable { ticks_per_second }

// A station's count goes back this far, and the chart of charged carriers a little further.
pub const count_seconds = 60
pub const history_seconds = 90

// A station has to trail the control by this many reactions to be behind.
const least_lag = 4

// One figure, in each cell.
pub data Pair { yours: Int, control: Int }

// What's noted as the clock reaches a whole second: how many carriers are charged, and how many
// reactions each station has ever begun.
data Reading { charged: Pair, begun: List<Pair> }

// A sweep that found something, and what the clock read then.
pub data Sweep { station: Station, seconds: Int }

// Something that can happen to a cell.
type Event = tick | meal(Food) | turn(Station, Dial) | drip(Food, Dial) | sweep(Station)

// `started_at` is the tick at which the clock read 0:00, and `readings` has the oldest first.
// `events` has all that has happened to the student's cell since it was `first`.
pub type Trial {
  pub readonly yours: Metabolism,
  pub readonly control: Metabolism,
  pub readonly last_sweep: Sweep? = none,
  started_at: Int,
  readings: List<Reading>,
  first: ProofOnly<Metabolism>,
  events: ProofOnly<List<Event>> = proof_only([]),
}
  // The student's cell is what it would be with no control beside it, and the control is what the
  // student's would have been with no dial turned and nothing swept.
  claim identical(some(@yours), replay(@first, @events))
  claim identical(some(@control), replay(@first, ticks_and_meals(@events)))
  claim @control.is_all_normal()
  claim @started_at <= @yours.now == @control.now
  // The sweep that's named is the latest, with what the clock read then.
  claim @yours.now - @started_at == @events.count_of(:tick)
  claim @last_sweep.map(sweep => (sweep.station, sweep.seconds)) == latest_sweep(@events)
  // Both cells have had the same meals.
  claim @yours.meal == @control.meal and @yours.meal_food == @control.meal_food
  // There's a reading for each of the latest whole seconds, and it's true of that very tick.
  claim @readings.size == min((@yours.now - @started_at) / ticks_per_second, history_seconds) + 1
  claim every at, reading in @readings {
    reading.is_of(
      @yours,
      @control,
      last_second(@started_at, @yours.now) - (@readings.size - 1 - at) * ticks_per_second,
    )
  }

// Only claims call this. Its result is optional, since it isn't proved that a cell can't panic.
fn after(life: Metabolism, event: Event) -> Metabolism? {
  var next = life
  match event {
    :tick => next.run(1)
    :meal(food) => next.dye(food)
    :turn(station, dial) => next.turn(station, dial)
    :drip(food, dial) => next.set_drip(food, dial)
    :sweep(station) => _ = next.sweep(station)
  }

  next
}

// What becomes of a cell that's by itself.
spec fn replay(first: Metabolism, events: [Event]) -> Metabolism? {
  last = events.last() else return first
  after(try replay(first, events[..events.size - 1]), last)
}

spec fn ticks_and_meals(events: [Event]) -> [Event] {
  events.filter(event => event is :tick | :meal(_))
}

spec fn latest_sweep(events: [Event]) -> (Station, Int)? {
  (last, earlier) = (try events.last(), events[..events.size - 1])
  :sweep(station) = last else return latest_sweep(earlier)
  (station, earlier.count_of(:tick) / ticks_per_second)
}

// The tick on which the clock last reached a whole second.
spec fn last_second(started_at: Int, now: Int) -> Int {
  now - (now - started_at) % ticks_per_second
}

spec fn Reading.is_of(self, yours: Metabolism, control: Metabolism, tick: Int) -> Bool {
  @begun.size == Station.all.size and every station: Station {
    @begun[Int(station)].yours == yours.cell.begun_by(station, tick)
      and @begun[Int(station)].control == control.cell.begun_by(station, tick)
  }
}

// If no dial has been turned and nothing swept, the two cells are the same in every way.
pub proof fn agrees_until_touched(trial: Trial) {
  require every event in trial.events { event is :tick | :meal(_) }
  claim identical(trial.yours, trial.control)
}

pub fn Trial.new(first: Metabolism) -> Trial {
  proved require first.is_all_normal()
  claim identical(result.yours, first) and identical(result.control, first)
  claim result.events.is_empty() and result.started_at == first.now

  Trial {
    yours: first,
    control: first,
    started_at: first.now,
    readings: [read_both(first, first)],
    first: proof_only(first),
  }
}

fn charged_in(yours: Metabolism, control: Metabolism) -> Pair {
  Pair { yours: yours.cell.carriers().charged, control: control.cell.carriers().charged }
}

fn read_both(yours: Metabolism, control: Metabolism) -> Reading {
  claim yours.now != control.now or result.is_of(yours, control, yours.now)

  Reading {
    charged: charged_in(yours, control),
    begun: List.filled_by(Station.all.size, k => Pair {
      yours: yours.cell.begun[k],
      control: control.cell.begun[k],
    }),
  }
}

// What the clock reads.
pub fn Trial.seconds(self) -> Int { (@yours.now - @started_at) / ticks_per_second }

pub fn Trial.turn(edit self, station: Station, dial: Dial) {
  claim @events == old @events + [Event.turn(station, dial)]

  @yours.turn(station, dial)
  @events = proof_only(@events + [Event.turn(station, dial)])
}

pub fn Trial.set_drip(edit self, food: Food, dial: Dial) {
  claim @events == old @events + [Event.drip(food, dial)]

  @yours.set_drip(food, dial)
  @events = proof_only(@events + [Event.drip(food, dial)])
}

// Sweeps the student's cell alone. It doesn't count if there was nothing to sweep.
pub fn Trial.sweep(edit self, station: Station) {
  claim identical(@control, old @control) and @yours.now == old @yours.now
  claim identical(some(@yours), after(old @yours, Event.sweep(station)))

  // It's noted just when it took something.
  claim if @yours.cell.waiting == old @yours.cell.waiting {
    identical(self, old self)
  } else {
    @events == old @events + [Event.sweep(station)]
  }

  seconds = @seconds()
  if not @yours.sweep(station) { return }
  @last_sweep = Sweep { station, seconds }
  @events = proof_only(@events + [Event.sweep(station)])
}

// Whether some of a dyed meal of this food has still to leave the dropper in either cell.
pub fn Trial.is_serving(self, food: Food) -> Bool {
  @yours.is_serving(food) or @control.is_serving(food)
}

// Serves a meal to both cells, or else to neither.
pub fn Trial.dye(edit self, food: Food) {
  spec is_refused = (old @yours).is_serving(food) or (old @control).is_serving(food)
  claim if is_refused {
    identical(self, old self)
  } else {
    @events == old @events + [Event.meal(food)]
  }

  if @is_serving(food) { return }
  @yours.dye(food)
  @control.dye(food)
  @events = proof_only(@events + [Event.meal(food)])
}

pub fn Trial.run(edit self, ticks: Int) {
  claim terminates
  claim @yours.now == old @yours.now + max(ticks, 0)
  claim @events.filter(event => event != :tick) == (old @events).filter(event => event != :tick)

  for _ in 0..ticks { @step() }
}

fn Trial.step(edit self) {
  claim @yours.now == old @yours.now + 1 and @events == old @events + [Event.tick]

  @yours.run(1)
  @control.run(1)
  @events = proof_only(@events + [Event.tick])
  if (@yours.now - @started_at) % ticks_per_second != 0 { return }
  @readings.push(read_both(@yours, @control))
  if @readings.size > history_seconds + 1 { _ = @readings.remove(0) }
}

spec fn begun_between(life: Metabolism, station: Station, since: Int, until: Int) -> Int {
  life.cell.firings.count(firing => firing.station == station and since < firing.tick <= until)
}

// How many reactions the station began in the minute up to the last whole second, or since 0:00.
pub fn Trial.count(self, station: Station) -> Pair {
  spec until = last_second(@started_at, @yours.now)
  spec since = max(until - 60 * ticks_per_second, @started_at)
  claim result.yours == begun_between(@yours, station, since, until)
  claim result.control == begun_between(@control, station, since, until)

  latest = @readings.size - 1
  to = @readings[latest].begun[Int(station)]
  from = @readings[max(latest - count_seconds, 0)].begun[Int(station)]
  Pair { yours: to.yours - from.yours, control: to.control - from.control }
}

pub fn Trial.is_behind(self, station: Station) -> Bool {
  spec pair = @count(station)
  claim result
    == (@yours.dial(station) != :closed
      and pair.yours <= pair.control / 2
      and pair.control - pair.yours >= 4)

  // Nobody is told of a difference that isn't there.
  claim if identical(@yours, @control) { not result }

  count = @count(station)
  @yours.dial(station) != :closed
    and 2 * count.yours <= count.control
    and count.yours + least_lag <= count.control
}

// How many are on their platform now.
pub fn Trial.at_hand(self, substance: Substance) -> Pair {
  Pair { yours: @yours.cell.at_hand(substance), control: @control.cell.at_hand(substance) }
}

// How many carriers are charged now, wherever they are.
pub fn Trial.charged(self) -> Pair {
  claim result.yours == @yours.cell.total(:charged)
    and result.control == @control.cell.total(:charged)

  charged_in(@yours, @control)
}

// How many carriers were charged at each of the last so many seconds, oldest first.
pub fn Trial.history(self) -> List<Pair> { @readings.map(reading => reading.charged) }
