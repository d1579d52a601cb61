// The student's cell, and beside it the control, which gets the same meals but has no dial turned.
import ./enzymes { Dial }
import ./metabolism { Food, Metabolism }
import ./molecules { Substance }
import ./stations { Station }
import ./timetable { ticks_per_second }

// A station's count goes back this far, and the chart of charged carriers a little further.
pub const count_seconds = 60
pub const history_seconds = 90

// A station has to trail the control by this many reactions to be behind.
const least_lag = 4

// One figure, in each cell.
pub data Pair { yours: Int, control: Int }

// What's noted as the clock reaches a whole second: how many carriers are charged, and how many
// reactions each station has ever begun.
data Reading { charged: Pair, begun: List<Pair> }

// `started_at` is the tick at which the clock read 0:00. `readings` has the oldest first.
pub type Trial {
  pub readonly yours: Metabolism,
  pub readonly control: Metabolism,
  started_at: Int,
  readings: List<Reading>,
}
  claim @control.is_all_normal()
  claim @started_at <= @yours.now == @control.now
  // Both cells have had the same meals.
  claim @yours.meal == @control.meal and @yours.meal_food == @control.meal_food

pub fn Trial.new(first: Metabolism) -> Trial {
  proved require first.is_all_normal()

  Trial { yours: first, control: first, started_at: first.now, readings: [read_both(first, first)] }
}

fn charged_in(yours: Metabolism, control: Metabolism) -> Pair {
  Pair { yours: yours.cell.carriers().0, control: control.cell.carriers().0 }
}

fn read_both(yours: Metabolism, control: Metabolism) -> Reading {
  Reading {
    charged: charged_in(yours, control),
    begun: List.filled_by(Station.all.size, k => Pair {
      yours: yours.cell.begun[k],
      control: control.cell.begun[k],
    }),
  }
}

// What the clock reads.
pub fn Trial.seconds(self) -> Int { (@yours.now - @started_at) / ticks_per_second }

pub fn Trial.turn(edit self, station: Station, dial: Dial) { @yours.turn(station, dial) }

pub fn Trial.set_drip(edit self, food: Food, dial: Dial) { @yours.set_drip(food, dial) }

// Whether some of a dyed meal of this food has still to leave the dropper in either cell.
pub fn Trial.is_serving(self, food: Food) -> Bool {
  @yours.is_serving(food) or @control.is_serving(food)
}

// Serves a meal to both cells, or else to neither.
pub fn Trial.dye(edit self, food: Food) {
  if @is_serving(food) { return }
  @yours.dye(food)
  @control.dye(food)
}

pub fn Trial.run(edit self, ticks: Int) {
  for _ in 0..ticks { @step() }
}

fn Trial.step(edit self) {
  @yours.run(1)
  @control.run(1)
  if (@yours.now - @started_at) % ticks_per_second != 0 { return }
  @readings.push(read_both(@yours, @control))
  if @readings.size > history_seconds + 1 { _ = @readings.remove(0) }
}

// How many reactions the station began in the minute up to the last whole second, or since 0:00.
pub fn Trial.count(self, station: Station) -> Pair {
  latest = @readings.size - 1
  to = @readings[latest].begun[Int(station)]
  from = @readings[max(latest - count_seconds, 0)].begun[Int(station)]
  Pair { yours: to.yours - from.yours, control: to.control - from.control }
}

pub fn Trial.is_behind(self, station: Station) -> Bool {
  count = @count(station)
  @yours.dial(station) != :closed
    and 2 * count.yours <= count.control
    and count.yours + least_lag <= count.control
}

// How many are on their platform now.
pub fn Trial.at_hand(self, substance: Substance) -> Pair {
  Pair { yours: @yours.cell.at_hand(substance), control: @control.cell.at_hand(substance) }
}

// How many carriers are charged now, wherever they are.
pub fn Trial.charged(self) -> Pair { charged_in(@yours, @control) }

// How many carriers were charged at each of the last so many seconds, oldest first.
pub fn Trial.history(self) -> List<Pair> { @readings.map(reading => reading.charged) }
