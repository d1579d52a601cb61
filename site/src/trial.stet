// The student's cell, and beside it the control, which gets the same meals but has no dial turned.
import ./enzymes { Dial }
import ./metabolism { Food, Metabolism }
import ./stations { Station }
import ./timetable { ticks_per_second }

// `started_at` is the tick at which the clock read 0:00.
pub type Trial { pub readonly yours: Metabolism, pub readonly control: Metabolism, started_at: Int }
  claim @control.is_all_normal()
  claim @started_at <= @yours.now == @control.now
  // Both cells have had the same meals.
  claim @yours.meal == @control.meal

pub fn Trial.new(first: Metabolism) -> Trial {
  proved require first.is_all_normal()

  Trial { yours: first, control: first, started_at: first.now }
}

// What the clock reads.
pub fn Trial.seconds(self) -> Int { (@yours.now - @started_at) / ticks_per_second }

pub fn Trial.turn(edit self, station: Station, dial: Dial) { @yours.turn(station, dial) }

pub fn Trial.set_drip(edit self, food: Food, dial: Dial) { @yours.set_drip(food, dial) }

// Whether some of a dyed meal of this food has still to leave the dropper in either cell.
pub fn Trial.is_serving(self, food: Food) -> Bool {
  @yours.is_serving(food) or @control.is_serving(food)
}

// Serves a meal to both cells, or else to neither.
pub fn Trial.dye(edit self, food: Food) {
  if @is_serving(food) { return }
  @yours.dye(food)
  @control.dye(food)
}

pub fn Trial.run(edit self, ticks: Int) {
  for _ in 0..ticks { @step() }
}

fn Trial.step(edit self) {
  @yours.run(1)
  @control.run(1)
}
