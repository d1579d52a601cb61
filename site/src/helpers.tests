// Helpers for tests that run a cell without the page.
import ./cell { Cell }
import ./enzymes { Dial }
import ./metabolism { Food, Metabolism }
import ./molecules { Substance }
import ./stations { Station }
import ./timetable { ticks_per_second }
import ./trial { Pair, Trial }

// Something that a student can do, for tests that generate a list of them.
pub type Touch = turn(Station, Dial) | drip(Food, Dial) | dye(Food) | sweep(Station) | wait(u8)

pub fn finish_rides(edit cell: Cell) {
  while not cell.rides.is_empty() { cell.arrive(0) }
}

pub fn run_for(edit life: Metabolism, seconds: Int) { life.run(seconds * ticks_per_second) }

// Runs the cell, and returns how many times the station fired meanwhile.
pub fn firings(edit life: Metabolism, station: Station, seconds: Int) -> Int {
  var count = 0
  for _ in 0..seconds * ticks_per_second {
    life.run(1)
    count += life.cell.batches.count(batch => batch.station == station and batch.since == life.now)
  }

  count
}

// The ingredient that the map says the station is short of, if it's idle.
pub fn named_lack(life: Metabolism, station: Station) -> Substance? {
  :idle(named, _) = life.status(station) else return none
  named
}

pub fn running_cell(seed: Int) -> Metabolism {
  var life = Metabolism(seed)
  run_for(edit life, 120)
  life
}

pub fn pair(yours: Int, control: Int) -> Pair { Pair { yours, control } }

// Runs both cells to the tick on which the clock reaches this second.
pub fn run_until(edit trial: Trial, second: Int) {
  while trial.seconds() < second { trial.run(1) }
}
