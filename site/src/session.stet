// The cell that's on the page, and the clock that runs it.
import ./metabolism { Food, Metabolism }
import ./enzymes { Dial }
import ./scene { Scene }
import ./stations { Station }
import ./timetable { ticks_per_second }

pub var life = first_cell()
pub var picture = Scene(@life)

// The station that was last clicked.
pub var chosen = Station.furnace

// A visitor arrives just as a dyed meal does.
pub fn first_cell() -> Metabolism {
  var cell = Metabolism.settled()
  cell.dye(:sugar)
  cell.run(100)
  cell
}

pub fn choose(station: Station) { @chosen = station }

pub fn turn(station: Station, dial: Dial) {
  @life.turn(station, dial)
  @chosen = station
}

pub fn set_drip(food: Food, dial: Dial) { @life.set_drip(food, dial) }

pub fn dye(food: Food) { @life.dye(food) }

task keep_time {
  var last_frame = await Window.next_frame(), unspent = 0.25
  loop {
    now = await Window.next_frame()

    // A hidden tab gets no frames, so the gap is limited.
    unspent += min(now - last_frame, 100.0) / 1000.0 * F64(ticks_per_second)
    last_frame = now
    ticks = unspent.to_int_clamped(0, ticks_per_second)
    unspent -= F64(ticks)
    if ticks > 0 { advance(ticks) }
  }
}

fn advance(ticks: Int) {
  @life.run(ticks)
  @picture.follow(@life, ticks)
}
