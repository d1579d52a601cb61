// The cell that's on the page, its control, and the clock that runs them.
import browser
import shading { Camera2d }
import ./enzymes { Dial }
import ./experiments { Experiment, first_cell }
import ./metabolism { Food }
import ./scene { Scene }
import ./stations { Station }
import ./suppliers { Supplier }
import ./timetable { ticks_per_second }
import ./trial { Trial }

// The clock starts this many ticks ahead. A frame lasts very nearly a whole number of ticks, so
// without it, rounding would give one frame a tick too few and the next a tick too many.
const head_start = 0.25

// A hidden tab gets no frames, so a longer gap than this counts as no more.
const longest_frame_ms = 100.0

pub table Pace | label: Str            | rate: F64 {
  paused       | "Pause"               | 0.0
  playing      | "Play"                | 1.0
  hurrying     | "Three times as fast" | 3.0
}

// The parts of the panel that take turns under its tabs.
pub table Drawer | label: Str {
  station        | "Station"
  compare        | "Compare"
  experiments    | "Experiments"
  ledger         | "Ledger"
}

pub var trial = Trial(first_cell())
var picture = Scene(@trial.yours)
pub var pace = Pace.playing
pub var drawer = Drawer.station
pub var chosen_station = Station.furnace
pub var experiment: Experiment? = none

pub live seconds = @trial.seconds()

pub fn clock_text(seconds: Int) -> Text { "{seconds / 60}:{(seconds % 60).zero_pad(2)}" }

// Starts over with a fresh cell and control, and sets the cell up for the experiment if there is
// one.
pub fn start(experiment: Experiment?) {
  @trial = Trial(first_cell())
  @picture = Scene(@trial.yours)
  @experiment = experiment
  if @pace == :paused { @pace = :playing }
  if experiment is some(started) {
    started.set_up(edit @trial)
    @chosen_station = started.watched
  }
}

pub fn set_pace(pace: Pace) {
  @pace = pace
  remove_swept_if_paused()
}

pub fn open(drawer: Drawer) { @drawer = drawer }

pub fn choose(station: Station) { (@chosen_station, @drawer) = (station, :station) }

pub fn turn(station: Station, dial: Dial) {
  @trial.turn(station, dial)
  @chosen_station = station
}

pub fn set_drip(food: Food, dial: Dial) { @trial.set_drip(food, dial) }

// Turns a dial this many notches up from where it is.
pub fn nudge(supplier: Supplier, notches: Int) {
  dial = supplier.dial(@trial.yours).nudged(notches)
  match supplier {
    :station(station) => turn(station, dial)
    :drip(food) => set_drip(food, dial)
  }
}

pub fn sweep(station: Station) {
  @trial.sweep(station)
  remove_swept_if_paused()
}

// Swept molecules can only drift out while the clock runs.
fn remove_swept_if_paused() {
  if @pace == :paused { @picture.remove_swept(@trial.yours) }
}

pub fn dye(food: Food) { @trial.dye(food) }

pub fn draw(canvas: HTMLCanvasElement, camera: Camera2d) {
  @picture.draw(canvas, camera, @trial.yours)
}

// Turns the time between frames into ticks. `unspent` is the part of a tick that's left over.
task keep_time {
  run while @pace != :paused

  var last_frame = await Window.next_frame(), unspent = head_start
  loop {
    now = await Window.next_frame()
    elapsed = min(now - last_frame, longest_frame_ms) / 1000.0
    unspent += elapsed * F64(ticks_per_second) * @pace.rate
    last_frame = now
    ticks = unspent.to_int_clamped(0, ticks_per_second)
    unspent -= F64(ticks)
    if ticks > 0 { advance(ticks) }
  }
}

fn advance(ticks: Int) {
  @trial.run(ticks)
  @picture.follow(@trial.yours, ticks)
}
