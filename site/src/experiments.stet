// Things for a student to try. Each one changes a dial or two, and says what to watch for.
import ./metabolism { Food, Metabolism }
import ./stations { Station }
import ./trial { Trial }

pub table Experiment | title: Str          | watched: Station {
  smother            | "Close the Furnace" | :opener
  jam                | "Jam the wheel"     | :press
  rest               | "Lie still"         | :trimmer
  sprint             | "Sprint"            | :motor
  starve             | "Stop eating"       | :melter
  clog               | "Close the Packer"  | :packer
}

pub table lesson(experiment: Experiment) -> Str {
  :smother => "Loose carbon heaps up and the pool goes dark. Far across the cell, the Opener runs short of carriers, and sugar heaps up too."
  :jam     => "With the Joiner closed, fuel heaps up. The Press could turn it into fat, but it needs carriers that the wheel would have recharged."
  :rest    => "With the Motor closed, most carriers stay charged. The wheel falls behind for want of spent ones. The Press makes extra fat, but the store soon fills and the rest spills."
  :sprint  => "After a burst, the Motor is only a little ahead of the control's, since it can only spend what's recharged. Other stations wait longer for carriers, but none falls behind."
  :starve  => "The cell lives on its stores, and then stops. When it has, try sugar alone, and then aminos. Which one restarts it, and why?"
  :clog    => "Ammonia heaps up and in time spills, but the Packer recharged nothing, so the other stations keep up with the control. Now try closing the Furnace."
}

// The cell that a visitor first sees, which a dyed meal is just entering. Every experiment begins
// with it too.
pub fn first_cell() -> Metabolism {
  claim result.is_all_normal()

  var cell = Metabolism.settled()
  cell.dye(:sugar)
  cell.run(100)
  cell
}

pub fn Experiment.set_up(self, edit trial: Trial) {
  match self {
    :smother => trial.turn(:furnace, :closed)
    :jam => trial.turn(:joiner, :closed)
    :rest => trial.turn(:motor, :closed)
    :sprint => trial.turn(:motor, :fast)
    :starve => {
      for food in Food.all { trial.set_drip(food, :closed) }
    }
    :clog => trial.turn(:packer, :closed)
  }
}
