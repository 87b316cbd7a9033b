// Flicks, drops and steps that the tests of the rules share.
import ./derby { Derby, Flick }
import ./drop { Drop, Player, Water }
import ./glass { spot }

pub fn flick_at(x: Int, y: Int, size: Int) -> Flick { Flick { at: spot(x, y), size } }

// A drop that has just reached the sill.
pub fn arriving(x: Int, water: Water, owner: Player?) -> Drop {
  Drop { id: x, at: spot(x, 620), water, owner }
}

// Runs any race that's under way to its end, which has to come within a minute.
pub fn race(edit derby: Derby) {
  while derby.phase == :racing {
    _ = derby.tick()
    expect derby.ticks < 60 * 60
  }
}
