// Brings a derby back by playing its flicks again, so only the rules ever make one.
import ./derby { Derby, Flick, Length }

// How far a derby has got since its latest flick, in the order that it gets there.
pub type Stage = flicked | raced | moved_on

pub fn stage_of(derby: Derby) -> Stage {
  match derby.phase {
    :racing => :flicked
    :resting => :raced
    :aiming(_) | :finished => if derby.opening is none { :moved_on } else { :flicked }
  }
}

// It's none if the rules refuse a flick, if there are none, or if no derby has that stage after
// them.
pub fn replay(window: Int, length: Length, flicks: [Flick], stage: Stage) -> Derby? {
  // No flick is taken back, altered or added.
  claim if result is some(derby) {
    derby.window == window
      and derby.length == length
      and derby.flicks == flicks
      and stage_of(derby) == stage
  }

  // A race that was under way is back at its start, so nothing that it brings home is scored yet.
  claim if result is some(derby) and derby.phase == :racing { derby.ticks == 0 }
  claim if result is not none { 1 <= flicks.size <= 2 * length }

  var derby = Derby(window, length: length)
  for flick in flicks {
    advance(edit derby, :moved_on)
    :aiming(player) = derby.phase else return none
    _ = try derby.flick(player, flick)
  }

  advance(edit derby, stage)
  if not derby.is_fresh() and stage_of(derby) == stage { derby } else { none }
}

fn advance(edit derby: Derby, stage: Stage) {
  if stage == :flicked { return }
  while derby.phase == :racing { _ = derby.tick() }
  if stage == :moved_on { derby.move_on() }
}
