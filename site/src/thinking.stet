// Takes the computer's turns.
import random
import ./game
import ./incoming
import ./rules/computer
import ./rules/derby { Flick }
import ./tabs
import ./turns

const thinking_time = 900ms

// Where the computer's ideas come from. It's a port so that a test can know what they were.
pub port Whims {
  seed() -> Int
}

pub data RandomWhims {}

pub RandomWhims is Whims {
  fn seed(self) -> Int { Random.below(1_000_000) }
}

task think {
  run while turns.is_computers_turn and incoming.is_settled
  restart on game.lineup, tabs.era

  ideas = game.lineup.opponent.ideas
  var rng = random.new(Whims.seed()), tried = List<(Flick, Int)>()
  for _ in 0..ideas {
    // Trying one idea at a time keeps the picture moving.
    await sleep(thinking_time / ideas)
    flick = computer.idea(game.current.derby, :teal, edit rng)
    tried.push((flick, computer.merit(game.current.derby, :teal, flick)))
  }

  if computer.best_of(tried) is some(best) { turns.play(best) }
}
