// Who plays Teal.
import ./rules/drop { Player }

// `ideas` is how many flicks the computer tries out before it picks one.
pub table Opponent | label: Str            | ideas: Int {
  drizzle          | "Drizzle (computer)"  | 3
  downpour         | "Downpour (computer)" | 30
  friend           | "A friend"            | 0
}

pub fn Opponent.plays(self, player: Player) -> Bool { self != :friend and player == :teal }

// Where the computer's ideas come from. It's a port so that a test can know what they were.
pub port Whims {
  seed() -> Int
}

pub data RandomWhims {}

pub RandomWhims is Whims {
  fn seed(self) -> Int { Random.below(1_000_000) }
}
