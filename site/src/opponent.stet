// Who plays Teal.
import ./rules/drop { Player }

// `ideas` is how many flicks the computer tries out before it picks one. In a derby by link,
// `own_color` is the only one that this screen plays. Only a link can make it Teal's.
pub table Opponent | label: Str            | ideas: Int | own_color: Player? {
  drizzle          | "Drizzle (computer)"  | 3          | none
  downpour         | "Downpour (computer)" | 30         | none
  friend           | "A friend"            | 0          | none
  by_link          | "A friend by link"    | 0          | :amber
  this_screen      | "You are Teal"        | 0          | :teal
}

pub fn by_link_for(own_color: Player) -> Opponent {
  claim result.own_color == own_color

  if own_color == :amber { :by_link } else { :this_screen }
}

// In any new derby, this screen is Amber.
pub fn Opponent.for_next_derby(self) -> Opponent {
  if self == :this_screen { :by_link } else { self }
}

pub fn Opponent.is_computer(self) -> Bool { self is :drizzle | :downpour }

pub fn Opponent.is_by_link(self) -> Bool { @own_color is not none }

// Where the computer's ideas come from. It's a port so that a test can know what they were.
pub port Whims {
  seed() -> Int
}

pub data RandomWhims {}

pub RandomWhims is Whims {
  fn seed(self) -> Int { Random.below(1_000_000) }
}
