// Who this screen plays against, and in which color.
import ./rules/drop { Player }

// `ideas` is how many flicks the computer tries out before it picks one.
pub table Opponent | label: Str            | ideas: Int {
  drizzle          | "Drizzle (computer)"  | 3
  downpour         | "Downpour (computer)" | 30
  friend           | "A friend"            | 0
  by_link          | "A friend by link"    | 0
}

pub fn Opponent.is_computer(self) -> Bool { self is :drizzle | :downpour }

// The two sides of a derby. The opponent plays the rival of `own_color`.
pub type Lineup { pub readonly opponent: Opponent, pub readonly own_color: Player }
  // Only a link can make this screen Teal's.
  claim @own_color == :amber or @opponent == :by_link

// This screen is Amber in any derby that it starts.
pub fn Lineup.against(opponent: Opponent) -> Lineup { Lineup { opponent, own_color: :amber } }

pub fn Lineup.by_link(own_color: Player) -> Lineup {
  claim result.color_by_link() == own_color

  Lineup { opponent: :by_link, own_color }
}

pub fn Lineup.is_by_link(self) -> Bool { @opponent == :by_link }

// This screen's color, if the other color's flicks have to come by link.
pub fn Lineup.color_by_link(self) -> Player? {
  if @is_by_link() { @own_color } else { none }
}
