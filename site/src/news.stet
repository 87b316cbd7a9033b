// Sorts what the rules report into the events that are worth showing or telling.
import ./rules/drop { Drop, Player, are_rivals }
import ./rules/pane { Merger }

pub type News =
  | flicked(player: Player, size: Int, drop: Drop)
  | swallowed(bead: Drop, merged: Drop)
  | captured(loser: Drop, merged: Drop)
  | tied(merged: Drop)
  | arrived(drop: Drop, worth: Int)
  | won_race(player: Player)

pub fn of_merger(merger: Merger) -> News {
  Merger { newcomer, resident, merged } = merger
  smaller = if merged.id == newcomer.id { resident } else { newcomer }
  if not are_rivals(newcomer, resident) { return :swallowed(smaller, merged) }
  if merged.owner is none { :tied(merged) } else { :captured(smaller, merged) }
}
