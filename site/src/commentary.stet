// A running account of the race, for those who blinked and for screen readers.
import ./news { News }
import ./rules/derby { prize_for_first }
import ./rules/drop { Drop, Player }
import ./words { name_of }

// Swallowing a bead is only worth a remark if it's at least this large.
const fat_bead = 12

pub data Remark { about: Player?, text: Text }

pub fn remark_on(event: News, is_last_heat: Bool) -> Remark? {
  match event {
    :flicked(player, size, _) => about(player, "flicks a drop of {size}.")
    :swallowed(smaller, merged) if gain(smaller, merged) >= fat_bead => {
      about(try merged.owner, "swells to {merged.water}.")
    }
    :swallowed(_, _) => none
    :captured(loser, merged) => {
      winner = try merged.owner
      about(winner, "takes {name_of(winner.rival())}’s {loser.water} and grows to {merged.water}!")
    }
    :tied(merged) => Remark {
      about: none,
      text: "Equal rivals meet, and all {merged.water} turn clear!",
    }
    :arrived(drop, 0) => about(try drop.owner, "misses the cups and spills {drop.water}.")
    :arrived(drop, worth) => {
      about(try drop.owner, "scores {drop.water} × {worth} = {drop.water * worth}.")
    }
    :won_race(player) if is_last_heat => about(player, "is first home.")
    :won_race(player) => about(player, "is first home: {prize_for_first} more for the dropper.")
  }
}

// What a colored drop has gained, whether it was the smaller of the two or the larger.
fn gain(smaller: Drop, merged: Drop) -> Int {
  if smaller.owner is none { smaller.water } else { merged.water - smaller.water }
}

fn about(player: Player, deed: Str) -> Remark {
  Remark { about: player, text: "{name_of(player)} {deed}" }
}
