// The computer's play. It thinks of a few flicks, tries each in a dry run, and keeps the best. It
// knows no more about the coming rain than a person does.
import random { Rng }
import ./derby { Derby, Flick, elbow_room, is_in_range, smallest_flick, starting_line }
import ./drop { Drop, Player }
import ./forecast { DryRun }
import ./glass { Spot, pixel }

// Thinks of a flick that's allowed.
pub fn idea(derby: Derby, player: Player, edit rng: Rng) -> Flick {
  claim is_in_range(result.at) and not derby.is_crowded(result.at)
  claim if derby.phase == :aiming(player) { 5 <= result.size <= min(derby.dropper(player), 40) }

  // The larger of two rolls favors drops that will run.
  choices = derby.largest_flick_for(player) - smallest_flick + 1
  size = smallest_flick + max(rng.below(choices), rng.below(choices))
  loop {
    at = match rng.below(3) {
      0 => tempting_spot(derby, edit rng)
      1 if derby.opening is some(quarry) => spot_in_line_with(quarry, edit rng)
      else => any_spot(edit rng)
    }

    if is_in_range(at) and not derby.is_crowded(at) { return Flick { at, size } }
  }
}

fn any_spot(edit rng: Rng) -> Spot {
  Spot { x: rng.below(glass.width), y: rng.below(starting_line) }
}

// From above the rival's drop, there's a chase down its fresh trail. From below, there's an ambush.
fn spot_in_line_with(quarry: Spot, edit rng: Rng) -> Spot {
  Spot {
    x: (quarry.x + rng.below(30 * pixel) - 15 * pixel).clamp(0, glass.width),
    y: quarry.y + rng.below(4 * elbow_room) - 2 * elbow_room,
  }
}

// A fat bead or a straggler is a head start.
fn tempting_spot(derby: Derby, edit rng: Rng) -> Spot {
  targets = derby.pane.drops.filter(drop => drop.water >= 14 and is_in_range(drop.at))
  rng.choice(targets)?.at else any_spot(edit rng)
}

// How far ahead of its rival a flick should put the player, less the water that it uses.
pub fn merit(derby: Derby, player: Player, flick: Flick) -> Int {
  var trial = copy derby.pane
  _ = trial.land(flick.at, flick.size, player)
  var run = DryRun(trial), lead = 0
  while not run.is_over() {
    for drop in run.tick().arrivals {
      lead += side(drop, player) * drop.water * derby.sill.worth_at(drop.at.x)
    }
  }

  // Water that's saved, or left on the glass, is of no use after the last heat.
  if derby.is_last_heat() { return lead }
  lead + run.pane.drops.sum(drop => side(drop, player) * drop.water) - flick.size
}

// Picks among the flicks that were tried, each of which comes with its merit.
pub fn best_of(tried: [(Flick, Int)]) -> Flick? {
  claim (result is none) == tried.is_empty()
  claim if result is some(flick) {
    any best in tried {
      best.0 == flick and every other in tried { other.1 <= best.1 }
    }
  }

  (try tried.max_by(((_, merit)) => merit)).0
}

fn side(drop: Drop, player: Player) -> Int {
  owner = drop.owner else return 0
  if owner == player { 1 } else { -1 }
}
