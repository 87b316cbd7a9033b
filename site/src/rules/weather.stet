// Where the clear water comes from.
import random { Rng }
import ./drop { Water }
import ./glass { Spot, pixel }
import ./laws { each_was_fed, has_no_new_color, is_due_mist, is_left_alone, owners_follow }
import ./motion { dry_grip, margin }
import ./pane { Merger, Pane }

// Each race begins with a shower of this many ticks.
pub const shower_ticks = 300

const ticks_per_raindrop = 5
const ticks_per_misting = 20

// This is the most that a clinging drop can gain from the mist in one shower.
pub const mist_per_shower = shower_ticks / ticks_per_misting

const first_beads = 420
const first_trails = 2

// A window that has been out in the rain for a while, with beads all over it and a trail or two.
pub fn weathered_pane(edit rng: Rng) -> Pane {
  claim every drop in result.drops { drop.owner is none }

  var pane = Pane()
  for _ in 0..first_beads { _ = drop_rain(edit pane, edit rng) }
  for _ in 0..first_trails {
    _ = pane.land(Spot { x: random_x(edit rng), y: rng.below(160 * pixel) }, dry_grip + 12, none)
  }

  while not pane.is_still() { _ = pane.tick() }
  pane
}

// A shower is 300 ticks long, and a raindrop of 1 to 20 units falls on every fifth.
pub spec fn is_rainfall(units: Int, tick: Int) -> Bool {
  if tick < 300 and tick % 5 == 0 { 1 <= units <= 20 } else { units == 0 }
}

// The mist comes on every twentieth tick of a shower.
pub spec fn is_misty(tick: Int) -> Bool { tick < 300 and tick % 20 == 19 }

// There's a unit of it for each colored drop that's clinging.
pub spec fn mistfall(pane: Pane, tick: Int) -> Int {
  if is_misty(tick) { pane.drops.count(drop => is_due_mist(drop, pane.trails)) } else { 0 }
}

// The rain that falls on one tick of a race.
pub fn rain(edit pane: Pane, tick: Int, edit rng: Rng) -> List<Merger> {
  claim is_rainfall(pane.landed - old pane.landed, tick)
  claim pane.drained == old pane.drained and pane.is_unmoved_since(old pane)
  claim every drop in old pane.drops { is_left_alone(drop, result, pane.drops) }

  // The rain is clear, so a player gains it only by swallowing it.
  claim owners_follow(old pane, result, pane, []) and has_no_new_color(old pane.drops, pane.drops)

  claim if pane.landed == old pane.landed { identical(pane, old pane) }

  if tick >= shower_ticks or tick % ticks_per_raindrop != 0 { return [] }
  drop_rain(edit pane, edit rng)
}

// During a shower, mist gathers on each colored drop that's clinging, a unit at a time.
pub fn mist(edit pane: Pane, tick: Int) -> List<Merger> {
  claim pane.landed == old pane.landed + mistfall(old pane, tick)
  claim if is_misty(tick) { each_was_fed(old pane, result) } else { identical(pane, old pane) }
  claim pane.drained == old pane.drained and pane.is_unmoved_since(old pane)
  claim every drop in old pane.drops { is_left_alone(drop, result, pane.drops) }

  // The mist is clear too, even though it only gathers on colored drops.
  claim owners_follow(old pane, result, pane, []) and has_no_new_color(old pane.drops, pane.drops)

  if tick >= shower_ticks or tick % ticks_per_misting != ticks_per_misting - 1 { return [] }
  pane.feed_clinging()
}

fn drop_rain(edit pane: Pane, edit rng: Rng) -> List<Merger> {
  at = Spot { x: random_x(edit rng), y: margin + rng.below(glass.height - 2 * margin) }
  pane.land(at, raindrop_size(edit rng), none).mergers
}

fn random_x(edit rng: Rng) -> Int { margin + rng.below(glass.width - 2 * margin) }

// Most raindrops are specks, and one in nine is fat enough to be worth aiming for.
fn raindrop_size(edit rng: Rng) -> Water {
  if rng.below(9) == 0 { 8 + rng.below(13) } else { 1 + rng.below(5) }
}
