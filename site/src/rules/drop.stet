// A drop of water, and what happens when two of them meet.
import ./glass { Spot, gap_squared }

// A drop of one unit has this radius, and a drop's area grows in step with its water.
const unit_radius = 190

// This scales the lean that a swallowed bead adds to a drop.
const veer_strength = 700

pub type Player = amber | teal

pub fn Player.rival(self) -> Player {
  if self == :amber { :teal } else { :amber }
}

pub type Water = Int where it >= 1

// A drop with no owner is neutral, and is drawn clear. `speed` is how far it runs down in a tick,
// and `lean` is how far it goes to the right for every 100 that it goes down.
pub data Drop {
  id: Int,
  at: Spot,
  water: Water,
  owner: Player? = none,
  speed: Int = 0,
  lean: Int = 0,
}

pub fn radius_of(water: Water) -> Int { (water * unit_radius * unit_radius).isqrt() }

pub fn Drop.radius(self) -> Int { radius_of(@water) }

// The code would panic long before a drop reached this limit, but a claim has to cover any size.
spec fn extent(drop: Drop) -> Int { min(drop.water * 190 * 190, Int.max_value()).isqrt() }

// Whether two drops' edges meet.
pub spec fn are_touching(a: Drop, b: Drop) -> Bool {
  reach = extent(a) + extent(b)
  gap_squared(a.at, b.at) <= reach * reach
}

pub fn Drop.touches(self, other: Drop) -> Bool {
  claim result == are_touching(self, other)

  apart = @at.distance_squared(other.at)

  // Nearly every pair is far apart, and this rules those out without a square root.
  if apart > 2 * (@water + other.water) * unit_radius * unit_radius { return false }
  reach = @radius() + other.radius()
  apart <= reach * reach
}

pub fn are_rivals(a: Drop, b: Drop) -> Bool {
  a.owner is not none and b.owner is not none and a.owner != b.owner
}

// The drop that two become. The smaller one is drawn into the larger, which stays where it is.
// Between equals, it's the one that was there first that stays.
pub fn merge(newcomer: Drop, resident: Drop) -> Drop {
  claim result.water == newcomer.water + resident.water
  claim is_fair_owner(result.owner, newcomer, resident)
  claim if newcomer.water > resident.water {
    result.id == newcomer.id and result.at == newcomer.at
  } else {
    result.id == resident.id and result.at == resident.at
  }

  // The larger drop never veers away from the one that it swallows.
  spec eater = if newcomer.water > resident.water { newcomer } else { resident }
  spec bead = if newcomer.water > resident.water { resident } else { newcomer }
  claim if bead.at.x >= eater.at.x { result.lean >= eater.lean }
  claim if bead.at.x <= eater.at.x { result.lean <= eater.lean }

  // It does veer, unless the bead is nearly dead ahead or has under a hundredth of its water.
  spec is_aside = 4 * (bead.at.x - eater.at.x).abs() >= extent(eater) + extent(bead)
  claim if is_aside and 100 * bead.water >= eater.water { result.lean != eater.lean }

  (larger, smaller) = if newcomer.water > resident.water {
    (newcomer, resident)
  } else {
    (resident, newcomer)
  }

  Drop {
    id: larger.id,
    at: larger.at,
    water: larger.water + smaller.water,
    owner: merged_owner(larger, smaller),
    speed: max(larger.speed, smaller.speed) * 3 / 4,
    lean: larger.lean + veer(larger, smaller),
  }
}

fn merged_owner(larger: Drop, smaller: Drop) -> Player? {
  if larger.owner is none { return smaller.owner }
  if larger.water == smaller.water and are_rivals(larger, smaller) { return none }
  larger.owner
}

// The sideways tug that a bead gives the drop that swallows it. It's strongest from a heavy bead
// that's touched with the drop's very edge.
fn veer(drop: Drop, bead: Drop) -> Int {
  reach = drop.radius() + bead.radius()
  veer_strength * (bead.at.x - drop.at.x) * bead.water / (reach * (drop.water + bead.water))
}

// The brief's rule of ownership, case by case. Clear water is nobody's rival, so any color dyes it.
pub spec fn is_fair_owner(owner: Player?, a: Drop, b: Drop) -> Bool {
  match (a.owner, b.owner) {
    (none, none) => owner is none
    (some(only), none) | (none, some(only)) => owner == some(only)
    (some(first), some(second)) if first == second => owner == some(first)
    _ if a.water > b.water => owner == a.owner
    _ if a.water < b.water => owner == b.owner
    else => owner is none
  }
}

// Nobody gains by being the one who runs into the other.
pub proof fn order_never_decides_the_owner(a: Drop, b: Drop) {
  claim merge(a, b).owner == merge(b, a).owner
}
