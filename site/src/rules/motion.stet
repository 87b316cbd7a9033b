// How one drop clings, runs and leaves its trail.
import ./drop { Drop }
import ./glass { Spot, pixel }
import ./laws { Stake, in_drop, in_trails }
import ./trails { Trails, height_of, line_below }

// The most water that the glass can hold still in one drop.
pub const dry_grip = 30
pub const wet_grip = 20

// Speeds are in lengths a tick.
const slowest = 65
const fastest = 180
const speed_per_spare_unit = 2

// A drop takes about this far to settle on a new heading, and never leans past 45 degrees.
const turning_length = 11 * pixel
const steepest_lean = 100

// The window's frame keeps a drop's middle this far from each side.
pub const margin = 12 * pixel

pub fn grip(at: Spot, trails: Trails) -> Int {
  // The glass is wet within 7 pixels of a mark on the next line down, or of the straight way to
  // that from a mark on the line above, up to 22 pixels to the side. Lines are 15.5 pixels apart.
  spec line = min(max(at.y / 1550, 0), 39)
  spec is_over_mark = any mark in trails.lines[line] { -700 <= mark.x - at.x <= 700 }
  spec is_between_marks = line > 0 and any from in trails.lines[line - 1] {
    any to in trails.lines[line] {
      middle = from.x + (to.x - from.x) * min(at.y - line * 1550, 1550) / 1550
      -2200 <= to.x - from.x <= 2200 and -700 <= middle - at.x <= 700
    }
  }

  claim result == if is_over_mark or is_between_marks { 20 } else { 30 }

  if trails.is_wet(at) { wet_grip } else { dry_grip }
}

pub fn is_heavy(drop: Drop, trails: Trails) -> Bool {
  claim result == (drop.water > grip(drop.at, trails))

  // Most drops are tiny beads, and there's no need to look under those.
  drop.water > wet_grip and drop.water > grip(drop.at, trails)
}

// How much more water a drop needs before it will run.
pub fn shortfall(drop: Drop, trails: Trails) -> Int {
  claim (result == 0) == is_heavy(drop, trails)

  max(grip(drop.at, trails) + 1 - drop.water, 0)
}

// Moves a drop on by one tick, if its weight overcomes its grip.
pub fn slide(edit drop: Drop, trails: Trails) {
  claim drop.id == old drop.id and drop.water == old drop.water and drop.owner == old drop.owner
  claim if old drop.water > grip(old drop.at, trails) {
    drop.at.y > old drop.at.y and drop.speed > 0
  } else {
    drop.at == old drop.at and drop.speed == 0
  }

  // It goes the way that it leans, as far as the frame allows.
  claim if drop.lean >= 0 { drop.at.x >= min(old drop.at.x, 708 * pixel) }
  claim if drop.lean <= 0 { drop.at.x <= max(old drop.at.x, 12 * pixel) }

  if not is_heavy(drop, trails) {
    drop.speed = 0
    drop.lean = 0
    return
  }

  drop.speed = max((drop.speed * 7 + top_speed(drop, trails)) / 8, slowest)
  turn = (heading(drop.at, trails) - drop.lean) * drop.speed / turning_length
  drop.lean = (drop.lean + turn).clamp(-steepest_lean, steepest_lean)
  drop.at = Spot {
    x: (drop.at.x + drop.speed * drop.lean / 100).clamp(margin, glass.width - margin),
    y: drop.at.y + drop.speed,
  }
}

fn top_speed(drop: Drop, trails: Trails) -> Int {
  speed = min(slowest + (drop.water - grip(drop.at, trails)) * speed_per_spare_unit, fastest)
  if trails.is_wet(drop.at) { speed * 3 / 2 } else { speed }
}

// The lean that a drop is turning toward. It makes for a trail if there's one near.
fn heading(at: Spot, trails: Trails) -> Int {
  claim if trails.pull(at) is some(toward) {
    if toward >= 0 { result >= 0 } else { result <= 0 }
  }

  claim if trails.pull(at) is some(toward) and toward.abs() >= pixel { result != 0 }

  offset = trails.pull(at) else return grain(at)
  (offset * 100 / turning_length).clamp(-steepest_lean, steepest_lean)
}

// No glass is perfectly smooth. Each small patch of it has a slant of its own, from a hash of where
// it is, and that's what makes a drop wander.
fn grain(at: Spot) -> Int {
  patch = at.x / (28 * pixel) * 131 + at.y / (22 * pixel) * 71
  (patch * patch * 17 + patch * 59) % 101 - 50
}

// A drop that has just slid over a dry line leaves one unit of its water there.
pub fn shed(edit drop: Drop, edit trails: Trails) {
  claim drop.water + trails.water() == old drop.water + old trails.water()
  claim drop.id == old drop.id and drop.at == old drop.at and drop.owner == old drop.owner
  claim every stake: Stake {
    in_drop(stake, drop) + in_trails(stake, trails)
      == in_drop(stake, old drop) + in_trails(stake, old trails)
  }

  // It sheds just then, and never its last unit. The mark is in its own color.
  spec start = Spot { x: old drop.at.x, y: old drop.at.y - old drop.speed }
  spec line = line_below(start.y)
  spec has_passed = old drop.speed != 0 and old drop.at.y >= (line + 1) * 1550
  spec is_dry = every mark in (old trails).lines[line] { (mark.x - start.x).abs() > 700 }
  claim if old drop.water > 1 and has_passed and is_dry {
    drop.water == old drop.water - 1 and trails.has_gained(old trails, start, drop.owner)
  } else {
    identical(drop, old drop) and identical(trails, old trails)
  }

  if drop.speed == 0 or drop.water == 1 { return }
  behind = Spot { x: drop.at.x, y: drop.at.y - drop.speed }
  has_crossed = drop.at.y >= height_of(line_below(behind.y))
  if has_crossed and not trails.has_mark_below(behind) {
    trails.wet(behind, drop.owner)
    drop.water -= 1
  }
}
