// The terms that the claims about a pane are written in. None of this runs on the page. It's kept
// apart from the code that it judges, with numbers of its own, so that one slip can't change both.
import ./drop { Drop, Player, are_touching, is_fair_owner }
import ./glass { gap_squared }
import ./motion { grip }
import ./pane { Landing, Merger, Pane }
import ./trails { Trails }

pub spec fn have_own_ids(drops: [Drop]) -> Bool { drops.all_distinct(drop => drop.id) }

pub spec fn are_apart(drops: [Drop]) -> Bool {
  every a in drops {
    every b in drops { a.id == b.id or not are_touching(a, b) }
  }
}

// Whether `drop` merges with `one` sooner than with `other`: it's nearer, or as near and no
// younger.
pub spec fn prefers(drop: Drop, one: Drop, other: Drop) -> Bool {
  (to_one, to_other) = (gap_squared(drop.at, one.at), gap_squared(drop.at, other.at))
  to_one < to_other or (to_one == to_other and one.id <= other.id)
}

// What `newcomer` has become after the first `count` of these mergers.
pub spec fn grown(newcomer: Drop, mergers: [Merger], count: Int) -> Drop {
  if 0 < count <= mergers.size { mergers[count - 1].merged } else { newcomer }
}

// Whether `newcomer` grew by one merger after another, each with the nearest of `others` that it
// touched by then and hadn't yet swallowed.
pub spec fn went_nearest_first(newcomer: Drop, others: [Drop], landing: Landing) -> Bool {
  mergers = landing.mergers
  landing.drop == grown(newcomer, mergers, mergers.size) and every turn, merger in mergers {
    merger.newcomer == grown(newcomer, mergers, turn)
      and others.has(merger.resident)
      and every other in others {
        not are_touching(merger.newcomer, other)
          or prefers(merger.newcomer, merger.resident, other)
          or any earlier in 0..turn { mergers[earlier].resident == other }
      }
  }
}

// Two drops that touched became one, with all their water and the owner that the brief says, in
// the larger one's place.
pub spec fn is_fair(merger: Merger) -> Bool {
  Merger { newcomer, resident, merged } = merger
  larger = if newcomer.water > resident.water { newcomer } else { resident }
  are_touching(newcomer, resident)
    and merged.water == newcomer.water + resident.water
    and is_fair_owner(merged.owner, newcomer, resident)
    and merged.id == larger.id
    and merged.at == larger.at
}

// What a player can win or lose: units of water, or the drop with a certain id. The claims about
// ownership keep an account of every stake, which only a landing or a fair merger can change.
pub type Stake = water_of(Player) | drop_of(Player, id: Int)

pub spec fn in_drop(stake: Stake, drop: Drop) -> Int {
  match stake {
    :water_of(player) => if drop.owner == player { drop.water } else { 0 }
    :drop_of(player, id) => if drop.owner == player and drop.id == id { 1 } else { 0 }
  }
}

pub spec fn in_drops(stake: Stake, drops: [Drop]) -> Int { drops.sum(drop => in_drop(stake, drop)) }

// Water that's left in a trail keeps its color.
pub spec fn in_trails(stake: Stake, trails: Trails) -> Int {
  if stake is :water_of(player) { trails.tinted(player) } else { 0 }
}

pub spec fn on_glass(stake: Stake, pane: Pane) -> Int {
  in_drops(stake, pane.drops) + in_trails(stake, pane.trails)
}

// Each merger uses up two drops and makes one, so this is negative for a loss.
pub spec fn won_in(stake: Stake, mergers: [Merger]) -> Int {
  mergers.sum(
    one => in_drop(stake, one.merged) - in_drop(stake, one.newcomer) - in_drop(stake, one.resident)
  )
}

// The rule of ownership, for a step in which no colored water lands. Every merger was fair, and
// nothing else made, removed or recolored a player's drop, or any of their water.
pub spec fn owners_follow(before: Pane, mergers: [Merger], after: Pane, arrivals: [Drop]) -> Bool {
  mergers.all(is_fair) and every stake: Stake {
    on_glass(stake, after) + in_drops(stake, arrivals)
      == on_glass(stake, before) + won_in(stake, mergers)
  }
}

// Whether each drop afterward is clear, or has the color of one from before.
pub spec fn has_no_new_color(before: [Drop], after: [Drop]) -> Bool {
  every drop in after {
    drop.owner is none or any earlier in before { earlier.owner == drop.owner }
  }
}

// Whether a drop of this player's met a rival's that was at least as large.
pub spec fn is_outmatched(player: Player, merger: Merger) -> Bool {
  (a, b) = (merger.newcomer, merger.resident)
  (a.owner == player and b.owner == player.rival() and a.water <= b.water)
    or (b.owner == player and a.owner == player.rival() and b.water <= a.water)
}

// Whether a drop of this player's met a rival's that was larger.
pub spec fn is_taken(player: Player, merger: Merger) -> Bool {
  is_outmatched(player, merger) and merger.newcomer.water != merger.resident.water
}

pub proof fn only_the_outmatched_lose(player: Player, mergers: [Merger]) {
  require mergers.all(is_fair)
  claim won_in(:water_of(player), mergers) >= 0 or any one in mergers { is_outmatched(player, one) }
}

// Whether `drop` is one of those earlier drops, and is still in the same place.
pub spec fn has_stayed(drop: Drop, earlier: [Drop]) -> Bool {
  any before in earlier { before.id == drop.id and before.at == drop.at }
}

// Whether `drop` is an earlier one that the glass could hold, and is still in the same place.
pub spec fn has_clung(drop: Drop, earlier: [Drop], trails: Trails) -> Bool {
  any before in earlier {
    before.id == drop.id and before.water <= grip(before.at, trails) and drop.at == before.at
  }
}

// Whether `drop` is an earlier one that weighed more than the glass could hold, and is now lower.
pub spec fn has_run(drop: Drop, earlier: [Drop], trails: Trails) -> Bool {
  any before in earlier {
    before.id == drop.id and before.water > grip(before.at, trails) and drop.at.y > before.at.y
  }
}

// The rule of movement. The heavy drops all ran down and the rest all stayed, and the arrivals are
// just those that ran as far as the sill.
pub spec fn weight_decides(before: Pane, after: Pane, arrivals: [Drop]) -> Bool {
  after.drops.all(drop => {
    has_clung(drop, before.drops, before.trails)
      or (has_run(drop, before.drops, before.trails) and drop.at.y < glass.height)
  })
    and every drop in arrivals {
      has_run(drop, before.drops, before.trails) and drop.at.y >= glass.height
    }
}

// Whether `drop` still has its place, its water and its owner, unless something ran into it.
pub spec fn is_left_alone(drop: Drop, mergers: [Merger], after: [Drop]) -> Bool {
  mergers.any(merger => merger.resident.id == drop.id) or any later in after {
    later.id == drop.id
      and later.at == drop.at
      and later.water == drop.water
      and later.owner == drop.owner
  }
}

pub spec fn is_due_mist(drop: Drop, trails: Trails) -> Bool {
  drop.owner is not none and drop.water <= grip(drop.at, trails)
}

// Whether `drop` took in a clear unit while it was still just as it is here, and so before it met
// any other.
pub spec fn was_fed(drop: Drop, mergers: [Merger]) -> Bool {
  any merger in mergers {
    merger.resident == drop and merger.newcomer.water == 1 and merger.newcomer.owner is none
  }
}

pub spec fn each_was_fed(before: Pane, mergers: [Merger]) -> Bool {
  every drop in before.drops {
    not is_due_mist(drop, before.trails) or was_fed(drop, mergers)
  }
}

// How far a drop is above the sill.
pub spec fn way_down(drop: Drop) -> Int { max(glass.height - drop.at.y, 0) }

// How far these drops have left to go in all, counting at least 1 for each. It's a whole number
// that's never negative, so it can't go on shrinking forever.
pub spec fn way_left(drops: [Drop]) -> Int { drops.sum(drop => max(way_down(drop), 1)) }
