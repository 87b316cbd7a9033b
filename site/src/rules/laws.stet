// The terms that the claims about a pane are written in. None of this runs on the page. It's kept
// apart from the code that it judges, with numbers of its own, so that one slip can't change both.
import ./drop { Drop, are_touching }
import ./glass { gap_squared }
import ./pane { Landing, Merger }

pub spec fn have_own_ids(drops: [Drop]) -> Bool { drops.all_distinct(drop => drop.id) }

pub spec fn are_apart(drops: [Drop]) -> Bool {
  every a in drops {
    every b in drops { a.id == b.id or not are_touching(a, b) }
  }
}

// Whether `drop` merges with `one` sooner than with `other`: it's nearer, or as near and no
// younger.
pub spec fn prefers(drop: Drop, one: Drop, other: Drop) -> Bool {
  (to_one, to_other) = (gap_squared(drop.at, one.at), gap_squared(drop.at, other.at))
  to_one < to_other or (to_one == to_other and one.id <= other.id)
}

// What `newcomer` has become after the first `count` of these mergers.
pub spec fn grown(newcomer: Drop, mergers: [Merger], count: Int) -> Drop {
  if 0 < count <= mergers.size { mergers[count - 1].merged } else { newcomer }
}

// Whether `newcomer` grew by one merger after another, each with the nearest of `others` that it
// touched by then and hadn't yet swallowed.
pub spec fn went_nearest_first(newcomer: Drop, others: [Drop], landing: Landing) -> Bool {
  mergers = landing.mergers
  landing.drop == grown(newcomer, mergers, mergers.size) and every turn, merger in mergers {
    merger.newcomer == grown(newcomer, mergers, turn)
      and others.has(merger.resident)
      and every other in others {
        not are_touching(merger.newcomer, other)
          or prefers(merger.newcomer, merger.resident, other)
          or any earlier in 0..turn { mergers[earlier].resident == other }
      }
  }
}
