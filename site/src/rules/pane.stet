// All the water on the window. Only this file can add any, or move it from place to place.
import ./drop { Drop, Player, Water, are_touching, merge }
import ./glass { Spot }
import ./laws {
  Stake, are_apart, each_was_fed, has_clung, has_no_new_color, has_run, has_stayed, have_own_ids,
  in_drop, in_drops, in_trails, is_due_mist, is_fair, is_left_alone, on_glass, owners_follow,
  prefers, weight_decides, was_fed, way_down, way_left, went_nearest_first, won_in,
}
import ./motion { grip, is_heavy, shed, slide }
import ./trails { Trails }

pub data Merger { newcomer: Drop, resident: Drop, merged: Drop }

// What happened in one tick. The arrivals are the drops that reached the sill.
pub data Report { mergers: List<Merger> = [], arrivals: List<Drop> = [] }

pub type Pane {
  pub readonly drops: List<Drop>,
  pub readonly trails: Trails,
  pub readonly drained: Int,
  pub readonly landed: Int,
  next_id: Int,
}
  // Every unit that has ever landed is in a drop, in a trail or on the sill.
  claim @landed == water_in(@drops) + @trails.water() + @drained
  claim @drained >= 0
  // Drops that touch have always been merged.
  claim are_apart(@drops)
  // An id names one drop, and a new drop's is higher than any other.
  claim have_own_ids(@drops)
  claim every drop in @drops { drop.id < @next_id }

pub spec fn water_in(drops: [Drop]) -> Int { drops.sum(drop => drop.water) }

// Whether water has only been added since then. No drop has moved, though some may have merged.
pub spec fn Pane.is_unmoved_since(self, earlier: Pane) -> Bool {
  @next_id >= earlier.next_id and @trails == earlier.trails and every drop in @drops {
    drop.id >= earlier.next_id or has_stayed(drop, earlier.drops)
  }
}

pub fn Pane.new() -> Pane {
  claim result.landed == 0 and result.drops.is_empty()

  Pane { drops: [], trails: Trails(), drained: 0, landed: 0, next_id: 0 }
}

// A drop that has just stalled takes one more tick to lose its speed.
pub fn Pane.is_still(self) -> Bool {
  claim result == every drop in @drops { drop.speed == 0 and drop.water <= grip(drop.at, @trails) }

  @drops.all(drop => drop.speed == 0 and not is_heavy(drop, @trails))
}

pub fn Pane.drop_with_id(self, id: Int) -> Drop? { @drops.first_where(drop => drop.id == id) }

// The drop that a landing adds, before it has merged with any.
pub spec fn Pane.newcomer(self, at: Spot, water: Water, owner: Player?) -> Drop {
  Drop { id: @next_id, at, water, owner }
}

// Adds a new drop, which joins any that it touches.
pub fn Pane.land(edit self, at: Spot, water: Water, owner: Player?) -> Landing {
  claim @landed == old @landed + water and @drained == old @drained
  claim every drop in @drops { drop.id == old @next_id or has_stayed(drop, old @drops) }
  claim @is_unmoved_since(old self) and @drops.has(result.drop)
  claim every drop in old @drops { is_left_alone(drop, result.mergers, @drops) }

  // The new drop is `owner`'s, and only its mergers change who owns what.
  spec newcomer = old @newcomer(at, water, owner)
  claim went_nearest_first(newcomer, old @drops, result) and result.mergers.all(is_fair)
  claim has_no_new_color(old @drops + [newcomer], @drops)
  claim every stake: Stake {
    on_glass(stake, self)
      == on_glass(stake, old self) + in_drop(stake, newcomer) + won_in(stake, result.mergers)
  }

  landing = settle(Drop { id: @next_id, at, water, owner }, edit @drops)
  @next_id += 1
  @landed += water
  landing
}

// `drop` is what a new drop has become, once it has joined all that it touched.
pub data Landing { drop: Drop, mergers: List<Merger> }

// Adds a clear unit to each colored drop that's clinging. They're all lifted first, and then set
// down oldest first, so that no two meet until both have had theirs.
pub fn Pane.feed_clinging(edit self) -> List<Merger> {
  claim @landed == old @landed + (old @drops).count(drop => is_due_mist(drop, old @trails))
  claim each_was_fed(old self, result)
  claim @drained == old @drained and @is_unmoved_since(old self)
  claim every drop in old @drops { is_left_alone(drop, result, @drops) }
  claim owners_follow(old self, result, self, []) and has_no_new_color(old @drops, @drops)

  var mergers = List<Merger>()
  clinging = lift_clinging(edit @drops, @trails)
  for index, resident in clinging {
    invariant @landed == old @landed + index and @next_id >= old @next_id
    invariant @landed == water_in(@drops) + water_in(clinging[index..]) + @trails.water() + @drained
    invariant are_apart(@drops) and have_own_ids(@drops)
    invariant every later in clinging[index..] {
      every drop in @drops { drop.id != later.id }
    }

    invariant every drop in @drops { has_stayed(drop, old @drops) }
    invariant every drop in old @drops {
      is_due_mist(drop, @trails) or is_left_alone(drop, mergers, @drops)
    }

    invariant every drop in clinging[..index] { was_fed(drop, mergers) }
    invariant mergers.all(is_fair) and has_no_new_color(old @drops, @drops)
    invariant every stake: Stake {
      in_drops(stake, @drops) + in_drops(stake, clinging[index..])
        == in_drops(stake, old @drops) + won_in(stake, mergers)
    }

    newcomer = Drop { id: @next_id, at: resident.at, water: 1 }
    @next_id += 1
    @landed += 1
    merged = merge(newcomer, resident)
    mergers.push(Merger { newcomer, resident, merged })
    mergers.append(settle(merged, edit @drops).mergers)
  }

  mergers
}

// Takes the colored drops that are clinging out of the list, oldest first.
fn lift_clinging(edit drops: List<Drop>, trails: Trails) -> List<Drop> {
  proved require are_apart(drops) and have_own_ids(drops)
  claim are_apart(drops) and have_own_ids(drops) and have_own_ids(result)
  claim result.size == (old drops).count(drop => is_due_mist(drop, trails))
  claim every drop in result { (old drops).has(drop) and is_due_mist(drop, trails) }
  claim every drop in drops { (old drops).has(drop) and not is_due_mist(drop, trails) }
  claim every drop in old drops { result.has(drop) or drops.has(drop) }
  claim water_in(result) + water_in(drops) == water_in(old drops)
  claim every stake: Stake {
    in_drops(stake, result) + in_drops(stake, drops) == in_drops(stake, old drops)
  }

  clinging = drops.filter(drop => drop.owner is not none and not is_heavy(drop, trails))
  drops.retain(drop => drop.owner is none or is_heavy(drop, trails))
  clinging.sorted_by(drop => drop.id)
}

// Moves everything on by a sixtieth of a second.
pub fn Pane.tick(edit self) -> Report {
  claim @landed == old @landed
  claim @drained == old @drained + water_in(result.arrivals)

  // A drop moves only when its weight overcomes its grip.
  claim weight_decides(old self, self, result.arrivals)
  claim every drop in old @drops {
    drop.water > grip(drop.at, old @trails) or is_left_alone(drop, result.mergers, @drops)
  }

  // Only the mergers change who owns a drop, or any of its water.
  claim owners_follow(old self, result.mergers, self, result.arrivals)
  claim has_no_new_color(old @drops, @drops + result.arrivals)

  // With no more water, it comes to rest.
  claim @is_still() or way_left(@drops) < way_left(old @drops)

  var report = Report {}
  runners = set_off(edit @drops, edit @trails)
  for index, runner in runners {
    invariant @landed == water_in(@drops) + water_in(runners[index..]) + @trails.water() + @drained
    invariant are_apart(@drops) and have_own_ids(@drops)
    invariant every later in runners[index..] {
      every drop in @drops { drop.id != later.id }
    }

    invariant every drop in old @drops {
      drop.water > grip(drop.at, old @trails) or is_left_alone(drop, report.mergers, @drops)
    }

    invariant way_left(@drops) + runners[index..].sum(way_down) + runners.size
      <= way_left(old @drops)
    invariant if runners.is_empty() {
      every drop in @drops { drop.speed == 0 and drop.water <= grip(drop.at, @trails) }
    }

    invariant report.mergers.all(is_fair)
    invariant has_no_new_color(old @drops, @drops) and has_no_new_color(old @drops, report.arrivals)
    invariant every stake: Stake {
      still_to_come = in_drops(stake, runners[index..])
      placed =
        in_drops(stake, @drops) + in_trails(stake, @trails) + in_drops(stake, report.arrivals)
      placed + still_to_come == on_glass(stake, old self) + won_in(stake, report.mergers)
    }

    if runner.at.y >= glass.height {
      @drained += runner.water
      report.arrivals.push(runner)
    } else {
      report.mergers.append(settle(runner, edit @drops).mergers)
    }
  }

  report
}

// Slides every drop that's heavy enough, and takes those out of the list, oldest first.
fn set_off(edit drops: List<Drop>, edit trails: Trails) -> List<Drop> {
  proved require are_apart(drops) and have_own_ids(drops)
  claim are_apart(drops) and have_own_ids(drops) and have_own_ids(result)
  claim every runner in result {
    every drop in drops { drop.id != runner.id }
  }

  claim water_in(result) + water_in(drops) + trails.water()
    == water_in(old drops) + old trails.water()
  claim every drop in drops { has_clung(drop, old drops, old trails) }
  claim every drop in result { has_run(drop, old drops, old trails) }
  claim every drop in old drops {
    drop.water > grip(drop.at, old trails) or is_left_alone(drop, [], drops)
  }

  claim has_no_new_color(old drops, drops) and has_no_new_color(old drops, result)
  claim every stake: Stake {
    in_drops(stake, result) + in_drops(stake, drops) + in_trails(stake, trails)
      == in_drops(stake, old drops) + in_trails(stake, old trails)
  }

  claim way_left(drops) + result.sum(way_down) + result.size <= way_left(old drops)
  claim if result.is_empty() {
    every drop in drops { drop.speed == 0 and drop.water <= grip(drop.at, trails) }
  }

  var runners = List<Drop>()
  for index in reverse 0..drops.size {
    invariant index <= drops.size and drops[..index] == (old drops)[..index]
    invariant water_in(runners) + water_in(drops) == water_in(old drops)
    invariant every stake: Stake {
      in_drops(stake, runners) + in_drops(stake, drops) == in_drops(stake, old drops)
    }

    invariant way_left(drops) + runners.sum(way_down) + runners.size <= way_left(old drops)
    invariant every drop in drops[index..] {
      drop.speed == 0 and drop.water <= grip(drop.at, trails)
    }

    invariant has_no_new_color(old drops, runners)
    invariant have_own_ids(runners) and have_own_ids(drops)
    invariant every runner in runners {
      every drop in drops { drop.id != runner.id }
    }

    slide(edit drops[index], trails)
    if drops[index].speed > 0 { runners.push(drops.swap_remove(index)) }
  }

  runners.sort_by(runner => runner.id)

  // Trails are laid afterward, so that no drop gains by its place in the list.
  spec slid = runners
  prove has_no_new_color(old drops, slid)
  for edit runner in runners {
    invariant runners.size == slid.size and runners.sum(way_down) == slid.sum(way_down)
    invariant if slid.is_empty() { identical(trails, old trails) }
    invariant every i in 0..slid.size {
      runners[i].id == slid[i].id
        and runners[i].at == slid[i].at
        and runners[i].owner == slid[i].owner
    }

    invariant every stake: Stake {
      in_drops(stake, runners) + in_trails(stake, trails)
        == in_drops(stake, slid) + in_trails(stake, old trails)
    }

    shed(edit runner, edit trails)
  }

  runners
}

// Puts a drop among the others. It merges with the nearest one that it touches, and then with any
// that the larger drop touches in its turn.
fn settle(newcomer: Drop, edit drops: List<Drop>) -> Landing {
  proved require are_apart(drops) and have_own_ids(drops)
  proved require every other in drops { other.id != newcomer.id }
  claim are_apart(drops) and have_own_ids(drops)
  claim went_nearest_first(newcomer, old drops, result) and drops.has(result.drop)
  claim result.mergers.all(is_fair) and has_no_new_color(old drops + [newcomer], drops)
  claim every stake: Stake {
    in_drops(stake, drops)
      == in_drops(stake, old drops) + in_drop(stake, newcomer) + won_in(stake, result.mergers)
  }

  claim water_in(drops) == water_in(old drops) + newcomer.water
  claim way_left(drops) <= way_left(old drops) + way_left([newcomer])
  claim every other in drops {
    has_stayed(other, [newcomer]) or has_stayed(other, old drops)
  }

  claim every other in old drops { is_left_alone(other, result.mergers, drops) }

  var drop = newcomer, mergers = List<Merger>()
  while nearest_touching(drop, drops) is some(index) {
    invariant water_in(drops) + drop.water == water_in(old drops) + newcomer.water
    invariant way_left(drops) + way_left([drop]) <= way_left(old drops) + way_left([newcomer])
    invariant have_own_ids(drops)
    invariant every other in drops { other.id != drop.id and (old drops).has(other) }
    invariant every other in old drops {
      drops.has(other) or any merger in mergers { merger.resident == other }
    }

    invariant went_nearest_first(newcomer, old drops, Landing { drop, mergers })

    // The growing drop's color always comes from a fair merger.
    invariant mergers.all(is_fair) and has_no_new_color(old drops + [newcomer], [drop])
    invariant every stake: Stake {
      in_drops(stake, drops) + in_drop(stake, drop)
        == in_drops(stake, old drops) + in_drop(stake, newcomer) + won_in(stake, mergers)
    }

    resident = drops.swap_remove(index)
    merged = merge(drop, resident)
    mergers.push(Merger { newcomer: drop, resident, merged })
    drop = merged
  }

  drops.push(drop)
  Landing { drop, mergers }
}

fn nearest_touching(drop: Drop, others: [Drop]) -> Int? {
  claim if result is some(best) {
    0 <= best < others.size and are_touching(drop, others[best]) and every other in others {
      not are_touching(drop, other) or prefers(drop, others[best], other)
    }
  } else {
    every other in others { not are_touching(drop, other) }
  }

  var nearest: Int? = none
  for index, other in others {
    if not drop.touches(other) { continue }
    if nearest is some(best) and not is_nearer(drop, other, others[best]) { continue }
    nearest = Int(index)
  }

  nearest
}

// Ids count up, so of two that are equally near, it's the older that counts as nearer.
fn is_nearer(drop: Drop, one: Drop, other: Drop) -> Bool {
  (drop.at.distance_squared(one.at), one.id) < (drop.at.distance_squared(other.at), other.id)
}
