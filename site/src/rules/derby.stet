// A whole derby. In each of its heats, both players flick a drop and then watch them race.
import random { Rng }
import ./drop { Player }
import ./glass { Spot, gap_squared, pixel }
import ./laws {
  Stake, each_was_fed, has_no_new_color, in_drop, in_drops, is_fair, is_left_alone, is_outmatched,
  on_glass, only_the_outmatched_lose, owners_follow, weight_decides, way_left, went_nearest_first,
  won_in,
}
import ./motion { grip, margin }
import ./pane { Landing, Pane, Report, water_in }
import ./scoring { Scorecard, points_for }
import ./sill { Sill }
import ./weather { is_misty, is_rainfall, mistfall }

// How many heats a derby has.
pub type Length = Int where it is 2 | 4 | 6

pub const lengths: List<Length> = [2, 4, 6]
pub const full_length: Length = 6

pub const smallest_flick = 5
pub const largest_flick = 40

// A flick has to land above this line.
pub const starting_line = 210 * pixel

// The second flick of a heat has to land this far from the first. Otherwise it could simply take
// that drop, and there would be no race.
pub const elbow_room = 60 * pixel

// Each player's dropper starts full enough for the largest flick, and is topped up after each heat.
pub const refill = 20
pub const prize_for_first = 10

pub type Phase = aiming(Player) | racing | resting | finished

pub data Flick { at: Spot, size: Int }

pub type Derby {
  // The window's number decides its beads, its rain and where its cups go, and the length only says
  // when to stop. The flicks, which are listed oldest first, decide all the rest.
  pub readonly window: Int,
  pub readonly length: Length,
  pub readonly flicks: List<Flick>,
  pub readonly pane: Pane,
  pub readonly sill: Sill,
  pub readonly heat: Int,
  pub readonly phase: Phase,
  pub readonly scorecard: Scorecard,

  // How long this heat's race has been running.
  pub readonly ticks: Int,

  // Where the heat's first drop is, while it waits for the second.
  pub readonly opening: Spot?,
  droppers: [Int; 2],
  rng: Rng,
}
  claim 1 <= @heat <= @length
  // Nobody flicks water that they haven't got.
  claim @droppers[0] >= 0 and @droppers[1] >= 0
  // Nobody is credited with water that never reached the sill.
  claim @scorecard.water() <= @pane.drained
  // Whoever has still to flick in this heat can afford the smallest flick, so nobody is stuck.
  claim if @phase is :aiming(player) {
    @droppers[Int(player)] >= 5 and @droppers[Int(leader_of(@heat).rival())] >= 5
  }
  // Only the second flick of a heat has a drop to keep clear of.
  claim (@opening is not none) == (@phase == :aiming(leader_of(@heat).rival()))
  // Every race gets its whole shower, and a derby lasts all its heats.
  claim if @phase is :aiming(_) { @ticks == 0 }
  claim if @phase is :resting | :finished { @ticks >= 300 }
  claim if @phase == :finished { @heat == @length }
  // Each turn that has been taken has its flick, and there are no others.
  claim @flicks.size == match @phase {
    :aiming(player) => if player == leader_of(@heat) { 2 * @heat - 2 } else { 2 * @heat - 1 }
    :racing | :resting | :finished => 2 * @heat
  }
  // So a flick's place in the list says whose it was.
  claim if @phase is :aiming(player) { player == player_after(@flicks.size) }
  claim every flick in @flicks { 5 <= flick.size <= 40 and is_in_range(flick.at) }

pub fn Derby.new(window: Int, length: Length = full_length) -> Derby {
  claim result.window == window and result.length == length
  claim every drop in result.pane.drops { drop.owner is none }
  claim result.scorecard.deliveries.is_empty()
  claim every player: Player {
    every heat: Int { not result.scorecard.was_taken(player, heat) }
  }

  claim result.heat == 1 and result.phase == :aiming(:amber)
  claim every player: Player { result.dropper(player) == 40 }

  var rng = random.new(window)
  pane = weather.weathered_pane(edit rng)
  sill = Sill.shuffled(edit rng)
  Derby {
    window,
    length,
    flicks: [],
    pane,
    sill,
    heat: 1,
    phase: :aiming(leader_of(1)),
    scorecard: Scorecard(),
    ticks: 0,
    opening: none,
    droppers: [largest_flick; 2],
    rng,
  }
}

// The second to flick can answer the first, so the players take turns to lead off.
pub fn leader_of(heat: Int) -> Player {
  claim if 1 <= heat <= 6 { (result == :amber) == (heat is 1 | 3 | 5) }

  if heat % 2 == 1 { :amber } else { :teal }
}

// Whose turn it is once there have been this many flicks.
pub fn player_after(count: Int) -> Player {
  claim if 0 <= count < 12 { (result == :amber) == (count is 0 | 3 | 4 | 7 | 8 | 11) }

  leader = leader_of(count / 2 + 1)
  if count % 2 == 0 { leader } else { leader.rival() }
}

// How many heats have had their whole race.
pub fn Derby.races_run(self) -> Int {
  if @phase is :resting | :finished { @heat } else { @heat - 1 }
}

// Whether the first flick is still to come.
pub fn Derby.is_fresh(self) -> Bool { @heat == 1 and @phase == :aiming(leader_of(1)) }

pub fn Derby.is_under_way(self) -> Bool { @phase != :finished and not @is_fresh() }

pub fn Derby.is_last_heat(self) -> Bool { @heat == @length }

pub fn Derby.dropper(self, player: Player) -> Int { @droppers[Int(player)] }

pub fn Derby.largest_flick_for(self, player: Player) -> Int { min(@dropper(player), largest_flick) }

pub fn is_in_range(at: Spot) -> Bool {
  claim result == (12 * pixel <= at.x <= 708 * pixel and 12 * pixel <= at.y <= 210 * pixel)

  margin <= at.x <= glass.width - margin and margin <= at.y <= starting_line
}

pub fn Derby.is_crowded(self, at: Spot) -> Bool {
  claim result == (@opening is some(first) and gap_squared(first, at) < 60 * pixel * 60 * pixel)

  @opening is some(first) and first.distance_squared(at) < elbow_room * elbow_room
}

// Flicks a drop for `player`. It's none, and nothing changes, if the flick isn't allowed.
pub fn Derby.flick(edit self, player: Player, flick: Flick) -> Landing? {
  spec is_affordable = 5 <= flick.size <= 40 and flick.size <= old @dropper(player)
  spec has_room = is_in_range(flick.at) and not old @is_crowded(flick.at)
  claim (result is not none) == (old @phase == :aiming(player) and is_affordable and has_room)
  claim if result is none { identical(self, old self) } else { @flicks == old @flicks + [flick] }

  // The water goes from that player's dropper to the glass, and scores nothing yet.
  claim if result is not none {
    @dropper(player) == old @dropper(player) - flick.size
      and @pane.landed == old @pane.landed + flick.size
  }

  // The drop lands where it was aimed, in that player's color, and only its mergers change an
  // owner.
  claim if result is some(landing) {
    flicked = old @pane.newcomer(flick.at, flick.size, player)
    went_nearest_first(flicked, old @pane.drops, landing)
      and landing.mergers.all(is_fair)
      and @pane.drops.has(landing.drop)
      and every stake: Stake {
        on_glass(stake, @pane)
          == on_glass(stake, old @pane) + in_drop(stake, flicked) + won_in(stake, landing.mergers)
      }
  }

  // A flick ends up its player's, unless it met a rival's drop that was at least as large.
  claim if result is some(landing) and landing.drop.owner != player {
    any merger in landing.mergers { is_outmatched(player, merger) }
  }

  claim @dropper(player.rival()) == old @dropper(player.rival())
  claim @scorecard.deliveries == old @scorecard.deliveries
  claim if result is some(landing) {
    @scorecard.adds_takings(old @scorecard, landing.mergers, @heat)
  }

  claim @pane.is_unmoved_since(old @pane) and @pane.drained == old @pane.drained

  // The leader's flick hands the turn over, and the answer to it starts the race.
  claim if result is some(landing) {
    if player == leader_of(@heat) {
      @phase == :aiming(player.rival()) and @opening == landing.drop.at
    } else {
      @phase == :racing
    }
  }

  claim @heat == old @heat and @sill == old @sill and identical(@rng, old @rng)
  claim @window == old @window and @length == old @length

  // A race begins with its whole shower to come.
  claim @ticks == old @ticks

  // The range comes first, since the distance to a spot that's far off the glass would overflow.
  if @phase != :aiming(player) or not is_in_range(flick.at) or @is_crowded(flick.at) { return none }
  if flick.size < smallest_flick or flick.size > @largest_flick_for(player) { return none }
  @flicks.push(flick)
  @droppers[Int(player)] -= flick.size
  landing = @pane.land(flick.at, flick.size, player)
  @scorecard.record_takings(landing.mergers, @heat)
  is_first = player == leader_of(@heat)
  @opening = if is_first { landing.drop.at } else { none }
  @phase = if is_first { :aiming(player.rival()) } else { :racing }
  landing
}

// The pane as it will be once the next tick's weather has landed, before anything runs. This is
// only for the claims of `tick`, since a drop's weight includes what has just fallen on it.
fn Derby.after_weather(self) -> Pane {
  claim result.is_unmoved_since(@pane)

  var pane = copy @pane, rng = copy @rng
  _ = weather.rain(edit pane, @ticks, edit rng)
  _ = weather.mist(edit pane, @ticks)
  pane
}

// Runs the race for one tick. It's over when the shower has passed and every drop is at rest.
pub fn Derby.tick(edit self) -> Report {
  // The arrivals are all the water that reached the sill, and the score goes up by their worth.
  claim @pane.drained == old @pane.drained + water_in(result.arrivals)
  claim every player: Player {
    @scorecard.total(player)
      == old @scorecard.total(player) + points_for(player, result.arrivals, @sill)
  }

  // The weather is clear, and only fair mergers change who owns a drop or any of its water.
  claim owners_follow(old @pane, result.mergers, @pane, result.arrivals)

  // A player with no drop on the glass never gets one.
  claim has_no_new_color(old @pane.drops, @pane.drops + result.arrivals)

  // A player loses water only by meeting a rival's drop that's at least as large.
  claim every player: Player {
    water = Stake.water_of(player)
    on_glass(water, @pane) + in_drops(water, result.arrivals) >= on_glass(water, old @pane)
      or any merger in result.mergers { is_outmatched(player, merger) }
  } by {
    only_the_outmatched_lose(:amber, result.mergers)
    only_the_outmatched_lose(:teal, result.mergers)
  }

  // A drop counts as taken just when it meets a rival's that's larger.
  claim @scorecard.adds_takings(old @scorecard, result.mergers, @heat)

  // Outside a race, nothing happens at all.
  spec is_racing = old @phase == :racing
  claim if not is_racing { identical(self, old self) and result == Report {} }

  // The only new water is the shower's.
  claim if is_racing {
    is_rainfall(@pane.landed - old @pane.landed - mistfall(old @pane, old @ticks), old @ticks)
  }

  // Each unit of mist goes to the drop that it's for.
  claim if is_racing and is_misty(old @ticks) { each_was_fed(old @pane, result.mergers) }

  // A drop moves exactly when its weight overcomes its grip.
  claim if is_racing { weight_decides(old @after_weather(), @pane, result.arrivals) }

  // A drop that the glass can hold stays just as it is, until something runs into it.
  claim every drop in old @pane.drops {
    drop.water > grip(drop.at, old @pane.trails) or is_left_alone(drop, result.mergers, @pane.drops)
  }

  // The first colored drops of a heat to reach the sill have won its race.
  claim every player: Player {
    @scorecard.was_first(player, @heat) == old @scorecard.wins_race(player, @heat, result.arrivals)
  }

  claim if is_racing {
    @ticks == old @ticks + 1
      and @phase == if @ticks >= 300 and @pane.is_still() { Phase.resting } else { Phase.racing }
  }

  // Every race ends. Once the shower is over, each tick ends it or leaves the drops less far to go.
  claim if is_racing and old @ticks >= 300 {
    @phase == :resting or 0 <= way_left(@pane.drops) < way_left(old @pane.drops)
  }

  claim @heat == old @heat and @sill == old @sill and @droppers == old @droppers
  claim @window == old @window and @length == old @length and @flicks == old @flicks

  if @phase != :racing { return Report {} }
  var mergers = weather.rain(edit @pane, @ticks, edit @rng)
  mergers.append(weather.mist(edit @pane, @ticks))
  report = @pane.tick()
  mergers.extend(report.mergers)
  @scorecard.record(report.arrivals, @heat, @sill)
  @scorecard.record_takings(mergers, @heat)
  @ticks += 1
  if @ticks >= weather.shower_ticks and @pane.is_still() { @phase = :resting }
  Report { mergers, arrivals: report.arrivals }
}

// The next heat's cups, and what's left of the window's numbers. It's only for `move_on`'s claim.
fn next_cups(rng: Rng) -> (Sill, Rng) {
  var rest = copy rng
  sill = Sill.shuffled(edit rest)
  (sill, rest)
}

// Goes on from a heat that's over, to the next one or to the end.
pub fn Derby.move_on(edit self) {
  claim @scorecard == old @scorecard and identical(@pane, old @pane)
  claim @window == old @window and @length == old @length and @flicks == old @flicks
  claim if old @phase != :resting {
    identical(self, old self)
  } else if old @heat == @length {
    @phase == :finished and @droppers == old @droppers
  } else {
    @heat == old @heat + 1 and @phase == :aiming(leader_of(@heat)) and every player: Player {
      prize = if @scorecard.was_first(player, old @heat) { 10 } else { 0 }
      @dropper(player) == old @dropper(player) + 20 + prize
    }
  }

  // The new cups come from the window's numbers alone.
  claim if @heat != old @heat { identical((@sill, @rng), next_cups(old @rng)) }

  if @phase != :resting { return }
  if @is_last_heat() {
    @phase = :finished
    return
  }

  for player in Player.all {
    prize = if @scorecard.was_first(player, @heat) { prize_for_first } else { 0 }
    @droppers[Int(player)] += refill + prize
  }

  @heat += 1
  @ticks = 0
  @sill = Sill.shuffled(edit @rng)
  @phase = :aiming(leader_of(@heat))
}

// Whether two derbies are the same in all but their length.
spec fn are_alike(a: Derby, b: Derby) -> Bool {
  a.window == b.window
    and a.flicks == b.flicks
    and a.heat == b.heat
    and a.phase == b.phase
    and a.ticks == b.ticks
    and a.opening == b.opening
    and a.droppers == b.droppers
    and identical(a.pane, b.pane)
    and identical(a.sill, b.sill)
    and identical(a.scorecard, b.scorecard)
    and identical(a.rng, b.rng)
}

// A short derby is played just as the first heats of a long one: they start alike, and each step
// keeps them so until one of them ends. The functions that say so are never run.
pub proof fn any_lengths_start_alike(window: Int, short: Length, long: Length) {
  claim are_alike(Derby(window, length: short), Derby(window, length: long))
}

pub fn a_flick_keeps_alike(edit a: Derby, edit b: Derby, player: Player, flick: Flick) {
  proved require are_alike(a, b)
  claim are_alike(a, b)

  _ = a.flick(player, flick)
  _ = b.flick(player, flick)
}

pub fn a_tick_keeps_alike(edit a: Derby, edit b: Derby) {
  proved require are_alike(a, b)
  claim are_alike(a, b)

  _ = a.tick()
  _ = b.tick()
}

pub fn moving_on_keeps_alike(edit a: Derby, edit b: Derby) {
  proved require are_alike(a, b) and a.heat < a.length and b.heat < b.length
  claim are_alike(a, b)

  a.move_on()
  b.move_on()
}
