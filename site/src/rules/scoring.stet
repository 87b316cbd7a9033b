// The record of every colored drop that has reached the sill, or been taken on the way. Scores are
// worked out from it.
import ./drop { Drop, Player, Water, are_rivals }
import ./laws { is_fair, is_taken }
import ./pane { Merger, water_in }
import ./sill { Sill }

// `worth` is 0 for a drop that missed the cups. Drops that arrive on the same tick are all first.
pub data Delivery { heat: Int, player: Player, x: Int, water: Water, worth: Int, is_first: Bool }

pub fn Delivery.points(self) -> Int { @water * @worth }

data Taking { heat: Int, loser: Player }

pub type Scorecard { pub readonly deliveries: List<Delivery>, takings: List<Taking> }

pub fn Scorecard.new() -> Scorecard { Scorecard { deliveries: [], takings: [] } }

pub spec fn Scorecard.water(self) -> Int { @deliveries.sum(delivery => delivery.water) }

pub spec fn Scorecard.total(self, player: Player) -> Int {
  @deliveries.sum(one => if one.player == player { one.water * one.worth } else { 0 })
}

// The brief's rule: a colored drop scores for the water that it brings to a marked spot.
pub spec fn points_for(player: Player, arrivals: [Drop], sill: Sill) -> Int {
  arrivals.sum(drop => if drop.owner == player { drop.water * sill.worth_at(drop.at.x) } else { 0 })
}

pub fn Scorecard.score(self, player: Player) -> Int {
  claim result == @total(player)

  @deliveries.sum(delivery => if delivery.player == player { delivery.points() } else { 0 })
}

pub fn Scorecard.in_heat(self, player: Player, heat: Int) -> List<Delivery> {
  @deliveries.filter(delivery => delivery.player == player and delivery.heat == heat)
}

pub fn Scorecard.heat_score(self, player: Player, heat: Int) -> Int {
  @in_heat(player, heat).sum(delivery => delivery.points())
}

pub fn Scorecard.was_first(self, player: Player, heat: Int) -> Bool {
  claim result
    == any one in @deliveries { one.player == player and one.heat == heat and one.is_first }

  @in_heat(player, heat).any(delivery => delivery.is_first)
}

// Whether a player is first home once these drops have arrived. Either they already were, or one of
// the drops is theirs and no colored drop has come home in this heat.
pub spec fn Scorecard.wins_race(self, player: Player, heat: Int, arrivals: [Drop]) -> Bool {
  is_open = every one in @deliveries { one.heat != heat }
  @was_first(player, heat) or (is_open and any drop in arrivals { drop.owner == player })
}

// Whoever has more points, or none if they're level.
pub fn Scorecard.leader(self) -> Player? {
  claim every player: Player {
    (result == player) == (@total(player) > @total(player.rival()))
  }

  (amber, teal) = (@score(:amber), @score(:teal))
  if amber > teal { :amber } else if teal > amber { :teal } else { none }
}

// Notes the drops that reached the sill on one tick.
pub fn Scorecard.record(edit self, arrivals: [Drop], heat: Int, sill: Sill) {
  claim @total(:amber) == old @total(:amber) + points_for(:amber, arrivals, sill)
  claim @total(:teal) == old @total(:teal) + points_for(:teal, arrivals, sill)
  claim @water() <= old @water() + water_in(arrivals)
  claim every player: Player {
    @was_first(player, heat) == old @wins_race(player, heat, arrivals)
  }

  is_first = not @deliveries.any(delivery => delivery.heat == heat)
  for index, drop in arrivals {
    invariant @total(:amber) == old @total(:amber) + points_for(:amber, arrivals[..index], sill)
    invariant @total(:teal) == old @total(:teal) + points_for(:teal, arrivals[..index], sill)
    invariant @water() <= old @water() + water_in(arrivals[..index])

    player = drop.owner else continue
    worth = sill.worth_at(drop.at.x)
    @deliveries.push(Delivery { heat, player, x: drop.at.x, water: drop.water, worth, is_first })
  }
}

// Whether the rival took a drop of this player's in that heat.
pub fn Scorecard.was_taken(self, player: Player, heat: Int) -> Bool {
  @takings.has(Taking { heat, loser: player })
}

// Whether the takings are the earlier ones, and those among these mergers, which were in `heat`.
pub spec fn Scorecard.adds_takings(self, earlier: Scorecard, mergers: [Merger], heat: Int) -> Bool {
  every player: Player {
    every some_heat: Int {
      is_new = some_heat == heat and any merger in mergers { is_taken(player, merger) }
      @was_taken(player, some_heat) == (earlier.was_taken(player, some_heat) or is_new)
    }
  }
}

pub fn Scorecard.record_takings(edit self, mergers: [Merger], heat: Int) {
  claim @deliveries == old @deliveries
  claim if mergers.all(is_fair) { @adds_takings(old self, mergers, heat) }

  for merger in mergers {
    if are_rivals(merger.newcomer, merger.resident) and merger.merged.owner is some(winner) {
      @takings.push(Taking { heat, loser: winner.rival() })
    }
  }
}
