// Plays a derby in which each side tries this many ideas a turn, and returns who won.
fn winner(seed: Int, amber_ideas: Int, teal_ideas: Int) -> Player? {
  var derby = Derby(seed), rng = random.new(seed)
  while derby.phase is :aiming(player) {
    count = if player == :amber { amber_ideas } else { teal_ideas }
    ideas = List.filled_by(count, _ => idea(derby, player, edit rng))
    tried = ideas.map(flick => (flick, merit(derby, player, flick)))
    best = best_of(tried) else panic("there's always an idea")
    expect derby.flick(player, best) is not none
    while derby.phase == :racing { _ = derby.tick() }
    derby.move_on()
  }

  derby.scorecard.leader()
}

test "the computer's flicks are allowed, and thinking beats guessing on either side" {
  set_time_limit(120s)
  seed = each(1, 2, 3)
  expect winner(seed, 12, 1) == some(Player.amber)
  expect winner(seed, 1, 12) == some(Player.teal)
}
