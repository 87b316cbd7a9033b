import ./derby { Length }
import ./fixtures { flick_at, race }

// Plays a derby in which each side tries this many ideas a turn, and returns who won.
fn winner(seed: Int, amber_ideas: Int, teal_ideas: Int) -> Player? {
  var derby = Derby(seed), rng = random.new(seed)
  while derby.phase is :aiming(player) {
    count = if player == :amber { amber_ideas } else { teal_ideas }
    ideas = List.filled_by(count, _ => idea(derby, player, edit rng))
    tried = ideas.map(flick => (flick, merit(derby, player, flick)))
    best = best_of(tried) else panic("there's always an idea")
    expect derby.flick(player, best) is not none
    race(edit derby)
    derby.move_on()
  }

  derby.scorecard.leader()
}

test "the computer's flicks are allowed, and thinking beats guessing on either side" {
  set_time_limit(120s)
  seed = each(1, 2, 3)
  expect winner(seed, 12, 1) == some(Player.amber)
  expect winner(seed, 1, 12) == some(Player.teal)
}

test "the computer saves nothing for later in a derby's last heat, and only then" {
  set_time_limit(120s)
  length = each<Length>(2, 4, 6)
  var derby = Derby(2, length: length), savings = List<Int>()
  while derby.phase is :aiming(player) {
    flick = flick_at(100 + 320 * Int(player), 20, 5)
    if player == :teal {
      savings.push(merit(derby, player, flick) - points_ahead(derby, flick))
    }

    expect derby.flick(player, flick) is not none
    race(edit derby)
    derby.move_on()
  }

  expect savings.size == length and savings.find(0) == length - 1
}

// How many more points than Amber a dry run gives Teal.
fn points_ahead(derby: Derby, flick: Flick) -> Int {
  var pane = copy derby.pane, arrivals = List<Drop>()
  _ = pane.land(flick.at, flick.size, Player.teal)
  var run = DryRun(pane)
  while not run.is_over() { arrivals.append(run.tick().arrivals) }
  points = Player.all.map(player => {
    own = arrivals.filter(drop => drop.owner == player)
    own.sum(drop => drop.water * derby.sill.worth_at(drop.at.x))
  })

  points[1] - points[0]
}
