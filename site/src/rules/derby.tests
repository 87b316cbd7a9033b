import ./computer
import ./drop { Drop }
import ./fixtures { flick_at, race }

test "nothing moves until both players have flicked" {
  var derby = Derby(1)
  _ = derby.flick(:amber, flick_at(200, 100, 40))
  before = copy derby.pane
  _ = derby.tick()
  expect derby.pane == before and derby.phase == :aiming(:teal)
  _ = derby.flick(:teal, flick_at(500, 100, 40))
  expect derby.phase == :racing
}

test "a flick is refused out of turn, out of range or at a wrong size" {
  var derby = Derby(1)
  expect derby.flick(:teal, flick_at(200, 100, 20)) is none
  expect derby.flick(:amber, flick_at(200, 211, 20)) is none
  expect derby.flick(:amber, flick_at(200, 100, each(4, 41))) is none
  expect derby.flick(:amber, flick_at(200, 210, 5)) is not none
}

test "a flick of any size has its player's color" {
  size = each(5..=40)
  var derby = Derby(1)
  expect derby.flick(:amber, flick_at(200, 100, size))?.drop.owner == some(Player.amber)
  expect derby.flick(:teal, flick_at(500, 100, size))?.drop.owner == some(Player.teal)
}

test "the second flick has to leave the first 60 pixels of room" {
  var derby = Derby(1)
  _ = derby.flick(:amber, flick_at(330, 60, 20))
  expect derby.flick(:teal, flick_at(389, 60, 40)) is none
  expect derby.flick(:teal, flick_at(390, 60, 40)) is not none and derby.opening is none
}

test "after a heat each dropper gets 20 units, and the first one home gets 10 more" {
  var derby = Derby(1)
  _ = derby.flick(:amber, flick_at(200, 200, 40))
  _ = derby.flick(:teal, flick_at(600, 20, 5))
  race(edit derby)
  expect derby.scorecard.was_first(:amber, 1)
  derby.move_on()
  expect (derby.dropper(:amber), derby.dropper(:teal)) == (30, 55)
  expect (derby.largest_flick_for(:amber), derby.largest_flick_for(:teal)) == (30, 40)
  expect derby.heat == 2 and derby.phase == :aiming(:teal)
}

test "any derby can be played to its end, in six heats that each take under a minute" {
  set_time_limit(120s)
  seed = each(0..12)
  var derby = Derby(seed), rng = random.new(seed), leaders = List<Player>()
  while derby.phase is :aiming(player) {
    if player == leader_of(derby.heat) { leaders.push(player) }
    size = smallest_flick + rng.below(derby.largest_flick_for(player) - smallest_flick + 1)
    flick = flick_at(12 + rng.below(697), 12 + rng.below(199), size)
    if derby.is_crowded(flick.at) { continue }
    expect derby.flick(player, flick) is not none
    race(edit derby)
    derby.move_on()
  }

  expect derby.phase == :finished
  expect leaders == [:amber, :teal, :amber, :teal, :amber, :teal]
}

test "a window's rain and cups are the same however it's played" {
  var bold = Derby(7), timid = Derby(7)
  _ = bold.flick(:amber, flick_at(100, 200, 40))
  _ = bold.flick(:teal, flick_at(600, 200, 40))
  _ = timid.flick(:amber, flick_at(300, 20, 5))
  _ = timid.flick(:teal, flick_at(400, 20, 5))
  race(edit bold)
  race(edit timid)
  bold.move_on()
  timid.move_on()
  expect bold.sill == timid.sill and bold.sill != Derby(7).sill
  expect bold.rng.next() == timid.rng.next()
}

test "a race's rain falls all over the glass" {
  var derby = Derby(each(1..4))
  _ = derby.flick(:amber, flick_at(200, 100, 5))
  _ = derby.flick(:teal, flick_at(500, 100, 5))
  newest = derby.pane.drops.map(drop => drop.id).max() else 0
  race(edit derby)
  fresh = derby.pane.drops.filter(drop => drop.id > newest)
  quarters = Set.of(fresh.map(drop => (drop.at.x < 360 * pixel, drop.at.y < 310 * pixel)))
  expect fresh.size >= 30 and quarters.size == 4
}

test "each heat has new cups, and its score is what arrived during it" {
  var derby = Derby(each(1..4))
  for heat in 1..=6 {
    while derby.phase is :aiming(player) {
      _ = derby.flick(player, flick_at(heat * 40 + 320 * Int(player) + 60, 150, 20))
    }

    var arrivals = List<Drop>()
    while derby.phase == :racing { arrivals.append(derby.tick().arrivals) }
    for player in Player.all {
      own = arrivals.filter(drop => drop.owner == player)
      expect derby.scorecard.in_heat(player, heat).map(one => (one.x, one.water))
        == own.map(drop => (Int(drop.at.x), drop.water))
      expect derby.scorecard.heat_score(player, heat)
        == own.sum(drop => drop.water * derby.sill.worth_at(drop.at.x))
    }

    cups = copy derby.sill
    derby.move_on()
    expect (derby.sill != cups) == (heat < 6)
  }
}

// All that can be seen of a derby, apart from its length.
fn expect_alike(short: Derby, long: Derby) {
  expect short.pane == long.pane and short.sill == long.sill and short.scorecard == long.scorecard
  expect short.heat == long.heat and short.droppers == long.droppers
}

test "a short derby goes as the first heats of a long one, and then ends with no refill" {
  set_time_limit(120s)
  (seed, length) = (each(0..6), each<Length>(2, 4))
  var short = Derby(seed, length: length), long = Derby(seed), rng = random.new(seed)
  for heat in 1..=length {
    while short.phase is :aiming(player) {
      expect_alike(short, long)
      flick = computer.idea(long, player, edit rng)
      expect short.flick(player, flick) is not none and long.flick(player, flick) is not none
    }

    race(edit short)
    race(edit long)
    short.move_on()
    if heat < length { long.move_on() }
  }

  expect_alike(short, long)
  expect short.phase == :finished and short.flicks.size == 2 * length
  expect short.flick(each(Player.all), flick_at(200, 100, 5)) is none
}
