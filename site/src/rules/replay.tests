import random
import ./computer
import ./drop { Player }
import ./fixtures { flick_at, race }
import ./glass { Spot }

fn replayed(derby: Derby) -> Derby? {
  replay(derby.window, derby.length, derby.flicks, stage_of(derby))
}

// Puts the derby's replay in its place, and expects that to be the same as `straight`.
fn reload(edit derby: Derby, straight: Derby) {
  derby = replayed(derby) else panic("a derby that has begun can be replayed")
  expect derby.pane == straight.pane and derby.sill == straight.sill
  expect derby.heat == straight.heat and derby.phase == straight.phase
  expect derby.ticks == straight.ticks and derby.opening == straight.opening
  expect derby.scorecard == straight.scorecard
  expect Player.all.all(player => derby.dropper(player) == straight.dropper(player))
}

test "any derby goes the same when it's replayed at every stage" (
  window: Int,
  length: Length,
  seed: Int,
) {
  set_time_limit(120s)
  var straight = Derby(window, length: length), derby = copy straight, rng = random.new(seed)
  while straight.phase is :aiming(player) {
    flick = computer.idea(straight, player, edit rng)
    expect straight.flick(player, flick) is not none and derby.flick(player, flick) is not none

    // A race is cut short at any tick of its shower. Outside a race, a tick does nothing.
    for _ in 0..rng.below(300) { _ = derby.tick() }
    reload(edit derby, straight)
    if straight.phase != :racing { continue }

    race(edit straight)
    race(edit derby)
    expect derby.scorecard == straight.scorecard
    reload(edit derby, straight)

    straight.move_on()
    derby.move_on()
    reload(edit derby, straight)
  }

  expect derby.phase == :finished and derby.heat == length
  expect replay(window, length, derby.flicks + [flick_at(200, 100, 5)], :flicked) is none
}

test "a flick that the rules would have refused brings nothing back" {
  (amber, teal) = (flick_at(200, 100, 30), flick_at(500, 100, 35))
  expect replay(42, 6, [flick_at(200, 100, each(4, 41))], :flicked) is none
  expect replay(42, 6, [flick_at(200, 211, 30)], :flicked) is none
  expect replay(42, 6, [amber, flick_at(210, 100, 35)], :flicked) is none

  // Teal has 25 in the dropper for the second heat.
  expect replay(42, 6, [amber, teal, flick_at(500, 100, 25)], :flicked) is not none
  expect replay(42, 6, [amber, teal, flick_at(500, 100, 26)], :flicked) is none
}

test "a stage that the flicks can't have led to brings nothing back" {
  expect replay(42, 6, [], each(Stage.all)) is none
  expect replay(42, 6, [flick_at(200, 100, 30)], each(Stage.raced, :moved_on)) is none
}

test "an answer that's far off the glass is refused" {
  answer = Flick { at: Spot { x: 0, y: each(Int.max_value(), -Int.max_value()) }, size: 30 }
  expect replay(42, 6, [flick_at(200, 100, 30), answer], :flicked) is none
}
