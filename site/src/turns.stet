// Who may take the turn, and taking it. The tab catches up first, so that it never undoes another's
// flick or choice of opponent.
import ./game
import ./opponent { Opponent }
import ./rules/derby { Flick }
import ./rules/drop { Player }
import ./rules/glass { Spot }
import ./tabs

// A turn takes no input at first, so that a double click can't flick for both players.
const handover_time = 400ms

pub live is_computers_turn = game.turn == some(Player.teal) and game.lineup.opponent.is_computer()

// Whether the next flick has to come by link.
pub live is_waiting = game.turn is some(player) and game.lineup.color_by_link() == player.rival()

pub live can_aim =
  game.turn is not none and not @is_computers_turn and not @is_waiting and not hand_over.running

pub fn flick_at(at: Spot) {
  if @can_aim { play(Flick { at, size: game.size }) }
}

// A flick that was aimed at a glass that's out of date isn't made.
pub fn play(flick: Flick) {
  if tabs.catch_up() { return hand_over() }
  if not game.land(flick) { return }
  game.keep_flick()
  hand_over()
}

pub action hand_over() {
  restart if running

  await sleep(handover_time)
}

// This can be changed in the middle of a derby, so that a friend can take over.
pub fn choose_opponent(choice: Opponent) {
  _ = tabs.catch_up()

  // Teal has no choice, and the tab may just have caught up with a derby in which it's Teal.
  if game.lineup.own_color == :amber { game.set_opponent(choice) }
}
