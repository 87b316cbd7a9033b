// Leaves the derby for a new one, and asks first if that would lose something.
import router
import widgets/dialog
import ./game { Game }
import ./link_view
import ./opponent { Lineup }
import ./shelf
import ./tabs
import ./turns

pub type Destination = same_window | new_window

const abandon_question = "Abandon this derby?"

// Whether there's anything to lose by going to another window.
live has_stake = if game.lineup.is_by_link() {
  game.current.keeper.has_failed
} else {
  game.current.derby.is_under_way()
}

pub fn again(destination: Destination) {
  if not await may_start(destination) { return }
  number = match destination {
    :same_window => game.window_number
    :new_window => shelf.unused_window()
  }

  // A derby by link stays kept, unless its window is needed.
  if destination == :same_window or not game.lineup.is_by_link() { game.current.keeper.forget() }
  game.show(Game.fresh(number, game.chosen_length, game.chosen_opponent))

  // If another tab has begun a derby on this window, it wasn't forgotten, and is shown instead.
  _ = tabs.catch_up()
  turns.hand_over()

  await next_draw()
  Window.focus("glass")
}

// The result's buttons go with their derby, and a handler can't move the focus once its button has.
pub action again_from_result(destination: Destination) {
  restart if running

  await again(destination)
}

fn may_start(destination: Destination) -> Bool {
  match destination {
    :new_window => not @has_stake or await unless_withdrawn(agrees_to_abandon)
    :same_window => not owes_last_link() or await unless_withdrawn(agrees_to_lose_link)
  }
}

// Amber makes the last flick, so only her screen has a link that the friend still needs.
fn owes_last_link() -> Bool {
  game.lineup == Lineup.by_link(:amber) and not link_view.has_copied_derby()
}

fn agrees_to_abandon() -> Bool {
  await dialog.confirm(abandon_question, accept: "Abandon", decline: "Play on")
}

fn agrees_to_lose_link() -> Bool {
  await dialog.confirm(
    "Start this window again?",
    detail: "The last link will be lost, and your friend needs it to see the finish.",
    accept: "Start again",
    decline: "Keep the link",
    is_destructive: true,
  )
}

// A question about the derby that's shown is withdrawn, as a no, if the tab catches up.
fn unless_withdrawn(ask: fn() -> Bool) -> Bool {
  asked_in = tabs.era
  await race(
    () => await ask(),
    () => {
      await until tabs.era != asked_in
      false
    },
  )
}

// Leaving the page loses a derby only if it couldn't be kept.
task guard_derby {
  run while @has_stake and game.current.keeper.has_failed

  await router.ask_before_leaving(abandon_question)
}
