// Has the address always name the window in play, so that it can be sent to a friend. A link's
// flicks are taken out of it, so that a reload doesn't open the link again.
import router
import ./game

task name_window {
  run while router.query("window") != "{game.window_number}" or has_flicks()

  address: Href = "?window={game.window_number}"
  router.replace(if has_flicks() { address } else { router.with_current_query(address) })
}

fn has_flicks() -> Bool { router.query("flicks") is not none }
