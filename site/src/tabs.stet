// Catches up with a derby that has gone on in another tab.
import browser
import widgets/toasts
import ./game { Game }
import ./shelf { Resumed }

// The time from one catch-up to the next. All that can be asked is whether two eras are the same.
pub type Era { number: Int }

// Whatever is begun on the derby that's shown has to end if the tab catches up, as an aim or a
// question does. So it watches this, by `restart on` or `key`, or by waiting for it to change.
pub var era = Era { number: 0 }

// If this tab is out of date, it goes on to the derby that's kept, and the answer is true.
pub fn catch_up() -> Bool {
  :out_of_date(newer) = game.current.keeper.standing() else return false
  go_on_to(newer)
  true
}

fn go_on_to(newer: Resumed) {
  game.show(Game.resuming(newer))
  @era = Era { number: @era.number + 1 }
  report_catch_up()
}

// The computer's turn can come while the tab is hidden, and a notice would be gone before it's
// seen.
action report_catch_up() {
  skip if running

  while not Window.is_visible() { await document.next_visibilitychange() }
  toasts.show("The derby went on in another tab.", duration: 15s)
}

task catch_up_when_shown {
  document.on_visibilitychange(_ => if Window.is_visible() { _ = catch_up() })

  // Back can bring the page out of the browser's cache, after its derby has gone on or ended.
  window.on_pageshow(event => {
    if not event.persisted { return }
    match game.current.keeper.standing() {
      :up_to_date => {}
      :out_of_date(newer) => go_on_to(newer)
      :orphaned => window.location.reload()
    }
  })
}
