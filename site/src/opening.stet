// What the page found in its address and on the shelf when it opened. It's all read at once, since
// both are soon written over.
import router
import widgets/toasts
import ./rules/link { Link, read }
import ./shelf

// A link that's damaged has flicks, but gives no `link`.
var had_flicks = router.query("flicks") is not none
pub var link = link_in_address()

pub var window_number = window_in_address() else shelf.windows().first() else shelf.unused_window()
pub var found = shelf.open(@window_number)

fn window_in_address() -> Int? { (try router.query("window")).to_int() }

fn link_in_address() -> Link? {
  read(try window_in_address(), router.query("heats"), try router.query("flicks"))
}

task report_damage {
  if @found is :damaged {
    how = if @link is none { "fresh" } else { "from the link" }
    warn("The derby couldn’t be brought back, so this window starts {how}.")
  }

  if @had_flicks and @link is none {
    warn("That link is damaged, so it wasn’t used. Ask your friend to send it again.")
  }
}

fn warn(message: Str) { toasts.show(message, kind: :warning, duration: 15s) }
