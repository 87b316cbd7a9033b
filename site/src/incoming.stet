// The link that the page was opened with.
import router
import widgets/dialog
import widgets/toasts
import ./game
import ./rules/link { Link, read }

// These are read at once, since the address is then put back to naming only the window.
var had_flicks = names_flicks()
pub var link = link_in_address()

// Until the link has been dealt with, the kept derby stands still and its result stays closed.
pub var is_settled = @link is none

pub fn linked_window() -> Int? { (try router.query("window")).to_int() }

pub fn names_flicks() -> Bool { router.query("flicks") is not none }

fn link_in_address() -> Link? {
  read(try linked_window(), router.query("heats"), try router.query("flicks"))
}

task open_link {
  if @link is some(link) {
    await follow(link)
    @is_settled = true
  } else if @had_flicks {
    message = "That link is damaged, so it wasn’t used. Ask your friend to send it again."
    toasts.show(message, kind: :warning, duration: 15s)
  }
}

// The game has already opened the link's window, with any derby that's kept for it.
fn follow(link: Link) {
  match link.fit(game.derby.flicks, game.derby.length, game.lineup.color_by_link()) {
    :follows(own_color) => game.take_link(link, own_color)
    :differs => if await agrees_to_replace() { game.replace_with(link) }
    :same => {}
    :old => toasts.show("That link is an old one. The derby has gone on since.", duration: 15s)
  }
}

fn agrees_to_replace() -> Bool {
  await dialog.confirm(
    "This link doesn’t follow from the derby kept here",
    detail: "If you use it, it takes that derby’s place.",
    accept: "Use the link",
    decline: "Keep mine",
    is_destructive: true,
  )
}
