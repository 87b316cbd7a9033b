// The link that the page was opened with.
import widgets/dialog
import widgets/toasts
import ./game
import ./opening
import ./rules/link { Link }

// Until the link has been dealt with, the kept derby stands still and its result stays closed.
pub var is_settled = opening.link is none

task open_link {
  link = opening.link else return
  await follow(link)
  @is_settled = true
}

// The game has already opened the link's window, with any derby that's kept for it.
fn follow(link: Link) {
  match link.fit(game.derby.flicks, game.derby.length, game.lineup.color_by_link()) {
    :follows(own_color) => game.take_link(link, own_color)
    :differs => if await agrees_to_replace() { game.replace_with(link) }
    :same => {}
    :old => toasts.show("That link is an old one. The derby has gone on since.", duration: 15s)
  }
}

fn agrees_to_replace() -> Bool {
  await dialog.confirm(
    "This link doesn’t follow from the derby kept here",
    detail: "If you use it, it takes that derby’s place.",
    accept: "Use the link",
    decline: "Keep mine",
    is_destructive: true,
  )
}
