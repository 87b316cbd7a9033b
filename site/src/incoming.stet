// Deals with the link that the page was opened with, and lands its flicks.
import widgets/dialog
import widgets/toasts
import ./game { Game }
import ./opening
import ./opponent { Lineup }
import ./rules/drop { Player }
import ./rules/link { Link }
import ./shelf { Keeper }

// Until the link has been dealt with, the kept derby stands still and its result stays closed.
pub var is_settled = opening.link is none

task open_link {
  link = opening.link else return
  await follow(link)
  @is_settled = true
}

// The game has already opened the link's window, with any derby that's kept for it.
fn follow(link: Link) {
  Game { derby, lineup, keeper, .. } = game.current
  match link.fit(derby.flicks, derby.length, lineup.color_by_link()) {
    :follows(own_color) => take_link(link, own_color, keeper, races_seen: derby.races_run())
    :differs => if await agrees_to_replace() {
      take_link(link, link.newcomers_color(), Keeper.replacing(link.window))
    }
    :same => {}
    :old => toasts.show("That link is an old one. The derby has gone on since.", duration: 15s)
  }
}

fn agrees_to_replace() -> Bool {
  await dialog.confirm(
    "This link doesn’t follow from the derby kept here",
    detail: "If you use it, it takes that derby’s place.",
    accept: "Use the link",
    decline: "Keep mine",
    is_destructive: true,
  )
}

// Keeps all of a link, and shows its latest race unless that has been seen.
fn take_link(link: Link, own_color: Player, take keeper: Keeper, races_seen: Int = 0) {
  lineup = Lineup.by_link(own_color)
  keeper.keep_link(link, lineup)
  game.show(Game { derby: link.first_view(races_seen), lineup, keeper, linked_flicks: link.flicks })
  land_flicks()
}

// A link's flicks land as soon as there's a turn to take, so nobody else can take it.
pub fn land_flicks() {
  while game.turn is not none {
    flick = game.current.linked_flicks.get(game.current.derby.flicks.size) else return
    if not game.land(flick) { panic("the rules accepted it when the link was read") }
  }
}
