// The links that friends swap. Each has a window and every flick so far.
import ./derby { Derby, Flick }
import ./glass { Across, Spot }
import ./replay { replay }

// Only `read` makes one, so the rules have accepted its flicks.
pub type Link { pub readonly window: Int, pub readonly flicks: List<Flick> }
  claim 1 <= @flicks.size <= 12

// What follows the page's own address in a link to this derby.
pub fn query_for(derby: Derby) -> Text { "?window={derby.window}&flicks={write(derby.flicks)}" }

fn write(flicks: [Flick]) -> Text { flicks.map(write_flick).join("-") }

fn write_flick(flick: Flick) -> Text { "{flick.at.x}.{flick.at.y}.{flick.size}" }

// It's none if the flicks are empty or unreadable, or if the rules refuse any of them.
pub fn read(window: Int, text: Str) -> Link? {
  claim if result is some(link) { link.window == window }

  var flicks = List<Flick>()
  for part in text.split('-') { flicks.push(try read_flick(part)) }
  _ = try replay(window, flicks, :flicked)
  Link { window, flicks }
}

fn read_flick(text: Str) -> Flick? {
  (x, some(rest)) = text.cut('.') else return none
  (y, some(size)) = rest.cut('.') else return none
  at = Spot { x: try Across.of(try x.parse_digits(10)), y: try y.parse_digits(10) }
  Flick { at, size: try size.parse_digits(10) }
}
