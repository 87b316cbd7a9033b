// The links that friends swap. Each has a window, a length and every flick so far.
import ./derby { Derby, Flick, Length, full_length, player_after }
import ./drop { Player }
import ./glass { Across, Spot }
import ./replay { replay }

// Only `read` makes one, so the rules have accepted its flicks.
pub type Link {
  pub readonly window: Int,
  pub readonly length: Length,
  pub readonly flicks: List<Flick>,
}
  claim 1 <= @flicks.size <= 2 * @length

// What follows the page's own address in a link to this derby. The length comes before the flicks,
// so that a link that's cut short can't pass for a longer derby's.
pub fn query_for(derby: Derby) -> Text {
  heats = if write_length(derby.length) is some(number) { "&heats={number}" } else { "" }
  "?window={derby.window}{heats}&flicks={write(derby.flicks)}"
}

// A full derby's link gives no length, like those that were sent before there was a choice.
fn write_length(length: Length) -> Text? {
  if length == full_length { none } else { "{length}" }
}

fn write(flicks: [Flick]) -> Text { flicks.map(write_flick).join("-") }

fn write_flick(flick: Flick) -> Text { "{flick.at.x}.{flick.at.y}.{flick.size}" }

// It's none if no derby has that many heats, if the flicks are empty or unreadable, or if the rules
// refuse any of them.
pub fn read(window: Int, heats: Str?, text: Str) -> Link? {
  claim if result is some(link) { link.window == window and read_length(heats) == link.length }

  // No flick is skipped, altered or added.
  claim if result is some(link) {
    link.flicks.size == text.parts('-').size
      and every place, part in text.parts('-') { read_flick(part) == link.flicks[place] }
  }

  length = try read_length(heats)
  var flicks = List<Flick>()
  for part in text.split('-') { flicks.push(try read_flick(part)) }
  _ = try replay(window, length, flicks, :flicked)
  Link { window, length, flicks }
}

fn read_length(heats: Str?) -> Length? {
  number = heats else return full_length
  Length.of(try number.parse_digits(10))
}

fn read_flick(text: Str) -> Flick? {
  (x, some(rest)) = text.cut('.') else return none
  (y, some(size)) = rest.cut('.') else return none
  at = Spot { x: try Across.of(try x.parse_digits(10)), y: try y.parse_digits(10) }
  Flick { at, size: try size.parse_digits(10) }
}

// The color that a browser plays if it takes this link with nothing kept.
pub fn Link.newcomers_color(self) -> Player {
  claim (result == :amber) == (@flicks.size is 3 | 4 | 7 | 8 | 11 and @flicks.size < 2 * @length)

  if @flicks.size == 2 * @length { :teal } else { player_after(@flicks.size) }
}

// How a link stands to the derby that's kept for its window. One that follows is taken unasked.
pub type Fit = follows(own_color: Player) | same | old | differs

// `kept` and `length` are that derby's, and `kept` is empty if there's none. `own_color` is none
// unless it's by link.
pub fn Link.fit(self, kept: [Flick], length: Length, own_color: Player?) -> Fit {
  claim if kept.is_empty() { result == :follows(@newcomers_color()) }
  claim (result == :same) == (length == @length and kept == @flicks)
  claim (result == :old) == (length == @length and kept != @flicks and @flicks.is_prefix_of(kept))

  // The friend's reply is always taken.
  claim if own_color is some(color)
      and length == @length
      and 0 < kept.size < @flicks.size
      and kept.is_prefix_of(@flicks) {
    result == :follows(color)
      or any place in kept.size..@flicks.size { player_after(place) == color }
  }

  // Unasked, no link takes back or changes a kept flick, changes the length or my color, or adds a
  // flick in my color.
  claim if result is :follows(color) and not kept.is_empty() {
    own_color == color
      and length == @length
      and kept.is_prefix_of(@flicks)
      and every place in kept.size..@flicks.size { player_after(place) != color }
  }

  if kept.is_empty() { return :follows(@newcomers_color()) }
  shared = min(kept.size, @flicks.size)
  if length != @length or kept[..shared] != @flicks[..shared] { return :differs }
  if kept.size == @flicks.size { return :same }
  if kept.size > @flicks.size { return :old }
  color = own_color else return :differs
  for place in shared..@flicks.size {
    if player_after(place) == color { return :differs }
  }

  :follows(color)
}

// The derby to show first, in a browser that has seen this many of the link's races. If there's a
// later one, it's the start of the latest race's heat. The link's other flicks have still to land.
pub fn Link.first_view(self, races_seen: Int) -> Derby {
  require races_seen >= 0
  claim result.window == @window
    and result.length == @length
    and result.flicks.is_prefix_of(@flicks)
  claim if @flicks.size / 2 > races_seen {
    result.heat == @flicks.size / 2 and result.flicks.size == 2 * result.heat - 2
  } else {
    result.flicks == @flicks
  }

  races = @flicks.size / 2
  view = if races <= races_seen {
    replay(@window, @length, @flicks, :flicked)
  } else if races == 1 {
    Derby(@window, length: @length)
  } else {
    replay(@window, @length, @flicks[..2 * races - 2], :moved_on)
  }

  view else panic("the rules accepted these flicks when the link was read")
}

// The friend who opens a link gets just the length and flicks of the derby that it was written
// from.
pub proof fn a_link_reads_back(derby: Derby) {
  claim if read(derby.window, write_length(derby.length), write(derby.flicks)) is some(link) {
    link.length == derby.length and link.flicks == derby.flicks
  }

  if derby.flicks.size > 0 { each_flick_is_one_part(derby.flicks) }
  prove every flick in derby.flicks { read_flick(write_flick(flick)) == flick } by {
    a_flick_reads_back(flick)
  }
}

proof fn a_flick_reads_back(flick: Flick) {
  require flick.at.y >= 0 and flick.size >= 0
  claim read_flick(write_flick(flick)) == flick and not write_flick(flick).bytes.has('-')

  (x, y, size) =
    (signed_decimal(flick.at.x), signed_decimal(flick.at.y), signed_decimal(flick.size))
  prove write_flick(flick).bytes == x + ['.'] + (y + ['.'] + size)
}

proof fn each_flick_is_one_part(flicks: [Flick]) {
  require flicks.size > 0 and every flick in flicks { flick.at.y >= 0 and flick.size >= 0 }
  claim write(flicks).parts('-').size == flicks.size
  claim every place, flick in flicks { write(flicks).parts('-')[place] == write_flick(flick).bytes }

  last = flicks.size - 1
  a_flick_reads_back(flicks[last])
  if last > 0 { each_flick_is_one_part(flicks[..last]) }
}
