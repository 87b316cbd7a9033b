import random
import ./computer
import ./fixtures { race }
import ./glass { spot }

const first = "20000.10000.30"
const third = "20000.10000.30-50000.10000.35-30000.15000.25"

test "a link gives each flick's place in hundredths of a pixel, and then its size" {
  flicks = [
    Flick { at: Spot { x: 17_149, y: 17_925 }, size: 30 },
    Flick { at: spot(500, 100), size: 35 },
  ]

  derby = replay(42, 6, flicks, :flicked) else panic("the flicks are fair")
  expect query_for(derby) == "?window=42&flicks=17149.17925.30-50000.10000.35"
  expect read(42, none, "17149.17925.30-50000.10000.35")?.flicks == flicks
}

test "a link is refused whole if its flicks are empty, unreadable or against the rules" {
  expect read(42, none, first) is not none and read(42, none, third) is not none
  damaged = each(
    "",
    "-",
    "{first}-",
    "-{first}",
    "{first}.5",
    "{first} ",
    "+{first}",
    "20000..30",
    "2e4.10000.30",
    "{first}-21000.10000.35",
    "{first}-50000.100",
    "{first}-50000.10000.3",
    "{first}-72001.10000.35",
    "{first}-99999999999999999999.10000.35",
    "{first}-50000.9223372036854775807.35",
    "{first}-50000.10000.9223372036854775807",
    third.replace(".25", ".26"),
  )

  expect read(42, none, damaged) is none
}

test "any derby's link reads back after every flick, but not with one too many" (
  window: Int,
  length: Length,
  seed: Int,
) {
  set_time_limit(120s)
  var derby = Derby(window, length: length), rng = random.new(seed)
  heats = write_length(length)
  while derby.phase is :aiming(player) {
    expect derby.flick(player, computer.idea(derby, player, edit rng)) is not none
    link = read(window, heats, write(derby.flicks))
    expect link?.flicks == derby.flicks and link?.length == length
    race(edit derby)
    derby.move_on()
  }

  expect read(window, heats, "{write(derby.flicks)}-20000.10000.5") is none
}

fn link_of(text: Str) -> Link { read(42, none, text) else panic("the link is fair") }

fn fit_of(text: Str, kept: Str, own_color: Player?) -> Fit {
  link_of(text).fit(link_of(kept).flicks, 6, own_color)
}

test "with nothing kept, a link is taken for whoever flicks next" {
  expect link_of(first).fit([], 6, none) == :follows(:teal)
  expect link_of("{first}-50000.10000.35").fit([], 6, none) == :follows(:teal)
  expect link_of(third).fit([], 6, none) == :follows(:amber)
}

test "a link that the kept derby begins with is the same or old, whoever plays it" {
  own_color = each(none, some(Player.amber), some(Player.teal))
  expect fit_of(third, third, own_color) == :same and fit_of(first, third, own_color) == :old
}

test "a link follows only if the kept derby is by link, and it just adds the friend's flicks" {
  expect fit_of(third, first, :amber) == :follows(:amber)
  expect fit_of("{first}-50000.10000.35", first, :amber) == :follows(:amber)
  expect fit_of(third, first, :teal) == :differs and fit_of(third, first, none) == :differs
  expect fit_of("{third}-42000.8000.40", first, :amber) == :differs
  expect fit_of(third, "20001.10000.30", :amber) == :differs
  expect fit_of("20000.10000.29", third, :amber) == :differs
}

test "a link is first shown from the heat of its latest race, unless that has been seen" {
  fifth = link_of("{third}-42000.8000.40-60000.12000.20")
  expect link_of(first).first_view(0).flicks.size == 1 and link_of(third).first_view(0).is_fresh()
  expect fifth.first_view(each(0, 1)).flicks.size == 2 and fifth.first_view(2).flicks.size == 5
}

const fourth = "{third}-42000.8000.40"

fn link_of_length(length: Length, text: Str) -> Link {
  read(42, "{length}", text) else panic("the link is fair")
}

test "a short derby's link gives its length, and a link with none is for six heats" {
  (length, heats) = each((2, "&heats=2"), (4, "&heats=4"), (6, ""))
  link = read(42, "{length}", first) else panic("the link is fair")
  expect query_for(link.first_view(0)) == "?window=42{heats}&flicks={first}"
  expect link_of(first).length == 6
}

test "a link is refused if no derby has its length" {
  heats = each("", "0", "1", "3", "8", "-2", "+2", "2.0", "2 ", "two", "99999999999999999999")
  expect read(42, heats, first) is none
}

test "a short derby's last link is taken for Teal, and shown from its last heat" {
  (short, long) = (link_of_length(2, fourth), link_of_length(4, fourth))
  expect short.fit([], 6, none) == :follows(:teal) and long.fit([], 6, none) == :follows(:amber)
  expect short.first_view(0).is_last_heat() and not long.first_view(0).is_last_heat()
}

test "a link of another length differs from the kept derby, whatever their flicks" {
  (length, kept_length) = (each<Length>(2, 4, 6), each<Length>(2, 4, 6))
  (kept, fit) = each((first, Fit.follows(:amber)), (third, Fit.same), (fourth, Fit.old))
  expect link_of_length(length, third).fit(link_of(kept).flicks, kept_length, :amber)
    == if length == kept_length { fit } else { :differs }
}
