import random
import ./computer
import ./glass { spot }

const first = "20000.10000.30"
const third = "20000.10000.30-50000.10000.35-30000.15000.25"

test "a link gives each flick's place in hundredths of a pixel, and then its size" {
  flicks = [
    Flick { at: Spot { x: 17_149, y: 17_925 }, size: 30 },
    Flick { at: spot(500, 100), size: 35 },
  ]

  derby = replay(42, flicks, :flicked) else panic("the flicks are fair")
  expect query_for(derby) == "?window=42&flicks=17149.17925.30-50000.10000.35"
  expect read(42, "17149.17925.30-50000.10000.35")?.flicks == flicks
}

test "a link is refused whole if its flicks are empty, unreadable or against the rules" {
  expect read(42, first) is not none and read(42, third) is not none
  damaged = each(
    "",
    "-",
    "{first}-",
    "-{first}",
    "{first}.5",
    "{first} ",
    "+{first}",
    "20000..30",
    "2e4.10000.30",
    "{first}-21000.10000.35",
    "{first}-50000.100",
    "{first}-50000.10000.3",
    "{first}-72001.10000.35",
    "{first}-99999999999999999999.10000.35",
    "{first}-50000.9223372036854775807.35",
    "{first}-50000.10000.9223372036854775807",
    third.replace(".25", ".26"),
  )

  expect read(42, damaged) is none
}

test "any derby's link reads back after every flick, but not with a thirteenth" (
  window: Int,
  seed: Int,
) {
  set_time_limit(120s)
  var derby = Derby(window), rng = random.new(seed)
  while derby.phase is :aiming(player) {
    expect derby.flick(player, computer.idea(derby, player, edit rng)) is not none
    expect read(window, write(derby.flicks))?.flicks == derby.flicks
    while derby.phase == :racing { _ = derby.tick() }
    derby.move_on()
  }

  expect read(window, "{write(derby.flicks)}-20000.10000.5") is none
}
