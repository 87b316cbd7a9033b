// The derbies that the page tests share. Links are spelled out here, and not made by the code
// that's being tested.
import json
import ./rules/derby { Flick }
import ./rules/fixtures { flick_at }

// A derby of six heats on window 42, after one flick and after three.
pub const first_link = "/?window=42&flicks=20000.10000.30"
pub const third_link = "{first_link}-50000.10000.35-30000.15000.25"

// The same flicks in a derby of two heats, which a fourth flick ends.
pub const short_first_link = "/?window=42&heats=2&flicks=20000.10000.30"
pub const short_third_link = "{short_first_link}-50000.10000.35-30000.15000.25"
pub const short_last_link = "{short_third_link}-42000.8000.40"
pub const short_verdict = "Amber wins, 258 to 96"

pub const short_flicks: List<Flick> = [
  flick_at(200, 100, 30), flick_at(500, 100, 35), flick_at(300, 150, 25), flick_at(420, 80, 40),
]

// A whole derby on window 2, in which every flick is 20 units and 150 pixels down.
pub const twenties: List<Flick> =
  [100, 420, 460, 140, 180, 500, 540, 220, 260, 580, 620, 300].map(x => flick_at(x, 150, 20))

pub const twenties_verdict = "Amber wins, 761 to 578"

// A derby as it's found in storage. It's apart from shelf.stet's own type, so that a test can write
// what the page wouldn't, and would notice if a name changed.
pub data Stored {
  flicked_at: Moment,
  opponent: Text,
  flicks: List<Flick>,
  stage: Text,
  length: Int,
}

pub Stored is json.Json

// What another page would store for this derby.
pub fn stored_text(opponent: Str, flicks: [Flick], stage: Str, heats: Int = 6) -> Text {
  json.encode(Stored { flicked_at: Clock.now(), opponent, flicks, stage, length: heats })
}
