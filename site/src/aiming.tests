import test_tabs { BrowserTab, css, wait }
import ./helpers {
  Hue, advice, click_glass, flick, headline, hue_at, on_screen, open_window, point, wait_for,
}
import ./rules/derby { Derby }
import ./rules/glass { spot }

with test_tabs

test "each player's drop lands where they click, in their color" {
  tab = open_window(1)
  expect hue_at(tab, 200, 100) == :other and headline(tab) == "Amber to flick"
  flick(tab, 200, 100, 25)
  expect hue_at(tab, 200, 100) == :amber and headline(tab) == "Teal to flick"
  flick(tab, 560, 60, 15)
  expect hue_at(tab, 560, 60) == :teal and headline(tab) == "They’re off!"
}

test "each player keeps their own size, as far as their dropper allows" {
  tab = open_window(1)
  flick(tab, 200, 200, 12)
  expect tab.value("Drop size") == "30"
  flick(tab, 500, 200, 40)
  wait_for(tab, "Teal to flick")

  // Teal emptied its dropper, and then got 20 for the heat and 10 for being first.
  expect tab.value("Drop size") == "30" and tab.attribute("Drop size", "max") == "30"
  flick(tab, 500, 200, 5)
  expect tab.value("Drop size") == "12" and tab.attribute("Drop size", "max") == "40"
}

// In window 1, the glass is bare and dry around this point.
const bare = (330, 60)

test "the preview says whether a drop will run, and is drawn under the pointer" {
  tab = open_window(1)
  for (size, words) in [
    ("31", "Lands as 31, heavy enough to run."),
    ("30", "Lands as 30, and clings until it gains 1 more."),
    ("9", "Lands as 9, and needs 22 more. It may not run in this heat."),
  ] {
    tab.type("Drop size", size)
    point(tab, bare.0, bare.1)
    expect advice(tab) == words
  }

  wait(500ms)
  previewed = tab.color_at(css("canvas"), on_screen(tab, bare.0), on_screen(tab, bare.1))
  point(tab, 330, 400)
  wait(500ms)
  plain = tab.color_at(css("canvas"), on_screen(tab, bare.0), on_screen(tab, bare.1))
  expect previewed.r > plain.r + 60
  expect advice(tab) == "Pick a size, then click or tap the glass above the dotted line."
}

test "a flick too close to the rival's new drop is refused, and says why" {
  tab = open_window(1)
  flick(tab, bare.0, bare.1, 20)
  flick(tab, bare.0 + 50, bare.1, 40)
  expect headline(tab) == "Teal to flick"
  expect advice(tab) == "That’s too close to Amber’s new drop. Flick outside its circle."
}

test "a flick onto a rival's straggler does what its preview said" {
  set_time_limit(120s)
  (size, words, hue) = each(
    (24, "Takes Amber’s drop to make 47, heavy enough to run.", Hue.teal),
    (23, "Ties with Amber’s drop and turns clear at 46, heavy enough to run.", Hue.other),
    (22, "Is lost to Amber’s drop, which grows to 45, heavy enough to run.", Hue.amber),
  )
  tab = open_window(1)

  // The mist adds 15 to this drop and a raindrop adds 3, so it's still clinging in the next heat.
  flick(tab, bare.0, bare.1, 5)
  flick(tab, 650, 200, 5)
  wait_for(tab, "Teal to flick")
  wait(500ms)
  tab.type("Drop size", "{size}")
  point(tab, bare.0 + 1, bare.1)
  expect advice(tab) == words
  click_glass(tab, bare.0 + 1, bare.1)
  wait(300ms)
  expect hue_at(tab, bare.0, bare.1 + 2) == hue
}

test "the dotted path is drawn along the forecast" {
  tab = open_window(1)
  tab.type("Drop size", "40")
  path = forecast.preview(Derby(1).pane, :amber, Flick { at: spot(bare.0, bare.1), size: 40 }).path

  // This stretch is clear of the ring around the drop.
  samples = path[path.size - 30..].map(at => (at.x / pixel, at.y / pixel))
  wait(500ms)
  before = samples.map(((x, y)) => redness(tab, x, y))
  point(tab, bare.0, bare.1)
  wait(500ms)
  after = samples.map(((x, y)) => redness(tab, x, y))
  lit = List.filled_by(samples.size, i => after[i] - before[i]).count(gain => gain > 60)

  // It's dotted, so some points of it are lit and others aren't.
  expect 2 <= lit < samples.size
}

fn redness(tab: BrowserTab, x: Int, y: Int) -> Int {
  tab.color_at(css("canvas"), on_screen(tab, x), on_screen(tab, y)).r
}
