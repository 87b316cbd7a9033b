import random
import test_tabs { css, wait }
import ./helpers { click_glass, flick, headline, kept, open_page, open_window, wait_for }
import ./opponent { Opponent }
import ./rules/computer
import ./rules/derby { Derby }
import ./rules/fixtures { flick_at }

test "the computer answers a flick, and then leads off the next heat" with test_tabs {
  tab = open_page("/?window=1")
  flick(tab, 200, 100, 30)
  expect headline(tab) == "Teal is thinking…"
  wait_for(tab, "They’re off!")
  wait_for(tab, "Amber to flick")
  expect tab.is_visible("Heat 2 of 6")
}

test "a click while the computer is thinking doesn't flick for it" with test_tabs {
  tab = open_window(1)
  tab.type("Teal is played by", "Downpour (computer)")
  flick(tab, 200, 100, 30)
  click_glass(tab, 500, 100)
  expect headline(tab) == "Teal is thinking…"
  expect tab.texts(css(".dropper")) == ["10 in the dropper", "40 in the dropper"]
}

test "a friend can take over while the computer is thinking, and hand back" with test_tabs {
  tab = open_window(1)
  tab.type("Teal is played by", "Drizzle (computer)")
  flick(tab, 200, 100, 30)
  tab.type("Teal is played by", "A friend")
  wait(3s)
  expect headline(tab) == "Teal to flick"
  tab.type("Teal is played by", "Downpour (computer)")
  wait_for(tab, "They’re off!")
}

data FixedWhims { number: Int }

FixedWhims is Whims {
  fn seed(self) -> Int { @number }
}

// Has the computer answer Amber's flick on the page, and expects the best of its first `count`
// ideas. It returns which of those is best once one more has been tried too, counting from 1.
fn expect_best_of(count: Int, opponent: Opponent, seed: Int) -> Int {
  tab = open_window(42)
  tab.type("Teal is played by", opponent.label)
  flick(tab, 200, 100, 30)
  wait_for(tab, "They’re off!")
  answer = kept(tab).flicks[1]

  var derby = Derby(42), rng = random.new(seed)
  _ = derby.flick(:amber, flick_at(200, 100, 30))
  ideas = List.filled_by(count + 1, _ => computer.idea(derby, :teal, edit rng))
  merits = ideas.map(idea => computer.merit(derby, :teal, idea))
  expect ideas[..count].has(answer)
  expect computer.merit(derby, :teal, answer) == merits[..count].max()
  1 + (merits.find(merits.max() else 0) else panic("the best is among them"))
}

const opponents = [(Opponent.drizzle, 3), (Opponent.downpour, 30)]

test "Drizzle tries 3 flicks and Downpour 30, and plays the best even if it came last"
    with test_tabs, Whims = FixedWhims { number: 159 } {
  set_time_limit(120s)
  (opponent, count) = each(opponents)
  expect expect_best_of(count, opponent, 159) == count
}

test "neither tries one more, even if that would have been better"
    with test_tabs, Whims = FixedWhims { number: 107 } {
  set_time_limit(120s)
  (opponent, count) = each(opponents)
  expect expect_best_of(count, opponent, 107) == count + 1
}
