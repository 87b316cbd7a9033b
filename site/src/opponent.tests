import random
import test_tabs { wait }
import ./helpers { flick, headline, kept, open_at_last_rest, open_window, wait_for }
import ./rules/computer
import ./rules/derby { Derby }
import ./rules/fixtures { flick_at }
import ./samples { twenties_verdict }

data FixedWhims { number: Int }

FixedWhims is Whims {
  fn seed(self) -> Int { @number }
}

// Has the computer answer Amber's flick on the page, and expects the best of its first `count`
// ideas. It returns which of those is best once one more has been tried too, counting from 1.
fn expect_best_of(count: Int, opponent: Opponent, seed: Int) -> Int {
  tab = open_window(42)
  tab.type("Teal is played by", opponent.label)
  flick(tab, 200, 100, 30)
  wait_for(tab, "They’re off!")
  answer = kept(tab).flicks[1]

  var derby = Derby(42), rng = random.new(seed)
  _ = derby.flick(:amber, flick_at(200, 100, 30))
  ideas = List.filled_by(count + 1, _ => computer.idea(derby, :teal, edit rng))
  merits = ideas.map(idea => computer.merit(derby, :teal, idea))
  expect ideas[..count].has(answer)
  expect computer.merit(derby, :teal, answer) == merits[..count].max()
  1 + (merits.find(merits.max() else 0) else panic("the best is among them"))
}

const opponents = [(Opponent.drizzle, 3), (Opponent.downpour, 30)]

test "Drizzle tries 3 flicks and Downpour 30, and plays the best even if it came last"
    with test_tabs, Whims = FixedWhims { number: 159 } {
  set_time_limit(120s)
  (opponent, count) = each(opponents)
  expect expect_best_of(count, opponent, 159) == count
}

test "neither tries one more, even if that would have been better"
    with test_tabs, Whims = FixedWhims { number: 107 } {
  set_time_limit(120s)
  (opponent, count) = each(opponents)
  expect expect_best_of(count, opponent, 107) == count + 1
}

test "an opponent that's chosen after the finish is for the next derby" with test_tabs {
  set_time_limit(120s)
  (was, label, next) =
    each(("by_link", "A friend", "friend"), ("friend", "A friend by link", "by_link"))
  tab = open_at_last_rest(was)
  wait_for(tab, twenties_verdict)
  tab.click("Close")
  tab.type("Teal is played by", label)
  tab.click("See the result")
  expect tab.count("Copy link") == if was == "by_link" { 1 } else { 0 }
  tab.click("New window")
  wait(500ms)
  flick(tab, 200, 100, 30)
  expect tab.value("Teal is played by") == next
  expect headline(tab) == if next == "by_link" { "Waiting for Teal" } else { "Teal to flick" }
  tab.visit("/?window=2")
  expect headline(tab) == if was == "by_link" { twenties_verdict } else { "Amber to flick" }
}
