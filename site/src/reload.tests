import random
import test_tabs { BrowserTab, css, wait }
import ./helpers {
  click_glass, droppers, expect_lead_of_106, expect_table, figures, flick, headline, open_window,
  take_turn, wait_for, water,
}
import ./rules/derby { Derby }
import ./rules/drop { Player }
import ./rules/fixtures { flick_at, race }
import ./samples { twenties, twenties_verdict }
import ./words { name_of }

with test_tabs

test "a reload after the first flick asks nothing, and loses nothing" {
  set_time_limit(120s)
  tab = open_window(42)
  flick(tab, 200, 100, 30)
  tab.reload()
  expect headline(tab) == "Teal to flick" and tab.is_visible("Heat 1 of 6")
  expect tab.browser_messages().is_empty() and tab.value("Teal is played by") == "friend"
  expect droppers(tab) == [10, 40] and water(tab) == [1959, 1571, 75, 313]
  click_glass(tab, 210, 100)
  expect tab.has_text(css(".turn .advice"), "too close") and droppers(tab) == [10, 40]
}

test "a reload runs a race again if it was under way, but not once it's over" {
  set_time_limit(120s)
  tab = open_window(42)
  flick(tab, 200, 100, 30)
  flick(tab, 500, 100, 35)
  wait(2.5s)
  tab.reload()
  expect headline(tab) == "They’re off!" and figures(tab, ".points") == [0, 0]
  wait_for(tab, "Teal to flick")
  expect_lead_of_106(tab)
  tab.reload()
  expect_lead_of_106(tab)
  expect tab.count(css(".commentary p:not(.advice)")) == 0
}

// Reloads, and expects the page to show `model`, which has been played straight through.
fn expect_after_reload(tab: BrowserTab, model: Derby) {
  tab.reload()
  expect headline(tab) == match model.phase {
    :aiming(player) => "{name_of(player)} to flick"
    :racing => "They’re off!"
    :resting | :finished => "All still"
  }

  pane = model.pane
  in_drops = pane.drops.sum(drop => drop.water)
  expect water(tab) == [pane.landed, in_drops, pane.trails.water(), pane.drained]
  expect figures(tab, ".points") == Player.all.map(player => model.scorecard.score(player))
  expect droppers(tab) == Player.all.map(player => model.dropper(player))
  expect tab.is_visible("Heat {model.heat} of 6") and tab.browser_messages().is_empty()
  expect tab.count(css(".commentary p:not(.advice)")) == 0
}

test "a derby that's reloaded in every phase of every heat goes as it would have" {
  set_time_limit(240s)
  number = each(5, 777_777)
  tab = open_window(number)
  var model = Derby(number), rng = random.new(number)
  while model.phase is :aiming(player) {
    (x, y) = (20 + rng.below(680), 20 + rng.below(180))
    size = 5 + rng.below(model.largest_flick_for(player) - 4)
    if model.flick(player, flick_at(x, y, size)) is none { continue }
    flick(tab, x, y, size)
    expect_after_reload(tab, model)
    if model.phase != :racing { continue }

    // Every race lasts at least five seconds.
    wait(Duration.from_ms(rng.below(5000)))
    expect_after_reload(tab, model)
    wait_for(tab, "All still")
    race(edit model)
    expect_after_reload(tab, model)
    wait(2.5s)
    model.move_on()
    if model.phase != :finished { expect_after_reload(tab, model) }
  }

  expect_table(tab, model)
}

test "a derby that's reloaded after every flick has the same result, and is then forgotten" {
  set_time_limit(240s)
  tab = open_window(2)
  var model = Derby(2)
  for made in twenties {
    take_turn(tab, edit model, made)
    tab.reload()
    if model.phase == :racing { wait_for(tab, "All still") }
    race(edit model)
    model.move_on()
  }

  wait(3s)
  expect tab.texts(css("dialog h2")) == [twenties_verdict] and water(tab)[0] == 3629
  expect_table(tab, model)
  expect_after_reload(tab, Derby(2))
}

test "play goes on with storage full, and only then does the browser ask before a reload or a move" {
  set_time_limit(120s)
  (flicks, reloads, is_full) = (each(0..=2), each(true, false), each(true, false))
  tab = open_window(1)
  tab.set_storage_full(is_full)
  for turn in 0..flicks { flick(tab, 200 + 300 * turn, 100, 17) }
  expect headline(tab) == ["Amber to flick", "Teal to flick", "They’re off!"][flicks]
  if reloads { tab.reload() } else { tab.visit("/?window=2") }
  expect tab.browser_messages() == if flicks > 0 and is_full { ["Leave site?"] } else { [] }
}

test "the sound stays off after a reload" {
  tab = open_window(1)
  tab.click("Mute")
  tab.reload()
  tab.click("Unmute")
  expect tab.is_visible("Mute")
}

test "a change of opponent is kept, even between flicks" {
  set_time_limit(120s)
  tab = open_window(42)
  flick(tab, 200, 100, 30)
  tab.type("Teal is played by", "Downpour (computer)")
  tab.reload()
  expect tab.value("Teal is played by") == "downpour" and headline(tab) == "Teal is thinking…"
}

test "a reload never takes back the computer's flick" {
  set_time_limit(120s)
  tab = open_window(42)
  tab.type("Teal is played by", "Drizzle (computer)")
  flick(tab, 200, 100, 30)
  wait_for(tab, "They’re off!")
  left = droppers(tab)
  tab.reload()
  expect headline(tab) == "They’re off!" and droppers(tab) == left and left[1] < 40
}
