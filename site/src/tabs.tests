import random
import test_tabs { BrowserTab, becomes_true, css, wait }
import ./helpers {
  click_glass, droppers, expect_lead_of_106, figures, flick, headline, kept, offered_link,
  open_page, open_waiting, open_window, wait_for, water,
}
import ./opponent { Opponent }
import ./rules/fixtures { flick_at }
import ./samples { first_link, short_flicks, short_verdict, stored_text, third_link }

with test_tabs

const notice = "The derby went on in another tab."

fn standing(tab: BrowserTab) -> (Text, List<Text>, List<Int>, List<Int>, List<Int>) {
  (headline(tab), tab.texts(css(".heat")), figures(tab, ".points"), droppers(tab), water(tab))
}

// The rival's drop can be too close to one of these places, but not to both.
fn flick_anywhere(tab: BrowserTab) {
  before = headline(tab)
  flick(tab, 690, 30, 10)
  if headline(tab) == before { flick(tab, 30, 30, 10) }
}

fn wait_for_amber(tab: BrowserTab, heat: Int) {
  expect becomes_true(60s, () => {
    headline(tab) == "Amber to flick" and tab.is_visible("Heat {heat} of 6")
  })

  wait(500ms)
}

test "a tab that's shown again catches up, and its computer takes back no heat" {
  set_time_limit(240s)
  old_tab = open_page("/?window=42")
  flick(old_tab, 200, 100, 30)
  wait_for(old_tab, "They’re off!")
  old_tab.hide()
  new_tab = open_page("/")
  for heat in 2..=3 {
    wait_for_amber(new_tab, heat)
    flick_anywhere(new_tab)
  }

  wait_for_amber(new_tab, 4)
  (flicks, shown) = (kept(new_tab).flicks, standing(new_tab))
  new_tab.hide()
  old_tab.show()
  has_told = old_tab.is_visible(notice)
  wait(30s)
  expect flicks.size == 7 and kept(old_tab).flicks == flicks
  expect standing(old_tab) == shown and has_told
}

test "a flick at a glass that's out of date isn't made, and the tab plays on from what's kept" {
  set_time_limit(120s)
  left = open_window(42, heats: 2)
  flick(left, 200, 100, 30)
  right = open_page("/")
  flick(right, 500, 100, 35)
  wait_for(right, "Teal to flick")
  flick(right, 300, 150, 25)
  click_glass(left, 600, 150)
  expect kept(left).flicks.size == 3 and left.is_visible(notice)
  expect headline(left) == "Amber to flick" and left.is_visible("Heat 2 of 2")
  expect figures(left, ".points") == [106, 0]
  wait(500ms)
  flick(left, 420, 80, 40)
  wait_for(left, short_verdict)
}

test "an old tab offers the latest link, and the computer takes over from there" {
  set_time_limit(240s)
  is_hidden = each(true, false)
  old_tab = open_waiting()
  if is_hidden { old_tab.hide() }
  new_tab = open_page(third_link)
  wait_for(new_tab, "Amber to flick")
  flick(new_tab, 420, 80, 40)
  wait_for_amber(new_tab, 3)
  flick(new_tab, 100, 150, 20)
  flicks = kept(new_tab).flicks
  if is_hidden {
    old_tab.show()
    expect headline(old_tab) == "Waiting for Teal" and old_tab.is_visible("Heat 3 of 6")
    expect figures(old_tab, ".points") == [258, 96]
    expect offered_link(old_tab) == "{third_link}-42000.8000.40-10000.15000.20"
  }

  old_tab.type("Teal is played by", "Drizzle (computer)")
  wait_for(old_tab, "They’re off!")
  expect kept(old_tab).flicks.size == 6 and kept(old_tab).flicks[..5] == flicks
  expect kept(old_tab).opponent == "drizzle"
}

test "a choice of opponent is dropped if the tab catches up with a derby in which it's Teal" {
  set_time_limit(120s)
  tab = open_page("/?window=42")
  _ = open_page(first_link)
  tab.type("Teal is played by", "Downpour (computer)")
  expect tab.is_visible(notice) and tab.is_visible("You are Teal")
  expect headline(tab) == "Teal to flick"
  wait(5s)
  expect kept(tab).flicks == short_flicks[..1] and kept(tab).opponent == "this_screen"
}

test "a tab that has stayed in view copies no link that's out of date" {
  set_time_limit(120s)
  old_tab = open_waiting()
  _ = open_page(third_link)
  old_tab.click("Copy link")
  expect old_tab.copied() is none and old_tab.is_visible(notice)
  expect headline(old_tab) == "Amber to flick" and old_tab.is_visible("Heat 2 of 6")
}

test "Back shows a derby as it's kept now, and not as it was left" {
  set_time_limit(120s)
  tab = open_window(42)
  flick(tab, 200, 100, 30)
  tab.visit("/")
  flick(tab, 500, 100, 35)
  wait_for(tab, "Teal to flick")
  tab.back()
  expect_lead_of_106(tab)
}

test "Back agrees with a reload, whatever has happened to the window's derby since" {
  set_time_limit(120s)
  (had_flicked, since) = (each(false, true), each("nothing", "a flick", "abandoned"))
  tab = open_window(42)
  if had_flicked { flick(tab, 200, 100, 30) }
  tab.visit("/?window=042")
  tab.type("Teal is played by", "A friend")
  if since != "nothing" { flick(tab, 500, 100, 35) }
  if since == "abandoned" {
    tab.click("New derby")
    tab.click("Abandon")
  }

  tab.back()
  shown = (headline(tab), droppers(tab))
  tab.reload()
  expect shown == (headline(tab), droppers(tab))
}

test "Back doesn't undo a change of opponent" {
  set_time_limit(120s)
  tab = open_page("/?window=42")
  flick(tab, 200, 100, 30)
  wait_for(tab, "They’re off!")
  tab.visit("/")
  tab.type("Teal is played by", "A friend")
  tab.back()
  expect tab.value("Teal is played by") == "friend"
  wait_for(tab, "Teal to flick")
  wait(3s)
  expect headline(tab) == "Teal to flick" and tab.is_visible("Heat 2 of 6")
  expect kept(tab).flicks.size == 2 and kept(tab).opponent == "friend"
}

test "a tab that catches up shows what a reload would, and forgets its aim" {
  set_time_limit(120s)
  old_tab = open_page("/?window=42")
  old_tab.type("Drop size", "12")
  old_tab.press_in(css("canvas"), "enter")
  old_tab.hide()
  new_tab = open_window(42, heats: 4)
  flick(new_tab, 200, 100, 30)
  old_tab.show()
  wait(500ms)
  caught_up = old_tab.texts(css(".turn, .scores, .ledger, .commentary"))
  expect old_tab.value("Teal is played by") == "friend" and old_tab.value("Heats") == "4"
  old_tab.press_in(css("canvas"), "enter")
  expect kept(old_tab).flicks.size == 1
  old_tab.reload()
  expect old_tab.texts(css(".turn, .scores, .ledger, .commentary")) == caught_up
}

test "a tab whose derby another has only watched isn't out of date" {
  set_time_limit(120s)
  old_tab = open_window(42)
  flick(old_tab, 200, 100, 30)
  flick(old_tab, 500, 100, 35)
  old_tab.hide()
  wait_for(open_page("/"), "Teal to flick")
  old_tab.show()
  wait_for(old_tab, "Teal to flick")
  flick(old_tab, 300, 150, 25)
  expect not old_tab.is_visible(notice) and kept(old_tab).flicks.size == 3
}

test "a computer that's overtaken as it thinks takes its next turn, and the notice waits to be seen" {
  set_time_limit(120s)
  tab = open_page("/?window=42")
  flick(tab, 200, 100, 30)
  tab.hide()
  tab.store(:local, "derby/42", stored_text("drizzle", short_flicks[..2], "moved_on"))
  wait(1m)
  tab.show()
  expect headline(tab) == "Amber to flick" and figures(tab, ".points") == [106, 0]
  expect kept(tab).flicks.size == 3 and tab.is_visible(notice)
}

test "abandoning a derby that's out of date doesn't forget the one that's kept" {
  set_time_limit(120s)
  first = open_window(42)
  flick(first, 200, 100, 30)
  second = open_page("/")
  flick(second, 500, 100, 35)
  wait_for(second, "Teal to flick")
  first.click("New derby")
  first.click("Abandon")
  first.visit("/?window=42")
  expect_lead_of_106(first)
}

test "a tab that shows a link's race late takes back nothing that another has flicked since" {
  set_time_limit(120s)
  waiting = open_waiting()
  late = open_page(third_link)
  late.hide()
  prompt = open_page(third_link)
  flick(prompt, 420, 80, 40)
  late.show()
  wait_for(late, "Amber to flick")
  waiting.click("New derby")
  wait_for(prompt, "Amber to flick")
  late.reload()
  expect figures(late, ".points") == [258, 96] and late.is_visible("Heat 3 of 6")
}

test "a question about the old derby is withdrawn when the tab catches up" {
  set_time_limit(120s)
  tab = open_window(42)
  flick(tab, 200, 100, 30)
  tab.click("New derby")
  expect tab.is_visible("Abandon")
  tab.hide()
  flick(open_page("/"), 500, 100, 35)
  tab.show()
  expect not tab.is_visible("Abandon") and headline(tab) == "They’re off!"
  tab.click("New derby")
  tab.click("Abandon")
  expect tab.stored(:local, "derby/42") is none
}

test "a tab plays on from its own glass if nothing that can be brought back is kept any more" {
  set_time_limit(120s)
  tab = open_window(42)
  flick(tab, 200, 100, 30)
  tab.hide()
  unfair = stored_text("drizzle", [short_flicks[0], flick_at(500, 100, 41)], "moved_on")
  tab.store(:local, "derby/42", each(none, some("nonsense"), some(unfair)))
  tab.show()
  flick(tab, 500, 100, 35)
  expect not tab.is_visible(notice) and kept(tab).flicks.size == 2
}

test "a link that was agreed to is played on, even if the derby that it replaced is still kept" {
  set_time_limit(120s)
  tab = open_window(42)
  flick(tab, 600, 100, 30)
  tab.visit("/?window=42&flicks=20000.10000.30")
  tab.set_storage_full(true)
  tab.click("Use the link")
  tab.set_storage_full(false)
  flick(tab, 500, 100, 35)
  expect not tab.is_visible(notice) and kept(tab).flicks.map(made => made.at.x) == [20000, 50000]
}

test "whatever is done in two tabs, flicks are only added, and Teal is who was chosen last" {
  set_time_limit(240s)
  var rng = random.new(each(1, 2, 3))
  first = open_window(42)
  flick(first, 200, 100, 30)
  tabs = [first, open_page("/")]
  var before = kept(first), chosen = Opponent.friend

  // The derby stops short of its last heat, after which it would be forgotten.
  for _ in 0..40 {
    if before.flicks.size >= 10 { break }
    tab = tabs[rng.below(2)]
    tab.show()
    match rng.below(6) {
      0 => tab.hide()
      1 => {
        others = Opponent.all.filter(other => other.name != tab.value("Teal is played by"))
        chosen = others[rng.below(3)]
        tab.type("Teal is played by", chosen.label)
      }
      2 => for _ in 0..2 { tab.press_in(css("canvas"), "enter") }
      3 => wait(8s)
      else => click_glass(tab, 20 + rng.below(680), 20 + rng.below(180))
    }

    wait(500ms)
    now = kept(tab)
    expect now.flicks.starts_with(before.flicks) and now.opponent == chosen.name
    before = now
  }

  expect before.flicks.size >= 4
}
