import test_tabs { css, open_tab, role, wait }
import ./helpers {
  expect_lead_of_106, figures, flick, headline, open_at_lead, open_by_link, open_page, open_window,
  water,
}
import ./samples { first_link }

with test_tabs

test "starting again asks first, but only once there's something to lose" {
  tab = open_window(1)
  tab.click("New derby")
  expect tab.count(role(:button, "Abandon")) == 0
  wait(500ms)
  flick(tab, 200, 100, 17)
  tab.click("New derby")
  tab.click("Play on")
  expect headline(tab) == "Teal to flick"
  tab.click("New derby")
  tab.click("Abandon")
  expect headline(tab) == "Amber to flick"
}

test "a derby is forgotten once it's abandoned, and not before" {
  set_time_limit(120s)
  tab = open_at_lead()
  tab.click("New derby")
  tab.click("Play on")
  tab.reload()
  expect_lead_of_106(tab)

  tab.click("New derby")
  tab.click("Abandon")
  expect tab.address() != "/?window=42"
  expect water(open_tab(tab.address(), browser: "friend")) == water(tab)
  tab.visit("/?window=42")
  expect headline(tab) == "Amber to flick" and water(tab)[0] == 1929
}

test "a derby that's abandoned in the middle of a race leaves nothing running" {
  tab = open_window(1)
  flick(tab, 200, 100, 40)
  flick(tab, 500, 100, 40)
  tab.click("New derby")
  tab.click("Abandon")
  water = figures(tab, ".ledger b")
  wait(8s)
  expect headline(tab) == "Amber to flick" and tab.is_visible("Heat 1 of 6")
  expect figures(tab, ".ledger b") == water and figures(tab, ".points") == [0, 0]
}

test "New derby leaves a derby by link kept, and asks only if it couldn't be" {
  set_time_limit(120s)
  is_full = each(false, true)
  tab = open_by_link(42)
  tab.set_storage_full(is_full)
  flick(tab, 200, 100, 30)
  tab.click("New derby")
  if is_full { tab.click("Abandon") }
  expect headline(tab) == "Amber to flick" and tab.value("Teal is played by") == "by_link"
  tab.visit("/?window=42")
  expect headline(tab) == if is_full { "Amber to flick" } else { "Waiting for Teal" }
  expect tab.browser_messages().is_empty()
}

test "in a new derby, Teal's screen is Amber's" {
  set_time_limit(120s)
  tab = open_page(first_link)
  tab.click("New derby")
  expect headline(tab) == "Amber to flick" and tab.value("Teal is played by") == "by_link"
  expect tab.texts(css(".opponent option"))
    == ["Drizzle (computer)", "Downpour (computer)", "A friend", "A friend by link"]
  tab.visit("/?window=42")
  expect tab.is_visible("You are Teal") and headline(tab) == "Teal to flick"
}

test "after New derby the keys go to the glass, whether or not it asked" {
  has_flicked = each(false, true)
  tab = open_window(1)
  if has_flicked { flick(tab, 200, 100, 17) }
  tab.click("New derby")
  if has_flicked { tab.click("Abandon") }
  expect tab.is_focused(css("canvas"))
}
