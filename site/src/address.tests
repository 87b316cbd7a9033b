import test_tabs { BrowserTab, css, open_tab, wait }
import ./helpers { expect_fresh, flick, headline, open_page, open_window, wait_for, water }
import ./rules/derby { Derby }

with test_tabs

test "after New derby, the address opens the same glass for a friend" {
  set_time_limit(120s)
  tab = open_window(42)
  tab.click("New derby")
  expect water(open_tab(tab.address(), browser: "friend")) == water(tab)
}

// Expects the address to be a window's, and the glass to be that window's before any flick.
fn expect_named(tab: BrowserTab) {
  expect headline(tab) == "Amber to flick"
  number = tab.address().strip_prefix("/?window=")?.to_int()
  expect number is not none
  pane = Derby(number else return).pane
  in_drops = pane.drops.sum(drop => drop.water)
  expect water(tab) == [pane.landed, in_drops, pane.trails.water(), pane.drained]
}

test "the address names the window, however the page was opened, and Back gains no steps" {
  set_time_limit(120s)
  tab = open_window(1)
  tab.visit(
    each(
      "/",
      "/?window=",
      "/?window=x",
      "/?window=99999999999999999999",
      "/?window=-4",
      "/?window=42",
    )
  )
  tab.set_frame_rate(4)
  expect_named(tab)
  tab.click("New derby")
  expect_named(tab)
  wait(500ms)
  flick(tab, 200, 100, 30)
  tab.click("New derby")
  tab.click("Abandon")
  expect_named(tab)
  tab.back()
  expect tab.address() == "/?window=1"
}

test "the address names the window that's started from the result" {
  set_time_limit(120s)
  button = each("Same window", "New window", "Play again")
  tab = open_window(2)
  for heat in 1..=6 {
    wait_for(tab, if heat % 2 == 1 { "Amber to flick" } else { "Teal to flick" })
    flick(tab, 200, 200, 20)
    flick(tab, 500, 200, 20)
    wait_for(tab, "All still")
  }

  wait(3s)
  if button == "Play again" { tab.click("Close") }
  tab.click(button)
  expect_named(tab)
  expect (tab.address() == "/?window=2") == (button == "Same window")
}

test "a window's number is tidied, and heats means nothing without flicks" {
  tab = open_page("/?window=007&heats=2")
  expect_fresh(tab, 6)
  expect water(tab)[0] == 1831 and tab.count(css(".toast")) == 0
  expect tab.address() == "/?window=7&heats=2"
}
