import test_tabs { BrowserTab, css, wait }
import ./helpers { click_glass, figures, flick, headline, open_window, wait_for, water }

with test_tabs

fn droppers(tab: BrowserTab) -> List<Int> {
  tab.texts(css(".dropper")).filter_map(text => text.cut(' ').0.to_int())
}

test "a reload after the first flick asks nothing, and loses nothing" {
  set_time_limit(120s)
  tab = open_window(42)
  flick(tab, 200, 100, 30)
  tab.reload()
  expect headline(tab) == "Teal to flick" and tab.is_visible("Heat 1 of 6")
  expect tab.browser_messages().is_empty() and tab.value("Teal is played by") == "friend"
  expect droppers(tab) == [10, 40] and water(tab) == [1959, 1571, 75, 313]
  click_glass(tab, 210, 100)
  expect tab.has_text(css(".turn .advice"), "too close") and droppers(tab) == [10, 40]
}

fn expect_lead_of_106(tab: BrowserTab) {
  expect headline(tab) == "Teal to flick" and tab.is_visible("Heat 2 of 6")
  expect figures(tab, ".points") == [106, 0]
  expect droppers(tab) == [40, 25] and water(tab) == [2228, 1605, 138, 485]
}

test "a reload runs a race again if it was under way, but not once it's over" {
  set_time_limit(120s)
  tab = open_window(42)
  flick(tab, 200, 100, 30)
  flick(tab, 500, 100, 35)
  wait(2.5s)
  tab.reload()
  expect headline(tab) == "They’re off!" and figures(tab, ".points") == [0, 0]
  wait_for(tab, "Teal to flick")
  expect_lead_of_106(tab)
  tab.reload()
  expect_lead_of_106(tab)
  expect tab.count(css(".commentary p:not(.advice)")) == 0
}
