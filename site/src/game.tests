import test_tabs { css, wait }
import ./helpers {
  droppers, flick, headline, open_at_last_rest, open_window, remarks, wait_for, water,
}
import ./samples { twenties_verdict }

with test_tabs

test "an opponent that's chosen after the finish is for the next derby" {
  set_time_limit(120s)
  (was, label, next) =
    each(("by_link", "A friend", "friend"), ("friend", "A friend by link", "by_link"))
  tab = open_at_last_rest(was)
  wait_for(tab, twenties_verdict)
  tab.click("Close")
  tab.type("Teal is played by", label)
  tab.click("See the result")
  expect tab.count("Copy link") == if was == "by_link" { 1 } else { 0 }
  tab.click("New window")
  wait(500ms)
  flick(tab, 200, 100, 30)
  expect tab.value("Teal is played by") == next
  expect headline(tab) == if next == "by_link" { "Waiting for Teal" } else { "Teal to flick" }
  tab.visit("/?window=2")
  expect headline(tab) == if was == "by_link" { twenties_verdict } else { "Amber to flick" }
}

test "the commentary and the heat's summary agree with the scores" {
  tab = open_window(2)
  flick(tab, 300, 180, 40)
  flick(tab, 600, 60, 35)
  expect tab.texts(css(".commentary p"))[0] == "Amber flicks a drop of 40."
  wait_for(tab, "All still")
  expect tab.texts(css(".points")) == ["126", "118"]
  expect tab.texts(css(".summary")) == ["Amber 42 × 3 = 126", "Teal 118 × 1 = 118 ★"]
  remarks = tab.texts(css(".commentary p"))
  expect remarks[remarks.size - 3..] == [
    "Teal scores 118 × 1 = 118.",
    "Teal is first home: 10 more for the dropper.",
    "Amber scores 42 × 3 = 126.",
  ]

  tab.click("New derby")
  tab.click("Abandon")
  expect tab.count(css(".commentary p:not(.advice)")) == 0
}

test "in a dead heat, both players get the star and the prize" {
  tab = open_window(42)
  flick(tab, 200, 100, 30)
  flick(tab, 460, 110, 35)
  wait_for(tab, "All still")
  expect tab.texts(css(".summary")) == ["Amber 106 × 1 = 106 ★", "Teal 93 × 2 = 186 ★"]
  for name in ["Amber", "Teal"] {
    expect remarks(tab).has("{name} is first home: 10 more for the dropper.")
  }

  wait_for(tab, "Teal to flick")
  expect droppers(tab) == [40, 35] and water(tab) == [2228, 1579, 137, 512]
}
