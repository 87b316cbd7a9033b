import test_tabs { css, wait }
import ./helpers {
  click_glass, droppers, flick, headline, open_page, open_window, remarks, wait_for, water,
}

with test_tabs

test "the computer answers a flick, and then leads off the next heat" {
  tab = open_page("/?window=1")
  flick(tab, 200, 100, 30)
  expect headline(tab) == "Teal is thinking…"
  wait_for(tab, "They’re off!")
  wait_for(tab, "Amber to flick")
  expect tab.is_visible("Heat 2 of 6")
}

test "a click while the computer is thinking doesn't flick for it" {
  tab = open_window(1)
  tab.type("Teal is played by", "Downpour (computer)")
  flick(tab, 200, 100, 30)
  click_glass(tab, 500, 100)
  expect headline(tab) == "Teal is thinking…"
  expect tab.texts(css(".dropper")) == ["10 in the dropper", "40 in the dropper"]
}

test "a friend can take over while the computer is thinking, and hand back" {
  tab = open_window(1)
  tab.type("Teal is played by", "Drizzle (computer)")
  flick(tab, 200, 100, 30)
  tab.type("Teal is played by", "A friend")
  wait(3s)
  expect headline(tab) == "Teal to flick"
  tab.type("Teal is played by", "Downpour (computer)")
  wait_for(tab, "They’re off!")
}

test "the commentary and the heat's summary agree with the scores" {
  tab = open_window(2)
  flick(tab, 300, 180, 40)
  flick(tab, 600, 60, 35)
  expect tab.texts(css(".commentary p"))[0] == "Amber flicks a drop of 40."
  wait_for(tab, "All still")
  expect tab.texts(css(".points")) == ["126", "118"]
  expect tab.texts(css(".summary")) == ["Amber 42 × 3 = 126", "Teal 118 × 1 = 118 ★"]
  remarks = tab.texts(css(".commentary p"))
  expect remarks[remarks.size - 3..] == [
    "Teal scores 118 × 1 = 118.",
    "Teal is first home: 10 more for the dropper.",
    "Amber scores 42 × 3 = 126.",
  ]

  tab.click("New derby")
  tab.click("Abandon")
  expect tab.count(css(".commentary p:not(.advice)")) == 0
}

test "in a dead heat, both players get the star and the prize" {
  tab = open_window(42)
  flick(tab, 200, 100, 30)
  flick(tab, 460, 110, 35)
  wait_for(tab, "All still")
  expect tab.texts(css(".summary")) == ["Amber 106 × 1 = 106 ★", "Teal 93 × 2 = 186 ★"]
  for name in ["Amber", "Teal"] {
    expect remarks(tab).has("{name} is first home: 10 more for the dropper.")
  }

  wait_for(tab, "Teal to flick")
  expect droppers(tab) == [40, 35] and water(tab) == [2228, 1579, 137, 512]
}
