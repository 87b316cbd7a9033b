import test_tabs { css, wait }
import ./helpers { click_glass, flick, headline, hue_at, on_screen, open_window, point, wait_for }

with test_tabs

test "each player's drop lands where they click, in their color" {
  tab = open_window(1)
  expect hue_at(tab, 200, 100) == :other and headline(tab) == "Amber to flick"
  flick(tab, 200, 100, 25)
  expect hue_at(tab, 200, 100) == :amber and headline(tab) == "Teal to flick"
  flick(tab, 560, 60, 15)
  expect hue_at(tab, 560, 60) == :teal and headline(tab) == "They’re off!"
}

test "a click below the line flicks nothing, and says why" {
  tab = open_window(1)
  click_glass(tab, 200, 220)
  expect headline(tab) == "Amber to flick"
  expect tab.is_visible("That was out of range. Flick above the dotted line.")
  flick(tab, 200, 200, 20)
  expect not tab.is_visible("That was out of range. Flick above the dotted line.")
}

test "a double click flicks only once" {
  tab = open_window(1)
  point(tab, 200, 100)
  tab.double_click(css("canvas"))
  wait(1s)
  expect headline(tab) == "Teal to flick"
}

test "a right click flicks nothing" {
  tab = open_window(1)
  point(tab, 200, 100)
  tab.right_click(css("canvas"))
  expect headline(tab) == "Amber to flick"
}

test "a press that began during the race doesn't flick in the next heat" {
  tab = open_window(1)
  flick(tab, 200, 200, 40)
  flick(tab, 500, 200, 40)
  tab.pointer_down()
  wait_for(tab, "Teal to flick")
  tab.pointer_up()
  expect headline(tab) == "Teal to flick"
}

test "a finger aims until it's lifted, and an interrupted touch flicks nothing" {
  tab = open_window(1)
  tab.finger_down(css("canvas"), on_screen(tab, 100), on_screen(tab, 100))
  tab.cancel_touch()
  expect headline(tab) == "Amber to flick"

  tab.finger_down(css("canvas"), on_screen(tab, 100), on_screen(tab, 300))
  tab.finger_move(css("canvas"), on_screen(tab, 200), on_screen(tab, 100))
  tab.finger_up()
  wait(500ms)
  expect hue_at(tab, 200, 100) == :amber
}

test "a second finger neither moves the aim nor flicks" {
  tab = open_window(1)
  tab.finger_down(css("canvas"), on_screen(tab, 200), on_screen(tab, 100))
  tab.finger_down(css("canvas"), on_screen(tab, 500), on_screen(tab, 100), finger: 2)
  tab.finger_up(finger: 2)
  expect headline(tab) == "Amber to flick"
  tab.finger_up()
  wait(500ms)
  expect hue_at(tab, 200, 100) == :amber and hue_at(tab, 500, 100) == :other
}

test "each player keeps their own size, as far as their dropper allows" {
  tab = open_window(1)
  flick(tab, 200, 200, 12)
  expect tab.value("Drop size") == "30"
  flick(tab, 500, 200, 40)
  wait_for(tab, "Teal to flick")

  // Teal emptied its dropper, and then got 20 for the heat and 10 for being first.
  expect tab.value("Drop size") == "30" and tab.attribute("Drop size", "max") == "30"
  flick(tab, 500, 200, 5)
  expect tab.value("Drop size") == "12" and tab.attribute("Drop size", "max") == "40"
}
