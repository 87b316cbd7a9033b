import test_tabs { css, wait }
import ./helpers {
  click_glass, droppers, flick, headline, offered_link, open_by_link, open_waiting, wait_for,
}
import ./samples { first_link }

with test_tabs

test "when the friend is to flick, the page offers a link and takes no flick, even after a reload" {
  set_time_limit(120s)
  tab = open_by_link(42)
  expect headline(tab) == "Amber to flick" and tab.count("Copy link") == 0
  flick(tab, 200, 100, 30)
  if each(false, true) { tab.reload() }
  click_glass(tab, 500, 100)
  for _ in 0..2 { tab.press_in(css("canvas"), "enter") }
  wait(3s)
  expect headline(tab) == "Waiting for Teal" and droppers(tab) == [10, 40]
  expect offered_link(tab) == first_link and tab.value("Teal is played by") == "by_link"
}

test "the link and its button fit on the screen with the glass" {
  set_time_limit(120s)
  (across, down) = each((320, 700), (390, 760), (820, 1100), (1280, 640))
  tab = open_by_link(42)
  tab.resize(across, down)
  flick(tab, 200, 100, 30)
  expect not tab.overflows_horizontally(css("html"))
  for part in [css("canvas"), "Link to send", "Copy link"] {
    box = tab.bounding_box(part)
    expect box.y >= 0.0 and box.y + box.height <= F64(down)
  }

  expect offered_link(tab) == first_link
  expect not tab.bounding_box(css(".toast")).overlaps(tab.bounding_box(css(".turn")))
}

test "someone at this screen can take Teal over, and hand back to the friend by link" {
  set_time_limit(120s)
  tab = open_waiting()
  tab.type("Teal is played by", "A friend")
  flick(tab, 500, 100, 35)
  tab.type("Teal is played by", "A friend by link")
  wait_for(tab, "Waiting for Teal")
  expect offered_link(tab) == "{first_link}-50000.10000.35"
}
