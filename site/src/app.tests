import test_tabs { css, wait }
import ./helpers { expect_table, figures, flick, open_window, take_turn, wait_for }
import ./rules/derby { Derby }
import ./rules/fixtures { race }
import ./samples { twenties }

with test_tabs

test "a whole derby shows the rules' own scores, water and result, and can be played again" {
  set_time_limit(120s)
  tab = open_window(2)
  var model = Derby(2)
  for heat in 1..=6 {
    for made in twenties[2 * heat - 2..2 * heat] { take_turn(tab, edit model, made) }
    race(edit model)
    wait_for(tab, "All still")
    expect tab.is_visible("Heat {heat} of 6")
    expect figures(tab, ".points") == [model.scorecard.score(:amber), model.scorecard.score(:teal)]
    [landed, in_drops, in_trails, on_sill] = figures(tab, ".ledger b") else panic("four figures")
    expect landed == model.pane.landed and landed == in_drops + in_trails + on_sill
    expect in_trails == model.pane.trails.water() and on_sill == model.pane.drained
    model.move_on()
  }

  wait(3s)
  card = model.scorecard
  expect tab.texts(css("dialog h2")) == ["Amber wins, {card.score(:amber)} to {card.score(:teal)}"]
  expect_table(tab, model)

  tab.resize(390, 800)
  expect not tab.overflows_horizontally(css("dialog"))
  tab.click("Copy a link to this window")
  expect (tab.copied() else "").ends_with("/?window=2")
  tab.click("Close")
  expect tab.count(css("dialog")) == 0
  tab.click("See the result")
  tab.click("Same window")
  expect tab.is_focused(css("canvas"))
  expect tab.is_visible("Heat 1 of 6") and figures(tab, ".points") == [0, 0]
  expect figures(tab, ".ledger b")[0] == Derby(2).pane.landed
  tab.reload()
  expect tab.browser_messages().is_empty()
}

test "a flick moves its water from that player's dropper to the glass" {
  tab = open_window(1)
  before = figures(tab, ".ledger b")
  flick(tab, 200, 100, 17)
  expect tab.texts(css(".dropper")) == ["23 in the dropper", "40 in the dropper"]
  expect figures(tab, ".ledger b") == [before[0] + 17, before[1] + 17, before[2], before[3]]
}

test "the scores, the window and the size control all fit on the screen at once" {
  (across, down) = each((390, 760), (820, 1100), (1280, 640), (1920, 1080))
  tab = open_window(1)
  tab.resize(across, down)
  expect not tab.overflows_horizontally(css("html"))
  for part in [".scores", "canvas", ".turn"] {
    box = tab.bounding_box(css(part))
    expect box.y >= 0.0 and box.y + box.height <= F64(down)
  }
}

test "random clicks and keys never break the page" {
  set_time_limit(120s)
  tab = open_window(3)
  tab.run_random_steps(60)
}
