import test_tabs { BrowserTab, css, open_blank_tab, wait }
import ./helpers { click_glass, headline, on_screen, open_window, point }

with test_tabs

const out_of_range = "That was out of range. Flick above the dotted line."

fn open_on_phone() -> BrowserTab {
  tab = open_blank_tab()
  tab.add_touch_screen()
  tab.resize(360, 560)
  tab.visit("/?window=42")
  tab.set_frame_rate(4)
  tab.type("Teal is played by", "A friend by link")
  tab.scroll_by(css(".turn"), 0.0, -2000.0)
  wait(500ms)
  tab
}

// Where Amber has flicked, to the nearest ten pixels, since a screen's are coarser than the
// glass's.
fn flicked(tab: BrowserTab) -> (Int, Int)? {
  if tab.stored(:local, "derby/42") is none { return none }
  [x, y, "30"] =
    (try tab.value("Link to send").cut_last('=').1).split('.').list() else panic("one flick of 30")
  ((try x.to_int() + 500) / 1000 * 10, (try y.to_int() + 500) / 1000 * 10)
}

fn touch(tab: BrowserTab, x: Int, y: Int, finger: Int = 1) {
  tab.finger_down(css("canvas"), on_screen(tab, x), on_screen(tab, y), finger: finger)
}

fn slide(tab: BrowserTab, x: Int, y: Int, finger: Int = 1) {
  tab.finger_move(css("canvas"), on_screen(tab, x), on_screen(tab, y), finger: finger)
}

fn top_of_glass(tab: BrowserTab) -> F64 { tab.bounding_box(css("canvas")).y }

test "a swipe up from below the line scrolls the page, and flicks nothing" {
  tab = open_on_phone()
  box = tab.bounding_box(css("canvas"))
  tab.finger_down(css("canvas"), 180.0 - box.x, 400.0 - box.y)
  tab.finger_move(css("canvas"), 180.0 - box.x, 180.0 - box.y)
  tab.finger_up()
  expect flicked(tab) is none and not tab.is_disabled("Heats")
  expect top_of_glass(tab) < box.y - 150.0 and not tab.is_visible(out_of_range)
}

test "two fingers that spread flick nothing, and a tap and a drag then work as ever" {
  set_time_limit(120s)
  tab = open_on_phone()
  top = top_of_glass(tab)
  touch(tab, 320, 100)
  touch(tab, 400, 100, finger: 2)
  slide(tab, 220, 100)
  slide(tab, 500, 100, finger: 2)
  for finger in each([1, 2], [2, 1]) { tab.finger_up(finger: finger) }
  expect flicked(tab) is none

  touch(tab, 300, 400)
  tab.finger_up()
  expect flicked(tab) is none and tab.is_visible(out_of_range)

  touch(tab, 200, 100)
  slide(tab, 300, 150)
  tab.finger_up()
  expect flicked(tab) == some((300, 150)) and top_of_glass(tab) == top
}

fn double_click_here(tab: BrowserTab) {
  for _ in 0..2 {
    tab.pointer_down()
    tab.pointer_up()
    wait(150ms)
  }
}

test "neither a double click that closes the help nor a press from below the line flicks" {
  tab = open_window(42)
  tab.type("Teal is played by", "A friend by link")
  point(tab, 30, 100)
  tab.press_in("How to play", "enter")
  double_click_here(tab)
  expect tab.count(css("dialog")) == 0 and flicked(tab) is none

  point(tab, 200, 400)
  tab.pointer_down()
  point(tab, 200, 100)
  tab.pointer_up()
  expect flicked(tab) is none and tab.is_visible(out_of_range)

  click_glass(tab, 200, 100)
  expect flicked(tab) == some((200, 100)) and headline(tab) == "Waiting for Teal"
}
