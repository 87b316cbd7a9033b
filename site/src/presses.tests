import random
import test_tabs { BrowserTab, css, open_blank_tab, wait }
import ./helpers {
  advice, click_glass, flick, headline, hue_at, on_screen, open_by_link, open_window, point,
  wait_for,
}

with test_tabs

const out_of_range = "That was out of range. Flick above the dotted line."

fn open_on_phone() -> BrowserTab {
  tab = open_blank_tab()
  tab.add_touch_screen()
  tab.resize(360, 560)
  tab.visit("/?window=42")
  tab.set_frame_rate(4)
  tab.type("Teal is played by", "A friend by link")
  tab.scroll_by(css(".turn"), 0.0, -2000.0)
  wait(500ms)
  tab
}

// Where Amber has flicked, to the nearest ten pixels, since a screen's are coarser than the
// glass's.
fn flicked(tab: BrowserTab) -> (Int, Int)? {
  if tab.stored(:local, "derby/42") is none { return none }
  [x, y, "30"] =
    (try tab.value("Link to send").cut_last('=').1).split('.').list() else panic("one flick of 30")
  ((try x.to_int() + 500) / 1000 * 10, (try y.to_int() + 500) / 1000 * 10)
}

fn touch(tab: BrowserTab, x: Int, y: Int, finger: Int = 1) {
  tab.finger_down(css("canvas"), on_screen(tab, x), on_screen(tab, y), finger: finger)
}

fn slide(tab: BrowserTab, x: Int, y: Int, finger: Int = 1) {
  tab.finger_move(css("canvas"), on_screen(tab, x), on_screen(tab, y), finger: finger)
}

fn top_of_glass(tab: BrowserTab) -> F64 { tab.bounding_box(css("canvas")).y }

test "a click below the line flicks nothing, and says why" {
  tab = open_window(1)
  click_glass(tab, 200, 220)
  expect headline(tab) == "Amber to flick"
  expect tab.is_visible(out_of_range)
  flick(tab, 200, 200, 20)
  expect not tab.is_visible(out_of_range)
}

test "a double click flicks only once" {
  tab = open_window(1)
  point(tab, 200, 100)
  tab.double_click(css("canvas"))
  wait(1s)
  expect headline(tab) == "Teal to flick"
}

test "a stray second click doesn't flick for the next player, even far from the first" {
  tab = open_window(1)
  click_glass(tab, 200, 100)
  click_glass(tab, 500, 100)
  wait(1s)
  expect headline(tab) == "Teal to flick"
}

test "a right click flicks nothing" {
  tab = open_window(1)
  point(tab, 200, 100)
  tab.right_click(css("canvas"))
  expect headline(tab) == "Amber to flick"
}

test "a press that began during the race doesn't flick in the next heat" {
  tab = open_window(1)
  flick(tab, 200, 200, 40)
  flick(tab, 500, 200, 40)
  tab.pointer_down()
  wait_for(tab, "Teal to flick")
  tab.pointer_up()
  expect headline(tab) == "Teal to flick"
}

test "a press that's held while the keys flick doesn't carry over to the next player" {
  tab = open_window(1)
  point(tab, 200, 100)
  tab.pointer_down()
  tab.press("enter")
  wait(1s)
  point(tab, 500, 100)
  tab.pointer_up()
  expect headline(tab) == "Teal to flick"
}

test "a finger aims until it's lifted, and an interrupted touch flicks nothing" {
  tab = open_window(1)
  touch(tab, 100, 100)
  tab.cancel_touch()
  expect headline(tab) == "Amber to flick"

  touch(tab, 100, 200)
  slide(tab, 200, 100)
  tab.finger_up()
  wait(500ms)
  expect hue_at(tab, 200, 100) == :amber
}

test "a second finger takes the aim away, and neither finger flicks" {
  tab = open_window(1)
  touch(tab, 200, 100)
  expect advice(tab).starts_with("Lands as")
  touch(tab, 500, 100, finger: 2)
  tab.finger_up(finger: 2)
  slide(tab, 220, 100)
  expect advice(tab).starts_with("Pick a size")
  tab.finger_up()
  expect headline(tab) == "Amber to flick"
}

test "a swipe up from below the line scrolls the page, and flicks nothing" {
  tab = open_on_phone()
  box = tab.bounding_box(css("canvas"))
  tab.finger_down(css("canvas"), 180.0 - box.x, 400.0 - box.y)
  tab.finger_move(css("canvas"), 180.0 - box.x, 180.0 - box.y)
  tab.finger_up()
  expect flicked(tab) is none and not tab.is_disabled("Heats")
  expect top_of_glass(tab) < box.y - 150.0 and not tab.is_visible(out_of_range)
}

test "two fingers that spread flick nothing, and a tap and a drag then work as ever" {
  set_time_limit(120s)
  tab = open_on_phone()
  top = top_of_glass(tab)
  touch(tab, 320, 100)
  touch(tab, 400, 100, finger: 2)
  slide(tab, 220, 100)
  slide(tab, 500, 100, finger: 2)
  for finger in each([1, 2], [2, 1]) { tab.finger_up(finger: finger) }
  expect flicked(tab) is none

  touch(tab, 300, 400)
  tab.finger_up()
  expect flicked(tab) is none and tab.is_visible(out_of_range)

  touch(tab, 200, 100)
  slide(tab, 300, 150)
  tab.finger_up()
  expect flicked(tab) == some((300, 150)) and top_of_glass(tab) == top
}

fn double_click_here(tab: BrowserTab) {
  for _ in 0..2 {
    tab.pointer_down()
    tab.pointer_up()
    wait(150ms)
  }
}

test "neither a double click that closes the help nor a press from below the line flicks" {
  tab = open_by_link(42)
  point(tab, 30, 100)
  tab.press_in("How to play", "enter")
  double_click_here(tab)
  expect tab.count(css("dialog")) == 0 and flicked(tab) is none

  point(tab, 200, 400)
  tab.pointer_down()
  point(tab, 200, 100)
  tab.pointer_up()
  expect flicked(tab) is none and tab.is_visible(out_of_range)

  click_glass(tab, 200, 100)
  expect flicked(tab) == some((200, 100)) and headline(tab) == "Waiting for Teal"
}

test "a second click is part of a double click only within 40 of the screen's pixels" {
  (lower, words) = each((35.0, "Amber to flick"), (45.0, "Teal to flick"))
  tab = open_window(42)
  point(tab, 30, 100)
  tab.press_in("How to play", "enter")
  tab.pointer_down()
  tab.pointer_up()
  expect tab.count(css("dialog")) == 0
  wait(150ms)
  tab.point_at(css("canvas"), on_screen(tab, 30), on_screen(tab, 100) + lower)
  tab.pointer_down()
  tab.pointer_up()
  expect headline(tab) == words
}

// Pointer 0 is the mouse, and the others are fingers. One that's up goes down at a place. One
// that's down slides there, or else is let go.
data Step { pointer: Int, is_above: Bool = true, slides: Bool = false }

data Held { at: (Int, Int), may_flick: Bool }

fn let_go(tab: BrowserTab, pointer: Int) {
  if pointer == 0 { tab.pointer_up() } else { tab.finger_up(finger: pointer) }
}

// Expects a flick from just a lone press that began above the line, where it's let go.
fn expect_lone_presses_to_flick(steps: [Step]) {
  tab = open_by_link(42)
  var down = Map<Int, Held>()
  for index, step in steps {
    (pointer, x, y) = (step.pointer, 100 + 70 * index, if step.is_above { 200 } else { 220 })
    var expected: (Int, Int)? = none
    if not down.has(pointer) {
      for _, edit other in down { other.may_flick = false }
      down[pointer] = Held { at: (x, y), may_flick: step.is_above and down.size == 0 }
      if pointer == 0 {
        point(tab, x, y)
        tab.pointer_down()
      } else {
        touch(tab, x, y, finger: pointer)
      }
    } else if step.slides {
      down[pointer].at = (x, y)
      if pointer == 0 { point(tab, x, y) } else { slide(tab, x, y, finger: pointer) }
    } else if down.swap_remove(pointer) is some(press) {
      if press.may_flick and press.at.1 < 210 { expected = press.at }
      let_go(tab, pointer)
    }

    expect flicked(tab) == expected
    if expected is not none { return }
  }

  // Whatever went before, the next lone press counts.
  if down.any((_, press) => press.may_flick) { return }
  for pointer, _ in down { let_go(tab, pointer) }
  touch(tab, 50, 50)
  tab.finger_up()
  expect flicked(tab) == some((50, 50))
}

test "whatever the mouse and three fingers do, only a lone press from above the line flicks" {
  set_time_limit(120s)
  var rng = random.new(each(0..16)), steps = List<Step>()
  pointers = 2 + rng.below(3)
  for _ in 0..8 {
    steps.push(Step {
      pointer: rng.below(pointers),
      is_above: rng.chance(0.6),
      slides: rng.chance(0.4),
    })
  }

  expect_lone_presses_to_flick(steps)
}

test "a tap isn't alone while another pointer is down, even one that's scrolling the page" {
  set_time_limit(120s)
  (other, is_above, slides) = (each(0, 2), each(true, false), each(false, true))
  var steps: List<Step> = [Step { pointer: other, is_above }]
  if slides { steps.push(Step { pointer: other, is_above: true, slides }) }
  expect_lone_presses_to_flick(steps + List.filled(4, Step { pointer: 1 }))
}

test "a finger that's on the glass as a box opens doesn't stop the next press from flicking" {
  tab = open_by_link(42)
  touch(tab, 200, 400)
  tab.press_in("How to play", "enter")
  tab.finger_up()
  tab.press("escape")
  click_glass(tab, 200, 100)
  expect flicked(tab) == some((200, 100))
}

// Clicks or taps a point of the screen, where `target` is expected to be on top.
fn press_screen(tab: BrowserTab, target: Str, x: F64, y: F64, is_finger: Bool) {
  box = tab.bounding_box(target)
  if is_finger {
    tab.finger_down(target, x - box.x, y - box.y)
    tab.finger_up()
  } else {
    tab.point_at(target, x - box.x, y - box.y)
    tab.pointer_down()
    tab.pointer_up()
  }
}

test "a double click or tap that dismisses any box flicks nothing, though a later one there does" {
  set_time_limit(240s)
  (is_finger, gap) = (each(false, true), each(50ms, 450ms))
  (address, target) = each(
    ("/?window=42", css("dialog")),
    ("/?window=42&flicks=", "Dismiss"),
    ("/?window=42&flicks=3000.3000.20", "Keep mine"),
    ("/?window=42&flicks=3000.3000.20", "Use the link"),
  )

  tab = open_window(42)
  flick(tab, 30, 30, 30)

  // The screen is one on which the box is dismissed above the dotted line.
  if target == "Dismiss" { tab.resize(360, 300) }
  tab.visit(address)
  if target == css("dialog") { tab.click("How to play") } else { tab.resize(360, 300) }
  wait(3s)
  box = tab.bounding_box(target)
  (x, y) = if target == css("dialog") {
    (box.x - 40.0, 150.0)
  } else {
    (box.x + box.width / 2.0, box.y + box.height / 2.0)
  }

  press_screen(tab, target, x, y, is_finger)
  wait(gap)
  press_screen(tab, css("main"), x + 2.0, y - 2.0, is_finger)
  expect headline(tab) == "Teal to flick"
  wait(1s)
  press_screen(tab, css("main"), x, y, is_finger)
  expect headline(tab) == "They’re off!"
}
