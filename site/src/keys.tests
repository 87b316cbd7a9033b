import test_tabs { BrowserTab, css, wait }
import ./helpers { headline, hue_at, on_screen, open_window }

with test_tabs

test "the keys aim, size and flick a drop" {
  tab = open_window(1)
  tab.focus(css("canvas"))
  for key in ["left", "left", "up", "up", "up", "up", "shift+left", "-", "-", "-", "="] {
    tab.press(key)
  }

  expect tab.value("Drop size") == "28"
  tab.press("enter")
  wait(500ms)
  expect hue_at(tab, 360 - 26, 105 - 48) == :amber and headline(tab) == "Teal to flick"
}

test "+ makes the drop larger, on a keyboard where it's typed with Shift" {
  tab = open_window(1)
  tab.press_in(css("canvas"), "shift+=")
  expect tab.value("Drop size") == "31"
}

// Shift may be needed to type a key, or may still be held from aiming finely.
test "every key in the help does something, with or without Shift" {
  set_time_limit(120s)
  (command, has_shift) = (each(main_commands), each(false, true))
  key = if command.keys == "plus" { "+" } else { command.keys }
  tab = open_window(1)
  tab.focus(css("canvas"))
  before = tab.screen()
  if has_shift { tab.key_down("shift") }
  tab.key_down(key)
  expect tab.screen() != before
}

test "Enter shows the aim before it flicks, and holding it down flicks nothing" {
  tab = open_window(1)
  tab.focus(css("canvas"))
  tab.key_down("enter")
  tab.key_repeat("enter")
  tab.key_up("enter")
  expect headline(tab) == "Amber to flick" and tab.has_text(css(".turn .advice"), "Lands as")
  tab.press("space")
  expect headline(tab) == "Teal to flick"
}

test "the keys can't take the aim out of range, or the size past its limits" {
  tab = open_window(1)
  tab.focus(css("canvas"))
  for _ in 0..12 {
    tab.press("down")
    tab.press("=")
  }

  expect tab.value("Drop size") == "40"
  tab.press("enter")
  wait(500ms)
  expect hue_at(tab, 360, 210) == :amber
}

// Amber flicks at the keys' starting place, so Teal's aim starts in the middle of Amber's circle.
fn open_at_answer() -> BrowserTab {
  tab = open_window(1)
  tab.focus(css("canvas"))
  tab.press("enter")
  tab.press("enter")
  wait(500ms)
  tab
}

test "the keys can aim at every pixel, as a mouse can" {
  set_time_limit(120s)
  arrow = each("left", "right", "up", "down")
  tab = open_at_answer()
  for _ in 0..4 { tab.press(arrow) }
  for pixels_away in 48..=60 {
    advice = if pixels_away < 60 { "too close" } else { "Lands as" }
    expect tab.has_text(css(".turn .advice"), advice)
    tab.press("shift+{arrow}")
  }
}

fn brightness(tab: BrowserTab, x: Int, y: Int) -> Int {
  color = tab.color_at(css("canvas"), on_screen(tab, x), on_screen(tab, y))
  color.g + color.b
}

test "the keys' aim can be seen inside the rival's circle" {
  tab = open_at_answer()
  wait(1s)
  before = brightness(tab, 384, 129)
  for key in ["right", "right", "down", "down"] { tab.press(key) }
  wait(500ms)
  expect brightness(tab, 384, 129) > before + 60
}

test "the aim is drawn at each place that the keys take it to, and only while it's there" {
  set_time_limit(120s)
  (arrow, right, down) = each(("left", -12, 0), ("up", 0, -12), ("down", 0, 12))
  tab = open_at_answer()
  wait(1s)
  stops = List.filled_by(7, step => (360 + right * step, 105 + down * step))
  plain = stops.map(((x, y)) => brightness(tab, x, y))
  tab.press("enter")
  for step, (x, y) in stops {
    wait(500ms)
    expect brightness(tab, x, y) > plain[step] + 60
    tab.press(arrow)
  }

  expect brightness(tab, 360, 105) == plain[0]
}
