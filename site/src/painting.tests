import test_tabs { BrowserTab, css, open_tab, wait }
import ./helpers { hue_at, on_screen, open_window, take_turn, wait_for }
import ./rules/derby { Derby }
import ./rules/fixtures { flick_at, race }
import ./rules/glass { pixel }
import ./rules/sill { Cup, Sill }
import ./rules/trails { height_of }

with test_tabs

test "the window is painted from corner to corner" {
  tab = open_tab("/")
  box = tab.bounding_box(css("canvas"))
  expect tab.color_at(css("canvas"), 2.0, 2.0).a == 255
  expect tab.color_at(css("canvas"), box.width - 3.0, box.height - 3.0).a == 255
}

fn middle(cup: Cup) -> Int { (cup.left + cup.right()) / 2 / pixel }

// Whether the strip that marks a cup is lit, at the foot of the glass.
fn is_marked(tab: BrowserTab, x: Int) -> Bool {
  tab.color_at(css("canvas"), on_screen(tab, x), on_screen(tab, 622)).r > 120
}

fn expect_marks(tab: BrowserTab, sill: Sill) {
  for cup in sill.cups {
    (left, right) = (cup.left / pixel, cup.right() / pixel)
    expect is_marked(tab, left + 3) and is_marked(tab, right - 3)
    expect not is_marked(tab, left - 3) and not is_marked(tab, right + 3)
  }
}

// Plays the first heat of window 2 on the page, and returns the same heat as the rules play it.
fn play_first_heat(tab: BrowserTab) -> Derby {
  var model = Derby(2)
  take_turn(tab, edit model, flick_at(300, 180, 40))
  take_turn(tab, edit model, flick_at(600, 60, 35))
  race(edit model)
  wait_for(tab, "All still")
  model
}

test "the marks on the sill are where the cups score, before and after they move" {
  tab = open_window(2)
  wait(500ms)
  expect_marks(tab, Derby(2).sill)
  var model = play_first_heat(tab)
  model.move_on()
  wait_for(tab, "Teal to flick")
  wait(1s)
  expect_marks(tab, model.sill)
}

test "each cup shows the color that it caught, and is emptied for the next heat" {
  tab = open_window(2)
  var model = play_first_heat(tab)
  wait(1s)
  hues = model.sill.cups.map(cup => hue_at(tab, middle(cup), 700))

  // The thimble is the last cup, and the dishes are the first two.
  expect hues[4] == :amber and hues[..2].has(:teal) and hues.count(hue => hue == :other) == 3
  model.move_on()
  wait_for(tab, "Teal to flick")
  wait(1s)
  expect model.sill.cups.all(cup => hue_at(tab, middle(cup), 700) == :other)
}

test "a trail is drawn where its water is, in the color of the drop that left it" {
  tab = open_window(2)
  model = play_first_heat(tab)
  for line in [8, 14, 20] {
    mark = model.pane.trails.lines[line].first_where(mark => mark.tint == some(:teal))
    (x, y) = ((mark?.x else panic("Teal wet this line")) / pixel, height_of(line) / pixel)
    wet = tab.color_at(css("canvas"), on_screen(tab, x), on_screen(tab, y))
    dry = tab.color_at(css("canvas"), on_screen(tab, x - 14), on_screen(tab, y))
    expect wet.g - wet.r > dry.g - dry.r + 20
  }
}
