import test_tabs { BrowserTab, css, wait }
import ./helpers { flick, open_window, rows, wait_for }

with test_tabs

// Plays on from the end of the first heat, until the result opens.
fn play_out(tab: BrowserTab) {
  for heat in 2..=6 {
    wait_for(tab, if heat % 2 == 1 { "Amber to flick" } else { "Teal to flick" })
    flick(tab, 100, 200, 5)
    flick(tab, 600, 200, 5)
    wait_for(tab, "All still")
  }

  wait(3s)
}

test "a heat's summary and its row say whether a drop was taken, with or without a reload" {
  set_time_limit(240s)
  (size, y, amber, teal) =
    each((20, 38, "Taken", "174 × 1 = 174 ★"), (10, 35, "Nothing home", "149 × 1 = 149 ★"))
  reloads = each(false, true)
  tab = open_window(42)
  flick(tab, 200, 100, size)
  flick(tab, 200, y, 40)
  wait_for(tab, "All still")
  if reloads { tab.reload() }
  expect tab.texts(css(".summary")) == ["Amber {amber}", "Teal {teal}"]
  play_out(tab)
  expect rows(tab)[0] == "1 {amber} {teal}"
}
