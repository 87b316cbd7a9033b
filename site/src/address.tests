import test_tabs { open_tab }
import ./helpers { open_window, water }

with test_tabs

test "after New derby, the address opens the same glass for a friend" {
  set_time_limit(120s)
  tab = open_window(42)
  tab.click("New derby")
  expect water(open_tab(tab.address(), browser: "friend")) == water(tab)
}
