// The shortcuts, and reaching the bed by Tab. Most other files try the keyboard's cursor too.
import shading { vec2 }
import test_tabs { css, wait }
import ./helpers/colors { count_chalk, look, look_after }
import ./helpers/tabs { caption, figure, open_room }

with test_tabs

test "keys pick the tools, and start a block" {
  set_time_limit(10m)
  tab = open_room()
  tab.press("d")
  expect tab.attribute("Dark", "aria-pressed") == "true"
  tab.press("b")
  wait(1s)
  expect figure(tab, "shown") >= 81
}

test "Tab reaches the bed and shows a cursor, where Enter starts a block" {
  set_time_limit(10m)
  tab = open_room()
  tab.press_in("New quilt", "tab")
  expect tab.is_focused(css("main canvas")) and tab.is_visible(css(".key-help"))
  look(tab)
  expect count_chalk(tab, vec2(91.5, 70.65)) > 0
  tab.press("enter")
  look_after(tab, 3s)
  expect caption(tab).starts_with("9 × 9 cm of ")
  tab.press("tab")
  expect caption(tab).starts_with("Tap the bare bed") and not tab.is_visible(css(".key-help"))
}
