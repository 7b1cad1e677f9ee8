import test_tabs
import ./tabs { color, difference, look, look_after, open_room }

with test_tabs

test "a patch appears where the bed is tapped, and nowhere else" {
  tab = open_room()
  look(tab)
  (here, elsewhere) = (vec2(150, 110), vec2(30, 120))
  (bare, far) = (color(tab, here), color(tab, elsewhere))
  tabs.tap(tab, here)
  look_after(tab, 3s)
  expect difference(color(tab, here), bare) > 60
  expect difference(color(tab, elsewhere), far) < 20
}
