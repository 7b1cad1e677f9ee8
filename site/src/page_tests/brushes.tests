// Brushing the sketch.
import shading { vec2 }
import test_tabs
import ./helpers/colors { brightness_near, look }
import ./helpers/hand { Device, Hand }
import ./helpers/tabs { open_room }

with test_tabs

test "each brush leaves its shade along the stroke" {
  set_time_limit(10m)
  tab = open_room()
  tab.click("Pause")
  for row, brush in ["Light", "Rub out", "Dark"] {
    tab.click(brush)
    Hand(tab).drag([:cm(60 + F32(row) * 30, 90), :cm(60 + F32(row) * 30, 139)])
  }

  look(tab)
  expect brightness_near(tab, vec2(60, 120)) > 220
  expect 170 < brightness_near(tab, vec2(90, 120)) < 205
  expect brightness_near(tab, vec2(120, 100)) < 140
}

test "either device can brush a stroke, and stops when it's lifted" {
  set_time_limit(10m)
  tab = open_room()
  var hand = Hand(tab, each(Device.mouse, Device.keyboard))
  tab.press("l")
  hand.move_to(:square(24, 32))
  hand.put_down()
  hand.move_to(:square(24, 108))
  hand.lift()
  hand.move_to(:square(175, 108))
  look(tab)
  for y in [32, 90, 108] { expect brightness_near(tab, vec2(24, F32(y))) > 200 }
  expect brightness_near(tab, vec2(156, 108)) < 140
}
