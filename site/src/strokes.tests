// Which parts of a stroke count. Pixels are from the top left corner of a window of 1280 by 800.
import shading { vec2 }
import test_tabs { BrowserTab }
import ./tabs {
  Device, brightness, color, drag_pixels, dye_told, figures, hold_along, look, open_with_patches,
  point_at_pixel, zoom_in,
}

with test_tabs

// ## Off the picture

// The blue patch is at about (440, 615), and the red one is behind the bottom bar.
fn open_at_edge() -> BrowserTab {
  tab = open_with_patches([(90, 100), (90, 120)])
  zoom_in(tab, 1)
  tab
}

fn expect_only_red_left(tab: BrowserTab) {
  expect figures(tab) == [81, 19, 200, 0, 300]
  tab.click("Show all")
  tabs.point(tab, vec2(90, 120))
  expect dye_told(tab) == "madder"
}

test "a drag that overshoots onto the bottom bar leaves the patch that's behind it" {
  set_time_limit(10m)
  tab = open_at_edge()
  drag_pixels(tab, [(440.0, 560.0), (440.0, 790.0)], device: each(Device.mouse, Device.finger))
  expect_only_red_left(tab)
}

const round_by_the_bar = [(300.0, 620.0), (300.0, 790.0), (600.0, 790.0), (600.0, 620.0)]

test "a drag that comes back into the picture goes on from there" {
  set_time_limit(10m)
  tab = open_at_edge()
  hold_along(tab, round_by_the_bar)
  expect figures(tab) == [162, 38, 100, 0, 300]
  point_at_pixel(tab, 440.0, 620.0)
  tab.pointer_up()
  expect_only_red_left(tab)
}

test "a brush shades nothing from off the picture, but its whole circle from the edge" {
  set_time_limit(10m)
  tab = open_at_edge()
  tab.click("Dark")
  drag_pixels(tab, round_by_the_bar)
  tab.click("Show all")
  look(tab)
  expect brightness(color(tab, vec2(92, 128))) > 170
  expect brightness(color(tab, vec2(73, 117))) < 140
}
