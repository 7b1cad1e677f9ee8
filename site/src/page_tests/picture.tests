// What's drawn: the room, the bag, the cutting, and the quilting.
import shading { vec2 }
import test_tabs { becomes_true, css }
import ../scene/floor_plan { wide }
import ./helpers/colors {
  brightness, brightness_near, color, colors_near, count_changed, look, look_after,
}
import ./helpers/hand { Hand }
import ./helpers/tabs { caption, figure, notice, open_page, open_room, start_over }

with test_tabs

test "the room has a wooden floor, white pillows, a ginger cat, and the sketch chalked on the bed" {
  set_time_limit(10m)
  tab = open_room()
  look(tab)
  boards = color(tab, vec2(90, -8))
  expect boards.r > boards.g + 20 and boards.g > boards.b + 20
  expect brightness(color(tab, vec2(-17, 36))) > 200
  fur = color(tab, wide.cat - 5)
  expect fur.r > fur.b + 100
  expect brightness(color(tab, vec2(90, 122))) > 210
  expect brightness(color(tab, vec2(24, 108))) < 130
}

test "the bag has its lights on the left and its darks on the right, beside a green mat" {
  set_time_limit(10m)
  tab = open_room()
  look(tab)
  expect brightness_near(tab, wide.bag - vec2(16, 0)) > 160
  expect brightness_near(tab, wide.bag + vec2(16, 0)) < 90
  mat = color(tab, wide.mat + vec2(32, 22))
  expect mat.g > mat.r + 30 and mat.g > mat.b
}

test "slivers collect in the basket" {
  set_time_limit(10m)
  tab = open_room()
  look(tab)
  empty = colors_near(tab, wide.basket, 3)
  Hand(tab).tap(:cm(90, 70))
  look_after(tab, 90s)
  expect count_changed(empty, colors_near(tab, wide.basket, 3)) >= 3
}

test "a scrap lies on the mat while it's cut" {
  set_time_limit(10m)
  tab = open_room()
  look(tab)
  cutting_place = wide.mat - vec2(14, 9)
  bare = colors_near(tab, cutting_place, 3)
  Hand(tab).tap(:cm(90, 70))
  look_after(tab, 500ms)
  expect count_changed(bare, colors_near(tab, cutting_place, 3)) >= 7
}

test "a tap is outlined in chalk at once, and the scissors leave their corner to cut it" {
  set_time_limit(10m)
  tab = open_room()
  tab.click("Pause")
  Hand(tab).tap(:square(90, 110))
  look(tab)
  outline = List.filled_by(8, k => color(tab, vec2(88 + F32(k) * 0.5, 106)))
  expect outline.any(seen => brightness(seen) < 200)
  blade = wide.mat + vec2(-19, 17.2)
  expect brightness(color(tab, blade)) > 170
  tab.click("Steady")
  look_after(tab, 1s)
  expect brightness(color(tab, blade)) < 130
}

test "the quilt covers the bed, and is then quilted" {
  set_time_limit(10m)
  tab = open_page()
  start_over(tab, "Heart", "Plenty")
  Hand(tab).tap(:cm(20, 20))
  tab.click("Fast")
  expect becomes_true(60s, () => caption(tab).starts_with("The bed is covered."))
  expect figure(tab, "shown") == 180 * 140 and notice(tab) == ""
  expect tab.has_text(css(".tally"), " pieces, 100% of the bed")
  tab.click("Pause")
  look(tab)
  expect brightness_near(tab, vec2(90, 75)) > 160 and brightness_near(tab, vec2(20, 115)) < 110

  // This point is on an arc of a fan that the stitching has yet to reach.
  unquilted = colors_near(tab, vec2(90.6, 90.6), 0.4)
  tab.set_gpu_drawing(false)
  tab.click("Fast")
  look_after(tab, 3s)
  expect caption(tab).starts_with("It’s finished.")
  expect colors_near(tab, vec2(90.6, 90.6), 0.4).sum(brightness) < unquilted.sum(brightness) - 30
}
