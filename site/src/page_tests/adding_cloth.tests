// Putting cloth in the bag.
import shading { vec2 }
import test_tabs { css, wait }
import ../scene/floor_plan { wide }
import ./helpers/colors { brightness, colors_near, look, look_after }
import ./helpers/hand { Hand, target_at }
import ./helpers/tabs { Remnant, caption, figure, make_up, open_page, open_room, start_over }

with test_tabs

test "a made-up remnant is previewed, and lands in the bag" {
  set_time_limit(10m)
  tab = open_room()
  tab.click("Pause")
  (bag, total) = (figure(tab, "bag"), figure(tab, "total"))
  make_up(tab, Remnant { print: "linen", dye: "madder", length: 40, breadth: 10 })
  look(tab)
  preview = tab.bounding_box(css(".preview"))
  cloth = tab.color_at(css(".preview"), preview.width * 0.25, preview.height * 0.5)
  beyond = tab.color_at(css(".preview"), preview.width * 0.5, preview.height * 0.25)
  expect cloth.r > cloth.g + 60 and beyond.g > beyond.r
  tab.click("Put it in the bag")
  expect figure(tab, "bag") == bag + 400 and figure(tab, "total") == total + 400
}

test "a tap on the bag adds an armful" {
  set_time_limit(10m)
  tab = open_room()
  total = figure(tab, "total")
  Hand(tab).tap(target_at(wide.mat))
  expect figure(tab, "total") == total
  tab.click(each("Patch", "Dark"))
  Hand(tab).tap(target_at(wide.bag))
  expect 4000 < figure(tab, "total") - total < 5400
}

test "with an empty bag the patch waits, until there's cloth for it" {
  set_time_limit(10m)
  tab = open_page()
  start_over(tab, "Bare bed", "None, I’ll fill it myself")
  expect caption(tab).starts_with("The bag is empty.")
  Hand(tab).tap(:cm(90, 70))
  look_after(tab, 3s)
  expect tab.texts(css(".accounts dd")) == ["0", "0", "0", "0", "0 cm²"]
  expect colors_near(tab, wide.bag - vec2(12, 0), 4).all(seen => 60 < brightness(seen) < 130)
  tab.set_gpu_drawing(false)
  tab.click("Add cloth")
  tab.click("Add an armful at random")
  wait(1s)
  expect figure(tab, "shown") >= 81
}
