// Starting a block with Patch.
import shading { vec2 }
import test_tabs { wait }
import ./helpers/colors { color, difference, look, look_after }
import ./helpers/hand { Device, Hand, target_at }
import ./helpers/tabs {
  add_cloth, caption, dye_told, figure, figures, open_page, open_room, open_with_two_patches,
  start_over,
}

with test_tabs

test "a patch appears where the bed is tapped, and nowhere else" {
  set_time_limit(10m)
  tab = open_room()
  look(tab)
  (here, elsewhere) = (vec2(150, 110), vec2(30, 120))
  (bare, far) = (color(tab, here), color(tab, elsewhere))
  Hand(tab).tap(target_at(here))
  look_after(tab, 3s)
  expect difference(color(tab, here), bare) > 60
  expect difference(color(tab, elsewhere), far) < 20
}

test "a block is of the kind that was chosen" {
  set_time_limit(10m)
  (kind, left_strip) = each(("Log cabin", "5 × 14 cm"), ("Courthouse steps", "5 × 9 cm"))
  tab = open_page()
  start_over(tab, "Bare bed", "Barely enough")
  tab.type("Kind of block", kind)
  Hand(tab).tap(:square(90, 70))
  wait(5s)
  Hand(tab).move_to(:cm(84, 70))
  expect caption(tab).starts_with(left_strip)
}

test "either device can start a block on any spot, ask for a story and tap the bag" {
  set_time_limit(10m)
  tab = open_room()
  var hand = Hand(tab, each(Device.mouse, Device.keyboard))
  hand.tap(:square(43, 107))
  wait(4s)

  // The patch runs from 39 to 48 across, and from 103 to 112 down.
  for (x, y, is_on_patch) in [
    (39, 103, true), (38, 103, false), (47, 111, true), (47, 112, false),
  ] {
    hand.move_to(:square(x, y))
    expect caption(tab).starts_with("9 × 9 cm of ") == is_on_patch
  }

  total = figure(tab, "total")
  hand.tap(:square(232, 27))
  expect 4000 < figure(tab, "total") - total < 5400
}

test "Space starts a block as it goes down, so zooming before it's let go doesn't stop that" {
  set_time_limit(10m)
  tab = open_with_two_patches()
  tab.click("Patch")
  Hand(tab, :keyboard).move_to(:square(130, 70))
  tab.click("By itself")
  var keys = Hand(tab, :keyboard)
  expect tab.is_checked("By itself")
  keys.put_down()
  expect not tab.is_checked("By itself")
  tab.press("+")
  keys.lift()
  tab.click("Steady")
  wait(4s)
  expect figures(tab) == [243, 57, 0, 0, 300]

  // A caption only tells a piece's story while the bag has cloth.
  tab.click("Pause")
  add_cloth(tab)
  tab.click("Show all")
  Hand(tab).move_to(:square(130, 70))
  expect dye_told(tab) == "moss"
}
