// The seam ripper, as it's used on the page.
import shading { vec2 }
import test_tabs { BrowserTab, becomes_true, css, wait }
import ./helpers/colors { color, count_chalk, count_changed, look, look_after }
import ./helpers/hand { Device, Hand, target_at }
import ./helpers/tabs {
  add_cloth, caption, dye_told, figure, figures, linen, notice, open_page, open_with_two_patches,
  question, start_over,
}

with test_tabs

// The only remnant is 10 cm broad, and gives a patch from (86, 66) to (95, 75).
fn open_with_patch(length: Int = 10) -> BrowserTab {
  tab = open_page()
  start_over(tab, "Bare bed", "None, I’ll fill it myself")
  add_cloth(tab, linen(length, 10))
  Hand(tab).tap(:square(90, 70))
  wait(4s)
  tab.press("u")
  tab
}

test "a drag by any device unpicks a patch, whose hole then waits for a different cloth" {
  set_time_limit(10m)
  tab = open_with_patch()
  expect figures(tab) == [81, 19, 0, 0, 100]
  expect notice(tab).starts_with("The bag is 15,700 cm² short of darks and 15,700 cm² of lights.")
  var hand = Hand(tab, each(Device.mouse, Device.finger, Device.keyboard))
  hand.drag([:square(70, 70), :square(110, 70)])
  expect figures(tab) == [0, 0, 100, 0, 100] and not tab.is_visible(css("dialog"))
  expect notice(tab).starts_with("The bag is 15,750 cm² short of darks and 15,750 cm² of lights.")

  tab.click("Patch")
  Hand(tab).tap(:square(90, 70))
  for pace in ["Slow", "Fast", "Pause"] {
    tab.click(pace)
    wait(2s)
    expect figures(tab) == [0, 0, 100, 0, 100]
    expect caption(tab).starts_with("The hole needs a different cloth.")
  }

  add_cloth(tab, linen(11, 10))
  add_cloth(tab, linen(20, 20))
  tab.click("Slow")
  expect becomes_true(3s, () => figure(tab, "shown") > 0)
  expect figures(tab) == [81, 19, 510, 0, 610]
}

test "a tap by any device unpicks just the piece under it, even while paused" {
  set_time_limit(10m)
  tab = open_with_patch(length: 13)
  tab.click("Pause")

  // What the patch left gave one strip of 2 × 9, on its right.
  expect figures(tab) == [99, 31, 0, 0, 130]
  var hand = Hand(tab, each(Device.mouse, Device.finger, Device.keyboard))
  hand.tap(:square(95, 70))
  expect figures(tab) == [81, 19, 30, 0, 130]
}

test "neither a tap that slips nor a ripper that's held still picks a second piece" {
  set_time_limit(10m)
  tab = open_with_patch(length: 13)
  if each(true, false) {
    Hand(tab).drag([:cm(94.8, 70), :cm(95.2, 70)])
    expect figure(tab, "shown") == 81
    return
  }

  add_cloth(tab, linen(44, 30))
  var hand = Hand(tab)
  hand.move_to(:square(90, 50))
  hand.put_down()
  hand.move_to(:square(90, 70))
  wait(30s)
  before = figures(tab)
  hand.lift()
  expect figures(tab) == before
}

test "a second finger ends a stroke, even once it has been lifted again" {
  set_time_limit(10m)
  tab = open_with_two_patches()
  expect figures(tab) == [162, 38, 100, 0, 300]
  (has_second_finger, after) = each((true, [162, 38, 100, 0, 300]), (false, [81, 19, 200, 0, 300]))
  var finger = Hand(tab, :finger)
  finger.hold_along([:cm(60, 70)])
  if has_second_finger { Hand(tab, :second_finger).tap(:cm(60, 100)) }
  finger.move_to(:cm(120, 70))
  finger.lift()
  expect figures(tab) == after
  Hand(tab).move_to(:cm(30, 25))
  expect dye_told(tab) == "indigo"
}

test "the ripper outlines one piece, which is then seen to fly off and leave a chalked hole" {
  set_time_limit(10m)
  tab = open_with_patch(length: 13)
  tab.click("Pause")
  (patch_edge, on_strip) = (vec2(87, 66.15), vec2(96, 70))
  Hand(tab).move_to(:cm(90, 70))
  look(tab)
  expect count_chalk(tab, patch_edge) > 0
  Hand(tab).move_to(target_at(on_strip))
  look(tab)
  expect count_chalk(tab, patch_edge) == 0

  // The scrap is about 10 cm across, and these points are 7 cm apart, between the bed and the bag.
  midway = List.filled_by(48, k => vec2(140 + F32(k / 6) * 7, 20 + F32(k % 6) * 7))
  bare = midway.map(at => color(tab, at))
  Hand(tab).drag([:cm(90, 50), :cm(90, 90)])
  wait(500ms)
  expect count_changed(bare, midway.map(at => color(tab, at))) > 0
  look_after(tab, 1s)
  expect count_changed(bare, midway.map(at => color(tab, at))) == 0
  expect count_chalk(tab, patch_edge) > 0
}

// ## The question

test "by any device, a tap on a patch asks, and its block can be taken out and begun again" {
  set_time_limit(10m)
  tab = open_with_patch()
  var hand = Hand(tab, each(Device.mouse, Device.finger, Device.keyboard))
  hand.tap(:square(90, 70))
  expect question(tab) == "Unpick just this piece, or take out its whole block, of 1 piece?"
  tab.click("Cancel")
  expect figures(tab) == [81, 19, 0, 0, 100] and question(tab) == ""
  expect tab.attribute("Steady", "aria-pressed") == "true"

  // The keyboard's cursor went with the focus, so it has to be brought out again.
  hand.move_to(:square(91, 70))
  hand.tap(:square(90, 70))
  tab.click("The whole block")
  expect figures(tab) == [0, 0, 100, 0, 100] and tab.attribute("Pause", "aria-pressed") == "true"
  tab.click("Fast")
  wait(2s)
  expect figures(tab) == [0, 0, 100, 0, 100] and caption(tab).starts_with("Brush light and dark")
  tab.click("Patch")
  Hand(tab).tap(:square(90, 70))
  wait(1s)
  expect figures(tab) == [81, 19, 0, 0, 100]
}

test "just the patch leaves a chalked hole, and the whole block leaves no chalk" {
  set_time_limit(10m)
  tab = open_with_patch(length: 13)
  (answer, shown, pace) = each(("Just this piece", 18, "Steady"), ("The whole block", 0, "Pause"))
  Hand(tab).tap(:cm(90, 70))
  expect question(tab).ends_with("of 2 pieces?")
  tab.click(answer)
  expect figure(tab, "shown") == shown and tab.attribute(pace, "aria-pressed") == "true"
  look_after(tab, 1s)

  // These are on the patch's top edge, and on the bottom of the strip that's waiting below it.
  for edge in [vec2(87, 66.15), vec2(87, 77.15)] {
    expect (count_chalk(tab, edge) > 0) == (shown > 0)
  }
}

test "sewing waits while it asks, and backing out leaves the quilt going by itself" {
  set_time_limit(10m)
  tab = open_page()
  start_over(tab, "Bare bed", "Plenty")
  Hand(tab).tap(:cm(90, 70))
  wait(3s)
  tab.click("By itself")
  tab.press("u")
  Hand(tab).tap(:cm(90, 70))
  (before, asked) = (figures(tab), question(tab))
  tab.press("b")
  wait(3s)
  expect figures(tab) == before and question(tab) == asked and asked != ""
  tab.press("escape")
  expect figures(tab) == before and question(tab) == "" and tab.is_checked("By itself")
  wait(1s)
  expect figure(tab, "shown") > before[0]
}

test "a touch that's interrupted asks nothing, and the next tap does" {
  set_time_limit(10m)
  tab = open_with_two_patches()
  Hand(tab, :finger).hold_along([:cm(90, 70)])
  tab.cancel_touch()
  expect question(tab) == "" and figures(tab) == [162, 38, 100, 0, 300]
  Hand(tab, :finger).tap(:cm(90, 70))
  expect question(tab) != ""
}

test "Space asks only once it's let go, and not if the focus has left the bed in between" {
  set_time_limit(10m)
  tab = open_with_two_patches()
  var keys = Hand(tab, :keyboard)
  keys.put_down()
  expect question(tab) == ""
  has_left = each(false, true)
  if has_left {
    for key in ["tab", "shift+tab"] { tab.press(key) }
  }

  expect tab.is_focused(css("main canvas"))
  keys.lift()
  expect (question(tab) == "") == has_left
}
