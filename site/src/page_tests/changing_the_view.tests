// Zooming, panning and resizing, and what they do to a pointer that's resting or held.
import random
import shading { vec2 }
import test_tabs { BrowserTab, css, wait }
import ./helpers/colors { brightness, color, look }
import ./helpers/hand { Device, Hand }
import ./helpers/tabs {
  caption, dye_told, figures, middle_pixel_of, notice, open_page, open_room, open_with_cabin,
  open_with_patches, piece_count, sew_holes, zoom_in,
}

with test_tabs

test "the room can be zoomed and dragged" {
  set_time_limit(10m)
  tab = open_room()
  tab.click("Zoom in")
  Hand(tab).drag([:cm(0, 0), :cm(270, 0)])
  look(tab)

  // At twice the size, with the room's left edge at the window's, a pillow reaches this far.
  pillow = color(tab, vec2(10, 110))
  expect brightness(pillow) > 200 and pillow.r > pillow.b
}

test "the keys zoom, and the view follows the cursor to the room's edge" {
  set_time_limit(10m)
  tab = open_room()
  var hand = Hand(tab, :keyboard)
  tab.press("+")
  hand.move_to(:square(-60, 70))
  look(tab)

  // At twice the size, with the room's left edge at the window's, a pillow reaches this far.
  pillow = color(tab, vec2(10, 110))
  expect brightness(pillow) > 200 and pillow.r > pillow.b
  tab.press("0")
  expect tab.attribute("Zoom out", "aria-disabled") == "true"
}

test "the wheel zooms, and so do two fingers, without brushing" {
  set_time_limit(10m)
  tab = open_page()
  tab.click("Dark")
  expect tab.attribute("Zoom out", "aria-disabled") == "true"
  if each(true, false) {
    tab.scroll_by(css("main canvas"), 0.0, -300.0)
  } else {
    var first = Hand(tab, :finger)
    first.hold_along([:pixel(300.0, 294.0)])
    Hand(tab, :second_finger).drag([:pixel(340.0, 294.0), :pixel(440.0, 294.0)])
    first.lift()
  }

  expect tab.attribute("Zoom out", "aria-disabled") != "true"
  expect tab.is_checked("By itself")
}

// ## Every way to change the view

type Change = scroll_in | scroll_out | plus | zero | there_and_back | arrow | button | resize

fn change_view(tab: BrowserTab, change: Change) {
  match change {
    :scroll_in => tab.scroll_by(css("main canvas"), 0.0, -200.0)
    :scroll_out => tab.scroll_by(css("main canvas"), 0.0, 200.0)
    :plus => tab.press_in(css("main canvas"), "+")
    :zero => tab.press_in(css("main canvas"), "0")
    :there_and_back => for key in ["+", "-"] { tab.press_in(css("main canvas"), key) }
    :arrow => tab.press_in(css("main canvas"), "left")
    :button => tab.press_in("Zoom out", "enter")
    :resize => tab.resize(1000, 700)
  }
}

fn scroll_all_the_way_out(tab: BrowserTab) {
  while tab.attribute("Zoom out", "aria-disabled") != "true" {
    tab.scroll_by(css("main canvas"), 0.0, 300.0)
  }
}

fn reset_view(tab: BrowserTab) {
  tab.resize(1280, 800)
  wait(500ms)
  scroll_all_the_way_out(tab)
  zoom_in(tab, 2)
}

// Pixel (300, 200) is on the madder patch, and with the whole room in view it's on the gold one.
fn open_on_diagonal() -> BrowserTab {
  tab = open_with_patches([(30, 25), (68, 44), (105, 64)])
  zoom_in(tab, 3)
  tab
}

// ## Under a resting pointer

// Whether there's any yellow chalk in the 7 cm to the right of this spot.
fn is_outlined(tab: BrowserTab, x: F32, y: F32) -> Bool {
  edge = List.filled_by(24, k => color(tab, vec2(x + F32(k % 8), y - F32(k / 8) * 0.15)))
  edge.any(seen => seen.r > 200 and seen.g > 180 and seen.b < seen.g - 50)
}

test "after scrolling out, the piece that's now under the mouse is outlined and described" {
  set_time_limit(10m)
  tab = open_on_diagonal()
  Hand(tab).move_to(:pixel(300.0, 200.0))
  expect dye_told(tab) == "madder"
  scroll_all_the_way_out(tab)
  expect dye_told(tab) == "gold" and figures(tab) == [243, 57, 100, 0, 400]
  look(tab)
  expect is_outlined(tab, 26, 21) and not is_outlined(tab, 101, 60)
}

// The arrows are left out, since they hand the pointing over to the keyboard's cursor.
const changes_at_rest = Change.all.filter(change => change != :arrow)

test "however the view changes, a resting mouse is told what one that came there afresh would be" {
  set_time_limit(10m)
  tab = open_with_cabin()
  var rng = random.new(1)
  for change in changes_at_rest {
    for has_closed_dialog in [false, true] {
      reset_view(tab)
      var x = F64(rng.between(150, 500)), y = F64(rng.between(150, 500))
      Hand(tab).move_to(:pixel(x, y))

      // This uncovers the picture under a mouse that hasn't moved on it.
      if has_closed_dialog {
        tab.click("New quilt")
        (x, y) = middle_pixel_of(tab, "Keep this one")
        tab.click("Keep this one")
      }

      change_view(tab, change)
      wait(250ms)
      at_rest = caption(tab)
      for across in [x + 50.0, x] { Hand(tab).move_to(:pixel(across, y)) }
      expect (change, has_closed_dialog, at_rest) == (change, has_closed_dialog, caption(tab))
    }
  }
}

test "a brush's circle stays round a resting mouse" {
  set_time_limit(10m)
  tab = open_with_patches([])
  tab.click("Dark")
  zoom_in(tab, 3)
  Hand(tab).move_to(:pixel(300.0, 200.0))
  scroll_all_the_way_out(tab)
  look(tab)
  expect is_outlined(tab, 27, 12.6) and not is_outlined(tab, 102, 51.6)
}

test "the keyboard's cursor, and a piece that a finger tapped, stay put as the view changes" {
  set_time_limit(10m)
  tab = open_with_patches([(90, 70)])
  tab.click("Patch")
  for device in [Device.keyboard, Device.finger] {
    var hand = Hand(tab, device)
    hand.tap(:square(90, 70))
    for change in changes_at_rest {
      // The cursor is put away when the focus leaves the bed.
      if device == :keyboard and change == :button { continue }
      change_view(tab, change)
      wait(250ms)
      expect (device, change, dye_told(tab)) == (device, change, "madder")
    }

    tab.resize(1280, 800)
    tab.click("Show all")
  }
}

test "while the keyboard's cursor is out of sight, Space only brings it back" {
  set_time_limit(10m)
  tab = open_with_patches([(10, 10)])
  var hand = Hand(tab, :keyboard)
  hand.move_to(:square(10, 10))
  for _ in 0..3 { change_view(tab, :scroll_in) }
  hand.tap(:square(10, 10))
  expect not tab.is_visible(css("dialog"))
  hand.tap(:square(10, 10))
  expect tab.is_visible(css("dialog"))
}

// ## Under a held press

test "scrolling out during a drag unpicks nothing, and the drag goes on from the new spot" {
  set_time_limit(10m)
  tab = open_on_diagonal()
  var mouse = Hand(tab)
  mouse.hold_along([:pixel(300.0, 200.0), :pixel(312.0, 200.0)])
  scroll_all_the_way_out(tab)
  moves_on = each(false, true)
  if moves_on { mouse.move_to(:pixel(312.0, 212.0)) }
  mouse.lift()
  expect figures(tab) == (if moves_on { [81, 19, 300, 0, 400] } else { [162, 38, 200, 0, 400] })
  Hand(tab).move_to(:cm(68, 44))
  expect dye_told(tab) == "indigo"
}

// By itself goes off if the quilt, the sketch or the bag is changed, or the bed is tapped.
fn state_of(tab: BrowserTab) -> (Int, Text, Bool, Bool) {
  (piece_count(tab), notice(tab), tab.is_checked("By itself"), tab.is_visible(css("dialog")))
}

test "with any tool held, no change of view does anything, and nor does letting go after it" {
  set_time_limit(10m)
  tool = each("Unpick", "Dark", "Patch")
  tab = if tool == "Unpick" { open_with_cabin() } else { open_with_patches([]) }
  tab.click(tool)
  var mouse = Hand(tab), rng = random.new(1)
  for change in Change.all {
    for has_moved in [false, true] {
      reset_view(tab)
      if not tab.is_checked("By itself") { tab.click("By itself") }
      (x, y) = (F64(rng.between(150, 500)), F64(rng.between(150, 500)))
      mouse.hold_along([:pixel(x, y), :pixel(x + (if has_moved { 20.0 } else { 1.0 }), y)])
      before = state_of(tab)
      change_view(tab, change)
      wait(500ms)
      mouse.lift()
      expect (change, has_moved, state_of(tab)) == (change, has_moved, before)
    }
  }
}

test "a drag that goes on after a change of view takes just what a fresh one would" {
  set_time_limit(10m)
  tab = open_with_cabin()
  var mouse = Hand(tab)
  for turn, change in [Change.scroll_out, Change.zero, Change.resize] {
    for is_fresh_first in [false, true] {
      y = F64(turn) * 100.0 + (if is_fresh_first { 250.0 } else { 200.0 })
      var taken = List<Int>()
      for is_fresh in [is_fresh_first, not is_fresh_first] {
        reset_view(tab)
        if not is_fresh { mouse.hold_along([:pixel(380.0, y), :pixel(400.0, y)]) }
        before = piece_count(tab)
        change_view(tab, change)
        wait(500ms)
        if is_fresh { mouse.hold_along([:pixel(400.0, y)]) }
        mouse.move_to(:pixel(550.0, y))
        mouse.lift()
        taken.push(before - piece_count(tab))
      }

      expect taken[0] > 0 and (change, taken[1]) == (change, 0)
      sew_holes(tab)
    }
  }
}

test "zooming with Space held isn't a tap, though the cursor stays on its piece" {
  set_time_limit(10m)
  tab = open_with_patches([(90, 70)])
  var hand = Hand(tab, :keyboard)
  for change in [Change.plus, Change.scroll_in] {
    hand.put_down()
    change_view(tab, change)
    hand.lift()
    expect not tab.is_visible(css("dialog")) and dye_told(tab) == "madder"
  }

  hand.tap(:square(90, 70))
  expect tab.is_visible(css("dialog"))
}
