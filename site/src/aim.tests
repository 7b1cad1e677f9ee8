// Which piece the pointer is on. Pixels are from the top left corner of a window of 1280 by 800.
import random
import shading { vec2 }
import test_tabs { BrowserTab, wait }
import ./hand { Device, Hand }
import ./tabs {
  Change, caption, change_view, color_at, dye_told, figures, look, open_with_patches, reset_view,
  zoom_in,
}

with test_tabs

// ## Near a seam

// A red patch and a blue one, whose seam is drawn at about (435, 377).
fn open_on_seam() -> BrowserTab {
  tab = open_with_patches([(114, 70), (105, 70)])
  zoom_in(tab, 3)
  tab
}

// The dyes that are left on either side of that seam.
fn dyes_left(tab: BrowserTab) -> List<Text> {
  [300.0, 580.0].map(x => {
    Hand(tab).move_to(:pixel(x, 377.0))
    Text(dye_told(tab))
  })
}

test "8 pixels from a seam, pointing and tapping go by the patch that's seen there" {
  set_time_limit(10m)
  tab = open_on_seam()
  Hand(tab).move_to(:pixel(443.0, 377.0))
  expect dye_told(tab) == "indigo"
  Hand(tab).tap(:pixel(443.0, 377.0))
  tab.click("Just this piece")
  expect figures(tab) == [81, 19, 200, 0, 300] and dyes_left(tab) == ["madder", ""]
}

test "a drag beside a seam takes just the patch on its own side" {
  set_time_limit(10m)
  tab = open_on_seam()
  x = each(443.0, 427.0)
  Hand(tab).drag([:pixel(x, 360.0), :pixel(x, 394.0)])
  expect dyes_left(tab) == (if x == 443.0 { ["madder", ""] } else { ["", "indigo"] })
}

// The seam at x = 100 is drawn at 99.4 here, so the middle of the last red square looks blue.
test "the keyboard's cursor is seen on the piece that it takes, and Patch still goes by the square" {
  set_time_limit(10m)
  tab = open_with_patches([(104, 22), (95, 22)])
  var hand = Hand(tab, :keyboard)
  hand.move_to(:square(99, 22))
  expect dye_told(tab) == "madder"
  look(tab)
  is_chalked = [98.9, 99.6].map(
    x => [25.5, 26.0, 26.5, 27.0].any(y => tabs.color(tab, vec2(F32(x), F32(y))).g > 150)
  )
  tab.set_gpu_drawing(false)
  expect is_chalked == [true, false]
  hand.tap(:square(99, 22))
  tab.click("The whole block")
  Hand(tab).move_to(:square(99, 22))
  expect figures(tab) == [81, 19, 200, 0, 300] and dye_told(tab) == "indigo"

  // That square is bare now, though the blue patch is seen on it.
  tab.click("Patch")
  wait(1s)
  Hand(tab).tap(:square(99, 22))
  tab.click("Fast")
  wait(2s)
  expect figures(tab)[0] > 81
}

// The further a seam is from the middle of the room, the more a slip in the camera would show.
test "on the screen, the caption changes within a pixel of where the color does" {
  set_time_limit(10m)
  tab = open_with_patches([(13, 70), (4, 70)])
  tab.click("Patch")
  zoom_in(tab, 2)

  // This brings the seam to the middle of the window.
  for _ in 0..2 { Hand(tab).drag([:pixel(100.0, 100.0), :pixel(950.0, 100.0)]) }
  for zoom in [4.0, 8.0] {
    look(tab)
    seams = [-3.0, 0.0, 3.0].map(down => (first_blue(tab, 377.0 + down * 4.0 * zoom), down))
    tab.set_gpu_drawing(false)
    for (x, down) in seams {
      told = [x - 1.0, x + 1.0].map(near => {
        Hand(tab).move_to(:pixel(near, 377.0 + down * 4.0 * zoom))
        Text(dye_told(tab))
      })

      expect (zoom, x, told) == (zoom, x, ["madder", "indigo"])
    }

    if zoom == 4.0 { zoom_in(tab, 1) }
  }
}

// Where red gives way to blue on a row, near the middle of the window.
fn first_blue(tab: BrowserTab, y: F64) -> F64 {
  var red = 590, blue = 690
  while blue - red > 1 {
    middle = (red + blue) / 2
    seen = color_at(tab, :pixel(F64(middle), y))
    if seen.b > seen.r { blue = middle } else { red = middle }
  }

  F64(blue)
}

// ## While the view changes

// Whether there's any yellow chalk in the 7 cm to the right of this spot.
fn is_outlined(tab: BrowserTab, x: F32, y: F32) -> Bool {
  edge = List.filled_by(24, k => tabs.color(tab, vec2(x + F32(k % 8), y - F32(k / 8) * 0.15)))
  edge.any(seen => seen.r > 200 and seen.g > 180 and seen.b < seen.g - 50)
}

test "after scrolling out, the piece that's now under the mouse is outlined and described" {
  set_time_limit(10m)
  tab = tabs.open_on_diagonal()
  Hand(tab).move_to(:pixel(300.0, 200.0))
  expect dye_told(tab) == "madder"
  tabs.scroll_all_the_way_out(tab)
  expect dye_told(tab) == "gold" and figures(tab) == [243, 57, 100, 0, 400]
  look(tab)
  expect is_outlined(tab, 26, 21) and not is_outlined(tab, 101, 60)
}

// The arrows are left out, since they hand the pointing over to the keyboard's cursor.
const changes_at_rest = Change.all.filter(change => change != :arrow)

test "however the view changes, a resting mouse is told what one that came there afresh would be" {
  set_time_limit(10m)
  tab = tabs.open_with_cabin()
  var rng = random.new(1)
  for change in changes_at_rest {
    for has_closed_dialog in [false, true] {
      reset_view(tab)
      var x = F64(rng.between(150, 500)), y = F64(rng.between(150, 500))
      Hand(tab).move_to(:pixel(x, y))

      // This uncovers the picture under a mouse that hasn't moved on it.
      if has_closed_dialog {
        tab.click("New quilt")
        (x, y) = tabs.middle_pixel_of(tab, "Keep this one")
        tab.click("Keep this one")
      }

      change_view(tab, change)
      wait(250ms)
      at_rest = caption(tab)
      for across in [x + 50.0, x] { Hand(tab).move_to(:pixel(across, y)) }
      expect (change, has_closed_dialog, at_rest) == (change, has_closed_dialog, caption(tab))
    }
  }
}

test "a brush's circle stays round a resting mouse" {
  set_time_limit(10m)
  tab = open_with_patches([])
  tab.click("Dark")
  zoom_in(tab, 3)
  Hand(tab).move_to(:pixel(300.0, 200.0))
  tabs.scroll_all_the_way_out(tab)
  look(tab)
  expect is_outlined(tab, 27, 12.6) and not is_outlined(tab, 102, 51.6)
}

test "the keyboard's cursor, and a piece that a finger tapped, stay put as the view changes" {
  set_time_limit(10m)
  tab = open_with_patches([(90, 70)])
  tab.click("Patch")
  for device in [Device.keyboard, Device.finger] {
    var hand = Hand(tab, device)
    hand.tap(:square(90, 70))
    for change in changes_at_rest {
      // The cursor is put away when the focus leaves the bed.
      if device == :keyboard and change == :button { continue }
      change_view(tab, change)
      wait(250ms)
      expect (device, change, dye_told(tab)) == (device, change, "madder")
    }

    tab.resize(1280, 800)
    tab.click("Show all")
  }
}
