// Which piece the pointer is on, and what's told and outlined for it.
import shading { vec2 }
import test_tabs { BrowserTab, wait }
import ./helpers/colors { color, color_at, count_chalk, look, look_after }
import ./helpers/hand { Hand }
import ./helpers/tabs {
  Remnant, add_cloth, caption, dye_told, figures, open_page, open_room, open_with_patches,
  open_with_two_patches, start_over, zoom_in,
}

with test_tabs

test "pointing at a piece tells where it came from" {
  set_time_limit(10m)
  tab = open_room()
  Hand(tab).tap(:cm(90, 110))
  wait(4s)
  tab.press(each("p", "l"))
  expect caption(tab).starts_with("9 × 9 cm of ")
  Hand(tab).move_to(:cm(-17, 104))
  expect caption(tab).starts_with("Tap the bare bed")
}

test "the pointer outlines the piece that it's on, and a brush shows its reach" {
  set_time_limit(10m)
  tab = open_page()
  start_over(tab, "Barn raising", "None, I’ll fill it myself")
  add_cloth(tab, Remnant { print: "linen" })
  Hand(tab).tap(:square(90, 70))
  look_after(tab, 30s)
  expect caption(tab).starts_with("The bag is empty.")
  expect count_chalk(tab, vec2(89, 66.15)) > 0 and count_chalk(tab, vec2(23, 95.15)) == 0
  tab.click("Dark")
  Hand(tab).move_to(:cm(24, 108))
  look(tab)
  expect count_chalk(tab, vec2(89, 66.15)) == 0 and count_chalk(tab, vec2(23, 95.15)) > 0
}

test "the keyboard's cursor takes over from a resting mouse, and hands back when it's put away" {
  set_time_limit(10m)
  tab = open_with_two_patches()
  Hand(tab).move_to(:cm(30, 25))
  expect dye_told(tab) == "indigo"
  tab.press_in("New quilt", "tab")
  expect dye_told(tab) == "madder"
  tab.press("tab")
  expect dye_told(tab) == "indigo"
  tab.hover("Add cloth")
  expect dye_told(tab) == ""
}

// ## Near a seam

// A red patch and a blue one, whose seam is drawn at about (435, 377).
fn open_on_seam() -> BrowserTab {
  tab = open_with_patches([(114, 70), (105, 70)])
  zoom_in(tab, 3)
  tab
}

// The dyes that are left on either side of that seam.
fn dyes_left(tab: BrowserTab) -> List<Text> {
  [300.0, 580.0].map(x => {
    Hand(tab).move_to(:pixel(x, 377.0))
    Text(dye_told(tab))
  })
}

test "8 pixels from a seam, pointing and tapping go by the patch that's seen there" {
  set_time_limit(10m)
  tab = open_on_seam()
  Hand(tab).move_to(:pixel(443.0, 377.0))
  expect dye_told(tab) == "indigo"
  Hand(tab).tap(:pixel(443.0, 377.0))
  tab.click("Just this piece")
  expect figures(tab) == [81, 19, 200, 0, 300] and dyes_left(tab) == ["madder", ""]
}

test "a drag beside a seam takes just the patch on its own side" {
  set_time_limit(10m)
  tab = open_on_seam()
  x = each(443.0, 427.0)
  Hand(tab).drag([:pixel(x, 360.0), :pixel(x, 394.0)])
  expect dyes_left(tab) == (if x == 443.0 { ["madder", ""] } else { ["", "indigo"] })
}

// The seam at x = 100 is drawn at 99.4 here, so the middle of the last red square looks blue.
test "the keyboard's cursor is seen on the piece that it takes, and Patch still goes by the square" {
  set_time_limit(10m)
  tab = open_with_patches([(104, 22), (95, 22)])
  var hand = Hand(tab, :keyboard)
  hand.move_to(:square(99, 22))
  expect dye_told(tab) == "madder"
  look(tab)
  is_chalked = [98.9, 99.6].map(
    x => [25.5, 26.0, 26.5, 27.0].any(y => color(tab, vec2(F32(x), F32(y))).g > 150)
  )
  tab.set_gpu_drawing(false)
  expect is_chalked == [true, false]
  hand.tap(:square(99, 22))
  tab.click("The whole block")
  Hand(tab).move_to(:square(99, 22))
  expect figures(tab) == [81, 19, 200, 0, 300] and dye_told(tab) == "indigo"

  // That square is bare now, though the blue patch is seen on it.
  tab.click("Patch")
  wait(1s)
  Hand(tab).tap(:square(99, 22))
  tab.click("Fast")
  wait(2s)
  expect figures(tab)[0] > 81
}

// The further a seam is from the middle of the room, the more a slip in the camera would show.
test "on the screen, the caption changes within a pixel of where the color does" {
  set_time_limit(10m)
  tab = open_with_patches([(13, 70), (4, 70)])
  tab.click("Patch")
  zoom_in(tab, 2)

  // This brings the seam to the middle of the window.
  for _ in 0..2 { Hand(tab).drag([:pixel(100.0, 100.0), :pixel(950.0, 100.0)]) }
  for zoom in [4.0, 8.0] {
    look(tab)
    seams = [-3.0, 0.0, 3.0].map(down => (first_blue(tab, 377.0 + down * 4.0 * zoom), down))
    tab.set_gpu_drawing(false)
    for (x, down) in seams {
      told = [x - 1.0, x + 1.0].map(near => {
        Hand(tab).move_to(:pixel(near, 377.0 + down * 4.0 * zoom))
        Text(dye_told(tab))
      })

      expect (zoom, x, told) == (zoom, x, ["madder", "indigo"])
    }

    if zoom == 4.0 { zoom_in(tab, 1) }
  }
}

// Where red gives way to blue on a row, near the middle of the window.
fn first_blue(tab: BrowserTab, y: F64) -> F64 {
  var red = 590, blue = 690
  while blue - red > 1 {
    middle = (red + blue) / 2
    seen = color_at(tab, :pixel(F64(middle), y))
    if seen.b > seen.r { blue = middle } else { red = middle }
  }

  F64(blue)
}
