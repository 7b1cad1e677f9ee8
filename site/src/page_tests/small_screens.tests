// The page on a phone, and in other small windows.
import shading { vec2 }
import test_tabs { css, wait }
import ../scene/floor_plan { tall }
import ./helpers/colors { brightness_near, color, look }
import ./helpers/hand { Hand }
import ./helpers/tabs { add_cloth, figures, notice, open_page, question, start_over }

with test_tabs

test "on a phone everything fits, and the bag and the mat are below the bed" {
  set_time_limit(10m)
  tab = open_page(390, 780)
  start_over(tab, "Star", "Barely enough")
  look(tab)
  expect not tab.overflows_horizontally(css("html"))
  expect brightness_near(tab, tall.bag + vec2(16, 0)) < 100
  mat = color(tab, tall.mat + vec2(32, -22))
  expect mat.g > mat.r + 30 and mat.g > mat.b
}

test "on a phone every control is on the screen, and the ripper takes no extra row" {
  set_time_limit(10m)
  (width, rows) = each((320, 3), (360, 2), (390, 2))
  tab = open_page(width, 700)
  expect tab.bounding_box(css(".toolbar")).height < F64(rows) * 40.0 + 20.0
  for control in ["Patch", "Unpick", "Pause", "Fast", "Kind of block", "Add cloth", "New quilt"] {
    box = tab.bounding_box(control)
    expect box.x >= 0.0 and box.x + box.width <= F64(width)
  }
}

test "on any screen the notice fits, covers nothing, and doesn't move the picture" {
  set_time_limit(10m)
  (width, height) = each((320, 640), (390, 780), (680, 360), (1280, 760))
  tab = open_page(width, height)
  expect notice(tab) == ""
  picture = tab.bounding_box(css("main canvas"))
  start_over(tab, "Bare bed", "None, I’ll fill it myself")
  expect tab.bounding_box(css("main canvas")) == picture

  words = tab.bounding_box(css(".shortage"))
  expect words.x >= 0.0 and words.x + words.width <= F64(width)
  expect words.y + words.height <= F64(height)
  for other in ["main canvas", ".caption", ".tape", ".accounts dl"] {
    expect not words.overlaps(tab.bounding_box(css(other)))
  }

  // Adding cloth brings a toast, just when the figures are wanted.
  add_cloth(tab)
  toast = tab.bounding_box(css(".toast"))
  expect toast.x >= 0.0 and not toast.overlaps(tab.bounding_box(css(".accounts")))
}

test "on a phone the question fits, and the finger that asks it doesn't also answer it" {
  set_time_limit(10m)
  tab = open_page(320, 640)
  start_over(tab, "Bare bed", "Plenty")
  spots = [(10, 10), (90, 120), (150, 135), (90, 135)]
  for (x, y) in spots { Hand(tab).tap(:cm(F32(x), F32(y))) }
  wait(5s)
  tab.click("Pause")
  tab.click("Unpick")
  before = figures(tab)
  var hand = Hand(tab, :finger)
  for (x, y) in spots {
    hand.tap(:square(x, y))
    wait(1s)
    expect figures(tab) == before and question(tab) != ""
    for answer in ["Cancel", "Just this piece", "The whole block"] {
      box = tab.bounding_box(answer)
      expect box.x >= 0.0 and box.x + box.width <= 320.0
    }

    tab.click("Cancel")
  }
}
