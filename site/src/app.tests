import shading { vec2 }
import test_tabs { becomes_true, css, open_tab, wait }
import ./scene/floor_plan { tall, wide }
import ./hand { Device, Hand, target_at }
import ./tabs {
  Remnant, add_cloth, brightness, brightness_near, color, colors_near, count_chalk, count_changed,
  difference, caption, figure, look, look_after, notice, open_room,
}

with test_tabs

test "a patch appears where the bed is tapped, and nowhere else" {
  set_time_limit(10m)
  tab = open_room()
  look(tab)
  (here, elsewhere) = (vec2(150, 110), vec2(30, 120))
  (bare, far) = (color(tab, here), color(tab, elsewhere))
  Hand(tab).tap(target_at(here))
  look_after(tab, 3s)
  expect difference(color(tab, here), bare) > 60
  expect difference(color(tab, elsewhere), far) < 20
}

test "the room has a wooden floor, white pillows, a ginger cat, and the sketch chalked on the bed" {
  set_time_limit(10m)
  tab = open_room()
  look(tab)
  boards = color(tab, vec2(90, -8))
  expect boards.r > boards.g + 20 and boards.g > boards.b + 20
  expect brightness(color(tab, vec2(-17, 36))) > 200
  fur = color(tab, wide.cat - 5)
  expect fur.r > fur.b + 100
  expect brightness(color(tab, vec2(90, 122))) > 210
  expect brightness(color(tab, vec2(24, 108))) < 130
}

test "the bag has its lights on the left and its darks on the right, beside a green mat" {
  set_time_limit(10m)
  tab = open_room()
  look(tab)
  expect brightness_near(tab, wide.bag - vec2(16, 0)) > 160
  expect brightness_near(tab, wide.bag + vec2(16, 0)) < 90
  mat = color(tab, wide.mat + vec2(32, 22))
  expect mat.g > mat.r + 30 and mat.g > mat.b
}

test "slivers collect in the basket" {
  set_time_limit(10m)
  tab = open_room()
  look(tab)
  empty = colors_near(tab, wide.basket, 3)
  Hand(tab).tap(:cm(90, 70))
  look_after(tab, 90s)
  expect count_changed(empty, colors_near(tab, wide.basket, 3)) >= 3
}

test "a scrap lies on the mat while it's cut" {
  set_time_limit(10m)
  tab = open_room()
  look(tab)
  cutting_place = wide.mat - vec2(14, 9)
  bare = colors_near(tab, cutting_place, 3)
  Hand(tab).tap(:cm(90, 70))
  look_after(tab, 500ms)
  expect count_changed(bare, colors_near(tab, cutting_place, 3)) >= 7
}

test "each brush leaves its shade along the stroke" {
  set_time_limit(10m)
  tab = open_room()
  tab.click("Pause")
  for row, brush in ["Light", "Rub out", "Dark"] {
    tab.click(brush)
    Hand(tab).drag([:cm(60 + F32(row) * 30, 90), :cm(60 + F32(row) * 30, 139)])
  }

  look(tab)
  expect brightness_near(tab, vec2(60, 120)) > 220
  expect 170 < brightness_near(tab, vec2(90, 120)) < 205
  expect brightness_near(tab, vec2(120, 100)) < 140
}

test "the figures add up as the quilt grows, and stand still in a pause" {
  set_time_limit(10m)
  tab = open_room()
  total = figure(tab, "total")
  Hand(tab).tap(:cm(90, 70))
  tab.click("Fast")
  wait(6s)
  tab.click("Pause")
  (shown, seams) = (figure(tab, "shown"), figure(tab, "seams"))
  (bag, waste) = (figure(tab, "bag"), figure(tab, "waste"))
  expect shown + seams + bag + waste == total and figure(tab, "total") == total
  expect bag > shown > seams > waste > 0
  expect caption(tab).contains("Its scrap was")
  wait(2s)
  expect figure(tab, "shown") == shown
}

test "each figure is what a hand count gives" {
  set_time_limit(10m)
  tab = tabs.open_page()
  tabs.start_over(tab, "Bare bed", "None, I’ll fill it myself")
  add_cloth(tab, Remnant { length: 13, breadth: 4 })
  Hand(tab).tap(:cm(90, 70))
  wait(1s)
  tab.click("Pause")
  add_cloth(tab)

  // The first remnant gave a piece of 9 × 3, cut 10 × 4, and left 3 × 4. The second is still whole.
  expect tab.texts(css(".accounts dt")) == ["Quilt", "Seams", "Bag", "Waste", "= All the cloth"]
  expect tab.texts(css(".accounts dd")) == ["27", "13", "52", "12", "104 cm²"]
}

test "a tap is outlined in chalk at once, and the scissors leave their corner to cut it" {
  set_time_limit(10m)
  tab = open_room()
  tab.click("Pause")
  Hand(tab).tap(:square(90, 110))
  look(tab)
  outline = List.filled_by(8, k => color(tab, vec2(88 + F32(k) * 0.5, 106)))
  expect outline.any(seen => brightness(seen) < 200)
  blade = wide.mat + vec2(-19, 17.2)
  expect brightness(color(tab, blade)) > 170
  tab.click("Steady")
  look_after(tab, 1s)
  expect brightness(color(tab, blade)) < 130
}

test "pointing at a piece tells where it came from" {
  set_time_limit(10m)
  tab = open_room()
  Hand(tab).tap(:cm(90, 110))
  wait(4s)
  tab.press(each("p", "l"))
  expect caption(tab).starts_with("9 × 9 cm of ")
  Hand(tab).move_to(:cm(-17, 104))
  expect caption(tab).starts_with("Tap the bare bed")
}

test "the room can be zoomed and dragged" {
  set_time_limit(10m)
  tab = open_room()
  tab.click("Zoom in")
  Hand(tab).drag([:cm(0, 0), :cm(270, 0)])
  look(tab)

  // At twice the size, with the room's left edge at the window's, a pillow reaches this far.
  pillow = color(tab, vec2(10, 110))
  expect brightness(pillow) > 200 and pillow.r > pillow.b
}

test "a made-up remnant is previewed, and lands in the bag" {
  set_time_limit(10m)
  tab = open_room()
  tab.click("Pause")
  (bag, total) = (figure(tab, "bag"), figure(tab, "total"))
  tabs.make_up(tab, Remnant { print: "linen", dye: "madder", length: 40, breadth: 10 })
  look(tab)
  preview = tab.bounding_box(css(".preview"))
  cloth = tab.color_at(css(".preview"), preview.width * 0.25, preview.height * 0.5)
  beyond = tab.color_at(css(".preview"), preview.width * 0.5, preview.height * 0.25)
  expect cloth.r > cloth.g + 60 and beyond.g > beyond.r
  tab.click("Put it in the bag")
  expect figure(tab, "bag") == bag + 400 and figure(tab, "total") == total + 400
}

test "a tap on the bag adds an armful" {
  set_time_limit(10m)
  tab = open_room()
  total = figure(tab, "total")
  Hand(tab).tap(target_at(wide.mat))
  expect figure(tab, "total") == total
  tab.click(each("Patch", "Dark"))
  Hand(tab).tap(target_at(wide.bag))
  expect 4000 < figure(tab, "total") - total < 5400
}

test "with an empty bag the patch waits, until there's cloth for it" {
  set_time_limit(10m)
  tab = tabs.open_page()
  tabs.start_over(tab, "Bare bed", "None, I’ll fill it myself")
  expect caption(tab).starts_with("The bag is empty.")
  Hand(tab).tap(:cm(90, 70))
  look_after(tab, 3s)
  expect tab.texts(css(".accounts dd")) == ["0", "0", "0", "0", "0 cm²"]
  expect colors_near(tab, wide.bag - vec2(12, 0), 4).all(seen => 60 < brightness(seen) < 130)
  tab.set_gpu_drawing(false)
  tab.click("Add cloth")
  tab.click("Add an armful at random")
  wait(1s)
  expect figure(tab, "shown") >= 81
}

test "the notice says how far short the bag is, as cloth is added and the bed is brushed" {
  set_time_limit(10m)
  tab = tabs.open_page()
  tab.click("Pause")
  tabs.start_over(tab, "Bare bed", "None, I’ll fill it myself")
  expect notice(tab)
    == "The bag is 15,750 cm² short of darks and 15,750 cm² of lights. Try adding cloth."

  both = "The bag is 14,750 cm² short of darks and 15,750 cm² of lights. Try adding cloth."
  for tone in [0, 4] {
    add_cloth(tab, Remnant { print: "fish", tone, length: 40, breadth: 25 })
    expect notice(tab) == both
  }

  tabs.brush_down_to(tab, "Dark", 140)
  expect notice(tab) == "The bag is 30,500 cm² short of darks. Try adding cloth."
  tabs.brush_down_to(tab, "Rub out", 140)
  expect notice(tab) == both
}

test "the notice keeps up with the cutting" {
  set_time_limit(10m)
  tab = tabs.open_page()
  tabs.start_over(tab, "Bare bed", "None, I’ll fill it myself")
  add_cloth(tab, Remnant { length: 10, breadth: 10 })
  expect notice(tab).starts_with("The bag is 15,650 cm² short of darks and 15,750 cm² of lights.")

  // The patch takes all of that dark remnant, and leaves 25,119 cm² of the bed.
  Hand(tab).tap(:cm(90, 70))
  wait(1s)
  expect notice(tab).starts_with("The bag is 15,700 cm² short of darks and 15,700 cm² of lights.")
}

test "brushing a full bag short brings the notice before any tap, and armfuls send it away" {
  set_time_limit(10m)
  tab = tabs.open_page()
  tabs.start_over(tab, "Bare bed", "Barely enough")
  expect notice(tab) == ""
  tabs.brush_down_to(tab, "Dark", 93)
  expect notice(tab).ends_with(" cm² short of darks. Try adding cloth.")
  for _ in 0..4 { Hand(tab).tap(target_at(wide.bag)) }
  expect notice(tab) == ""
}

test "on any screen the notice fits, covers nothing, and doesn't move the picture" {
  set_time_limit(10m)
  (width, height) = each((320, 640), (390, 780), (680, 360), (1280, 760))
  tab = tabs.open_page(width, height)
  expect notice(tab) == ""
  picture = tab.bounding_box(css("main canvas"))
  tabs.start_over(tab, "Bare bed", "None, I’ll fill it myself")
  expect tab.bounding_box(css("main canvas")) == picture

  words = tab.bounding_box(css(".shortage"))
  expect words.x >= 0.0 and words.x + words.width <= F64(width)
  expect words.y + words.height <= F64(height)
  for other in ["main canvas", ".caption", ".tape", ".accounts dl"] {
    expect not words.overlaps(tab.bounding_box(css(other)))
  }

  // Adding cloth brings a toast, just when the figures are wanted.
  add_cloth(tab)
  toast = tab.bounding_box(css(".toast"))
  expect toast.x >= 0.0 and not toast.overlaps(tab.bounding_box(css(".accounts")))
}

test "the quilt covers the bed, and is then quilted" {
  set_time_limit(10m)
  tab = tabs.open_page()
  tabs.start_over(tab, "Heart", "Plenty")
  Hand(tab).tap(:cm(20, 20))
  tab.click("Fast")
  expect becomes_true(60s, () => caption(tab).starts_with("The bed is covered."))
  expect figure(tab, "shown") == 180 * 140 and notice(tab) == ""
  expect tab.has_text(css(".tally"), " pieces, 100% of the bed")
  tab.click("Pause")
  look(tab)
  expect brightness_near(tab, vec2(90, 75)) > 160 and brightness_near(tab, vec2(20, 115)) < 110

  // This point is on an arc of a fan that the stitching has yet to reach.
  unquilted = colors_near(tab, vec2(90.6, 90.6), 0.4)
  tab.set_gpu_drawing(false)
  tab.click("Fast")
  look_after(tab, 3s)
  expect caption(tab).starts_with("It’s finished.")
  expect colors_near(tab, vec2(90.6, 90.6), 0.4).sum(brightness) < unquilted.sum(brightness) - 30
}

test "the page opens on a quilt that's growing by itself, until the bed is touched" {
  set_time_limit(10m)
  tab = tabs.open_page()
  at_first = figure(tab, "shown")
  wait(2s)
  expect figure(tab, "shown") > at_first > 2000
  expect tab.is_checked("By itself")
  Hand(tab).tap(:cm(5, 5))
  expect not tab.is_checked("By itself")
  tabs.start_over(tab, "Star", "Plenty")
  expect figure(tab, "shown") == 0
  tab.click("By itself")
  wait(1s)
  expect figure(tab, "shown") > 0
}

test "a stroke over the pillows or the floor doesn't make the quilt mine" {
  set_time_limit(10m)
  tab = tabs.open_page()
  tab.click("Dark")
  Hand(tab).drag([:cm(-30, 20), :cm(-30, 120)])
  Hand(tab).drag([:cm(225, 130), :cm(260, 140)])
  expect tab.is_checked("By itself")
  tab.click("Fast")
  expect becomes_true(90s, () => caption(tab).starts_with("It’s finished."))
  expect becomes_true(25s, () => figure(tab, "shown") < 180 * 140)
  tab.reload()
  expect not tab.browser_messages().has("Leave site?")
}

test "a stroke from the pillows onto the sketch makes the quilt mine" {
  set_time_limit(10m)
  tab = tabs.open_page()
  tab.click("Light")
  Hand(tab).drag([:cm(-30, 20), :cm(10, 10)])
  expect not tab.is_checked("By itself")
  tab.reload()
  expect tab.browser_messages().has("Leave site?")
}

test "backing out of a new quilt keeps the old one" {
  set_time_limit(10m)
  tab = tabs.open_page()
  tab.click("Pause")
  shown = figure(tab, "shown")
  tab.click("New quilt")
  tab.click("Keep this one")
  tab.click("New quilt")
  tab.press("escape")
  expect figure(tab, "shown") == shown and shown > 0 and not tab.is_visible("Strip the bed")
}

test "the browser asks before a reload loses the person's quilt, and only then" {
  set_time_limit(10m)
  tab = tabs.open_page()
  (has_joined_in, has_started_over) = each((false, false), (true, false), (true, true))
  if has_joined_in { tab.press("b") }
  if has_started_over { tabs.start_over(tab, "Star", "Plenty") }
  tab.reload()
  expect tab.browser_messages().has("Leave site?") == (has_joined_in and not has_started_over)
}

test "on a phone everything fits, and the bag and the mat are below the bed" {
  set_time_limit(10m)
  tab = tabs.open_page(390, 780)
  tabs.start_over(tab, "Star", "Barely enough")
  look(tab)
  expect not tab.overflows_horizontally(css("html"))
  expect brightness_near(tab, tall.bag + vec2(16, 0)) < 100
  mat = color(tab, tall.mat + vec2(32, -22))
  expect mat.g > mat.r + 30 and mat.g > mat.b
}

test "keys pick the tools, and start a block" {
  set_time_limit(10m)
  tab = open_room()
  tab.press("d")
  expect tab.attribute("Dark", "aria-pressed") == "true"
  tab.press("b")
  wait(1s)
  expect figure(tab, "shown") >= 81
}

test "Tab reaches the bed and shows a cursor, where Enter starts a block" {
  set_time_limit(10m)
  tab = open_room()
  tab.press_in("New quilt", "tab")
  expect tab.is_focused(css("main canvas")) and tab.is_visible(css(".key-help"))
  look(tab)
  expect count_chalk(tab, vec2(91.5, 70.65)) > 0
  tab.press("enter")
  look_after(tab, 3s)
  expect caption(tab).starts_with("9 × 9 cm of ")
  tab.press("tab")
  expect caption(tab).starts_with("Tap the bare bed") and not tab.is_visible(css(".key-help"))
}

test "either device can brush a stroke, and stops when it's lifted" {
  set_time_limit(10m)
  tab = open_room()
  var hand = Hand(tab, each(Device.mouse, Device.keyboard))
  tab.press("l")
  hand.move_to(:square(24, 32))
  hand.put_down()
  hand.move_to(:square(24, 108))
  hand.lift()
  hand.move_to(:square(175, 108))
  look(tab)
  for y in [32, 90, 108] { expect brightness_near(tab, vec2(24, F32(y))) > 200 }
  expect brightness_near(tab, vec2(156, 108)) < 140
}

test "by any device, a stroke that leaves the sketch alone changes nothing, though a tap may" {
  set_time_limit(10m)
  tab = tabs.open_page()
  tab.click("Pause")
  tab.click("Dark")
  total = figure(tab, "total")
  var hand = Hand(tab, each(Device.mouse, Device.finger, Device.keyboard))

  // These are over the pillows, dark on dark, onto the bag, and off it again.
  for (from, to) in [
    ((-30, 40), (-30, 10)), ((-5, 5), (5, 5)), ((232, 67), (232, 27)), ((232, 27), (232, 67)),
  ] {
    hand.drag([:square(from.0, from.1), :square(to.0, to.1)])
    expect (from, figure(tab, "total"), tab.is_checked("By itself")) == (from, total, true)
  }

  hand.tap(:square(232, 27))
  expect 4000 <= figure(tab, "total") - total < 5400 and not tab.is_checked("By itself")
}

test "either device can start a block on any spot, ask for a story and tap the bag" {
  set_time_limit(10m)
  tab = open_room()
  var hand = Hand(tab, each(Device.mouse, Device.keyboard))
  hand.tap(:square(43, 107))
  wait(4s)

  // The patch runs from 39 to 48 across, and from 103 to 112 down.
  for (x, y, is_on_patch) in [
    (39, 103, true), (38, 103, false), (47, 111, true), (47, 112, false),
  ] {
    hand.move_to(:square(x, y))
    expect caption(tab).starts_with("9 × 9 cm of ") == is_on_patch
  }

  total = figure(tab, "total")
  hand.tap(:square(232, 27))
  expect 4000 < figure(tab, "total") - total < 5400
}

test "the keys zoom, and the view follows the cursor to the room's edge" {
  set_time_limit(10m)
  tab = open_room()
  var hand = Hand(tab, :keyboard)
  tab.press("+")
  hand.move_to(:square(-60, 70))
  look(tab)

  // At twice the size, with the room's left edge at the window's, a pillow reaches this far.
  pillow = color(tab, vec2(10, 110))
  expect brightness(pillow) > 200 and pillow.r > pillow.b
  tab.press("0")
  expect tab.attribute("Zoom out", "aria-disabled") == "true"
}

test "the pointer outlines the piece that it's on, and a brush shows its reach" {
  set_time_limit(10m)
  tab = tabs.open_page()
  tabs.start_over(tab, "Barn raising", "None, I’ll fill it myself")
  add_cloth(tab, Remnant { print: "linen" })
  Hand(tab).tap(:square(90, 70))
  look_after(tab, 30s)
  expect caption(tab).starts_with("The bag is empty.")
  expect count_chalk(tab, vec2(89, 66.15)) > 0 and count_chalk(tab, vec2(23, 95.15)) == 0
  tab.click("Dark")
  Hand(tab).move_to(:cm(24, 108))
  look(tab)
  expect count_chalk(tab, vec2(89, 66.15)) == 0 and count_chalk(tab, vec2(23, 95.15)) > 0
}

test "the wheel zooms, and so do two fingers, without brushing" {
  set_time_limit(10m)
  tab = tabs.open_page()
  tab.click("Dark")
  expect tab.attribute("Zoom out", "aria-disabled") == "true"
  if each(true, false) {
    tab.scroll_by(css("main canvas"), 0.0, -300.0)
  } else {
    var first = Hand(tab, :finger)
    first.hold_along([:pixel(300.0, 294.0)])
    Hand(tab, :second_finger).drag([:pixel(340.0, 294.0), :pixel(440.0, 294.0)])
    first.lift()
  }

  expect tab.attribute("Zoom out", "aria-disabled") != "true"
  expect tab.is_checked("By itself")
}

test "the quilt survives the loss of the GPU" {
  set_time_limit(10m)
  tab = open_room()
  Hand(tab).tap(:cm(90, 110))
  look_after(tab, 4s)
  tab.click("Pause")
  look(tab)
  before = colors_near(tab, vec2(90, 110), 2)
  tab.set_gpu_drawing(false)
  tab.lose_gpu()
  wait(3s)
  expect tab.is_visible("This page needs WebGPU.")
  look_after(tab, 6s)
  expect count_changed(before, colors_near(tab, vec2(90, 110), 2)) == 0
}

test "random clicks and keys don't upset the page" {
  set_time_limit(10m)
  open_tab("/").run_random_steps(80)
}

test "a block is of the kind that was chosen" {
  set_time_limit(10m)
  (kind, left_strip) = each(("Log cabin", "5 × 14 cm"), ("Courthouse steps", "5 × 9 cm"))
  tab = tabs.open_page()
  tabs.start_over(tab, "Bare bed", "Barely enough")
  tab.type("Kind of block", kind)
  Hand(tab).tap(:square(90, 70))
  wait(5s)
  Hand(tab).move_to(:cm(84, 70))
  expect caption(tab).starts_with(left_strip)
}
