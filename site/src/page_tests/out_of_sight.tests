// Presses that stray off the picture, or under the controls that lie over it.
import random { Rng }
import shading { Vec2, vec2 }
import test_tabs { BrowserTab, css, wait }
import ./helpers/colors { brightness, color, look }
import ./helpers/hand { Device, Hand, Target }
import ./helpers/tabs {
  add_cloth, dye_told, figures, notice, open_page, open_with_cabin, open_with_patches, piece_count,
  sew_holes, start_over, zoom_in,
}

with test_tabs

// The blue patch is at about (440, 615), and the red one is behind the bottom bar.
fn open_at_edge() -> BrowserTab {
  tab = open_with_patches([(90, 100), (90, 120)])
  zoom_in(tab, 1)
  tab
}

fn expect_only_red_left(tab: BrowserTab) {
  expect figures(tab) == [81, 19, 200, 0, 300]
  tab.click("Show all")
  Hand(tab).move_to(:cm(90, 120))
  expect dye_told(tab) == "madder"
}

test "a drag that overshoots onto the bottom bar leaves the patch that's behind it" {
  set_time_limit(10m)
  tab = open_at_edge()
  Hand(tab, each(Device.mouse, Device.finger)).drag([:pixel(440.0, 560.0), :pixel(440.0, 790.0)])
  expect_only_red_left(tab)
}

const round_by_the_bar: List<Target> = [
  :pixel(300.0, 620.0), :pixel(300.0, 790.0), :pixel(600.0, 790.0), :pixel(600.0, 620.0),
]

test "a drag that comes back into the picture goes on from there" {
  set_time_limit(10m)
  tab = open_at_edge()
  var mouse = Hand(tab)
  mouse.hold_along(round_by_the_bar)
  expect figures(tab) == [162, 38, 100, 0, 300]
  mouse.move_to(:pixel(440.0, 620.0))
  mouse.lift()
  expect_only_red_left(tab)
}

test "a brush shades nothing from off the picture, but its whole circle from the edge" {
  set_time_limit(10m)
  tab = open_at_edge()
  tab.click("Dark")
  Hand(tab).drag(round_by_the_bar)
  tab.click("Show all")
  look(tab)
  expect brightness(color(tab, vec2(92, 128))) > 170
  expect brightness(color(tab, vec2(73, 117))) < 140
}

// A test's pointer can't leave the window, which the picture fills from left to right.
const sides = [vec2(0, -1), vec2(0, 1)]

// A pixel that's well inside the picture, one that's beyond a side of it, and the last of the line
// between them that's still inside.
data Exit { inside: Target, edge: Target, outside: Target }

fn any_exit(tab: BrowserTab, side: Vec2, edit rng: Rng) -> Exit {
  box = tab.bounding_box(css("main canvas"))
  half = vec2(F32(box.width), F32(box.height)) / 2
  middle = vec2(F32(box.x), F32(box.y)) + half
  inside = middle + half * (vec2(F32(rng.float()), F32(rng.float())) - 0.5)
  edge = middle + (half - 0.05) * (side + side.perpendicular() * F32(rng.float() - 0.5))
  outside = edge + (edge - inside).normalize_or_zero() * F32(30.0 + rng.float() * 20.0)
  Exit {
    inside: :pixel(inside.x, inside.y),
    edge: :pixel(edge.x, edge.y),
    outside: :pixel(outside.x, outside.y),
  }
}

test "above or below, a drag out of the picture and back takes just what its parts inside it do" {
  set_time_limit(10m)
  tab = open_with_cabin()
  zoom_in(tab, 2)
  var rng = random.new(1)
  for device in [Device.mouse, Device.finger] {
    for side in sides {
      // Whichever goes first should leave nothing for the other to take.
      for is_whole_first in [false, true, false, true] {
        (out, back) = (any_exit(tab, side, edit rng), any_exit(tab, side, edit rng))
        var counts: List<Int> = [piece_count(tab)]
        for is_whole in [is_whole_first, not is_whole_first] {
          if is_whole {
            Hand(tab, device).drag([out.inside, out.outside, back.outside, back.inside])
          } else {
            for part in [out, back] { Hand(tab, device).drag([part.inside, part.edge]) }
          }

          counts.push(piece_count(tab))
        }

        expect counts[0] > counts[1] and (device, side, counts[2]) == (device, side, counts[1])
        sew_holes(tab)
      }
    }
  }
}

test "above or below, a brush shades nothing while it's outside the picture, or is let go there" {
  set_time_limit(10m)
  tab = open_page(1280, 800)
  start_over(tab, "Bare bed", "None, I’ll fill it myself")
  zoom_in(tab, 2)
  var rng = random.new(1)
  for (device, brush) in [(Device.mouse, "Dark"), (Device.finger, "Light")] {
    tab.click(brush)
    for side in sides {
      (out, further) = (any_exit(tab, side, edit rng), any_exit(tab, side, edit rng))
      before = notice(tab)
      var hand = Hand(tab, device)
      hand.hold_along([out.inside, out.outside])
      on_leaving = notice(tab)
      hand.move_to(further.outside)
      hand.lift()
      expect on_leaving != before and (side, notice(tab)) == (side, on_leaving)
    }
  }
}

test "the ripper takes nothing from under the zoom buttons, a toast or the keys' help" {
  set_time_limit(10m)
  tab = open_with_cabin()
  zoom_in(tab, 2)
  for cover in [".zoomable-buttons", ".toast", ".key-help"] {
    if cover == ".toast" { add_cloth(tab) }
    if cover == ".key-help" { tab.press_in("New quilt", "tab") }
    box = tab.bounding_box(css(cover))
    (left, right) = (box.x + 2.0, box.x + box.width - 2.0)
    (top, bottom) = (box.y + 2.0, box.y + box.height - 2.0)
    before = piece_count(tab)
    var mouse = Hand(tab)
    mouse.hold_along([:pixel(left, 400.0), :pixel(left, top)])
    on_arriving = piece_count(tab)
    for (x, y) in [(right, top), (right, bottom), (left, bottom)] { mouse.move_to(:pixel(x, y)) }
    mouse.lift()
    expect before > on_arriving and (cover, piece_count(tab)) == (cover, on_arriving)
  }
}

test "a brush goes on under the zoom buttons" {
  set_time_limit(10m)
  tab = open_with_patches([(90, 70)])
  zoom_in(tab, 2)
  tab.click("Dark")
  var mouse = Hand(tab)
  mouse.hold_along([:pixel(1170.0, 400.0), :pixel(1170.0, 661.0)])
  expect notice(tab).starts_with("The bag is 16,232 cm² short of darks")
  mouse.move_to(:pixel(1270.0, 688.0))
  expect notice(tab).starts_with("The bag is 16,320 cm² short of darks")
}

// The blue patch is just out of sight, and the red one reaches the bottom of the picture.
test "a tap that slips off the picture doesn't pick what's beyond it" {
  set_time_limit(10m)
  tab = open_with_patches([(90, 115), (90, 106)])
  zoom_in(tab, 1)
  Hand(tab, :finger).drag([:pixel(440.0, 697.0), :pixel(440.0, 704.0)])
  tab.click("Just this piece")
  tab.click("Show all")
  Hand(tab).move_to(:cm(90, 115))
  expect dye_told(tab) == "indigo" and figures(tab) == [81, 19, 200, 0, 300]
}
