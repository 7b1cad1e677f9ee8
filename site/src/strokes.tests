// Which parts of a stroke count. Pixels are from the top left corner of a window of 1280 by 800.
import random { Rng }
import shading { Vec2, vec2 }
import test_tabs { BrowserTab, css, wait }
import ./hand { Device, Hand, Target }
import ./tabs {
  Change, add_cloth, brightness, change_view, color, dye_told, figures, look, notice,
  open_with_cabin, open_with_patches, piece_count, reset_view, zoom_in,
}

with test_tabs

// ## Off the picture

// The blue patch is at about (440, 615), and the red one is behind the bottom bar.
fn open_at_edge() -> BrowserTab {
  tab = open_with_patches([(90, 100), (90, 120)])
  zoom_in(tab, 1)
  tab
}

fn expect_only_red_left(tab: BrowserTab) {
  expect figures(tab) == [81, 19, 200, 0, 300]
  tab.click("Show all")
  Hand(tab).move_to(:cm(90, 120))
  expect dye_told(tab) == "madder"
}

test "a drag that overshoots onto the bottom bar leaves the patch that's behind it" {
  set_time_limit(10m)
  tab = open_at_edge()
  Hand(tab, each(Device.mouse, Device.finger)).drag([:pixel(440.0, 560.0), :pixel(440.0, 790.0)])
  expect_only_red_left(tab)
}

const round_by_the_bar: List<Target> = [
  :pixel(300.0, 620.0), :pixel(300.0, 790.0), :pixel(600.0, 790.0), :pixel(600.0, 620.0),
]

test "a drag that comes back into the picture goes on from there" {
  set_time_limit(10m)
  tab = open_at_edge()
  var mouse = Hand(tab)
  mouse.hold_along(round_by_the_bar)
  expect figures(tab) == [162, 38, 100, 0, 300]
  mouse.move_to(:pixel(440.0, 620.0))
  mouse.lift()
  expect_only_red_left(tab)
}

test "a brush shades nothing from off the picture, but its whole circle from the edge" {
  set_time_limit(10m)
  tab = open_at_edge()
  tab.click("Dark")
  Hand(tab).drag(round_by_the_bar)
  tab.click("Show all")
  look(tab)
  expect brightness(color(tab, vec2(92, 128))) > 170
  expect brightness(color(tab, vec2(73, 117))) < 140
}

// A test's pointer can't leave the window, which the picture fills from left to right.
const sides = [vec2(0, -1), vec2(0, 1)]

// A pixel that's well inside the picture, one that's beyond a side of it, and the last of the line
// between them that's still inside.
data Exit { inside: Target, edge: Target, outside: Target }

fn any_exit(tab: BrowserTab, side: Vec2, edit rng: Rng) -> Exit {
  box = tab.bounding_box(css("main canvas"))
  half = vec2(F32(box.width), F32(box.height)) / 2
  middle = vec2(F32(box.x), F32(box.y)) + half
  inside = middle + half * (vec2(F32(rng.float()), F32(rng.float())) - 0.5)
  edge = middle + (half - 0.05) * (side + side.perpendicular() * F32(rng.float() - 0.5))
  outside = edge + (edge - inside).normalize_or_zero() * F32(30.0 + rng.float() * 20.0)
  Exit {
    inside: :pixel(inside.x, inside.y),
    edge: :pixel(edge.x, edge.y),
    outside: :pixel(outside.x, outside.y),
  }
}

fn sew_holes(tab: BrowserTab) {
  tab.click("Fast")
  wait(2s)
  tab.click("Pause")
}

test "above or below, a drag out of the picture and back takes just what its parts inside it do" {
  set_time_limit(10m)
  tab = open_with_cabin()
  zoom_in(tab, 2)
  var rng = random.new(1)
  for device in [Device.mouse, Device.finger] {
    for side in sides {
      // Whichever goes first should leave nothing for the other to take.
      for is_whole_first in [false, true, false, true] {
        (out, back) = (any_exit(tab, side, edit rng), any_exit(tab, side, edit rng))
        var counts: List<Int> = [piece_count(tab)]
        for is_whole in [is_whole_first, not is_whole_first] {
          if is_whole {
            Hand(tab, device).drag([out.inside, out.outside, back.outside, back.inside])
          } else {
            for part in [out, back] { Hand(tab, device).drag([part.inside, part.edge]) }
          }

          counts.push(piece_count(tab))
        }

        expect counts[0] > counts[1] and (device, side, counts[2]) == (device, side, counts[1])
        sew_holes(tab)
      }
    }
  }
}

test "above or below, a brush shades nothing while it's outside the picture, or is let go there" {
  set_time_limit(10m)
  tab = tabs.open_page(1280, 800)
  tabs.start_over(tab, "Bare bed", "None, I’ll fill it myself")
  zoom_in(tab, 2)
  var rng = random.new(1)
  for (device, brush) in [(Device.mouse, "Dark"), (Device.finger, "Light")] {
    tab.click(brush)
    for side in sides {
      (out, further) = (any_exit(tab, side, edit rng), any_exit(tab, side, edit rng))
      before = notice(tab)
      var hand = Hand(tab, device)
      hand.hold_along([out.inside, out.outside])
      on_leaving = notice(tab)
      hand.move_to(further.outside)
      hand.lift()
      expect on_leaving != before and (side, notice(tab)) == (side, on_leaving)
    }
  }
}

test "the ripper takes nothing from under the zoom buttons, a toast or the keys' help" {
  set_time_limit(10m)
  tab = open_with_cabin()
  zoom_in(tab, 2)
  for cover in [".zoomable-buttons", ".toast", ".key-help"] {
    if cover == ".toast" { add_cloth(tab) }
    if cover == ".key-help" { tab.press_in("New quilt", "tab") }
    box = tab.bounding_box(css(cover))
    (left, right) = (box.x + 2.0, box.x + box.width - 2.0)
    (top, bottom) = (box.y + 2.0, box.y + box.height - 2.0)
    before = piece_count(tab)
    var mouse = Hand(tab)
    mouse.hold_along([:pixel(left, 400.0), :pixel(left, top)])
    on_arriving = piece_count(tab)
    for (x, y) in [(right, top), (right, bottom), (left, bottom)] { mouse.move_to(:pixel(x, y)) }
    mouse.lift()
    expect before > on_arriving and (cover, piece_count(tab)) == (cover, on_arriving)
  }
}

// The blue patch is just out of sight, and the red one reaches the bottom of the picture.
test "a tap that slips off the picture doesn't pick what's beyond it" {
  set_time_limit(10m)
  tab = open_with_patches([(90, 115), (90, 106)])
  zoom_in(tab, 1)
  Hand(tab, :finger).drag([:pixel(440.0, 697.0), :pixel(440.0, 704.0)])
  tab.click("Just this piece")
  tab.click("Show all")
  Hand(tab).move_to(:cm(90, 115))
  expect dye_told(tab) == "indigo" and figures(tab) == [81, 19, 200, 0, 300]
}

// ## While the view changes

test "scrolling out during a drag unpicks nothing, and the drag goes on from the new spot" {
  set_time_limit(10m)
  tab = tabs.open_on_diagonal()
  var mouse = Hand(tab)
  mouse.hold_along([:pixel(300.0, 200.0), :pixel(312.0, 200.0)])
  tabs.scroll_all_the_way_out(tab)
  moves_on = each(false, true)
  if moves_on { mouse.move_to(:pixel(312.0, 212.0)) }
  mouse.lift()
  expect figures(tab) == (if moves_on { [81, 19, 300, 0, 400] } else { [162, 38, 200, 0, 400] })
  Hand(tab).move_to(:cm(68, 44))
  expect dye_told(tab) == "indigo"
}

// By itself goes off if the quilt, the sketch or the bag is changed, or the bed is tapped.
fn state_of(tab: BrowserTab) -> (Int, Text, Bool, Bool) {
  (piece_count(tab), notice(tab), tab.is_checked("By itself"), tab.is_visible(css("dialog")))
}

test "with any tool held, no change of view does anything, and nor does letting go after it" {
  set_time_limit(10m)
  tool = each("Unpick", "Dark", "Patch")
  tab = if tool == "Unpick" { open_with_cabin() } else { open_with_patches([]) }
  tab.click(tool)
  var mouse = Hand(tab), rng = random.new(1)
  for change in Change.all {
    for has_moved in [false, true] {
      reset_view(tab)
      if not tab.is_checked("By itself") { tab.click("By itself") }
      (x, y) = (F64(rng.between(150, 500)), F64(rng.between(150, 500)))
      mouse.hold_along([:pixel(x, y), :pixel(x + (if has_moved { 20.0 } else { 1.0 }), y)])
      before = state_of(tab)
      change_view(tab, change)
      wait(500ms)
      mouse.lift()
      expect (change, has_moved, state_of(tab)) == (change, has_moved, before)
    }
  }
}

test "a drag that goes on after a change of view takes just what a fresh one would" {
  set_time_limit(10m)
  tab = open_with_cabin()
  var mouse = Hand(tab)
  for turn, change in [Change.scroll_out, Change.zero, Change.resize] {
    for is_fresh_first in [false, true] {
      y = F64(turn) * 100.0 + (if is_fresh_first { 250.0 } else { 200.0 })
      var taken = List<Int>()
      for is_fresh in [is_fresh_first, not is_fresh_first] {
        reset_view(tab)
        if not is_fresh { mouse.hold_along([:pixel(380.0, y), :pixel(400.0, y)]) }
        before = piece_count(tab)
        change_view(tab, change)
        wait(500ms)
        if is_fresh { mouse.hold_along([:pixel(400.0, y)]) }
        mouse.move_to(:pixel(550.0, y))
        mouse.lift()
        taken.push(before - piece_count(tab))
      }

      expect taken[0] > 0 and (change, taken[1]) == (change, 0)
      sew_holes(tab)
    }
  }
}

test "zooming with Space held isn't a tap, though the cursor stays on its piece" {
  set_time_limit(10m)
  tab = open_with_patches([(90, 70)])
  var hand = Hand(tab, :keyboard)
  for change in [Change.plus, Change.scroll_in] {
    hand.put_down()
    change_view(tab, change)
    hand.lift()
    expect not tab.is_visible(css("dialog")) and dye_told(tab) == "madder"
  }

  hand.tap(:square(90, 70))
  expect tab.is_visible(css("dialog"))
}

test "while the keyboard's cursor is out of sight, Space only brings it back" {
  set_time_limit(10m)
  tab = open_with_patches([(10, 10)])
  var hand = Hand(tab, :keyboard)
  hand.move_to(:square(10, 10))
  for _ in 0..3 { change_view(tab, :scroll_in) }
  hand.tap(:square(10, 10))
  expect not tab.is_visible(css("dialog"))
  hand.tap(:square(10, 10))
  expect tab.is_visible(css("dialog"))
}
