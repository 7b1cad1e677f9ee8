// Presses on the picture that follow the click or touch that closed a dialog.
import random { Rng }
import test_tabs { BrowserTab, css, wait }
import ./helpers/hand { Device, Hand, Target }
import ./helpers/tabs {
  caption, dye_told, figure, figures, middle_pixel_of, open_with_cabin, open_with_two_patches,
  piece_count,
}

with test_tabs

fn open_dialog_with(tab: BrowserTab, button: Str) {
  wait(1s)
  match button {
    "Keep this one" | "Strip the bed" => tab.click("New quilt")
    "Put it in the bag" | "Add an armful at random" => tab.click("Add cloth")
    else => {
      tab.click("Unpick")
      Hand(tab).tap(:square(90, 70))
    }
  }
}

fn double_click(tab: BrowserTab, button: Str) {
  open_dialog_with(tab, button)
  (x, y) = middle_pixel_of(tab, button)
  tab.click(button)
  wait(150ms)
  Hand(tab).tap(:pixel(x, y))
}

test "a double click on a dialog's button does just what one click does" {
  set_time_limit(10m)
  tab = open_with_cabin()
  for button in ["Cancel", "Keep this one", "Put it in the bag"] {
    double_click(tab, button)
    expect (button, figure(tab, "shown")) == (button, 25_200)
  }

  before = piece_count(tab)
  double_click(tab, "Just this piece")
  expect piece_count(tab) == before - 1 and not tab.is_visible(css("dialog"))

  tab.click("Patch")
  double_click(tab, "Strip the bed")
  tab.click("Fast")
  wait(2s)
  expect figure(tab, "shown") == 0 and caption(tab).starts_with("Brush light and dark")
}

test "a click a second after Cancel unpicks, and so does one at once that's 100 pixels away" {
  set_time_limit(10m)
  tab = open_with_cabin()
  for (delay, across) in [(1s, 0.0), (0s, 100.0)] {
    open_dialog_with(tab, "Cancel")
    (before, (x, y)) = (piece_count(tab), middle_pixel_of(tab, "Cancel"))
    tab.click("Cancel")
    wait(delay)
    Hand(tab).tap(:pixel(x + across, y))
    expect piece_count(tab) == before - 1
  }
}

// Clicks or touches a dialog away.
fn dismiss(tab: BrowserTab, target: Target, device: Device) {
  Hand(tab, device, over: "dialog").tap(target)
  expect not tab.is_visible(css("dialog"))
}

// Whether a press of a tool along this path, held for a second, had any effect. Whatever changes
// the quilt, the sketch or the bag switches off By itself, and so does a tap on the bed with Patch.
fn has_effect(tab: BrowserTab, tool: Str, path: [Target], device: Device) -> Bool {
  tab.click(tool)
  if not tab.is_checked("By itself") { tab.click("By itself") }
  var hand = Hand(tab, device)
  hand.hold_along(path)
  wait(1s)
  hand.lift()
  not tab.is_checked("By itself") or tab.is_visible(css("dialog"))
}

// Closes a dialog at a pixel, and expects that a tap or a drag that begins near it does nothing.
fn expect_no_echo(tab: BrowserTab, x: F64, y: F64, tool: Str, edit rng: Rng) {
  device = if rng.chance(0.5) { Device.mouse } else { Device.finger }
  dismiss(tab, :pixel(x, y), device)
  wait(Duration.from_ms(rng.below(500)))
  start = Target.pixel(x + F64(rng.between(-20, 20)), y + F64(rng.between(-20, 20)))
  path: List<Target> = if rng.chance(0.5) { [start] } else { [start, :pixel(300.0, 300.0)] }
  expect (tool, device, path, has_effect(tab, tool, path, device)) == (tool, device, path, false)
}

test "however a dialog is clicked or touched away, no tool acts on a press soon after and close by" {
  set_time_limit(40m)
  tab = open_with_cabin()
  var rng = random.new(1)
  for tool in ["Patch", "Dark", "Unpick"] {
    for button in ["Cancel", "Keep this one", "Put it in the bag", "Add an armful at random"] {
      open_dialog_with(tab, button)
      (x, y) = middle_pixel_of(tab, button)
      expect_no_echo(tab, x, y, tool, edit rng)

      // These are outside the dialog, on the bed and on the bag.
      for (across, down) in [(250.0, 200.0), (1100.0, 205.0)] {
        open_dialog_with(tab, button)
        expect_no_echo(tab, across, down, tool, edit rng)
      }
    }
  }

  for (button, tool) in [
    ("Just this piece", "Unpick"), ("The whole block", "Light"), ("Strip the bed", "Patch"),
  ] {
    tab.click("Fast")
    wait(1s)
    tab.click("Pause")
    open_dialog_with(tab, button)
    (x, y) = middle_pixel_of(tab, button)
    expect_no_echo(tab, x, y, tool, edit rng)
  }
}

test "the limits are half a second and 30 pixels, and a key that closes a dialog sets none" {
  set_time_limit(10m)
  tab = open_with_cabin()
  for device in [Device.mouse, Device.finger] {
    for (delay, across, down, acts) in [
      (500ms, 18.0, -24.0, false),
      (501ms, 0.0, 0.0, true),
      (0ms, 22.0, 22.0, true),
      (0ms, -31.0, 0.0, true),
    ] {
      open_dialog_with(tab, "Keep this one")
      dismiss(tab, :pixel(250.0, 200.0), device)
      wait(delay)
      path = [Target.pixel(250.0 + across, 200.0 + down)]
      expect (delay, across, has_effect(tab, "Patch", path, device)) == (delay, across, acts)
    }
  }

  // A third click is as harmless as the second.
  double_click(tab, "Cancel")
  var mouse = Hand(tab)
  mouse.put_down()
  mouse.lift()
  expect figure(tab, "shown") == 25_200

  for key in ["escape", "enter"] {
    open_dialog_with(tab, "Keep this one")
    (x, y) = middle_pixel_of(tab, css("dialog h2"))
    tab.click(css("dialog h2"))
    tab.press_in("Keep this one", key)
    expect has_effect(tab, "Patch", [:pixel(x, y)], :mouse)
  }
}

test "a finger that echoes a touch still counts as down, so a second finger makes no stroke" {
  set_time_limit(10m)
  tab = open_with_two_patches()
  slide: List<Target> = [:cm(10, 25), :cm(50, 25)]
  open_dialog_with(tab, "Keep this one")
  (x, y) = middle_pixel_of(tab, "Keep this one")
  dismiss(tab, :pixel(x, y), :finger)
  var finger = Hand(tab, :finger)
  finger.hold_along([:pixel(x, y)])
  Hand(tab, :second_finger).drag(slide)
  finger.lift()
  expect figures(tab) == [162, 38, 100, 0, 300]

  finger.drag(slide)
  expect figures(tab) == [81, 19, 200, 0, 300]
  Hand(tab).move_to(:cm(90, 70))
  expect dye_told(tab) == "madder"
}
