// What switches off By itself, and what makes a quilt the person's own, so that it's kept.
import test_tabs { BrowserTab, becomes_true, wait }
import ../scene/floor_plan { wide }
import ./helpers/hand { Device, Hand, target_at }
import ./helpers/tabs { caption, figure, figures, open_page, start_over }

with test_tabs

test "the page opens on a quilt that's growing by itself, until the bed is touched" {
  set_time_limit(10m)
  tab = open_page()
  at_first = figure(tab, "shown")
  wait(2s)
  expect figure(tab, "shown") > at_first > 2000
  expect tab.is_checked("By itself")
  Hand(tab).tap(:cm(5, 5))
  expect not tab.is_checked("By itself")
  start_over(tab, "Star", "Plenty")
  expect figure(tab, "shown") == 0
  tab.click("By itself")
  wait(1s)
  expect figure(tab, "shown") > 0
}

test "a stroke over the pillows or the floor doesn't make the quilt mine" {
  set_time_limit(10m)
  tab = open_page()
  tab.click("Dark")
  Hand(tab).drag([:cm(-30, 20), :cm(-30, 120)])
  Hand(tab).drag([:cm(225, 130), :cm(260, 140)])
  expect tab.is_checked("By itself")
  tab.click("Fast")
  expect becomes_true(90s, () => caption(tab).starts_with("It’s finished."))
  expect becomes_true(25s, () => figure(tab, "shown") < 180 * 140)
  tab.reload()
  expect not tab.browser_messages().has("Leave site?")
}

test "a stroke from the pillows onto the sketch makes the quilt mine" {
  set_time_limit(10m)
  tab = open_page()
  tab.click("Light")
  Hand(tab).drag([:cm(-30, 20), :cm(10, 10)])
  expect not tab.is_checked("By itself")
  tab.reload()
  expect tab.browser_messages().has("Leave site?")
}

test "by any device, a stroke that leaves the sketch alone changes nothing, though a tap may" {
  set_time_limit(10m)
  tab = open_page()
  tab.click("Pause")
  tab.click("Dark")
  total = figure(tab, "total")
  var hand = Hand(tab, each(Device.mouse, Device.finger, Device.keyboard))

  // These are over the pillows, dark on dark, onto the bag, and off it again.
  for (from, to) in [
    ((-30, 40), (-30, 10)), ((-5, 5), (5, 5)), ((232, 67), (232, 27)), ((232, 27), (232, 67)),
  ] {
    hand.drag([:square(from.0, from.1), :square(to.0, to.1)])
    expect (from, figure(tab, "total"), tab.is_checked("By itself")) == (from, total, true)
  }

  hand.tap(:square(232, 27))
  expect 4000 <= figure(tab, "total") - total < 5400 and not tab.is_checked("By itself")
}

test "the ripper makes the quilt mine only when it meets a piece, or taps the bag" {
  set_time_limit(10m)
  tab = open_page()
  tab.click("Pause")
  tab.click("Unpick")
  before = figures(tab)
  Hand(tab).tap(:cm(0.5, 0.5))
  Hand(tab).drag([:cm(-30, 20), :cm(-10, 120)])
  expect figures(tab) == before and tab.is_checked("By itself")

  deed = each("nothing", "unpick", "bag")
  if deed == "bag" { Hand(tab).tap(target_at(wide.bag)) }
  if deed == "unpick" { Hand(tab).drag([:cm(0, 0), :cm(180, 140)]) }
  expect (figure(tab, "total") > before[4]) == (deed == "bag")
  expect (figure(tab, "shown") < before[0]) == (deed == "unpick")
  expect tab.is_checked("By itself") == (deed == "nothing")
  tab.reload()
  expect tab.browser_messages().has("Leave site?") == (deed != "nothing")
}

// The opening quilt has just been finished, and is paused.
fn open_finished() -> BrowserTab {
  tab = open_page(1280, 800)
  tab.click("Fast")
  expect becomes_true(90s, () => caption(tab).starts_with("It’s finished."))
  tab.click("Pause")
  tab
}

test "a tap on a sewn piece with Patch switches off By itself, but doesn't keep the quilt" {
  set_time_limit(10m)
  tab = open_finished()
  Hand(tab).tap(:cm(90, 70))
  expect not tab.is_checked("By itself")
  tab.click("By itself")
  tab.click("Steady")
  wait(22s)
  expect figure(tab, "shown") < 25_200
}

test "B keeps the quilt, even when there's no room for a block" {
  set_time_limit(10m)
  tab = open_finished()
  before = figures(tab)
  tab.press("b")
  expect not tab.is_checked("By itself")
  tab.click("By itself")
  tab.click("Steady")
  wait(40s)
  expect figures(tab) == before and figure(tab, "shown") == 25_200
  expect caption(tab).ends_with("it stays until you start a new quilt.")
}

test "backing out of a new quilt keeps the old one" {
  set_time_limit(10m)
  tab = open_page()
  tab.click("Pause")
  shown = figure(tab, "shown")
  tab.click("New quilt")
  tab.click("Keep this one")
  tab.click("New quilt")
  tab.press("escape")
  expect figure(tab, "shown") == shown and shown > 0 and not tab.is_visible("Strip the bed")
}

test "the browser asks before a reload loses the person's quilt, and only then" {
  set_time_limit(10m)
  tab = open_page()
  (has_joined_in, has_started_over) = each((false, false), (true, false), (true, true))
  if has_joined_in { tab.press("b") }
  if has_started_over { start_over(tab, "Star", "Plenty") }
  tab.reload()
  expect tab.browser_messages().has("Leave site?") == (has_joined_in and not has_started_over)
}
