// The figures in the bottom bar, and the notice that the bag is short.
import test_tabs { BrowserTab, css, wait }
import ../scene/floor_plan { wide }
import ./helpers/hand { Hand, target_at }
import ./helpers/tabs {
  Remnant, add_cloth, caption, figure, notice, open_page, open_room, start_over,
}

with test_tabs

test "the figures add up as the quilt grows, and stand still in a pause" {
  set_time_limit(10m)
  tab = open_room()
  total = figure(tab, "total")
  Hand(tab).tap(:cm(90, 70))
  tab.click("Fast")
  wait(6s)
  tab.click("Pause")
  (shown, seams) = (figure(tab, "shown"), figure(tab, "seams"))
  (bag, waste) = (figure(tab, "bag"), figure(tab, "waste"))
  expect shown + seams + bag + waste == total and figure(tab, "total") == total
  expect bag > shown > seams > waste > 0
  expect caption(tab).contains("Its scrap was")
  wait(2s)
  expect figure(tab, "shown") == shown
}

test "each figure is what a hand count gives" {
  set_time_limit(10m)
  tab = open_page()
  start_over(tab, "Bare bed", "None, I’ll fill it myself")
  add_cloth(tab, Remnant { length: 13, breadth: 4 })
  Hand(tab).tap(:cm(90, 70))
  wait(1s)
  tab.click("Pause")
  add_cloth(tab)

  // The first remnant gave a piece of 9 × 3, cut 10 × 4, and left 3 × 4. The second is still whole.
  expect tab.texts(css(".accounts dt")) == ["Quilt", "Seams", "Bag", "Waste", "= All the cloth"]
  expect tab.texts(css(".accounts dd")) == ["27", "13", "52", "12", "104 cm²"]
}

// ## The notice

// Brushes the whole width of the bed, from its top edge down.
fn brush_down_to(tab: BrowserTab, brush: Str, bottom: Int) {
  tab.click(brush)
  for y in 8..bottom by 16 { Hand(tab).drag([:cm(-3, F32(y)), :cm(183, F32(y))]) }
}

test "the notice says how far short the bag is, as cloth is added and the bed is brushed" {
  set_time_limit(10m)
  tab = open_page()
  tab.click("Pause")
  start_over(tab, "Bare bed", "None, I’ll fill it myself")
  expect notice(tab)
    == "The bag is 15,750 cm² short of darks and 15,750 cm² of lights. Try adding cloth."

  both = "The bag is 14,750 cm² short of darks and 15,750 cm² of lights. Try adding cloth."
  for tone in [0, 4] {
    add_cloth(tab, Remnant { print: "fish", tone, length: 40, breadth: 25 })
    expect notice(tab) == both
  }

  brush_down_to(tab, "Dark", 140)
  expect notice(tab) == "The bag is 30,500 cm² short of darks. Try adding cloth."
  brush_down_to(tab, "Rub out", 140)
  expect notice(tab) == both
}

test "the notice keeps up with the cutting" {
  set_time_limit(10m)
  tab = open_page()
  start_over(tab, "Bare bed", "None, I’ll fill it myself")
  add_cloth(tab, Remnant { length: 10, breadth: 10 })
  expect notice(tab).starts_with("The bag is 15,650 cm² short of darks and 15,750 cm² of lights.")

  // The patch takes all of that dark remnant, and leaves 25,119 cm² of the bed.
  Hand(tab).tap(:cm(90, 70))
  wait(1s)
  expect notice(tab).starts_with("The bag is 15,700 cm² short of darks and 15,700 cm² of lights.")
}

test "brushing a full bag short brings the notice before any tap, and armfuls send it away" {
  set_time_limit(10m)
  tab = open_page()
  start_over(tab, "Bare bed", "Barely enough")
  expect notice(tab) == ""
  brush_down_to(tab, "Dark", 93)
  expect notice(tab).ends_with(" cm² short of darks. Try adding cloth.")
  for _ in 0..4 { Hand(tab).tap(target_at(wide.bag)) }
  expect notice(tab) == ""
}
