// Keeping a cloth from lying beside itself, as the page tells of it. ../neighbors.tests has the
// rest.
import test_tabs { becomes_true, wait }
import ./helpers/hand { Hand, Target }
import ./helpers/tabs { add_cloth, caption, figure, figures, linen, open_page, start_over }

with test_tabs

test "a hole isn't sewn from the cloth beside it, as the pieces' names show" {
  set_time_limit(10m)
  tab = open_page()
  start_over(tab, "Bare bed", "None, I’ll fill it myself")
  tab.click("Pause")
  for length in [10, 20] { add_cloth(tab, linen(length, 10)) }
  (far, beside, middle) = (Target.square(30, 30), Target.square(99, 70), Target.square(90, 70))
  for spot in [far, beside, middle] { Hand(tab).tap(spot) }
  tab.click("Steady")
  wait(5s)
  tab.click("Pause")
  tab.click("Unpick")
  for spot in [middle, far] {
    Hand(tab).tap(spot)
    tab.click("Just this piece")
  }

  add_cloth(tab, linen(30, 10))
  tab.click("Slow")
  expect becomes_true(5s, () => figure(tab, "shown") == 243)
  expect figures(tab) == [243, 57, 300, 0, 600]

  // A caption only tells a piece's story while the bag has cloth.
  add_cloth(tab, linen(44, 30))
  tab.click("Steady")
  wait(3s)
  for (spot, owner) in [(far, "Grandpa Joe"), (beside, "Cousin Pearl"), (middle, "Mrs. Okafor")] {
    Hand(tab).move_to(spot)
    expect caption(tab).starts_with("9 × 9 cm of {owner}’s")
  }
}
