// README.md's example, step by step.
import test_tabs { becomes_true, css, wait }
import ./helpers/hand { Hand }
import ./helpers/tabs {
  Remnant, add_cloth, caption, figure, figures, notice, open_page, start_over,
}

with test_tabs

test "a first quilt comes out as README.md says" {
  set_time_limit(10m)
  tab = open_page(1280, 800)
  start_over(tab, "Bare bed", "None, I’ll fill it myself")
  expect figures(tab) == [0, 0, 0, 0, 0] and caption(tab).starts_with("The bag is empty.")

  add_cloth(tab, Remnant { length: 44, breadth: 30 })
  expect figures(tab) == [0, 0, 1320, 0, 1320]
  expect notice(tab).starts_with("The bag is 14,430 cm² short of darks and 15,750 cm² of lights.")

  Hand(tab).tap(each(:cm(90, 70), :cm(60, 90)))
  wait(10s)
  expect figures(tab) == [900, 378, 0, 42, 1320] and caption(tab).starts_with("The bag is empty.")
  expect tab.texts(css(".tally")) == ["25 pieces, 3% of the bed"]

  tab.click("By itself")
  tab.click("Fast")
  expect becomes_true(120s, () => caption(tab).starts_with("It’s finished."))
  expect figure(tab, "shown") == 25_200 and figures(tab)[..4].sum() == figure(tab, "total")
  expect caption(tab).ends_with("it stays until you start a new quilt.")
}
