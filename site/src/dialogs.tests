// Presses on the picture that follow the click or touch that closed a dialog.
import shading { vec2 }
import test_tabs { BrowserTab, css, wait }
import ./tabs { caption, click_pixel, figure, open_with_cabin, piece_count }

with test_tabs

fn open_dialog_with(tab: BrowserTab, button: Str) {
  wait(1s)
  match button {
    "Keep this one" | "Strip the bed" => tab.click("New quilt")
    "Put it in the bag" | "Add an armful at random" => tab.click("Add cloth")
    else => {
      tab.click("Unpick")
      tabs.tap(tab, vec2(90.5, 70.5))
    }
  }
}

fn middle_of(tab: BrowserTab, button: Str) -> (F64, F64) {
  box = tab.bounding_box(button)
  (box.x + box.width / 2.0, box.y + box.height / 2.0)
}

fn double_click(tab: BrowserTab, button: Str) {
  open_dialog_with(tab, button)
  (x, y) = middle_of(tab, button)
  tab.click(button)
  wait(150ms)
  click_pixel(tab, x, y)
}

test "a double click on a dialog's button does just what one click does" {
  set_time_limit(10m)
  tab = open_with_cabin()
  for button in ["Cancel", "Keep this one", "Put it in the bag"] {
    double_click(tab, button)
    expect (button, figure(tab, "shown")) == (button, 25_200)
  }

  before = piece_count(tab)
  double_click(tab, "Just this piece")
  expect piece_count(tab) == before - 1 and not tab.is_visible(css("dialog"))

  tab.click("Patch")
  double_click(tab, "Strip the bed")
  tab.click("Fast")
  wait(2s)
  expect figure(tab, "shown") == 0 and caption(tab).starts_with("Brush light and dark")
}

test "a click a second after Cancel unpicks, and so does one at once that's 100 pixels away" {
  set_time_limit(10m)
  tab = open_with_cabin()
  for (delay, across) in [(1s, 0.0), (0s, 100.0)] {
    open_dialog_with(tab, "Cancel")
    (before, (x, y)) = (piece_count(tab), middle_of(tab, "Cancel"))
    tab.click("Cancel")
    wait(delay)
    click_pixel(tab, x + across, y)
    expect piece_count(tab) == before - 1
  }
}
