// The page survives a lost GPU, and a person who clicks at random.
import shading { vec2 }
import test_tabs { open_tab, wait }
import ./helpers/colors { colors_near, count_changed, look, look_after }
import ./helpers/hand { Hand }
import ./helpers/tabs { open_room }

with test_tabs

test "the quilt survives the loss of the GPU" {
  set_time_limit(10m)
  tab = open_room()
  Hand(tab).tap(:cm(90, 110))
  look_after(tab, 4s)
  tab.click("Pause")
  look(tab)
  before = colors_near(tab, vec2(90, 110), 2)
  tab.set_gpu_drawing(false)
  tab.lose_gpu()
  wait(3s)
  expect tab.is_visible("This page needs WebGPU.")
  look_after(tab, 6s)
  expect count_changed(before, colors_near(tab, vec2(90, 110), 2)) == 0
}

test "random clicks and keys don't upset the page" {
  set_time_limit(10m)
  open_tab("/").run_random_steps(80)
}
