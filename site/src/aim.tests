// Which piece the pointer is on. Pixels are from the top left corner of a window of 1280 by 800.
import test_tabs { BrowserTab }
import ./tabs {
  click_pixel, drag_pixels, dye_told, figures, open_with_patches, point_at_pixel, zoom_in,
}

with test_tabs

// ## Near a seam

// A red patch and a blue one, whose seam is drawn at about (435, 377).
fn open_on_seam() -> BrowserTab {
  tab = open_with_patches([(114, 70), (105, 70)])
  zoom_in(tab, 3)
  tab
}

// The dyes that are left on either side of that seam.
fn dyes_left(tab: BrowserTab) -> List<Text> {
  [300.0, 580.0].map(x => {
    point_at_pixel(tab, x, 377.0)
    Text(dye_told(tab))
  })
}

test "8 pixels from a seam, pointing and tapping go by the patch that's seen there" {
  set_time_limit(10m)
  tab = open_on_seam()
  point_at_pixel(tab, 443.0, 377.0)
  expect dye_told(tab) == "indigo"
  click_pixel(tab, 443.0, 377.0)
  tab.click("Just this piece")
  expect figures(tab) == [81, 19, 200, 0, 300] and dyes_left(tab) == ["madder", ""]
}

test "a drag beside a seam takes just the patch on its own side" {
  set_time_limit(10m)
  tab = open_on_seam()
  x = each(443.0, 427.0)
  drag_pixels(tab, [(x, 360.0), (x, 394.0)])
  expect dyes_left(tab) == (if x == 443.0 { ["madder", ""] } else { ["", "indigo"] })
}
