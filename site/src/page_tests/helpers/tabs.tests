// Opening the page on a GPU, working the controls round the picture, and reading what they say.
import test_tabs { BrowserTab, becomes_true, css, open_blank_tab, wait }
import ./hand { Hand }

// ## Opening the page

// The GPU is drawn in software, and a large frame takes seconds. So frames are few, and are only
// drawn when a test takes a look. One more step before the visit would give the page other random
// numbers, and so another opening quilt than the one that some tests aim at.
pub fn open_page(width: Int = 960, height: Int = 620) -> BrowserTab {
  tab = open_blank_tab()
  tab.add_gpu()
  tab.resize(width, height)
  tab.set_gpu_drawing(false)
  tab.visit("/")
  tab.set_frame_rate(4)
  tab
}

// An empty bed with a diamond sketched on it, and a full bag.
pub fn open_room() -> BrowserTab {
  tab = open_page()
  start_over(tab, "Barn raising", "Barely enough")
  tab
}

// A paused bed of 1280 by 800 pixels, with Unpick in hand, and a linen patch of 9 × 9 round each of
// these square centimeters. The last is madder, the one before is indigo, and a third is gold.
pub fn open_with_patches(spots: [(Int, Int)]) -> BrowserTab {
  tab = open_page(1280, 800)
  start_over(tab, "Bare bed", "None, I’ll fill it myself")
  tab.click("Pause")
  for dye in ["madder", "indigo", "gold"][..spots.size] { add_cloth(tab, linen(10, 10, dye: dye)) }
  wait(1s)
  for (x, y) in spots { Hand(tab).tap(:square(x, y)) }
  tab.click("Fast")
  wait(2s)
  tab.click("Pause")

  // A caption only tells a piece's story while the bag has cloth.
  add_cloth(tab, linen(10, 10, dye: "moss"))
  wait(4s)
  tab.click("Unpick")
  tab
}

// The indigo patch is round (30, 25), and the madder one is under the keyboard's cursor.
pub fn open_with_two_patches() -> BrowserTab { open_with_patches([(30, 25), (90, 70)]) }

// The same, with a finished quilt of one log cabin in place of the patches.
pub fn open_with_cabin() -> BrowserTab {
  tab = open_page(1280, 800)
  start_over(tab, "Bare bed", "Plenty")
  Hand(tab).tap(:square(90, 70))
  tab.click("Fast")
  expect becomes_true(90s, () => caption(tab).starts_with("It’s finished."))
  tab.click("Pause")
  tab.click("Unpick")
  tab
}

// ## Working its controls

pub fn start_over(tab: BrowserTab, design: Str, supply: Str) {
  tab.click("New quilt")
  tab.type("Sketch", design)
  tab.type("Cloth in the bag", supply)
  tab.click("Strip the bed")
  wait(2s)
}

pub fn zoom_in(tab: BrowserTab, times: Int) {
  for _ in 0..times { tab.click("Zoom in") }
}

pub fn sew_holes(tab: BrowserTab) {
  tab.click("Fast")
  wait(2s)
  tab.click("Pause")
}

// What to choose in the dialog that makes up a remnant. A field that's none is left as it is.
pub data Remnant {
  print: Str? = none,
  dye: Str? = none,
  tone: Int? = none,
  length: Int? = none,
  breadth: Int? = none,
}

// It's of the middle tone.
pub fn linen(length: Int, breadth: Int, dye: Str? = none) -> Remnant {
  Remnant { print: "linen", dye, tone: 4, length, breadth }
}

// Fills in the dialog, and leaves it open.
pub fn make_up(tab: BrowserTab, remnant: Remnant) {
  tab.click("Add cloth")
  if remnant.print is some(print) { tab.type("Print", print) }
  if remnant.dye is some(dye) { tab.type("Dye", dye) }
  if remnant.tone is some(tone) { tab.type("Dark to light", "{tone}") }
  if remnant.length is some(length) { tab.type("Length", "{length}") }
  if remnant.breadth is some(breadth) { tab.type("Breadth", "{breadth}") }
}

pub fn add_cloth(tab: BrowserTab, remnant: Remnant = Remnant {}) {
  make_up(tab, remnant)
  tab.click("Put it in the bag")
}

// The pixel in the middle of a button, or of any other element.
pub fn middle_pixel_of(tab: BrowserTab, element: Str) -> (F64, F64) {
  box = tab.bounding_box(element)
  (box.x + box.width / 2.0, box.y + box.height / 2.0)
}

// ## Reading it back

// One of the areas in the accounts: "shown", "seams", "bag", "waste" or "total".
pub fn figure(tab: BrowserTab, name: Str) -> Int {
  text = tab.texts(css(".{name} dd"))[0]
  text.replace(",", "").replace(" cm²", "").to_int() else panic("a figure is a number")
}

// Quilt, Seams, Bag, Waste and all the cloth.
pub fn figures(tab: BrowserTab) -> List<Int> {
  ["shown", "seams", "bag", "waste", "total"].map(name => figure(tab, name))
}

pub fn caption(tab: BrowserTab) -> Text { tab.texts(css(".caption"))[0] }

// The dye of the piece that the caption tells of, or "" if it tells of none.
pub fn dye_told(tab: BrowserTab) -> Str {
  told = caption(tab)
  for dye in ["madder", "indigo", "gold", "moss"] {
    if told.contains(" {dye} linen") { return dye }
  }

  ""
}

pub fn piece_count(tab: BrowserTab) -> Int {
  tab.texts(css(".tally"))[0].cut(' ').0.to_int() else panic("the tally begins with a number")
}

// This is empty if there's no notice.
pub fn notice(tab: BrowserTab) -> Text { tab.texts(css(".shortage")).join("") }

// The ripper's question, or nothing if it isn't asking.
pub fn question(tab: BrowserTab) -> Text { tab.texts(css("dialog p")).join("") }
