// Helpers that open the page on a GPU, work its controls and read it back. hand.tests works the
// picture. A Vec2 here is a point of the room, in centimeters from the bed's top left corner.
import shading { Vec2, vec2 }
import test_tabs { BrowserTab, TestColor, becomes_true, css, open_blank_tab, wait }
import ./hand { Hand, Target, target_at }

// The GPU is drawn in software, and a large frame takes seconds. So frames are few, and are only
// drawn when a test takes a look. One more step before the visit would give the page other random
// numbers, and so another opening quilt than the one that some tests aim at.
pub fn open_page(width: Int = 960, height: Int = 620) -> BrowserTab {
  tab = open_blank_tab()
  tab.add_gpu()
  tab.resize(width, height)
  tab.set_gpu_drawing(false)
  tab.visit("/")
  tab.set_frame_rate(4)
  tab
}

// An empty bed with a diamond sketched on it, and a full bag.
pub fn open_room() -> BrowserTab {
  tab = open_page()
  start_over(tab, "Barn raising", "Barely enough")
  tab
}

pub fn start_over(tab: BrowserTab, design: Str, supply: Str) {
  tab.click("New quilt")
  tab.type("Sketch", design)
  tab.type("Cloth in the bag", supply)
  tab.click("Strip the bed")
  wait(2s)
}

// What to choose in the dialog that makes up a remnant. A field that's none is left as it is.
pub data Remnant {
  print: Str? = none,
  dye: Str? = none,
  tone: Int? = none,
  length: Int? = none,
  breadth: Int? = none,
}

// It's of the middle tone.
pub fn linen(length: Int, breadth: Int, dye: Str? = none) -> Remnant {
  Remnant { print: "linen", dye, tone: 4, length, breadth }
}

// Fills in the dialog, and leaves it open.
pub fn make_up(tab: BrowserTab, remnant: Remnant) {
  tab.click("Add cloth")
  if remnant.print is some(print) { tab.type("Print", print) }
  if remnant.dye is some(dye) { tab.type("Dye", dye) }
  if remnant.tone is some(tone) { tab.type("Dark to light", "{tone}") }
  if remnant.length is some(length) { tab.type("Length", "{length}") }
  if remnant.breadth is some(breadth) { tab.type("Breadth", "{breadth}") }
}

pub fn add_cloth(tab: BrowserTab, remnant: Remnant = Remnant {}) {
  make_up(tab, remnant)
  tab.click("Put it in the bag")
}

// A paused bed of 1280 by 800 pixels, with Unpick in hand, and a linen patch of 9 × 9 round each of
// these square centimeters. The last is madder, the one before is indigo, and a third is gold.
pub fn open_with_patches(spots: [(Int, Int)]) -> BrowserTab {
  tab = open_page(1280, 800)
  start_over(tab, "Bare bed", "None, I’ll fill it myself")
  tab.click("Pause")
  for dye in ["madder", "indigo", "gold"][..spots.size] { add_cloth(tab, linen(10, 10, dye: dye)) }
  wait(1s)
  for (x, y) in spots { Hand(tab).tap(:square(x, y)) }
  tab.click("Fast")
  wait(2s)
  tab.click("Pause")

  // A caption only tells a piece's story while the bag has cloth.
  add_cloth(tab, linen(10, 10, dye: "moss"))
  wait(4s)
  tab.click("Unpick")
  tab
}

// The same, with a finished quilt of one log cabin.
pub fn open_with_cabin() -> BrowserTab {
  tab = open_page(1280, 800)
  start_over(tab, "Bare bed", "Plenty")
  Hand(tab).tap(:square(90, 70))
  tab.click("Fast")
  expect becomes_true(90s, () => caption(tab).starts_with("It’s finished."))
  tab.click("Pause")
  tab.click("Unpick")
  tab
}

pub fn zoom_in(tab: BrowserTab, times: Int) {
  for _ in 0..times { tab.click("Zoom in") }
}

pub fn scroll_all_the_way_out(tab: BrowserTab) {
  while tab.attribute("Zoom out", "aria-disabled") != "true" {
    tab.scroll_by(css("main canvas"), 0.0, 300.0)
  }
}

pub type Change = scroll_in | scroll_out | plus | zero | there_and_back | arrow | button | resize

pub fn change_view(tab: BrowserTab, change: Change) {
  match change {
    :scroll_in => tab.scroll_by(css("main canvas"), 0.0, -200.0)
    :scroll_out => tab.scroll_by(css("main canvas"), 0.0, 200.0)
    :plus => tab.press_in(css("main canvas"), "+")
    :zero => tab.press_in(css("main canvas"), "0")
    :there_and_back => for key in ["+", "-"] { tab.press_in(css("main canvas"), key) }
    :arrow => tab.press_in(css("main canvas"), "left")
    :button => tab.press_in("Zoom out", "enter")
    :resize => tab.resize(1000, 700)
  }
}

pub fn reset_view(tab: BrowserTab) {
  tab.resize(1280, 800)
  wait(500ms)
  scroll_all_the_way_out(tab)
  zoom_in(tab, 2)
}

// Pixel (300, 200) is on the madder patch, and with the whole room in view it's on the gold one.
pub fn open_on_diagonal() -> BrowserTab {
  tab = open_with_patches([(30, 25), (68, 44), (105, 64)])
  zoom_in(tab, 3)
  tab
}

pub fn look(tab: BrowserTab) {
  tab.set_gpu_drawing(true)
  wait(500ms)
}

pub fn look_after(tab: BrowserTab, time: Duration) {
  tab.set_gpu_drawing(false)
  wait(time)
  look(tab)
}

// Brushes the whole width of the bed, from its top edge down.
pub fn brush_down_to(tab: BrowserTab, brush: Str, bottom: Int) {
  tab.click(brush)
  for y in 8..bottom by 16 { Hand(tab).drag([:cm(-3, F32(y)), :cm(183, F32(y))]) }
}

// The pixel in the middle of a button, or of any other element.
pub fn middle_pixel_of(tab: BrowserTab, element: Str) -> (F64, F64) {
  box = tab.bounding_box(element)
  (box.x + box.width / 2.0, box.y + box.height / 2.0)
}

// The dye of the piece that the caption tells of, or "" if it tells of none.
pub fn dye_told(tab: BrowserTab) -> Str {
  told = caption(tab)
  for dye in ["madder", "indigo", "gold"] {
    if told.contains(" {dye} linen") { return dye }
  }

  ""
}

pub fn color_at(tab: BrowserTab, target: Target) -> TestColor {
  (x, y) = target.offset_in(tab, css("main canvas"))
  tab.color_at(css("main canvas"), x, y)
}

pub fn color(tab: BrowserTab, in_room: Vec2) -> TestColor { color_at(tab, target_at(in_room)) }

pub fn brightness(seen: TestColor) -> Int { (seen.r * 3 + seen.g * 6 + seen.b) / 10 }

pub fn difference(a: TestColor, b: TestColor) -> Int {
  (a.r - b.r).abs() + (a.g - b.g).abs() + (a.b - b.b).abs()
}

// Nine colors from a square round a point, since any one may be a spot of a print.
pub fn colors_near(tab: BrowserTab, in_room: Vec2, spacing: F32) -> List<TestColor> {
  List.filled_by(9, k => color(tab, in_room + vec2(F32(k % 3 - 1), F32(k / 3 - 1)) * spacing))
}

pub fn brightness_near(tab: BrowserTab, in_room: Vec2) -> Int {
  colors_near(tab, in_room, 3).sum(brightness) / 9
}

pub fn count_changed(before: [TestColor], after: [TestColor]) -> Int {
  List.filled_by(before.size, k => difference(before[k], after[k])).count(change => change > 60)
}

// How many points along a short line, rightward from `from`, are the yellow of the chalk.
pub fn count_chalk(tab: BrowserTab, from: Vec2) -> Int {
  colors = List.filled_by(12, k => color(tab, from + vec2(F32(k % 6) * 0.5, F32(k / 6) * -0.3)))
  colors.count(seen => seen.r > 150 and seen.r > seen.b + 30)
}

// One of the areas in the accounts: "shown", "seams", "bag", "waste" or "total".
pub fn figure(tab: BrowserTab, name: Str) -> Int {
  text = tab.texts(css(".{name} dd"))[0]
  text.replace(",", "").replace(" cm²", "").to_int() else panic("a figure is a number")
}

// Quilt, Seams, Bag, Waste and all the cloth.
pub fn figures(tab: BrowserTab) -> List<Int> {
  ["shown", "seams", "bag", "waste", "total"].map(name => figure(tab, name))
}

pub fn caption(tab: BrowserTab) -> Text { tab.texts(css(".caption"))[0] }

pub fn piece_count(tab: BrowserTab) -> Int {
  tab.texts(css(".tally"))[0].cut(' ').0.to_int() else panic("the tally begins with a number")
}

// This is empty if there's no notice.
pub fn notice(tab: BrowserTab) -> Text { tab.texts(css(".shortage")).join("") }
