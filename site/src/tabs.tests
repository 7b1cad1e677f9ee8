// Helpers for the tests that open the page on a GPU. Places are in the room's centimeters.
import shading { Vec2, vec2 }
import test_tabs { BrowserTab, TestColor, becomes_true, css, open_blank_tab, wait }
import ./scene/floor_plan { FloorPlan }

// The GPU is drawn in software, and a large frame takes seconds. So frames are few, and are only
// drawn when a test takes a look. One more step before the visit would give the page other random
// numbers, and so another opening quilt than the one that some tests aim at.
pub fn open_page(width: Int = 960, height: Int = 620) -> BrowserTab {
  tab = open_blank_tab()
  tab.add_gpu()
  tab.resize(width, height)
  tab.set_gpu_drawing(false)
  tab.visit("/")
  tab.set_frame_rate(4)
  tab
}

// An empty bed with a diamond sketched on it, and a full bag.
pub fn open_room() -> BrowserTab {
  tab = open_page()
  start_over(tab, "Barn raising", "Barely enough")
  tab
}

pub fn start_over(tab: BrowserTab, design: Str, supply: Str) {
  tab.click("New quilt")
  tab.type("Sketch", design)
  tab.type("Cloth in the bag", supply)
  tab.click("Strip the bed")
  wait(2s)
}

// What to choose in the dialog that makes up a remnant. A field that's none is left as it is.
pub data Remnant {
  print: Str? = none,
  dye: Str? = none,
  tone: Int? = none,
  length: Int? = none,
  breadth: Int? = none,
}

// It's of the middle tone.
pub fn linen(length: Int, breadth: Int, dye: Str? = none) -> Remnant {
  Remnant { print: "linen", dye, tone: 4, length, breadth }
}

// Fills in the dialog, and leaves it open.
pub fn make_up(tab: BrowserTab, remnant: Remnant) {
  tab.click("Add cloth")
  if remnant.print is some(print) { tab.type("Print", print) }
  if remnant.dye is some(dye) { tab.type("Dye", dye) }
  if remnant.tone is some(tone) { tab.type("Dark to light", "{tone}") }
  if remnant.length is some(length) { tab.type("Length", "{length}") }
  if remnant.breadth is some(breadth) { tab.type("Breadth", "{breadth}") }
}

pub fn add_cloth(tab: BrowserTab, remnant: Remnant = Remnant {}) {
  make_up(tab, remnant)
  tab.click("Put it in the bag")
}

// A paused bed of 1280 by 800 pixels, with Unpick in hand, and a linen patch of 9 × 9 round each of
// these square centimeters. The last is madder, the one before is indigo, and a third is gold.
pub fn open_with_patches(spots: [(Int, Int)]) -> BrowserTab {
  tab = open_page(1280, 800)
  start_over(tab, "Bare bed", "None, I’ll fill it myself")
  tab.click("Pause")
  for dye in ["madder", "indigo", "gold"][..spots.size] { add_cloth(tab, linen(10, 10, dye: dye)) }
  wait(1s)
  for (x, y) in spots { tap(tab, middle_of(x, y)) }
  tab.click("Fast")
  wait(2s)
  tab.click("Pause")

  // A caption only tells a piece's story while the bag has cloth.
  add_cloth(tab, linen(10, 10, dye: "moss"))
  wait(4s)
  tab.click("Unpick")
  tab
}

// The same, with a finished quilt of one log cabin.
pub fn open_with_cabin() -> BrowserTab {
  tab = open_page(1280, 800)
  start_over(tab, "Bare bed", "Plenty")
  tap(tab, middle_of(90, 70))
  tab.click("Fast")
  expect becomes_true(90s, () => caption(tab).starts_with("It’s finished."))
  tab.click("Pause")
  tab.click("Unpick")
  tab
}

pub fn zoom_in(tab: BrowserTab, times: Int) {
  for _ in 0..times { tab.click("Zoom in") }
}

pub fn scroll_all_the_way_out(tab: BrowserTab) {
  while tab.attribute("Zoom out", "aria-disabled") != "true" {
    tab.scroll_by(css("main canvas"), 0.0, 300.0)
  }
}

pub type Change = scroll_in | scroll_out | plus | zero | there_and_back | arrow | button | resize

pub fn change_view(tab: BrowserTab, change: Change) {
  match change {
    :scroll_in => tab.scroll_by(css("main canvas"), 0.0, -200.0)
    :scroll_out => tab.scroll_by(css("main canvas"), 0.0, 200.0)
    :plus => tab.press_in(css("main canvas"), "+")
    :zero => tab.press_in(css("main canvas"), "0")
    :there_and_back => for key in ["+", "-"] { tab.press_in(css("main canvas"), key) }
    :arrow => tab.press_in(css("main canvas"), "left")
    :button => tab.press_in("Zoom out", "enter")
    :resize => tab.resize(1000, 700)
  }
}

pub fn reset_view(tab: BrowserTab) {
  tab.resize(1280, 800)
  wait(500ms)
  scroll_all_the_way_out(tab)
  zoom_in(tab, 2)
}

// Pixel (300, 200) is on the madder patch, and with the whole room in view it's on the gold one.
pub fn open_on_diagonal() -> BrowserTab {
  tab = open_with_patches([(30, 25), (68, 44), (105, 64)])
  zoom_in(tab, 3)
  tab
}

pub fn look(tab: BrowserTab) {
  tab.set_gpu_drawing(true)
  wait(500ms)
}

pub fn look_after(tab: BrowserTab, time: Duration) {
  tab.set_gpu_drawing(false)
  wait(time)
  look(tab)
}

fn pixel_of(tab: BrowserTab, place: Vec2) -> (F64, F64) {
  canvas = tab.bounding_box(css("main canvas"))
  window = vec2(F32(canvas.width), F32(canvas.height))
  camera = FloorPlan.for_window(window).camera(window)
  pixel = (place - camera.top_left) / camera.size * window
  (pixel.x, pixel.y)
}

pub fn point(tab: BrowserTab, place: Vec2) {
  (x, y) = pixel_of(tab, place)
  tab.point_at(css("main canvas"), x, y)
}

pub fn tap(tab: BrowserTab, place: Vec2) {
  point(tab, place)
  tab.pointer_down()
  tab.pointer_up()
}

pub fn drag(tab: BrowserTab, from: Vec2, to: Vec2) {
  point(tab, from)
  tab.pointer_down()
  point(tab, to)
  tab.pointer_up()
}

// Brushes the whole width of the bed, from its top edge down.
pub fn brush_down_to(tab: BrowserTab, brush: Str, bottom: Int) {
  tab.click(brush)
  for y in 8..bottom by 16 { drag(tab, vec2(-3, F32(y)), vec2(183, F32(y))) }
}

// These take pixels from the window's top left corner.
pub fn point_at_pixel(tab: BrowserTab, x: F64, y: F64) {
  canvas = tab.bounding_box(css("main canvas"))
  tab.point_at(css("main canvas"), x - canvas.x, y - canvas.y)
}

pub fn click_pixel(tab: BrowserTab, x: F64, y: F64) { drag_pixels(tab, [(x, y)]) }

pub fn drag_pixels(tab: BrowserTab, path: [(F64, F64)], device: Device = :mouse) {
  hold_along(tab, path, device: device)
  let_go(tab, device)
}

pub fn hold_along(tab: BrowserTab, path: [(F64, F64)], device: Device = :mouse) {
  (x, y) = path[0]
  if device == :mouse {
    point_at_pixel(tab, x, y)
    tab.pointer_down()
  } else {
    canvas = tab.bounding_box(css("main canvas"))
    tab.finger_down(css("main canvas"), x - canvas.x, y - canvas.y)
  }

  move_along(tab, path[1..], device)
}

pub fn move_along(tab: BrowserTab, path: [(F64, F64)], device: Device) {
  canvas = tab.bounding_box(css("main canvas"))
  for (x, y) in path {
    if device == :mouse {
      tab.point_at(css("main canvas"), x - canvas.x, y - canvas.y)
    } else {
      tab.finger_move(css("main canvas"), x - canvas.x, y - canvas.y)
    }
  }
}

pub fn let_go(tab: BrowserTab, device: Device) {
  if device == :mouse { tab.pointer_up() } else { tab.finger_up() }
}

pub fn color_of_pixel(tab: BrowserTab, x: F64, y: F64) -> TestColor {
  canvas = tab.bounding_box(css("main canvas"))
  tab.color_at(css("main canvas"), x - canvas.x, y - canvas.y)
}

// The dye of the piece that the caption tells of, or "" if it tells of none.
pub fn dye_told(tab: BrowserTab) -> Str {
  told = caption(tab)
  for dye in ["madder", "indigo", "gold"] {
    if told.contains(" {dye} linen") { return dye }
  }

  ""
}

pub type Device = mouse | finger | keyboard

// Works the room by any device, so that one test can ask the same of each. `x` and `y` are the
// square centimeter that it's on.
pub type Hand { tab: BrowserTab, device: Device, x: Int = 90, y: Int = 70, is_down: Bool = false }

pub fn Hand.new(tab: BrowserTab, device: Device) -> Hand {
  if device == :keyboard { tab.press_in("New quilt", "tab") }
  Hand { tab, device }
}

pub fn Hand.move_to(edit self, x: Int, y: Int) {
  match @device {
    :mouse => point(@tab, middle_of(x, y))
    :finger => {
      (across, down) = pixel_of(@tab, middle_of(x, y))
      if @is_down { @tab.finger_move(css("main canvas"), across, down) }
    }
    :keyboard => {
      press_arrows(@tab, x - @x, "left", "right")
      press_arrows(@tab, y - @y, "up", "down")
    }
  }

  (@x, @y) = (x, y)
}

fn middle_of(x: Int, y: Int) -> Vec2 { vec2(F32(x), F32(y)) + 0.5 }

fn press_arrows(tab: BrowserTab, distance: Int, back: Str, forward: Str) {
  arrow = if distance < 0 { back } else { forward }
  for _ in 0..distance.abs() / 5 { tab.press(arrow) }
  for _ in 0..distance.abs() % 5 { tab.press("shift+{arrow}") }
}

pub fn Hand.put_down(edit self) {
  @is_down = true
  match @device {
    :mouse => @tab.pointer_down()
    :finger => {
      (across, down) = pixel_of(@tab, middle_of(@x, @y))
      @tab.finger_down(css("main canvas"), across, down)
    }
    :keyboard => @tab.key_down("space")
  }
}

pub fn Hand.lift(edit self) {
  @is_down = false
  match @device {
    :mouse => @tab.pointer_up()
    :finger => @tab.finger_up()
    :keyboard => @tab.key_up("space")
  }
}

pub fn Hand.stroke(edit self, from: (Int, Int), to: (Int, Int)) {
  @move_to(from.0, from.1)
  @put_down()
  @move_to(to.0, to.1)
  @lift()
}

pub fn Hand.tap(edit self, x: Int, y: Int) {
  @move_to(x, y)
  @put_down()
  @lift()
}

pub fn color(tab: BrowserTab, place: Vec2) -> TestColor {
  (x, y) = pixel_of(tab, place)
  tab.color_at(css("main canvas"), x, y)
}

pub fn brightness(seen: TestColor) -> Int { (seen.r * 3 + seen.g * 6 + seen.b) / 10 }

pub fn difference(a: TestColor, b: TestColor) -> Int {
  (a.r - b.r).abs() + (a.g - b.g).abs() + (a.b - b.b).abs()
}

// Nine colors from a square round a place, since any one may be a spot of a print.
pub fn colors_near(tab: BrowserTab, place: Vec2, spacing: F32) -> List<TestColor> {
  List.filled_by(9, k => color(tab, place + vec2(F32(k % 3 - 1), F32(k / 3 - 1)) * spacing))
}

pub fn brightness_near(tab: BrowserTab, place: Vec2) -> Int {
  colors_near(tab, place, 3).sum(brightness) / 9
}

pub fn count_changed(before: [TestColor], after: [TestColor]) -> Int {
  List.filled_by(before.size, k => difference(before[k], after[k])).count(change => change > 60)
}

// How many points along a short line, rightward from `from`, are the yellow of the chalk.
pub fn count_chalk(tab: BrowserTab, from: Vec2) -> Int {
  colors = List.filled_by(12, k => color(tab, from + vec2(F32(k % 6) * 0.5, F32(k / 6) * -0.3)))
  colors.count(seen => seen.r > 150 and seen.r > seen.b + 30)
}

// One of the areas in the accounts: "shown", "seams", "bag", "waste" or "total".
pub fn figure(tab: BrowserTab, name: Str) -> Int {
  text = tab.texts(css(".{name} dd"))[0]
  text.replace(",", "").replace(" cm²", "").to_int() else panic("a figure is a number")
}

// Quilt, Seams, Bag, Waste and all the cloth.
pub fn figures(tab: BrowserTab) -> List<Int> {
  ["shown", "seams", "bag", "waste", "total"].map(name => figure(tab, name))
}

pub fn caption(tab: BrowserTab) -> Text { tab.texts(css(".caption"))[0] }

pub fn piece_count(tab: BrowserTab) -> Int {
  tab.texts(css(".tally"))[0].cut(' ').0.to_int() else panic("the tally begins with a number")
}

// This is empty if there's no notice.
pub fn notice(tab: BrowserTab) -> Text { tab.texts(css(".shortage")).join("") }
