// Looking at the picture. A Vec2 is a point of the room, in centimeters from the bed's top left
// corner, and is only right while the whole room is in view.
import shading { Vec2, vec2 }
import test_tabs { BrowserTab, TestColor, css, wait }
import ./hand { Target, target_at }

pub fn look(tab: BrowserTab) {
  tab.set_gpu_drawing(true)
  wait(500ms)
}

pub fn look_after(tab: BrowserTab, time: Duration) {
  tab.set_gpu_drawing(false)
  wait(time)
  look(tab)
}

pub fn color_at(tab: BrowserTab, target: Target) -> TestColor {
  (x, y) = target.offset_in(tab, css("main canvas"))
  tab.color_at(css("main canvas"), x, y)
}

pub fn color(tab: BrowserTab, in_room: Vec2) -> TestColor { color_at(tab, target_at(in_room)) }

pub fn brightness(seen: TestColor) -> Int { (seen.r * 3 + seen.g * 6 + seen.b) / 10 }

pub fn difference(a: TestColor, b: TestColor) -> Int {
  (a.r - b.r).abs() + (a.g - b.g).abs() + (a.b - b.b).abs()
}

// Nine colors from a square round a point, since any one may be a spot of a print.
pub fn colors_near(tab: BrowserTab, in_room: Vec2, spacing: F32) -> List<TestColor> {
  List.filled_by(9, k => color(tab, in_room + vec2(F32(k % 3 - 1), F32(k / 3 - 1)) * spacing))
}

pub fn brightness_near(tab: BrowserTab, in_room: Vec2) -> Int {
  colors_near(tab, in_room, 3).sum(brightness) / 9
}

pub fn count_changed(before: [TestColor], after: [TestColor]) -> Int {
  List.filled_by(before.size, k => difference(before[k], after[k])).count(change => change > 60)
}

// How many points along a short line, rightward from `from`, are the yellow of the chalk.
pub fn count_chalk(tab: BrowserTab, from: Vec2) -> Int {
  colors = List.filled_by(12, k => color(tab, from + vec2(F32(k % 6) * 0.5, F32(k / 6) * -0.3)))
  colors.count(seen => seen.r > 150 and seen.r > seen.b + 30)
}
