// Where things stand in the room, in centimeters from the quilt's top left corner.
import shading { Camera2d, Vec2, vec2 }
import ../rules/region { Region }

pub const bag_radius = 30.0
pub const basket_radius = 11.0
pub const mat_size = vec2(74, 54)

// `view` is the part of the room that has to be seen.
pub data FloorPlan { view: Region, bag: Vec2, mat: Vec2, basket: Vec2, cat: Vec2 }

pub const wide = FloorPlan {
  view: Region { top_left: vec2(-44, -11), size: vec2(320, 162) },
  bag: vec2(232, 27),
  mat: vec2(232, 93),
  basket: vec2(209, 135),
  cat: vec2(-18, 110),
}

pub const tall = FloorPlan {
  view: Region { top_left: vec2(-7, -8), size: vec2(197, 234) },
  bag: vec2(33, 186),
  mat: vec2(112, 186),
  basket: vec2(169, 164),
  cat: vec2(169, 195),
}

// The plan that shows the bed larger in a window of this size.
pub fn FloorPlan.for_window(window: Vec2) -> FloorPlan {
  if wide.scale_in(window) >= tall.scale_in(window) { wide } else { tall }
}

// The most pixels to a centimeter at which the whole view fits.
fn FloorPlan.scale_in(self, window: Vec2) -> F32 {
  min(window.x / @view.size.x, window.y / @view.size.y)
}

pub fn FloorPlan.camera(self, window: Vec2) -> Camera2d {
  size = window / @scale_in(window)
  Camera2d { top_left: @view.top_left + (@view.size - size) / 2, size }
}

expect FloorPlan.for_window(vec2(1280, 700)) == wide
expect FloorPlan.for_window(vec2(390, 600)) == tall
expect wide.camera(vec2(640, 400)) == Camera2d { top_left: vec2(-44, -30), size: vec2(320, 200) }
