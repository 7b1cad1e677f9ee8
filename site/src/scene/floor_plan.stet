// Where things stand in the room, in centimeters from the quilt's top left corner.
import shading { Camera2d, Vec2, vec2 }

// `view` is the part of the room that has to be seen.
pub data FloorPlan { view: Camera2d, bag: Vec2, mat: Vec2, basket: Vec2 }

pub const wide = FloorPlan {
  view: Camera2d { top_left: vec2(-44, -11), size: vec2(320, 162) },
  bag: vec2(234, 25),
  mat: vec2(234, 92),
  basket: vec2(256, 135),
}

pub const tall = FloorPlan {
  view: Camera2d { top_left: vec2(-7, -8), size: vec2(197, 234) },
  bag: vec2(34, 186),
  mat: vec2(114, 186),
  basket: vec2(170, 170),
}

// The plan that shows the bed larger in a window of this size.
pub fn FloorPlan.for_window(window: Vec2) -> FloorPlan {
  if wide.scale_in(window) >= tall.scale_in(window) { wide } else { tall }
}

// The most pixels to a centimeter at which the whole view fits.
fn FloorPlan.scale_in(self, window: Vec2) -> F32 {
  min(window.x / @view.size.x, window.y / @view.size.y)
}

pub fn FloorPlan.camera(self, window: Vec2) -> Camera2d {
  size = window / @scale_in(window)
  Camera2d { top_left: @view.top_left + (@view.size - size) / 2, size }
}

expect FloorPlan.for_window(vec2(1280, 700)) == wide
expect FloorPlan.for_window(vec2(390, 600)) == tall
expect wide.camera(vec2(640, 400)) == Camera2d { top_left: vec2(-44, -30), size: vec2(320, 200) }
