// A rectangle of the room, in centimeters. Unlike a Rect's, its edges needn't be whole numbers.
import shading { Vec2, vec2 }
import ./rect { Rect }

pub data Region { top_left: Vec2, size: Vec2 }

pub fn Region.around(place: Rect, margin: F32 = 0) -> Region {
  Region {
    top_left: vec2(F32(place.x), F32(place.y)) - margin,
    size: vec2(F32(place.width), F32(place.height)) + margin * 2,
  }
}

pub fn Region.bottom_right(self) -> Vec2 { @top_left + @size }

// It has its top and left edges, and the other two are its neighbors'.
pub fn Region.has(self, point: Vec2) -> Bool {
  (low, high) = (@top_left, @bottom_right())
  low.x <= point.x < high.x and low.y <= point.y < high.y
}

test "a region has its top and left edges, and not the other two" {
  region = Region.around(Rect { x: 10, y: 20, width: 4, height: 2 }, margin: 0.5)
  expect region.has(each(vec2(9.5, 19.5), vec2(14.4, 22.4)))
  expect not region.has(each(vec2(9.4, 21), vec2(12, 19.4), vec2(14.5, 21), vec2(12, 22.5)))
}
