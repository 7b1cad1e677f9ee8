// Which part of the room the canvas shows.
import shading { Vec2, vec2 }
import ../scene/floor_plan { FloorPlan }

// The canvas's size, in the pixels that the pointer is measured in.
var window = vec2(1, 1)

pub live plan = FloorPlan.for_window(@window)
pub live camera = @plan.camera(@window)

pub fn resize(width: F64, height: F64) { @window = vec2(F32(width), F32(height)).max(vec2(1, 1)) }

pub fn place_of(event: PointerEvent) -> Vec2 {
  resize(event.width, event.height)
  @camera.top_left + vec2(F32(event.x), F32(event.y)) / @window * @camera.size
}
