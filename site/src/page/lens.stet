// Which part of the room the canvas shows.
import page
import shading { Camera2d, Vec2, vec2 }
import extra/gestures { Motion }
import extra/zoomable/buttons { Buttons }
import extra/zoomable/zoom { Extent, Zoom }
import ../scene/floor_plan { FloorPlan }

const closest = 8.0

// The canvas's size, in the pixels that the pointer is measured in.
var window = vec2(1, 1)
var framing = Zoom()

pub live plan = FloorPlan.for_window(@window)
pub live camera = zoomed(@plan.camera(@window), @framing)

fn zoomed(whole: Camera2d, part: Zoom) -> Camera2d {
  size = whole.size / F32(part.scale)
  Camera2d {
    top_left: whole.top_left + whole.size * vec2(F32(part.x), F32(part.y)) - size / 2,
    size,
  }
}

// The picture and the pointer both go by this, since half a pixel of its size is several when
// zoomed.
pub fn measure() {
  box = page.rect("main canvas") else return
  @window = vec2(F32(box.width), F32(box.height)).max(vec2(1, 1))
}

pub fn place_of(event: PointerEvent) -> Vec2 {
  measure()
  @camera.top_left + vec2(F32(event.x), F32(event.y)) / @window * @camera.size
}

pub fn follow(motion: Motion) {
  @framing.follow(motion, Extent(@window.x, @window.x), Extent(@window.y, @window.y), closest)
}

// Pans until this place is well inside the window, and zooms about it.
pub fn keep_in_sight(place: Vec2, scale: F64 = 1.0) {
  pixel = (place - @camera.top_left) / @camera.size * @window
  inside = pixel.max(@window * 0.15).min(@window * 0.85)
  follow(Motion { x: inside.x, y: inside.y, dx: inside.x - pixel.x, dy: inside.y - pixel.y, scale })
}

pub view ZoomButtons() {
  <Buttons
    can_zoom_in={@framing.scale < closest}
    can_zoom_out={@framing.scale > 1.0}
    on.zoom={follow(Motion { x: @window.x / 2, y: @window.y / 2, scale: value })}
  />
}
