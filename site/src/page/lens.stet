// Which part of the room the canvas shows.
import browser
import page
import shading { Camera2d, Vec2, vec2 }
import extra/gestures { Motion }
import extra/zoomable/buttons { Buttons }
import extra/zoomable/zoom { Extent, Zoom }
import ../rules/drag { Drag }
import ../scene/floor_plan { FloorPlan }

const closest = 8.0

// These lie over the picture, and can hide whole pieces.
const covers = ".zoomable-buttons, .toast, .key-help"

// The canvas's top left corner and its size, in the pixels that the pointer is measured in.
var corner = Vec2.zero()
var window = vec2(1, 1)
var framing = Zoom()

// How many times the view has changed, in any way. A press can tell by it that the room has moved.
pub var changes = 0

pub live plan = FloorPlan.for_window(@window)
pub live camera = zoomed(@plan.camera(@window), @framing)

fn zoomed(whole: Camera2d, part: Zoom) -> Camera2d {
  size = whole.size / F32(part.scale)
  Camera2d {
    top_left: whole.top_left + whole.size * vec2(F32(part.x), F32(part.y)) - size / 2,
    size,
  }
}

// The picture and the pointer both go by this, since half a pixel of its size is several when
// zoomed.
pub fn measure() {
  box = page.rect("main canvas") else return
  before = (@corner, @window)
  @corner = vec2(F32(box.x), F32(box.y))
  @window = vec2(F32(box.width), F32(box.height)).max(vec2(1, 1))
  if (@corner, @window) != before { @changes += 1 }
}

// Pixels are counted from the top left corner of the page, which stays put if the canvas moves.
pub fn pixel_of(event: PointerEvent) -> Vec2 {
  measure()
  vec2(F32(event.client_x), F32(event.client_y))
}

pub fn place_at(pixel: Vec2) -> Vec2 {
  @camera.top_left + (pixel - @corner) / @window * @camera.size
}

// This is none if the pixel is off the picture.
pub fn shown_at(pixel: Vec2) -> Vec2? {
  place = place_at(pixel)
  if is_in_picture(place) { place } else { none }
}

pub fn is_in_picture(place: Vec2) -> Bool {
  Drag { from: place, to: place }.inside(@camera) is not none
}

// The parts of a path that are in the picture, with nothing over them.
pub fn in_sight(path: Drag) -> List<Drag> {
  var parts: List<Drag> = [path.inside(@camera) else return []]
  for cover in document.query_selector_all(covers) {
    box = cover.get_bounding_client_rect()
    hidden = Camera2d {
      top_left: place_at(vec2(F32(box.x), F32(box.y))),
      size: vec2(F32(box.width), F32(box.height)) / @window * @camera.size,
    }

    parts = parts.flat_map(part => part.outside(hidden))
  }

  parts
}

pub fn is_in_sight(place: Vec2) -> Bool { not in_sight(Drag { from: place, to: place }).is_empty() }

pub fn follow(motion: Motion) {
  before = @camera
  @framing.follow(motion, Extent(@window.x, @window.x), Extent(@window.y, @window.y), closest)
  if @camera != before { @changes += 1 }
}

// Pans until this place is well inside the window, and zooms about it.
pub fn keep_in_sight(place: Vec2, scale: F64 = 1.0) {
  pixel = (place - @camera.top_left) / @camera.size * @window
  inside = pixel.max(@window * 0.15).min(@window * 0.85)
  follow(Motion { x: inside.x, y: inside.y, dx: inside.x - pixel.x, dy: inside.y - pixel.y, scale })
}

pub view ZoomButtons() {
  <Buttons
    can_zoom_in={@framing.scale < closest}
    can_zoom_out={@framing.scale > 1.0}
    on.zoom={follow(Motion { x: @window.x / 2, y: @window.y / 2, scale: value })}
  />
}
