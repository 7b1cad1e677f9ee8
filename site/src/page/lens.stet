// Which part of the room the canvas shows. That part is *in the picture*, and what's there is also
// *in sight* unless a control lies over it.
import browser
import page
import shading { Camera2d, Vec2, vec2 }
import extra/gestures { Motion }
import extra/zoomable/buttons { Buttons }
import extra/zoomable/zoom { Extent, Zoom }
import ../rules/drag { Drag }
import ../rules/region { Region }
import ../scene/floor_plan { FloorPlan }

const closest = 8.0

// These lie over the picture, and can hide whole pieces.
const covers = ".zoomable-buttons, .toast, .key-help"

// It's counted from the top left corner of the page, which stays put if the canvas moves.
pub type Pixel = distinct Vec2

// The canvas's top left corner and its size, in pixels.
var corner = Vec2.zero()
var window = vec2(1, 1)
var framing = Zoom()

// How many times the view has changed, in any way. A press can tell by it that the room has moved.
pub var changes = 0

pub live plan = FloorPlan.for_window(@window)
pub live camera = zoomed(@plan.camera(@window), @framing)
live picture = Region { top_left: @camera.top_left, size: @camera.size }

fn zoomed(whole: Camera2d, part: Zoom) -> Camera2d {
  size = whole.size / F32(part.scale)
  Camera2d {
    top_left: whole.top_left + whole.size * vec2(F32(part.x), F32(part.y)) - size / 2,
    size,
  }
}

// The picture and the pointer both go by this, since half a pixel of its size is several when
// zoomed.
pub fn measure() {
  box = page.rect("main canvas") else return
  before = (@corner, @window)
  @corner = vec2(F32(box.x), F32(box.y))
  @window = vec2(F32(box.width), F32(box.height)).max(vec2(1, 1))
  if (@corner, @window) != before { @changes += 1 }
}

pub fn pixel_of(event: PointerEvent) -> Pixel {
  measure()
  Pixel(vec2(F32(event.client_x), F32(event.client_y)))
}

// The point of the room that's at a pixel, or would be if the picture reached that far.
pub fn room_at(pixel: Pixel) -> Vec2 {
  @camera.top_left + (pixel.value - @corner) / @window * @camera.size
}

// This is none if the pixel is off the picture.
pub fn shown_at(pixel: Pixel) -> Vec2? {
  in_room = room_at(pixel)
  if is_in_picture(in_room) { in_room } else { none }
}

pub fn is_in_picture(in_room: Vec2) -> Bool { @picture.has(in_room) }

pub fn part_in_picture(path: Drag) -> Drag? { path.inside(@picture) }

pub fn is_in_sight(in_room: Vec2) -> Bool {
  is_in_picture(in_room) and not covered_regions().any(region => region.has(in_room))
}

pub fn parts_in_sight(path: Drag) -> List<Drag> {
  var parts: List<Drag> = [part_in_picture(path) else return []]
  for region in covered_regions() { parts = parts.flat_map(part => part.outside(region)) }
  parts
}

fn covered_regions() -> List<Region> {
  document.query_selector_all(covers).map(cover => {
    box = cover.get_bounding_client_rect()
    Region {
      top_left: room_at(Pixel(vec2(F32(box.x), F32(box.y)))),
      size: vec2(F32(box.width), F32(box.height)) / @window * @camera.size,
    }
  })
}

pub fn follow(motion: Motion) {
  before = @camera
  @framing.follow(motion, Extent(@window.x, @window.x), Extent(@window.y, @window.y), closest)
  if @camera != before { @changes += 1 }
}

// Pans until this point is well inside the picture, and zooms about it.
pub fn keep_in_picture(in_room: Vec2, scale: F64 = 1.0) {
  // These are in pixels from the canvas's own corner.
  now = (in_room - @camera.top_left) / @camera.size * @window
  goal = now.max(@window * 0.15).min(@window * 0.85)
  follow(Motion { x: goal.x, y: goal.y, dx: goal.x - now.x, dy: goal.y - now.y, scale })
}

pub view ZoomButtons() {
  <Buttons
    can_zoom_in={@framing.scale < closest}
    can_zoom_out={@framing.scale > 1.0}
    on.zoom={follow(Motion { x: @window.x / 2, y: @window.y / 2, scale: value })}
  />
}
