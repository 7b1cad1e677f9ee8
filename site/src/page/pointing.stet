// What's being pointed at, by the mouse, a finger or the keyboard's cursor.
import shading { Vec2 }
import ./lens { Pixel }
import ./studio

// The mouse rests on a pixel, so it points at whatever the view brings there. A finger or the
// keyboard's cursor pins a point of the room instead, until the mouse moves.
var mouse: Pixel? = none
var pinned: Vec2? = none

pub live in_room = if @pinned is none and @mouse is some(pixel) {
  lens.shown_at(pixel)
} else {
  @pinned
}

// The sewn piece that the pointer is on.
pub live piece = if @in_room is some(point) { studio.current.piece_at(point) } else { none }

pub fn pin(point: Vec2) { @pinned = point }

pub fn unpin() { @pinned = none }

pub fn follow(event: PointerEvent) {
  enter(event)
  @pinned = if event.touch { lens.shown_at(lens.pixel_of(event)) } else { none }
}

// The mouse needn't move to come onto the picture, since a dialog may close from over it.
pub fn enter(event: PointerEvent) {
  if not event.touch { @mouse = lens.pixel_of(event) }
}

// A finger leaves as soon as it's lifted, but the piece that it tapped should stay picked out.
pub fn leave(event: PointerEvent) {
  if not event.touch or @piece is none { unpin() }
  if not event.touch { @mouse = none }
}
