// What the mouse or the fingers do on the canvas.
import shading { Vec2, vec2 }
import extra/gestures { Pointers }
import ../rules/drag { Drag }
import ../rules/sketch { brush_radius }
import ../scene/floor_plan { bag_radius }
import ../scene/marks { Mark }
import ./lens { Pixel }
import ./modal
import ./ripper
import ./studio
import ./toolbar

var pointers = Pointers.new()

// The pointers whose press only echoed the click that closed a dialog. They do nothing, but they
// count as down, so that a pinch's other finger isn't taken for a stroke.
var echoes = Set<Int>()

// A pointer that's down by itself, and was last at `pixel`. `reached` is the spot that its stroke
// has got to, and `view` is what `lens.changes` was then. It `is_displaced` from when the view
// changes under it until it strokes on.
data Grip {
  id: Int,
  is_stroke: Bool,
  pixel: Pixel,
  reached: Vec2,
  view: Int,
  is_displaced: Bool = false,
}

var grip: Grip? = none

// The mouse rests on a pixel, so it points at whatever the view brings there. A finger or the
// keyboard's cursor pins a spot of the room instead, until the mouse moves.
var mouse: Pixel? = none
var pinned: Vec2? = none

pub live pointing_at = if @pinned is none and @mouse is some(pixel) {
  lens.shown_at(pixel)
} else {
  @pinned
}

// The sewn piece that the pointer is on.
pub live inspected = if @pointing_at is some(at) { studio.current.piece_at(at) } else { none }

// Outlines the brush, or the piece under the ripper, or else every piece that shares a remnant with
// the one under the pointer.
pub fn outlines() -> List<Mark> {
  at = @pointing_at else return []
  if toolbar.tool.shade is not none {
    return [Mark { center: at, size: vec2(2, 2) * brush_radius, rounding: brush_radius }]
  }

  chosen = @inspected else return []
  if toolbar.tool == :unpick { return [Mark.around(chosen.place)] }
  kin = studio.current.quilter.quilt.pieces.filter(
    piece => piece.source.fabric == chosen.source.fabric
  )
  kin.map(piece => Mark.around(piece.place))
}

pub fn point_at(at: Vec2?) { @pinned = at }

fn point(event: PointerEvent) {
  enter(event)
  @pinned = if event.touch { lens.shown_at(lens.pixel_of(event)) } else { none }
}

// The mouse needn't move to come onto the picture, since a dialog may close from over it.
pub fn enter(event: PointerEvent) {
  if not event.touch { @mouse = lens.pixel_of(event) }
}

pub fn tap(at: Vec2) {
  if toolbar.tool == :patch { studio.start_block(at, toolbar.style) }
  if toolbar.tool == :unpick { ripper.tap(at) }
  if (at - lens.plan.bag).length() < bag_radius { studio.add_armful() }
}

// Only what's inside the picture counts. A ripper that's held still picks nothing, even if a piece
// lands under it.
pub fn stroke(from: Vec2, to: Vec2) {
  path = Drag { from, to }
  if toolbar.tool.shade is some(shade) and lens.part_in_picture(path) is some(part) {
    studio.brush(part.from, part.to, shade)
  }

  if toolbar.tool == :unpick and from != to {
    for part in lens.parts_in_sight(path) { studio.unpick_along(part) }
  }
}

pub fn press(event: PointerEvent) {
  if event.button != 0 { return }
  @pointers.press(event)
  @grip = none
  if modal.is_echo(event) {
    @echoes.add(event.id)
    return
  }

  @echoes.swap_remove(event.id)
  point(event)
  if @pointers.count() > 1 { return }
  pixel = lens.pixel_of(event)
  @grip = Grip {
    id: event.id,
    is_stroke: toolbar.tool.makes_strokes(),
    pixel,
    reached: lens.room_at(pixel),
    view: lens.changes,
  }
}

pub fn move(event: PointerEvent) {
  is_echo = @echoes.has(event.id)
  if not (is_echo and event.touch) { point(event) }
  motion = @pointers.move(event)
  if edit @grip is some(held) and held.id == event.id {
    held.move_to(lens.pixel_of(event))
    if held.is_stroke {
      if motion is not none { held.stroke_on() }
      return
    }
  }

  if not is_echo { lens.follow(motion else return) }
}

// A finger leaves as soon as it's lifted, but the piece that it tapped should stay picked out.
pub fn leave(event: PointerEvent) {
  if not event.touch or @inspected is none { @pinned = none }
  if not event.touch { @mouse = none }
}

pub fn turn_wheel(event: PointerEvent) {
  event.prevent_default()
  lens.follow(gestures.wheel(event, always_zooms: true))
}

pub fn lift(event: PointerEvent) {
  is_tap = @pointers.lift(event)
  var held = release(event) else return
  held.move_to(lens.pixel_of(event))
  if held.is_displaced { return }

  // A tap may slip a little, which mustn't take it out of sight, or unpick the next piece too.
  at = lens.room_at(held.pixel)
  if is_tap {
    tap(if held.is_stroke and not lens.is_in_sight(at) { held.reached } else { at })
  }

  if held.is_stroke and not (is_tap and toolbar.tool == :unpick) { stroke(held.reached, at) }
}

pub fn cancel(event: PointerEvent) {
  @pointers.cancel(event)
  _ = release(event)
}

// Forgets a pointer, and gives its grip if it had one.
fn release(event: PointerEvent) -> Grip? {
  @echoes.swap_remove(event.id)
  if @grip?.id == event.id { @grip.take() } else { none }
}

// A change of view is no part of a stroke, which skips to the spot that it brought under the
// pointer.
fn Grip.move_to(edit self, pixel: Pixel) {
  if @view != lens.changes {
    (@reached, @view, @is_displaced) = (lens.room_at(@pixel), lens.changes, true)
  }

  @pixel = pixel
}

fn Grip.stroke_on(edit self) {
  at = lens.room_at(@pixel)
  if @is_displaced and at == @reached { return }
  stroke(@reached, at)
  (@reached, @is_displaced) = (at, false)
}
