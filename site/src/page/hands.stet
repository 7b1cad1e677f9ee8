// What the mouse or the fingers do on the canvas.
import shading { Vec2, vec2 }
import extra/gestures { Pointers }
import ../rules/drag { Drag }
import ../rules/sketch { brush_radius }
import ../scene/floor_plan { bag_radius }
import ../scene/marks { Mark }
import ./lens
import ./modal
import ./ripper
import ./studio
import ./toolbar

var pointers = Pointers.new()

// The pointers whose press only echoed the click that closed a dialog. They do nothing, but they
// count as down, so that a pinch's other finger isn't taken for a stroke.
var echoes = Set<Int>()

// Where the brush or the ripper last was, while it's down.
var stroke_end: Vec2? = none

pub var pointing_at: Vec2? = none

// The sewn piece that the pointer is on.
pub live inspected = if @pointing_at is some(at) { studio.current.piece_at(at) } else { none }

// Outlines the brush, or the piece under the ripper, or else every piece that shares a remnant with
// the one under the pointer.
pub fn outlines() -> List<Mark> {
  at = @pointing_at else return []
  if toolbar.tool.shade is not none {
    return [Mark { center: at, size: vec2(2, 2) * brush_radius, rounding: brush_radius }]
  }

  chosen = @inspected else return []
  if toolbar.tool == :unpick { return [Mark.around(chosen.place)] }
  kin = studio.current.quilter.quilt.pieces.filter(
    piece => piece.source.fabric == chosen.source.fabric
  )
  kin.map(piece => Mark.around(piece.place))
}

pub fn point_at(at: Vec2?) { @pointing_at = at }

pub fn tap(at: Vec2) {
  if toolbar.tool == :patch { studio.start_block(at, toolbar.style) }
  if toolbar.tool == :unpick { ripper.tap(at) }
  if (at - lens.plan.bag).length() < bag_radius { studio.add_armful() }
}

// Only what's inside the picture counts. A ripper that's held still picks nothing, even if a piece
// lands under it.
pub fn stroke(from: Vec2, to: Vec2) {
  path = Drag { from, to }
  if toolbar.tool.shade is some(shade) and path.inside(lens.camera) is some(part) {
    studio.brush(part.from, part.to, shade)
  }

  if toolbar.tool == :unpick and from != to {
    for part in lens.in_sight(path) { studio.unpick_along(part) }
  }
}

pub fn press(event: PointerEvent) {
  if event.button != 0 { return }
  @pointers.press(event)
  @stroke_end = none
  if modal.is_echo(event) {
    @echoes.add(event.id)
    return
  }

  @echoes.swap_remove(event.id)
  @pointing_at = lens.place_of(event)
  if toolbar.tool.makes_strokes() and @pointers.count() == 1 { @stroke_end = @pointing_at }
}

pub fn move(event: PointerEvent) {
  is_echo = @echoes.has(event.id)
  if not (is_echo and event.touch) { @pointing_at = lens.place_of(event) }
  motion = @pointers.move(event) else return
  if is_echo { return }
  if @stroke_end is none { lens.follow(motion) } else { stroke_to(lens.place_of(event)) }
}

// A finger leaves as soon as it's lifted, but the piece that it tapped should stay picked out.
pub fn leave(event: PointerEvent) {
  if not event.touch or @inspected is none { @pointing_at = none }
}

pub fn turn_wheel(event: PointerEvent) {
  event.prevent_default()
  lens.follow(gestures.wheel(event, always_zooms: true))
}

pub fn lift(event: PointerEvent) {
  at = lens.place_of(event)
  is_tap = @pointers.lift(event)
  if @echoes.swap_remove(event.id) { return }

  // A tap may slip a little, which mustn't take it out of sight, or unpick the next piece too.
  if is_tap {
    tap(if lens.shows(at) { at } else { @stroke_end else at })
  }

  if not (is_tap and toolbar.tool == :unpick) { stroke_to(at) }
  @stroke_end = none
}

pub fn cancel(event: PointerEvent) {
  @pointers.cancel(event)
  @echoes.swap_remove(event.id)
  @stroke_end = none
}

fn stroke_to(at: Vec2) {
  stroke(@stroke_end else return, at)
  @stroke_end = at
}
