// What the mouse or the fingers do on the canvas.
import shading { Vec2 }
import extra/gestures { Pointers }
import ./lens
import ./studio
import ./toolbar

var pointers = Pointers.new()

// Where the brush last was, while it's down.
var stroke_end: Vec2? = none

pub fn press(event: PointerEvent) {
  if event.button != 0 { return }
  @pointers.press(event)
  is_brushing = toolbar.tool.shade is not none and @pointers.count() == 1
  @stroke_end = if is_brushing { lens.place_of(event) } else { none }
}

pub fn move(event: PointerEvent) {
  if @pointers.move(event) is not none { brush_to(lens.place_of(event)) }
}

pub fn lift(event: PointerEvent) {
  (is_tap, at) = (@pointers.lift(event), lens.place_of(event))
  if is_tap and toolbar.tool == :patch { studio.tap(at, toolbar.style) }
  brush_to(at)
  @stroke_end = none
}

pub fn cancel(event: PointerEvent) {
  @pointers.cancel(event)
  @stroke_end = none
}

fn brush_to(at: Vec2) {
  studio.brush(@stroke_end else return, at, toolbar.tool.shade else return)
  @stroke_end = at
}
