// What the mouse or the fingers do on the canvas.
import shading { Vec2 }
import extra/gestures { Pointers }
import ../rules/drag { Drag }
import ./lens { Pixel }
import ./modal
import ./pointing
import ./toolbar

var pointers = Pointers.new()

// The pointers whose press only echoed the click that closed a dialog. They do nothing, but they
// count as down, so that a pinch's other finger isn't taken for a stroke.
var echoes = Set<Int>()

// A pointer that's down by itself, and was last at `pixel`. `reached` is the spot that its stroke
// has got to, and `view` is what `lens.changes` was then. It `is_displaced` from when the view
// changes under it until it strokes on.
data Grip {
  id: Int,
  is_stroke: Bool,
  pixel: Pixel,
  reached: Vec2,
  view: Int,
  is_displaced: Bool = false,
}

var grip: Grip? = none

pub fn press(event: PointerEvent) {
  if event.button != 0 { return }
  @pointers.press(event)
  @grip = none
  if modal.is_echo(event) {
    @echoes.add(event.id)
    return
  }

  @echoes.swap_remove(event.id)
  pointing.follow(event)
  if @pointers.count() > 1 { return }
  pixel = lens.pixel_of(event)
  @grip = Grip {
    id: event.id,
    is_stroke: toolbar.tool.makes_strokes(),
    pixel,
    reached: lens.room_at(pixel),
    view: lens.changes,
  }
}

pub fn move(event: PointerEvent) {
  is_echo = @echoes.has(event.id)
  if not (is_echo and event.touch) { pointing.follow(event) }
  motion = @pointers.move(event)
  if edit @grip is some(held) and held.id == event.id {
    held.move_to(lens.pixel_of(event))
    if held.is_stroke {
      if motion is not none { held.stroke_on() }
      return
    }
  }

  if not is_echo { lens.follow(motion else return) }
}

pub fn turn_wheel(event: PointerEvent) {
  event.prevent_default()
  lens.follow(gestures.wheel(event, always_zooms: true))
}

pub fn lift(event: PointerEvent) {
  is_tap = @pointers.lift(event)
  var held = release(event) else return
  held.move_to(lens.pixel_of(event))
  if held.is_displaced { return }

  // A tap may slip a little, which mustn't take it out of sight, or unpick the next piece too.
  at = lens.room_at(held.pixel)
  if is_tap {
    toolbar.tool.tap(if held.is_stroke and not lens.is_in_sight(at) { held.reached } else { at })
  }

  if held.is_stroke and (not is_tap or toolbar.tool.dabs()) {
    toolbar.tool.stroke(Drag { from: held.reached, to: at })
  }
}

pub fn cancel(event: PointerEvent) {
  @pointers.cancel(event)
  _ = release(event)
}

// Forgets a pointer, and gives its grip if it had one.
fn release(event: PointerEvent) -> Grip? {
  @echoes.swap_remove(event.id)
  if @grip?.id == event.id { @grip.take() } else { none }
}

// A change of view is no part of a stroke, which skips to the spot that it brought under the
// pointer.
fn Grip.move_to(edit self, pixel: Pixel) {
  if @view != lens.changes {
    (@reached, @view, @is_displaced) = (lens.room_at(@pixel), lens.changes, true)
  }

  @pixel = pixel
}

fn Grip.stroke_on(edit self) {
  at = lens.room_at(@pixel)
  if @is_displaced and at == @reached { return }
  toolbar.tool.stroke(Drag { from: @reached, to: at })
  (@reached, @is_displaced) = (at, false)
}
