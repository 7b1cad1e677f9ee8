// Follows the mouse and the fingers on the canvas, and makes presses, pans and pinches of them.
import extra/gestures { Pointers }
import ./lens
import ./modal
import ./pointing
import ./press { Press }
import ./toolbar

var pointers = Pointers.new()

// A pointer only has a press while it's down by itself, so there's at most one. It's kept under the
// pointer's id, since the mouse may move while a finger is down.
var presses = Map<Int, Press>()

// The pointers that only echoed the click that closed a dialog. They do nothing, but they count as
// down, so that a pinch's other finger isn't taken for a stroke.
var echoes = Set<Int>()

pub fn put_down(event: PointerEvent) {
  if event.button != 0 { return }
  @pointers.press(event)
  @presses.clear()
  if modal.is_echo(event) {
    @echoes.add(event.id)
    return
  }

  @echoes.swap_remove(event.id)
  pointing.follow(event)
  if @pointers.count() == 1 { @presses[event.id] = Press(:pixel(lens.pixel_of(event))) }
}

pub fn move(event: PointerEvent) {
  // This is none until a pointer that's down has gone too far to be a tap.
  motion = @pointers.move(event)

  // The mouse points whatever its button is doing. A finger only points by pressing, and an echo
  // isn't a press.
  if @echoes.has(event.id) {
    if not event.touch { pointing.follow(event) }
    return
  }

  pointing.follow(event)
  if edit @presses.get(event.id) is some(held) and held.is_stroke {
    held.move_to(:pixel(lens.pixel_of(event)))
    if motion is not none and not held.is_left_behind() { held.stroke_on() }
  } else if motion is some(pan_or_pinch) {
    lens.follow(pan_or_pinch)
  }
}

pub fn lift(event: PointerEvent) {
  is_tap = @pointers.lift(event)
  var held = forget(event) else return
  held.move_to(:pixel(lens.pixel_of(event)))
  if held.is_displaced() { return }
  if is_tap { held.tap() }

  // Letting go strokes once more, since a drag may end beyond its last move, and a brush's tap has
  // yet to shade anything. The ripper's tap has had its piece, and mustn't slip onto the next.
  if held.is_stroke and (not is_tap or toolbar.tool.dabs()) { held.stroke() }
}

pub fn cancel(event: PointerEvent) {
  @pointers.cancel(event)
  _ = forget(event)
}

pub fn turn_wheel(event: PointerEvent) {
  event.prevent_default()
  lens.follow(gestures.wheel(event, always_zooms: true))
}

// Forgets a pointer, and gives its press if it had one.
fn forget(event: PointerEvent) -> Press? {
  @echoes.swap_remove(event.id)
  @presses.swap_remove(event.id)
}
