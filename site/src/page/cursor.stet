// The keyboard's pointer. The arrows move it about the room, and Space or Enter presses it.
import shading { Vec2, vec2 }
import extra/gestures
import ../rules/quilt { bed }
import ../rules/seams { seen_at }
import ../scene/marks { Mark }
import ../scene/shapes { center_of }
import ./lens
import ./pointing
import ./press { Press }
import ./toolbar

// How many centimeters an arrow moves. With Shift it's one, since a piece can be that narrow.
const stride = 5

// It's always in the middle of a square centimeter, and is seen where the quilt's bend takes that.
// So it's never on a seam, and it can reach the narrowest piece.
var on_quilt = center_of(bed) + 0.5
live in_room = seen_at(@on_quilt)
var held: Press? = none

// It shows until the mouse or a finger points somewhere else.
live is_shown = pointing.in_room == @in_room

pub fn crosshairs() -> List<Mark> {
  if not @is_shown { return [] }
  [Mark { center: @in_room, size: vec2(12, 0) }, Mark { center: @in_room, size: vec2(0, 12) }]
}

table direction_of(key: Str) -> Vec2? {
  "ArrowLeft"  => vec2(-1, 0)
  "ArrowRight" => vec2(1, 0)
  "ArrowUp"    => vec2(0, -1)
  "ArrowDown"  => vec2(0, 1)
  else         => none
}

fn is_button(key: Str) -> Bool { key is " " | "Enter" }

pub fn key_down(event: KeyEvent) {
  if event.ctrl or event.alt or event.meta { return }
  if direction_of(event.key) is some(direction) {
    move_to(@on_quilt + direction * (if event.shift { 1 } else { stride }))
  } else if is_button(event.key) {
    if not event.repeat { put_down() }
  } else {
    zoom = gestures.key(event, 1, 1) else return
    lens.keep_in_picture(@in_room, scale: zoom.scale)
  }

  event.prevent_default()
}

pub fn key_up(event: KeyEvent) {
  if is_button(event.key) { lift() }

  // A click gives the canvas the focus too, and only Tab should bring out the cursor.
  if event.key == "Tab" { bring_out() }
}

pub fn put_away() {
  @held = none
  if @is_shown { pointing.unpin() }
}

fn put_down() {
  // While it's hidden, Space only shows where it is. So it does for the ripper, while the cursor is
  // off the picture.
  can_press = @is_shown and (not toolbar.tool.goes_by_sight() or lens.is_in_picture(@in_room))

  // This may pan the view, so the press begins after it.
  @held = none
  bring_out()
  if not can_press { return }

  // Patch taps at once. A brush or the ripper may be about to stroke, so its tap has to wait.
  begun = Press(:cursor(@on_quilt))
  if begun.is_stroke { begun.stroke() } else { begun.tap() }
  @held = begun
}

fn lift() {
  ended = @held.take() else return
  if ended.is_stroke and ended.is_still() { ended.tap() }
}

fn bring_out() { move_to(@on_quilt) }

fn move_to(goal: Vec2) {
  room = lens.plan.view
  @on_quilt = goal.max(room.top_left + 0.5).min(room.bottom_right() - 0.5)
  pointing.pin(@in_room)
  lens.keep_in_picture(@in_room)
  if edit @held is some(moved) {
    moved.move_to(:cursor(@on_quilt))
    moved.stroke_on()
  }
}
