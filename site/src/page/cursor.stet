// The keyboard's pointer. The arrows move it about the room, and Space or Enter presses it.
import shading { Vec2, vec2 }
import extra/gestures
import ../rules/drag { Drag }
import ../rules/quilt { bed }
import ../rules/seams { seen_at }
import ../scene/marks { Mark }
import ../scene/shapes { center_of }
import ./lens
import ./pointing
import ./toolbar

// How many centimeters an arrow moves. With Shift it's one, since a piece can be that narrow.
const stride = 5

// It's always in the middle of a square centimeter, and is seen where the quilt's bend takes that.
// So it's never on a seam, and it can reach the narrowest piece.
var at = center_of(bed) + 0.5
live seen = seen_at(@at)
var is_down = false

// A brush or the ripper only taps if it's lifted without moving, as the mouse does, and in the view
// in which it was put down.
var may_be_tap = false
var put_down_in = 0

// It shows until the mouse or a finger points somewhere else.
live is_shown = pointing.in_room == @seen

pub fn crosshairs() -> List<Mark> {
  if not @is_shown { return [] }
  [Mark { center: @seen, size: vec2(12, 0) }, Mark { center: @seen, size: vec2(0, 12) }]
}

table direction_of(key: Str) -> Vec2? {
  "ArrowLeft"  => vec2(-1, 0)
  "ArrowRight" => vec2(1, 0)
  "ArrowUp"    => vec2(0, -1)
  "ArrowDown"  => vec2(0, 1)
  else         => none
}

fn is_button(key: Str) -> Bool { key is " " | "Enter" }

pub fn press(event: KeyEvent) {
  if event.ctrl or event.alt or event.meta { return }
  if direction_of(event.key) is some(direction) {
    @may_be_tap = false
    move_to(@at + direction * (if event.shift { 1 } else { stride }))
  } else if is_button(event.key) {
    if not event.repeat { put_down() }
  } else {
    zoom = gestures.key(event, 1, 1) else return
    lens.keep_in_picture(@seen, scale: zoom.scale)
  }

  event.prevent_default()
}

pub fn release(event: KeyEvent) {
  if is_button(event.key) { lift() }

  // A click gives the canvas the focus too, and only Tab should bring out the cursor.
  if event.key == "Tab" { move_to(@at) }
}

pub fn put_away() {
  @is_down = false
  @may_be_tap = false
  if @is_shown { pointing.unpin() }
}

// While it's hidden, a press only shows where it is. So does the ripper's, while it's off the
// picture.
fn put_down() {
  @is_down = @is_shown and (not toolbar.tool.goes_by_sight() or lens.is_in_picture(@seen))
  @may_be_tap = @is_down and toolbar.tool.makes_strokes()
  if @is_down and not @may_be_tap { toolbar.tool.tap(aim_at(@at)) }
  move_to(@at)
  @put_down_in = lens.changes
}

fn lift() {
  if @may_be_tap and @put_down_in == lens.changes { toolbar.tool.tap(aim_at(@at)) }
  @is_down = false
  @may_be_tap = false
}

fn move_to(goal: Vec2) {
  (from, room) = (@at, lens.plan.view)
  @at = goal.max(room.top_left + 0.5).min(room.bottom_right() - 0.5)
  pointing.pin(@seen)
  lens.keep_in_picture(@seen)
  if @is_down {
    toolbar.tool.stroke(Drag { from: aim_at(from), to: aim_at(@at) })
  }
}

// The ripper works on the quilt, and the other tools on the bed, which isn't bent.
fn aim_at(spot: Vec2) -> Vec2 {
  if toolbar.tool.goes_by_sight() { seen_at(spot) } else { spot }
}
