// A press that's being held, by the mouse, a finger or Space. It becomes a tap or a stroke, and a
// change of view is no part of either.
import shading { Vec2 }
import ../rules/drag { Drag }
import ../rules/seams { seen_at }
import ./lens { Pixel }
import ./toolbar

// The mouse or a finger is on a pixel, over whatever the view brings there. The keyboard's cursor
// keeps its place on the quilt.
pub type Aim = pixel(Pixel) | cursor(on_quilt: Vec2)

fn Aim.in_room(self) -> Vec2 {
  match self {
    :pixel(pixel) => lens.room_at(pixel)
    :cursor(on_quilt) => if toolbar.tool.goes_by_sight() { seen_at(on_quilt) } else { on_quilt }
  }
}

// A press is displaced from when the view changes under it until it strokes on.
type Phase = still | stroking | displaced

// It `is_stroke` if it began with a tool that makes them. `aim` is where it is now, `reached` is
// where its stroke has got to, and `view` is what `lens.changes` was then.
pub type Press {
  pub readonly is_stroke: Bool,
  aim: Aim,
  reached: Aim,
  view: Int,
  phase: Phase = :still,
}

pub fn Press.new(aim: Aim) -> Press {
  Press { is_stroke: toolbar.tool.makes_strokes(), aim, reached: aim, view: lens.changes }
}

fn Press.has_view_changed(self) -> Bool { @view != lens.changes }

pub fn Press.is_displaced(self) -> Bool { @phase == :displaced or @has_view_changed() }

// Neither its stroke nor the view has moved since it was put down.
pub fn Press.is_still(self) -> Bool { @phase == :still and not @has_view_changed() }

// The view has changed under it, and it hasn't moved since. A move of no length doesn't count.
pub fn Press.is_left_behind(self) -> Bool { @is_displaced() and @aim == @reached }

// If the view has changed, the stroke skips to the point that it brought under the press.
pub fn Press.move_to(edit self, aim: Aim) {
  if @has_view_changed() { (@reached, @view, @phase) = (@aim, lens.changes, :displaced) }
  @aim = aim
}

// Strokes from where it had got to, to where it is now. If those are the same, a brush still dabs.
pub fn Press.stroke(self) {
  toolbar.tool.stroke(Drag { from: @reached.in_room(), to: @aim.in_room() })
}

// The same, for a press that's still held, and will go on from here.
pub fn Press.stroke_on(edit self) {
  @stroke()
  if @aim != @reached { (@reached, @phase) = (@aim, :stroking) }
}

// A tap may slip a little. If that takes a brush or the ripper out of sight, it counts where it was
// put down.
pub fn Press.tap(self) {
  is_hidden = @is_stroke and not lens.is_in_sight(@aim.in_room())
  toolbar.tool.tap((if is_hidden { @reached } else { @aim }).in_room())
}
