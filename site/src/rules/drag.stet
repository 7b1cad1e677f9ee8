// A straight drag across the room: which parts of it are in a region, and which pieces it crosses.
// Time runs from 0 to 1 along it.
import shading { Vec2 }
import ./rect { Rect }
import ./region { Region }
import ./seams { hand_sewn, wobble }

// Over this many centimeters, a seam bends by far less than a pixel at any zoom.
const leg_length = 0.25

pub data Drag { from: Vec2, to: Vec2 }

// There's no such time unless it `begins` before it `ends`.
data Span { begins: F64, ends: F64 }

// The part that's inside a region, if any is.
pub fn Drag.inside(self, region: Region) -> Drag? {
  within = @time_in(region)
  if within.begins < within.ends { @during(within) } else { none }
}

// The parts that are outside a region, in order.
pub fn Drag.outside(self, region: Region) -> List<Drag> {
  within = @time_in(region)
  if not (within.begins < within.ends) { return [self] }
  spans = [Span { begins: 0, ends: within.begins }, Span { begins: within.ends, ends: 1 }]
  spans.filter(span => span.begins < span.ends).map(span => @during(span))
}

pub fn Drag.crosses(self, place: Rect) -> Bool { @meeting(place) is not none }

// When it comes to a place. One that it doesn't cross comes last.
pub fn Drag.arrival(self, place: Rect) -> F64 { @meeting(place) else 1 }

// When it comes to the piece that's sewn at a place, as that's drawn. The quilt is bent, so a
// straight drag is a curve on it, which is followed in short legs while it's near the piece.
fn Drag.meeting(self, place: Rect) -> F64? {
  near = @time_in(Region.around(place, margin: wobble))
  if not (near.begins < near.ends) { return none }
  length = (@at(near.ends) - @at(near.begins)).length()
  legs = max((length / leg_length).ceil().to_int_clamped(), 1)
  duration = (near.ends - near.begins) / F64(legs)
  for step in 0..legs {
    start = near.begins + F64(step) * duration
    on_quilt = Drag { from: hand_sewn(@at(start)), to: hand_sewn(@at(start + duration)) }
    if on_quilt.straight_meeting(place) is some(time) { return start + time * duration }
  }

  none
}

// The same for one leg, which is on the quilt. An end that just touches the place counts, if a tap
// there would.
fn Drag.straight_meeting(self, place: Rect) -> F64? {
  region = Region.around(place)
  inside = @time_in(region)
  is_met = inside.begins < inside.ends or region.has(@from) or region.has(@to)
  if is_met { inside.begins } else { none }
}

fn Drag.during(self, span: Span) -> Drag { Drag { from: @at(span.begins), to: @at(span.ends) } }
fn Drag.at(self, time: F64) -> Vec2 { @from + (@to - @from) * F32(time) }

fn Drag.time_in(self, region: Region) -> Span {
  (low, high) = (region.top_left, region.bottom_right())
  across = time_between(low.x, high.x, @from.x, @to.x)
  down = time_between(low.y, high.y, @from.y, @to.y)
  Span { begins: max(across.begins, down.begins), ends: min(across.ends, down.ends) }
}

// When a point that's moving along one axis is between two lines.
fn time_between(low: F64, high: F64, from: F64, to: F64) -> Span {
  if from == to {
    return Span { begins: 0, ends: if low <= from < high { 1 } else { 0 } }
  }

  (a, b) = ((low - from) / (to - from), (high - from) / (to - from))
  Span { begins: max(min(a, b), 0), ends: min(max(a, b), 1) }
}
