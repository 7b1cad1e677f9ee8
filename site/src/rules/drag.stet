// Which parts of a straight drag are in sight, and which places it crosses. Time runs from 0 to 1
// along it.
import shading { Camera2d, Vec2, vec2 }
import ./rect { Rect }
import ./seams { hand_sewn, wobble }

// Over this many centimeters, a seam bends by far less than a pixel at any zoom.
const leg_length = 0.25

pub data Drag { from: Vec2, to: Vec2 }

// There's no such time unless it `begins` before it `ends`.
data Span { begins: F64, ends: F64 }

// The part that's inside an area of the room, if any is.
pub fn Drag.inside(self, area: Camera2d) -> Drag? {
  within = @time_in(area)
  if within.begins < within.ends { @during(within) } else { none }
}

// The parts that are outside an area, in order.
pub fn Drag.outside(self, area: Camera2d) -> List<Drag> {
  within = @time_in(area)
  if not (within.begins < within.ends) { return [self] }
  spans = [Span { begins: 0, ends: within.begins }, Span { begins: within.ends, ends: 1 }]
  spans.filter(span => span.begins < span.ends).map(span => @during(span))
}

pub fn Drag.crosses(self, place: Rect) -> Bool { @meeting(place) is not none }

// When it comes to a place. One that it doesn't cross comes last.
pub fn Drag.arrival(self, place: Rect) -> F64 { @meeting(place) else 1 }

// When it comes to the piece that's sewn at a place, as that's drawn. The quilt is bent, so a
// straight drag is a curve on it, which is followed in short legs while it's near the piece.
fn Drag.meeting(self, place: Rect) -> F64? {
  near = @time_in(area_of(place, margin: wobble))
  if not (near.begins < near.ends) { return none }
  length = (@at(near.ends) - @at(near.begins)).length()
  legs = max((length / leg_length).ceil().to_int_clamped(), 1)
  duration = (near.ends - near.begins) / F64(legs)
  for step in 0..legs {
    start = near.begins + F64(step) * duration
    leg = Drag { from: hand_sewn(@at(start)), to: hand_sewn(@at(start + duration)) }
    if leg.straight_meeting(place) is some(time) { return start + time * duration }
  }

  none
}

// As with a tap, a place has its top and left edges, and the other two are its neighbors'.
fn Drag.straight_meeting(self, place: Rect) -> F64? {
  inside = @time_in(area_of(place))
  is_met = inside.begins < inside.ends or is_on(@from, place) or is_on(@to, place)
  if is_met { inside.begins } else { none }
}

fn Drag.during(self, span: Span) -> Drag { Drag { from: @at(span.begins), to: @at(span.ends) } }
fn Drag.at(self, time: F64) -> Vec2 { @from + (@to - @from) * F32(time) }

fn area_of(place: Rect, margin: F32 = 0) -> Camera2d {
  Camera2d {
    top_left: vec2(F32(place.x), F32(place.y)) - margin,
    size: vec2(F32(place.width), F32(place.height)) + margin * 2,
  }
}

fn Drag.time_in(self, area: Camera2d) -> Span {
  (low, high) = (area.top_left, area.top_left + area.size)
  across = time_between(low.x, high.x, @from.x, @to.x)
  down = time_between(low.y, high.y, @from.y, @to.y)
  Span { begins: max(across.begins, down.begins), ends: min(across.ends, down.ends) }
}

// When a point that's moving along one axis is between two lines.
fn time_between(low: F64, high: F64, from: F64, to: F64) -> Span {
  if from == to {
    return Span { begins: 0, ends: if low <= from < high { 1 } else { 0 } }
  }

  (a, b) = ((low - from) / (to - from), (high - from) / (to - from))
  Span { begins: max(min(a, b), 0), ends: min(max(a, b), 1) }
}

fn is_on(at: Vec2, place: Rect) -> Bool {
  F32(place.x) <= at.x < F32(place.right()) and F32(place.y) <= at.y < F32(place.bottom())
}
