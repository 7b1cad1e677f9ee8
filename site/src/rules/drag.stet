// Which places a straight drag of the ripper crosses. Time runs from 0 to 1 along it.
import shading { Vec2 }
import ./rect { Rect }

pub data Drag { from: Vec2, to: Vec2 }

// There's no such time unless it `begins` before it `ends`.
data Span { begins: F64, ends: F64 }

// As with a tap, a place has its top and left edges, and the other two are its neighbors'.
pub fn Drag.crosses(self, place: Rect) -> Bool {
  inside = @time_in(place)
  inside.begins < inside.ends or is_on(@from, place) or is_on(@to, place)
}

// When it comes to a place that it crosses.
pub fn Drag.arrival(self, place: Rect) -> F64 { @time_in(place).begins }

fn Drag.time_in(self, place: Rect) -> Span {
  across = time_between(F64(place.x), F64(place.right()), @from.x, @to.x)
  down = time_between(F64(place.y), F64(place.bottom()), @from.y, @to.y)
  Span { begins: max(across.begins, down.begins), ends: min(across.ends, down.ends) }
}

// When a point that's moving along one axis is between two lines.
fn time_between(low: F64, high: F64, from: F64, to: F64) -> Span {
  if from == to {
    return Span { begins: 0, ends: if low <= from < high { 1 } else { 0 } }
  }

  (a, b) = ((low - from) / (to - from), (high - from) / (to - from))
  Span { begins: max(min(a, b), 0), ends: min(max(a, b), 1) }
}

fn is_on(at: Vec2, place: Rect) -> Bool {
  F32(place.x) <= at.x < F32(place.right()) and F32(place.y) <= at.y < F32(place.bottom())
}
