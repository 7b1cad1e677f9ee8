// Which square centimeters of the bed have been promised to a strip.
import ./quilt { bed }
import ./rect { Rect }

pub type Space { is_taken: List<Bool> }

pub fn Space.new() -> Space { Space { is_taken: List.filled(bed.area(), false) } }

pub fn Space.is_free(self, place: Rect) -> Bool {
  if not bed.contains(place) { return false }
  for y in place.y..place.bottom() {
    row = y * bed.width
    if @is_taken[row + place.x..row + place.right()].has(true) { return false }
  }

  true
}

pub fn Space.reserve(edit self, place: Rect) {
  for y in place.y..place.bottom() {
    row = y * bed.width
    @is_taken[row + place.x..row + place.right()].fill(true)
  }
}

// The free rectangle that's nearest the top, stretched to the right and then downward.
pub fn Space.first_gap(self) -> Rect? {
  at = try @is_taken.find(false)
  var gap = Rect { x: at % bed.width, y: at / bed.width, width: 1, height: 1 }
  while @is_free(Rect { ..gap, x: gap.right(), width: 1 }) { gap.width += 1 }
  while @is_free(Rect { ..gap, y: gap.bottom(), height: 1 }) { gap.height += 1 }
  gap
}
