// Rectangles in whole centimeters, on the bed or on a length of cloth. y runs down.

// Ten meters is far more than any bed or remnant, and keeps every area small.
pub type Cm = Int where 0 <= it <= 1000
pub type Coordinate = Int where -2000 <= it <= 2000

pub data Rect { x: Coordinate = 0, y: Coordinate = 0, width: Cm, height: Cm }

// One square centimeter, by its top left corner.
pub data Cell { x: Int, y: Int }

pub fn Rect.right(self) -> Int { @x + @width }
pub fn Rect.bottom(self) -> Int { @y + @height }
pub fn Rect.area(self) -> Int { @width * @height }

// The shorter side and the longer one, whichever way the rectangle lies.
pub fn Rect.breadth(self) -> Cm { min(@width, @height) }
pub fn Rect.length(self) -> Cm { max(@width, @height) }

pub fn Rect.has(self, x: Int, y: Int) -> Bool { @x <= x < @right() and @y <= y < @bottom() }
pub spec fn Rect.covers(self, cell: Cell) -> Bool { @has(cell.x, cell.y) }

pub fn Rect.contains(self, inner: Rect) -> Bool {
  @x <= inner.x and inner.right() <= @right() and @y <= inner.y and inner.bottom() <= @bottom()
}

pub fn Rect.overlaps(self, other: Rect) -> Bool {
  max(@x, other.x) < min(@right(), other.right())
    and max(@y, other.y) < min(@bottom(), other.bottom())
}

// The two lie edge to edge for at least 1 cm. Meeting at a corner isn't enough.
pub fn Rect.adjoins(self, other: Rect) -> Bool {
  across = min(@right(), other.right()) - max(@x, other.x)
  down = min(@bottom(), other.bottom()) - max(@y, other.y)
  (across == 0 and down >= 1) or (down == 0 and across >= 1)
}

// The world's rules are worded with `contains` and `overlaps`, so this ties both to single points.
pub proof fn agrees_with_points(a: Rect, b: Rect, x: Int, y: Int) {
  claim if a.contains(b) and b.has(x, y) { a.has(x, y) }
  claim if a.has(x, y) and b.has(x, y) { a.overlaps(b) }

  spec corner = (max(a.x, b.x), max(a.y, b.y))
  claim if a.overlaps(b) { a.has(corner.0, corner.1) and b.has(corner.0, corner.1) }
  claim if a.has(b.x, b.y) and a.has(b.right() - 1, b.bottom() - 1) { a.contains(b) }
  claim a.has(x, y) == (0 <= x - a.x < a.width and 0 <= y - a.y < a.height)
}

// The square centimeter at (x, y) is in `a`, and one of its four sides is a seam with `b`.
spec fn has_seam_at(a: Rect, b: Rect, x: Int, y: Int) -> Bool {
  a.has(x, y) and (b.has(x - 1, y) or b.has(x + 1, y) or b.has(x, y - 1) or b.has(x, y + 1))
}

// Two pieces' places adjoin just when they share a centimeter of seam. If they do, there's one at
// the spot of `a` that's nearest to the corner of `b`.
pub proof fn adjoining_is_sharing_a_seam(a: Rect, b: Rect, x: Int, y: Int) {
  require a.breadth() > 0 and b.breadth() > 0 and not a.overlaps(b)
  claim if has_seam_at(a, b, x, y) { a.adjoins(b) }

  spec nearest = (min(max(a.x, b.x), a.right() - 1), min(max(a.y, b.y), a.bottom() - 1))
  claim if a.adjoins(b) { has_seam_at(a, b, nearest.0, nearest.1) }
}

expect Rect { width: 4, height: 4 }.overlaps(Rect { x: 3, y: 3, width: 4, height: 4 })
expect not Rect { width: 4, height: 4 }.overlaps(Rect { x: 4, width: 4, height: 4 })
