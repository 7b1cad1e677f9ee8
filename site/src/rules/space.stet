// Which square centimeters of the bed have been promised to a strip.
import ./quilt { bed }
import ./rect { Cell, Rect }

pub type Space { is_taken: List<Bool> }
  claim @is_taken.size == bed.area()

// The cell is on the bed, and hasn't been promised.
pub fn Space.is_open(self, cell: Cell) -> Bool {
  bed.has(cell.x, cell.y) and not @is_taken[cell.y * bed.width + cell.x]
}

// The place is on the bed, and all of it is open.
pub spec fn Space.has_room(self, place: Rect) -> Bool {
  bed.contains(place) and every cell: Cell {
    if place.covers(cell) { @is_open(cell) }
  }
}

pub spec fn Space.is_full(self) -> Bool {
  every cell: Cell { not @is_open(cell) }
}

// This is `before`, with just that place taken out.
pub spec fn Space.is_rest_of(self, before: Space, place: Rect) -> Bool {
  every cell: Cell {
    @is_open(cell) == (before.is_open(cell) and not place.covers(cell))
  }
}

pub fn Space.new() -> Space {
  claim result.has_room(bed)

  Space { is_taken: List.filled(bed.area(), false) }
}

pub fn Space.is_free(self, place: Rect) -> Bool {
  claim result == @has_room(place)

  if not bed.contains(place) { return false }
  for y in place.y..place.bottom() {
    row = y * bed.width
    prove every at in row + place.x..row + place.right() {
      if @is_taken[at] { not @has_room(place) }
    } by {
      prove place.covers(Cell { x: at - row, y }) and not @is_open(Cell { x: at - row, y })
    }

    if @is_taken[row + place.x..row + place.right()].has(true) { return false }
  }

  true
}

pub fn Space.reserve(edit self, place: Rect) {
  require bed.contains(place)
  claim @is_rest_of(old self, place)

  for y in place.y..place.bottom() {
    row = y * bed.width
    @is_taken[row + place.x..row + place.right()].fill(true)
  }
}

pub fn Space.release(edit self, place: Rect) {
  require bed.contains(place)
  claim every cell: Cell {
    @is_open(cell) == ((old self).is_open(cell) or place.covers(cell))
  }

  for y in place.y..place.bottom() {
    row = y * bed.width
    @is_taken[row + place.x..row + place.right()].fill(false)
  }
}

pub fn Space.first_open_cell(self) -> Cell? {
  claim if result is some(cell) { @is_open(cell) } else { @is_full() }

  at = try @is_taken.find(false)
  Cell { x: at % bed.width, y: at / bed.width }
}

// The free rectangle that's nearest the top, stretched to the right and then downward.
pub fn Space.first_gap(self) -> Rect? {
  claim if result is some(gap) { @has_room(gap) and gap.breadth() > 0 } else { @is_full() }

  Cell { x, y } = try @first_open_cell()
  var gap = Rect { x, y, width: 1, height: 1 }
  while @is_free(Rect { ..gap, x: gap.right(), width: 1 }) { gap.width += 1 }
  while @is_free(Rect { ..gap, y: gap.bottom(), height: 1 }) { gap.height += 1 }
  gap
}
