// A block grows outward from its starting patch, by a strip along one side after another.
import ./quilt { bed }
import ./rect { Cell, Cm, Rect }
import ./space { Space }

type Side = right | bottom | left | top

pub table Style    | label: Str {
  log_cabin        | "Log cabin"
  courthouse_steps | "Courthouse steps"
  housetop         | "Housetop"
}

pub type Role = starting_patch | log | filler

// 1 where a pattern or the sketch calls for a lighter strip, and -1 where it calls for a darker.
pub type Lean = Int where -1 <= it <= 1

// A block is known by the place of its starting patch, which no other block on the bed can share.
pub data BlockId { patch: Rect }

// `round` counts outward, so strips that lie side by side have different ones. A filler is in no
// block. A hole is where a piece was unpicked, and keeps all else from that piece's strip.
pub data Strip {
  place: Rect,
  role: Role,
  lean: Lean,
  round: Size = 0,
  block: BlockId? = none,
  is_hole: Bool = false,
}

// A block that went on until all four sides were blocked would stretch out of shape. So it's
// finished once its neighbors have been in its way this many times.
const most_meetings = 7

pub data Block { id: BlockId, bounds: Rect, style: Style, turns: Size = 0, meetings: Size = 0 }

// What holds of a block until it's finished. At least one turn in four makes it larger.
pub spec fn Block.is_growing(self) -> Bool {
  bed.contains(@bounds)
    and @bounds.breadth() > 0
    and @meetings < most_meetings
    and @turns <= 4 * (@bounds.width + @bounds.height)
}

// Adds a strip along the next side that has any room, or returns none if the block is finished.
pub fn Block.grow(edit self, space: Space, breadth: Cm) -> Strip? {
  proved require @is_growing()
  claim never panics
  claim if result is not none { @is_growing() }
  claim if result is some(strip) { space.has_room(strip.place) and strip.place.breadth() > 0 }

  // The strip runs the whole length of one side, so the block is still a rectangle.
  claim if result is some(strip) {
    not strip.place.overlaps(old @bounds) and every cell: Cell {
      @bounds.covers(cell) == ((old @bounds).covers(cell) or strip.place.covers(cell))
    }
  }

  for _ in 0..4 {
    (side, round) = (side_order(@style)[@turns % 4], @turns / 4)
    @turns += 1
    depth = @room_on(side, space, breadth)
    if depth == 0 {
      if bed.contains(beside(@bounds, side, 1)) { @meetings += 1 }
      if @meetings == most_meetings { return none }
      continue
    }

    place = beside(@bounds, side, depth)
    @bounds = joined(@bounds, place)
    lean = if is_light_side(@style, side, round % 2 == 0) { 1 } else { -1 }
    return Strip { place, role: :log, lean, round, block: @id }
  }

  none
}

table side_order(style: Style) -> [Side; 4] {
  :log_cabin                     => [:right, :bottom, :left, :top]
  :courthouse_steps or :housetop => [:left, :right, :top, :bottom]
}

// A log cabin is split along its diagonal, courthouse steps make an hourglass, and a housetop has
// rings.
table is_light_side(style: Style, side: Side, is_even_round: Bool) -> Bool {
  :log_cabin        | :left or :top   | _    => true
  :courthouse_steps | :left or :right | _    => true
  :housetop         | _               | true => true
  _                 | _               | _    => false
}

// How broad a strip this side can take. Rather than leave a crack of 1 cm, it takes that too.
fn Block.room_on(self, side: Side, space: Space, breadth: Cm) -> Cm {
  claim result == 0 or space.is_free(beside(@bounds, side, result))
  claim result <= breadth + 1

  // Either the strip goes right up to what's in its way, or it's as broad as was asked and leaves
  // room for 2 cm more.
  claim not space.is_free(beside(@bounds, side, result + 1))
    or (result == breadth and space.is_free(beside(@bounds, side, result + 2)))

  for depth in 1..=breadth + 2 {
    if not space.is_free(beside(@bounds, side, depth)) { return depth - 1 }
  }

  breadth
}

table beside(bounds: Rect, side: Side, depth: Cm) -> Rect {
  _ | :right  | _ => Rect { ..bounds, x: bounds.right(), width: depth }
  _ | :bottom | _ => Rect { ..bounds, y: bounds.bottom(), height: depth }
  _ | :left   | _ => Rect { ..bounds, x: bounds.x - depth, width: depth }
  _ | :top    | _ => Rect { ..bounds, y: bounds.y - depth, height: depth }
}

fn joined(a: Rect, b: Rect) -> Rect {
  (x, y) = (min(a.x, b.x), min(a.y, b.y))
  Rect { x, y, width: max(a.right(), b.right()) - x, height: max(a.bottom(), b.bottom()) - y }
}
