// Where each strip goes. The blocks take turns to grow, and then fillers close the gaps.
import ./block { Block, BlockId, Strip, Style }
import ./quilt { bed }
import ./rect { Cell, Cm, Rect }
import ./space { Space }

const patch_size = 9

// `growing` has the blocks that may still have room, in the order of their turns.
pub type Layout {
  pub readonly space: Space,
  growing: List<Block> = [],
  pub readonly filler_count: Size = 0,
}
  claim every started in @growing { started.is_growing() }

// The strip was given a place that was open, and just that place is now taken.
pub spec fn is_laid_out(strip: Strip, before: Space, after: Space) -> Bool {
  strip.place.breadth() > 0
    and before.has_room(strip.place)
    and after.is_rest_of(before, strip.place)
}

pub fn Layout.new() -> Layout { Layout { space: Space() } }

// Starts a block at this point, unless that's taken. In a tight spot its patch is smaller.
pub fn Layout.start_block(edit self, x: Int, y: Int, style: Style) -> Strip? {
  claim (result is not none) == (old @space).is_open(Cell { x, y })
  claim if result is none { identical(self, old self) }
  claim if result is some(patch) {
    is_laid_out(patch, old @space, @space)
      and patch.place.has(x, y)
      and patch.role == :starting_patch
  }

  if not bed.has(x, y) { return none }
  for size in reverse 1..=patch_size {
    place = square_on_bed(x, y, size)
    if not @space.is_free(place) { continue }

    @space.reserve(place)
    id = BlockId { patch: place }
    @growing.push(Block { id, bounds: place, style })
    return Strip { place, role: :starting_patch, lean: 0, block: id }
  }

  none
}

// The block grows no more.
pub fn Layout.stop(edit self, block: BlockId) {
  claim identical(self, Layout { ..old self, growing: @growing })
  claim @growing == (old @growing).filter(started => started.id != block)

  @growing.retain(started => started.id != block)
}

pub fn Layout.release(edit self, place: Rect) { @space.release(place) }

// The square around a point, slid inward if it would hang off the bed.
fn square_on_bed(x: Int, y: Int, size: Cm) -> Rect {
  Rect {
    x: (x - size / 2).clamp(0, bed.width - size),
    y: (y - size / 2).clamp(0, bed.height - size),
    width: size,
    height: size,
  }
}

// Reserves the next strip, or returns none once the whole bed is spoken for.
pub fn Layout.next_strip(edit self, breadth: Cm) -> Strip? {
  require breadth > 0
  proved require @filler_count < Size.largest()
  claim never panics
  claim @filler_count == old @filler_count + Int(result is some(strip) and strip.block is none)
  claim if result is some(strip) { is_laid_out(strip, old @space, @space) }
  claim if result is none { @space.is_full() and identical(@space, old @space) }

  strip = @grow_a_block(breadth) else try @next_filler(breadth)
  @space.reserve(strip.place)
  strip
}

fn Layout.grow_a_block(edit self, breadth: Cm) -> Strip? {
  claim identical(self, Layout { ..old self, growing: @growing })
  claim if result is some(strip) { @space.has_room(strip.place) and strip.place.breadth() > 0 }

  while not @growing.is_empty() {
    var next = @growing.remove(0)
    strip = next.grow(@space, breadth) else continue
    @growing.push(next)
    return strip
  }

  none
}

// A narrow gap takes one strip along its length. A wider one is filled crosswise, like piano keys.
fn Layout.next_filler(edit self, breadth: Cm) -> Strip? {
  var place = try @space.first_gap()
  if place.breadth() > breadth + 1 {
    if place.width > place.height { place.width = breadth } else { place.height = breadth }
  }

  @filler_count += 1
  lean = if @filler_count % 2 == 0 { 1 } else { -1 }
  Strip { place, role: :filler, lean, round: @filler_count }
}
