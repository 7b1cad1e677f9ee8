// The making of one quilt. The layout proposes a strip, and the Quilt cuts and sews it.
import shading { Vec2 }
import ./bag { Scrap, is_best }
import ./block { BlockId, Strip, Style }
import ./fabric { Fabric }
import ./layout { Layout }
import ./piecing { is_usable, next_wish, remainder, strip_breadth, strips_over }
import ./quilt { Piece, Quilt, bed }
import ./rect { Cell, Rect }
import ./remnants { Attic, Palette, out_of_numbers }
import ./sketch { Design, Sketch }

part proofs/quilter

// Seams and waste take their share, so this is only just enough to cover the bed. With any less,
// the strange prints run out too, and a quilt ends in crumbs.
pub const full_bag = bed.area() * 160 / 100

pub type Stage = needs_a_patch | sewing | out_of_cloth | needs_other_cloth | finished

// `waiting` has the strips that have been laid out, but aren't sewn yet, in the order of their
// turns.
pub type Quilter {
  pub readonly quilt: Quilt,
  pub readonly sketch: Sketch,
  pub readonly waiting: List<Strip> = [],
  layout: Layout,
  attic: Attic,
}
  // The attic's next number is a new one.
  claim every remnant in @quilt.remnants { remnant.fabric.remnant <= @attic.found }
  claim every piece in @quilt.pieces { piece.place.breadth() > 0 }
  claim every strip in @waiting { bed.contains(strip.place) and strip.place.breadth() > 0 }
  // Each cell of the bed is under just one piece, or in just one waiting strip, or still open.
  claim every cell: Cell {
    pieces_over(cell, @quilt.pieces) + strips_over(cell, @waiting)
      == if bed.covers(cell) and not @layout.space.is_open(cell) { 1 } else { 0 }
  }
  // A refusal only lies under holes and pieces of the block that it came from, and never on bare
  // bed.
  claim every refusal in @quilt.refusals {
    every cell: Cell {
      if refusal.place.covers(cell) { not @layout.space.is_open(cell) }
    }
  }
  claim every refusal in @quilt.refusals {
    every strip in @waiting {
      if refusal.place.overlaps(strip.place) { strip.is_hole and strip.block == refusal.block }
    }
  }
  claim every refusal in @quilt.refusals {
    every piece in @quilt.pieces {
      if refusal.place.overlaps(piece.place) { piece.strip.block == refusal.block }
    }
  }
  // Tapped patches come first, then holes, and then other strips.
  claim every later in 0..@waiting.size {
    every earlier in 0..later { precedence(@waiting[earlier]) <= precedence(@waiting[later]) }
  }
  // Only the ripper takes a piece away.
  claim every method except [unpick] { (old @quilt.pieces).is_prefix_of(@quilt.pieces) }
  // These keep the sums and counts from overflowing.
  claim @quilt.put_in <= @attic.found * 1000 * 1000
  claim @layout.filler_count
    <= @quilt.pieces.count(piece => piece.strip.block is none)
      + @waiting.count(strip => strip.block is none)

spec fn precedence(strip: Strip) -> Int {
  if strip.is_hole { 1 } else if strip.role == :starting_patch { 0 } else { 2 }
}

spec fn pieces_over(cell: Cell, pieces: [Piece]) -> Int {
  pieces.count(piece => piece.place.covers(cell))
}

pub spec fn Quilter.is_bare(self, cell: Cell) -> Bool {
  bed.covers(cell) and pieces_over(cell, @quilt.pieces) == 0 and strips_over(cell, @waiting) == 0
}

pub spec fn Quilter.has_bare_bed(self) -> Bool {
  any cell: Cell { @is_bare(cell) }
}

pub fn Quilter.new(seed: Int, palette: Palette, design: Design) -> Quilter {
  Quilter { quilt: Quilt(), sketch: Sketch(design), layout: Layout(), attic: Attic(seed, palette) }
}

// Adds remnants at random until they come to this area, with lights and darks to suit the sketch.
pub fn Quilter.fill_bag(edit self, area: Size) {
  claim never panics except [out_of_numbers]
  claim terminates
  claim @quilt.put_in >= old @quilt.put_in + area
  claim (old @quilt.scraps).is_prefix_of(@quilt.scraps) and @quilt.pieces == old @quilt.pieces

  (goal, light_share) = (@quilt.put_in + area, @sketch.light_share())
  while @quilt.put_in < goal { @quilt.add_remnant(@attic.rummage(light_share)) }
}

// Returns the remnant as it went into the bag, with its own number.
pub fn Quilter.add_remnant(edit self, devised: Scrap) -> Scrap {
  claim result.fabric == Fabric { ..devised.fabric, remnant: result.fabric.remnant }
  claim result.cloth == Rect { width: devised.cloth.width, height: devised.cloth.height }
  claim @quilt.scraps == old @quilt.scraps + [result] and @quilt.pieces == old @quilt.pieces
  claim @quilt.put_in == old @quilt.put_in + devised.cloth.width * devised.cloth.height

  remnant = @attic.make(devised.fabric, devised.cloth)
  @quilt.add_remnant(remnant)
  remnant
}

// Returns false if the stroke changed nothing.
pub fn Quilter.brush(edit self, from: Vec2, to: Vec2, shade: F32) -> ignorable Bool {
  @sketch.brush(from, to, shade)
}

// Returns false if that spot isn't free. Otherwise its patch is the next thing to be sewn.
pub fn Quilter.start_block(edit self, x: Int, y: Int, style: Style) -> Bool {
  spec cell = Cell { x, y }
  claim never panics
  claim result == (old self).is_bare(cell)
  claim if result {
    @waiting.first() is some(patch) and patch.role == :starting_patch and patch.place.covers(cell)
  } else {
    identical(self, old self)
  }

  claim identical(@quilt, old @quilt)
  claim if result { @waiting[1..] == old @waiting }

  patch = @layout.start_block(x, y, style) else return false
  proof bare_bed_refuses_nothing(old self, patch.place)
  @waiting.insert(0, patch)
  true
}

// Starts a block in the gap that's nearest the top, if there is one.
pub fn Quilter.start_block_in_gap(edit self, style: Style) {
  claim if old @has_bare_bed() { @waiting.size == old @waiting.size + 1 }

  gap = @layout.space.first_gap() else return
  (x, y) = (gap.x + gap.width / 2, gap.y + gap.height / 2)
  _ = @start_block(x, y, style)
}

// Unpicks one piece. Its hole waits behind the tapped patches and the older holes.
pub fn Quilter.unpick(edit self, at: Int) -> Piece {
  proved require 0 <= at < @quilt.pieces.size
  claim never panics
  claim result == (old @quilt.pieces)[at] and @quilt.pieces == (old @quilt.pieces).without(at)
  claim @quilt.refusals == old @quilt.refusals + [result.refusal()]
  claim @quilt.put_in == old @quilt.put_in and identical(@sketch, old @sketch)
  claim any turn in 0..@waiting.size {
    @waiting[turn] == Strip { ..result.strip, place: result.place, is_hole: true }
      and @waiting.without(turn) == old @waiting
      and every later in turn + 1..@waiting.size { not @waiting[later].is_hole }
  }

  // The new refusal is under no strip but its own hole.
  prove every strip in @waiting { not @quilt.pieces[at].place.overlaps(strip.place) } by {
    no_piece_is_in_a_strip(self, @quilt.pieces[at], strip)
  }

  piece = @quilt.unpick(at)
  turn = @waiting.find_where(strip => not strip.is_hole and strip.role != :starting_patch)
  @waiting.insert(turn else @waiting.size, piece.hole())
  piece
}

// Makes bare bed of a block whose pieces have all been unpicked. Nothing is laid out there until
// the next turn, so that a tap can have any of it.
pub fn Quilter.clear_away(edit self, block: BlockId) {
  proved require every piece in @quilt.pieces { piece.strip.block != block }
  spec others = (old @waiting).filter(strip => strip.block != block)
  spec is_last = (old @quilt).pieces.is_empty()
    and every strip in others { strip.block is none and not strip.is_hole }
  claim never panics
  claim @waiting == if is_last { [] } else { others }
  claim @quilt.refusals == (old @quilt.refusals).filter(refusal => refusal.block != block)
  claim @quilt.pieces == old @quilt.pieces and @quilt.put_in == old @quilt.put_in
  claim @quilt.scraps == old @quilt.scraps and identical(@sketch, old @sketch)
  claim every strip in old @waiting {
    every cell: Cell {
      if strip.block == block and strip.place.covers(cell) { @is_bare(cell) }
    }
  }

  @quilt.forget_refusals(block)
  @layout.stop(block)
  for at, strip in @waiting {
    invariant every cell: Cell {
      @layout.space.is_open(cell)
        == ((old @layout.space).is_open(cell)
          or any done in @waiting[..at] { done.block == block and done.place.covers(cell) })
    }

    if strip.block == block { @layout.release(strip.place) }
  }

  @waiting.retain(strip => strip.block != block)

  // Just the cells of the strips that went are open again, and none of them has a refusal.
  prove every cell: Cell {
    pieces_over(cell, @quilt.pieces) + strips_over(cell, @waiting)
      == if bed.covers(cell) and not @layout.space.is_open(cell) { 1 } else { 0 }
  } by {
    strips_are_in_the_block_or_not(cell, old @waiting, block)
  }

  prove every refusal in @quilt.refusals {
    every cell: Cell {
      if refusal.place.covers(cell) { not @layout.space.is_open(cell) }
    }
  }

  // A filler that was only chalked mustn't start the quilt again without a tap.
  if @quilt.pieces.is_empty() and @waiting.all(strip => strip.block is none and not strip.is_hole) {
    @waiting.clear()
    @layout = Layout()
  }
}

// So once a block has been taken out, any cloth may be sewn in its place.
pub proof fn a_bare_spot_refuses_nothing(quilter: Quilter, cell: Cell) {
  require quilter.is_bare(cell)
  claim every refusal in quilter.quilt.refusals { not refusal.place.covers(cell) }
}

pub fn Stage.wants_cloth(self) -> Bool { self is :out_of_cloth | :needs_other_cloth }

pub fn Quilter.stage(self) -> Stage {
  claim if result == :needs_a_patch { @quilt.pieces.is_empty() and @waiting.is_empty() }
  claim if result == :out_of_cloth {
    every scrap in @quilt.scraps { scrap.cloth.breadth() < 2 }
  }

  claim (result == :needs_other_cloth)
    == (@waiting.first() is some(hole) and hole.is_hole and every scrap in @quilt.scraps {
      scrap.cloth.breadth() < 2 or @quilt.refuses(scrap, hole.place)
    })

  claim (result == :finished) == every cell: Cell {
    if bed.covers(cell) { pieces_over(cell, @quilt.pieces) == 1 }
  }

  if @waiting.is_empty() and @layout.space.first_open_cell() is none { return :finished }

  // Otherwise that cell, or the corner of the next strip, is under no piece.
  prove if @waiting.first() is some(next) {
    pieces_over(Cell { x: next.place.x, y: next.place.y }, @quilt.pieces) == 0
  }

  if @waiting.first() is some(next) and next.is_hole {
    return if @quilt.scraps_for(next.place).any(is_usable) { :sewing } else { :needs_other_cloth }
  }

  if not @quilt.scraps.any(is_usable) { return :out_of_cloth }
  if @waiting.is_empty() and @quilt.pieces.is_empty() { :needs_a_patch } else { :sewing }
}

// Sews one piece, if there's a strip that needs it and cloth to cut it from.
pub fn Quilter.sew_next(edit self) -> Piece? {
  claim never panics
  claim terminates
  claim (result is not none) == (old @stage() == :sewing)
  claim if result is none { identical(self, old self) }
  claim if result is some(piece) {
    @quilt.pieces == old @quilt.pieces + [piece] and piece.place.breadth() > 0
  }

  claim @quilt.put_in == old @quilt.put_in
  claim if result is some(piece) {
    next_wish(piece.strip, @sketch, old @quilt.scraps_for(piece.strip.place)) is some(wanted)
      and piece.place == wanted.place
      and is_best(
        piece.source,
        old @quilt.scraps_for(piece.place),
        wanted,
        old @quilt.remnants_beside(piece.place),
      )
  }

  // The first strip is sewn within its outline, and what's left of it keeps its turn.
  claim if result is some(piece) and (old @waiting).first() is some(first) {
    piece.strip == first
      and first.place.contains(piece.place)
      and (remainder(first, piece.place) + (old @waiting)[1..]).is_prefix_of(@waiting)
  }

  // After a turn there's always a next strip, until the whole bed has been laid out.
  claim if result is not none and @waiting.is_empty() { @layout.space.is_full() }

  // There may be none before it, if a block has just been taken out.
  if @waiting.is_empty() and @stage() == :sewing { @lay_out_strip() }
  piece = try @sew_first_strip()
  if @waiting.is_empty() { @lay_out_strip() }
  piece
}

fn Quilter.lay_out_strip(edit self) {
  proved require @waiting.is_empty()
  claim never panics
  claim identical(@quilt, old @quilt) and identical(@sketch, old @sketch)
  claim if @waiting.first() is some(next) {
    not next.is_hole
  } else {
    @layout.space.is_full() and (old @layout.space).is_full()
  }

  next = @layout.next_strip(strip_breadth(@quilt.scraps)) else return
  proof bare_bed_refuses_nothing(old self, next.place)
  @waiting.push(next)
}

fn Quilter.sew_first_strip(edit self) -> Piece? {
  first = try @waiting.first()
  wish = try next_wish(first, @sketch, @quilt.scraps_for(first.place))

  // A cell that's in a waiting strip is under no piece, so the place is free.
  prove every sewn in @quilt.pieces { not sewn.place.overlaps(wish.place) } by {
    no_piece_is_in_a_strip(self, sewn, first)
  }

  strip = @waiting.remove(0)
  piece = @quilt.sew(wish, strip) else panic("a wish is for a free place, and sized to fit a scrap")
  @waiting = remainder(strip, piece.place) + @waiting

  // A filler's piece is counted in place of its strip.
  prove (old @waiting).count(other => other.block is none)
    == Int(strip.block is none) + (old @waiting)[1..].count(other => other.block is none)
  prove @waiting.count(other => other.block is none)
    >= (old @waiting)[1..].count(other => other.block is none)

  // The piece and the rest of its strip cover just what the strip did.
  prove every cell: Cell {
    pieces_over(cell, @quilt.pieces) + strips_over(cell, @waiting)
      == pieces_over(cell, old @quilt.pieces) + strips_over(cell, old @waiting)
  } by {
    prove strips_over(cell, old @waiting)
      == strips_over(cell, [strip]) + strips_over(cell, (old @waiting)[1..])
    prove pieces_over(cell, @quilt.pieces)
      == pieces_over(cell, old @quilt.pieces) + pieces_over(cell, [piece])
  }

  piece
}
