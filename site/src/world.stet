// The quilter at work, with the passing of time.
import shading { Vec2 }
import ./choices { Pace, Setup, armful }
import ./rules/bag { Scrap }
import ./rules/block { BlockId, Style }
import ./rules/drag { Drag }
import ./rules/helper { Helper }
import ./rules/quilt { Piece, bed }
import ./rules/quilter { Quilter }
import ./rules/rect { Cell }
import ./rules/remnants { out_of_numbers }
import ./rules/seams { hand_sewn }
import ./scene/bench { Bench }
import ./scene/floor_plan { FloorPlan }

const beats_to_quilt = 36.0

const seconds_on_show = 20.0

// `time` and `admired_for` are in seconds, `quilting_done` runs from 0 to 1, and `to_next_cut` is
// in beats. While the world `is_unattended`, the helper makes one quilt after another. The person
// joins in by starting a block or asking for one anywhere, changing the sketch, adding cloth or
// unpicking a piece. That stops the helper until they ask for it again, and the quilt `is_personal`
// from then on.
pub type World {
  pub readonly quilter: Quilter,
  pub readonly bench: Bench = Bench(),
  pub is_unattended: Bool = false,
  pub readonly is_personal: Bool = false,
  pub readonly time: F64 = 0.0,
  pub readonly quilting_done: F32 = 0,
  setup: Setup,
  helper: Helper,
  seed: Int,
  to_next_cut: F32 = 0,
  admired_for: F64 = 0.0,
}
  // Each piece has either landed in the picture, or is on its way.
  claim @bench.sewn.size + @bench.journeys.size == @quilter.quilt.pieces.size
  // A quilt is replaced as soon as its time on show is up, so none is ever overdue.
  claim not (@admired_for > seconds_on_show)
  // The person's own work is never cleared away, even if they leave the rest to the helper.
  // Only the ripper takes a piece out of it.
  claim every method {
    if old @is_personal { @is_personal }
  }
  claim every method except [unpick, unpick_along, take_out, rip_out] {
    if old @is_personal {
      (old @quilter.quilt.pieces).is_prefix_of(@quilter.quilt.pieces)
    }
  }
  // What was unpicked from a spot is remembered until its block is taken out.
  claim every method except [take_out] {
    if old @is_personal {
      (old @quilter.quilt.refusals).is_prefix_of(@quilter.quilt.refusals)
    }
  }
  claim every method except [brush] {
    if old @is_personal { identical(@quilter.sketch, old @quilter.sketch) }
  }

pub fn World.new(seed: Int, setup: Setup) -> World {
  claim never panics except [out_of_numbers]
  claim not result.is_unattended and not result.is_personal

  var fresh = World {
    quilter: Quilter(seed, setup.palette, setup.design),
    setup,
    helper: Helper(seed),
    seed,
  }

  fresh.fill_bag(setup.supply.area)
  fresh
}

// The page opens on a quilt that's already under way.
pub fn World.opening(seed: Int) -> World {
  claim never panics except [out_of_numbers]

  var first = World {
    ..World(seed, Setup { palette: :farmhouse, design: :heart }),
    is_unattended: true,
  }

  first.step(20.0, :steady)
  first
}

// ## What the person does

// Joining in makes the quilt theirs, and stops the helper.
spec fn World.has_just_joined_in(self) -> Bool { @is_personal and not @is_unattended }

// Starts a block at this point, if it's on the bed and free.
pub fn World.start_block(edit self, in_room: Vec2, style: Style) {
  spec cell = Cell { x: cell_of(in_room).0, y: cell_of(in_room).1 }
  claim never panics
  claim if (old @quilter).is_bare(cell) {
    @quilter.waiting.first() is some(patch)
      and patch.role == :starting_patch
      and patch.place.covers(cell)
  } else {
    identical(@quilter, old @quilter)
  }

  claim if @quilter.waiting != old @quilter.waiting { @has_just_joined_in() }
  claim if not (old @quilter).is_bare(cell) { @is_personal == old @is_personal }
  claim @is_unattended == (old @is_unattended and not bed.covers(cell))

  (x, y) = cell_of(in_room)

  // A tap on a sewn piece is how a finger asks for its story. So any tap on the bed stops the
  // helper, who might clear the quilt away, but only one that starts a block is joining in.
  if bed.has(x, y) { @is_unattended = false }
  if @quilter.start_block(x, y, style) { @join_in() }
}

// This counts as joining in even if there's no room.
pub fn World.start_block_anywhere(edit self, style: Style) {
  claim never panics
  claim @has_just_joined_in()
  claim if old @quilter.has_bare_bed() { @quilter.waiting.size == old @quilter.waiting.size + 1 }

  @join_in()
  if not @helper.start_block(edit @quilter, style, 1) { @quilter.start_block_in_gap(style) }
}

// A stroke counts as joining in just when it changes the sketch.
pub fn World.brush(edit self, from: Vec2, to: Vec2, shade: F32) {
  claim never panics
  claim if @quilter.sketch == old @quilter.sketch {
    identical(self, old self)
  } else {
    @has_just_joined_in()
  }

  if @quilter.brush(from, to, shade) { @join_in() }
}

pub fn World.add_armful(edit self) {
  claim never panics except [out_of_numbers]
  claim @has_just_joined_in()

  @join_in()
  @fill_bag(armful)
}

pub fn World.add_remnant(edit self, devised: Scrap) -> Scrap {
  claim never panics except [out_of_numbers]
  claim @has_just_joined_in()

  @join_in()
  remnant = @quilter.add_remnant(devised)
  @bench.tosses.add([remnant])
  remnant
}

// Unpicks this piece, if it has landed.
pub fn World.unpick(edit self, picked: Piece) {
  claim never panics
  claim if (old self).landed().has(picked) {
    @has_just_joined_in() and @quilting_done == 0
  } else {
    identical(self, old self)
  }

  claim every piece: Piece {
    @landed().has(piece) == ((old self).landed().has(piece) and piece != picked)
  }

  claim @on_their_way() == (old self).on_their_way()
  claim @quilter.quilt.put_in == old @quilter.quilt.put_in
  claim @quilter.quilt.refusals
    == old @quilter.quilt.refusals
      + (if (old self).landed().has(picked) { [picked.refusal()] } else { [] })

  if @landed().find(picked) is some(at) { @rip_out(at) }
}

// Unpicks the pieces that have landed in the way of a drag, in the order that it meets them.
pub fn World.unpick_along(edit self, path: Drag) {
  claim never panics
  claim if any piece in (old self).landed() { path.crosses(piece.place) } {
    @has_just_joined_in() and @quilting_done == 0
  } else {
    identical(self, old self)
  }

  claim every piece: Piece {
    @landed().has(piece) == ((old self).landed().has(piece) and not path.crosses(piece.place))
  }

  claim @on_their_way() == (old self).on_their_way()
  claim @quilter.quilt.put_in == old @quilter.quilt.put_in
  claim every piece in (old self).landed() {
    if path.crosses(piece.place) { @quilter.quilt.refusals.has(piece.refusal()) }
  }

  var crossed = @landed().filter(piece => path.crosses(piece.place))
  crossed.sort_by(piece => path.arrival(piece.place))
  prove every piece: Piece {
    crossed.has(piece) == (@landed().has(piece) and path.crosses(piece.place))
  }

  for at, next in crossed {
    invariant if at == 0 {
      identical(self, old self)
    } else {
      @has_just_joined_in() and @quilting_done == 0
    }

    invariant every piece: Piece {
      @landed().has(piece) == ((old self).landed().has(piece) and not crossed[..at].has(piece))
    }

    invariant every done in crossed[..at] { @quilter.quilt.refusals.has(done.refusal()) }

    @unpick(next)
  }
}

// Unpicks all of a block's pieces, whether or not they've landed, and makes bare bed of its place.
pub fn World.take_out(edit self, block: BlockId) {
  claim never panics
  claim @quilter.quilt.pieces
    == (old @quilter.quilt.pieces).filter(piece => piece.strip.block != block)
  claim every strip in @quilter.waiting { strip.block != block }
  claim @quilter.quilt.refusals
    == (old @quilter.quilt.refusals).filter(refusal => refusal.block != block)
  claim @has_just_joined_in()
  claim @quilter.quilt.put_in == old @quilter.quilt.put_in
  claim @quilter.quilt.pieces.size
    == old @quilter.quilt.pieces.size - (old self).piece_count_of(block)
  claim every piece in old @quilter.quilt.pieces {
    every cell: Cell {
      if piece.strip.block == block and piece.place.covers(cell) { @quilter.is_bare(cell) }
    }
  }

  spec before = @quilter.quilt.pieces
  @join_in()
  for at in reverse 0..@quilter.quilt.pieces.size {
    invariant @quilter.quilt.pieces
      == before[..at] + before[at..].filter(piece => piece.strip.block != block)
    invariant @quilter.quilt.refusals.filter(refusal => refusal.block != block)
      == (old @quilter.quilt.refusals).filter(refusal => refusal.block != block)
    invariant every piece in before[at..] {
      if piece.strip.block == block { @quilter.waiting.has(piece.hole()) }
    }

    if @quilter.quilt.pieces[at].strip.block == block { @rip_out(at) }
  }

  @quilter.clear_away(block)
}

// How many pieces would go if this block were taken out.
pub fn World.piece_count_of(self, block: BlockId) -> Int {
  @quilter.quilt.pieces.count(piece => piece.strip.block == block)
}

fn World.rip_out(edit self, at: Int) {
  proved require 0 <= at < @quilter.quilt.pieces.size

  @join_in()
  @quilting_done = 0
  @bench.unpick(at, @quilter.unpick(at))
}

fn World.join_in(edit self) {
  @is_personal = true
  @is_unattended = false
}

pub fn World.rearrange(edit self, plan: FloorPlan) { @bench.plan = plan }

fn World.fill_bag(edit self, area: Int) {
  already = @quilter.quilt.scraps.size
  @quilter.fill_bag(area)
  @bench.tosses.add(@quilter.quilt.scraps[already..])
}

fn World.landed(self) -> [Piece] { @quilter.quilt.pieces[..@bench.sewn.size] }
spec fn World.on_their_way(self) -> [Piece] { @quilter.quilt.pieces[@bench.sewn.size..] }

// The piece that has landed at this point, as it's drawn.
pub fn World.piece_at(self, in_room: Vec2) -> Piece? {
  claim never panics

  (x, y) = cell_of(hand_sewn(in_room))
  @landed().first_where(piece => piece.place.has(x, y))
}

fn cell_of(point: Vec2) -> (Int, Int) {
  (point.x.floor().to_int_clamped(), point.y.floor().to_int_clamped())
}

// ## The passing of time

pub fn World.step(edit self, seconds: F64, pace: Pace) {
  claim never panics except [out_of_numbers]

  // Unless it's left by itself, the world never clears a piece away or adds cloth.
  claim if not old @is_unattended {
    not @is_unattended
      and (old @quilter.quilt.pieces).is_prefix_of(@quilter.quilt.pieces)
      and @quilter.quilt.put_in == old @quilter.quilt.put_in
  }

  @time += seconds
  @bench.tosses.advance(F32(seconds))
  @work(F32(seconds) * pace.beats_per_second)
  if @is_personal or not @is_unattended { return }
  if @quilting_done == 1 and pace != :paused { @admired_for += seconds }
  if @admired_for > seconds_on_show {
    self = World { ..World(@seed +% 1, @setup.following()), is_unattended: true, time: @time }
  }
}

fn World.work(edit self, beats: F32) {
  var left = beats
  while left > @to_next_cut {
    invariant if not @is_unattended { @quilter.quilt.put_in == old @quilter.quilt.put_in }

    left -= @to_next_cut
    @bench.advance(replace(edit @to_next_cut, 1))
    @cut_next()
  }

  @bench.advance(left)
  @to_next_cut -= left
  if @quilter.stage() == :finished and @bench.journeys.is_empty() {
    @quilting_done = min(@quilting_done + beats / beats_to_quilt, 1)
  }
}

fn World.cut_next(edit self) {
  if @is_unattended {
    if @quilter.stage().wants_cloth() { @fill_bag(armful) }
    if not @bench.tosses.have_landed() { return }
    @helper.lend_a_hand(edit @quilter)
  }

  if @quilter.sew_next() is some(piece) { @bench.begin(piece) }
}
