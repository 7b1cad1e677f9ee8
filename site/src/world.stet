// The quilter at work, with the passing of time.
import shading { Vec2 }
import ./rules/bag { Scrap }
import ./scene/floor_plan { bag_radius }
import ./rules/block { Style }
import ./rules/quilt { Piece }
import ./rules/quilter { Quilter, full_bag }
import ./rules/remnants { Palette }
import ./rules/sketch { Design }
import ./scene/bench { Bench }

pub const armful = full_bag / 10

pub table Supply | label: Str                  | area: Int {
  just_enough    | "Barely enough"             | full_bag
  plenty         | "Plenty"                    | full_bag + 3 * armful
  nothing        | "None, I’ll fill it myself" | 0
}

pub data Setup { palette: Palette, design: Design, supply: Supply = :just_enough }

// One piece is cut on each beat.
pub table Pace | label: Str | beats_per_second: F32 {
  paused       | "Pause"    | 0
  slow         | "Slow"     | 0.7
  steady       | "Steady"   | 3
  fast         | "Fast"     | 20
}

const beats_to_quilt = 36.0

// `time` is in seconds, `quilting_done` runs from 0 to 1, and `to_next_cut` is in beats.
pub type World {
  pub quilter: Quilter,
  pub bench: Bench,
  pub readonly time: F64 = 0.0,
  pub readonly quilting_done: F32 = 0,
  to_next_cut: F32 = 0,
}

pub fn World.new(seed: Int, setup: Setup) -> World {
  var fresh = World { quilter: Quilter(seed, setup.palette, setup.design), bench: Bench() }
  fresh.fill_bag(setup.supply.area)
  fresh
}

// A tap on the bed starts a block if there's room, and a tap on the bag adds to it.
pub fn World.tap(edit self, at: Vec2, style: Style) {
  if (at - @bench.plan.bag).length() < bag_radius { @fill_bag(armful) }
  (x, y) = cell_of(at)
  _ = @quilter.start_block(x, y, style)
}

pub fn World.fill_bag(edit self, area: Int) {
  already = @quilter.quilt.scraps.size
  @quilter.fill_bag(area)
  @bench.tosses.add(@quilter.quilt.scraps[already..])
}

pub fn World.add_remnant(edit self, devised: Scrap) -> Scrap {
  remnant = @quilter.add_remnant(devised)
  @bench.tosses.add([remnant])
  remnant
}

// The piece that has landed at this point.
pub fn World.piece_at(self, at: Vec2) -> Piece? {
  (x, y) = cell_of(at)
  @quilter.quilt.pieces[..@bench.sewn.size].first_where(piece => piece.place.has(x, y))
}

fn cell_of(at: Vec2) -> (Int, Int) {
  (at.x.floor().to_int_clamped(), at.y.floor().to_int_clamped())
}

pub fn World.step(edit self, seconds: F64, pace: Pace) {
  @time += seconds
  @bench.tosses.advance(F32(seconds))
  @work(F32(seconds) * pace.beats_per_second)
}

fn World.work(edit self, beats: F32) {
  var left = beats
  while left > @to_next_cut {
    left -= @to_next_cut
    @bench.advance(replace(edit @to_next_cut, 1))
    if @quilter.sew_next() is some(piece) { @bench.begin(piece) }
  }

  @bench.advance(left)
  @to_next_cut -= left
  if @quilter.stage() == :finished and @bench.journeys.is_empty() {
    @quilting_done = min(@quilting_done + beats / beats_to_quilt, 1)
  }
}
