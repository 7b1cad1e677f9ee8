// An estimate of how much dark and light cloth the bag lacks, for the rest of the bed.
import ./bag { Scrap }
import ./fabric { Tone, lightest }
import ./quilt { Piece, Quilt, bed }
import ./quilter { Quilter }
import ./rect { Cell }
import ./sketch { Sketch, lean_of }
import ./space { Space }

// These are in square centimeters. The bag is only short of a tone if its figure is above zero.
pub data Shortfall { darks: Int, lights: Int }

// The spec functions here are README.md's rule. They write out its numbers, so that one slip in a
// constant can't change both them and the code.
spec fn cell_at(at: Int) -> Cell { Cell { x: at % 180, y: at / 180 } }

spec fn is_unsewn(at: Int, pieces: [Piece]) -> Bool {
  every piece in pieces { not piece.place.covers(cell_at(at)) }
}

// How many halves of one square centimeter want dark cloth. The rest of it wants light.
spec fn dark_halves(at: Int, sketch: Sketch) -> Int {
  require 0 <= at < 180 * 140

  shade = sketch.shades[cell_at(at).y / 2 * 90 + cell_at(at).x / 2]
  if shade < -0.15 { 2 } else if shade > 0.15 { 0 } else { 1 }
}

spec fn halves_wanting_dark(cells: Int, pieces: [Piece], sketch: Sketch) -> Int {
  require 0 <= cells <= 180 * 140

  range_list(0, cells).sum(at => if is_unsewn(at, pieces) { dark_halves(at, sketch) } else { 0 })
}

spec fn halves_wanting_light(cells: Int, pieces: [Piece], sketch: Sketch) -> Int {
  require 0 <= cells <= 180 * 140

  range_list(0, cells)
    .sum(at => if is_unsewn(at, pieces) { 2 - dark_halves(at, sketch) } else { 0 })
}

// `need` is the area of those halves times one and a quarter, rounded up.
spec fn is_need_for(halves: Int, need: Int) -> Bool { (need - 1) * 8 < halves * 5 <= need * 8 }

spec fn cloth_in(scraps: [Scrap], from: Int, to: Int) -> Int {
  scraps.sum(scrap => if from <= scrap.fabric.tone <= to { scrap.area() } else { 0 })
}

pub fn Shortfall.new(quilt: Quilt, sketch: Sketch) -> Shortfall {
  claim never panics
  claim is_need_for(
    halves_wanting_dark(180 * 140, quilt.pieces, sketch),
    result.darks + cloth_in(quilt.scraps, 0, 2),
  )
  claim is_need_for(
    halves_wanting_light(180 * 140, quilt.pieces, sketch),
    result.lights + cloth_in(quilt.scraps, 6, 8),
  )

  (dark, light) = halves_wanted(quilt, sketch)
  Shortfall {
    darks: with_seams(dark) - area_in_tones(quilt, 0),
    lights: with_seams(light) - area_in_tones(quilt, lightest - 2),
  }
}

// The harm that must never happen: sending someone for more cloth once their quilt is finished.
pub proof fn a_finished_quilt_lacks_nothing(quilter: Quilter) {
  require quilter.stage() == :finished

  spec short = Shortfall(quilter.quilt, quilter.sketch)
  claim short.darks <= 0 and short.lights <= 0

  prove every at in 0..180 * 140 { not is_unsewn(at, quilter.quilt.pieces) } by {
    prove bed.covers(cell_at(at))
  }
}

// The areas that want dark and light cloth, in halves of a square centimeter.
fn halves_wanted(quilt: Quilt, sketch: Sketch) -> (Int, Int) {
  claim never panics
  claim result.0 == halves_wanting_dark(180 * 140, quilt.pieces, sketch)
  claim result.1 == halves_wanting_light(180 * 140, quilt.pieces, sketch)
  claim 0 <= result.0 <= 2 * bed.area() and 0 <= result.1 <= 2 * bed.area()

  unsewn = space_left_by(quilt)

  var dark = 0, light = 0
  for at in 0..bed.area() {
    invariant dark == halves_wanting_dark(at, quilt.pieces, sketch) and 0 <= dark <= 2 * at
    invariant light == halves_wanting_light(at, quilt.pieces, sketch) and 0 <= light <= 2 * at

    cell = Cell { x: at % bed.width, y: at / bed.width }
    prove unsewn.is_open(cell) == is_unsewn(at, quilt.pieces)
    if not unsewn.is_open(cell) { continue }
    lean = lean_of(sketch.shade_at(cell.x, cell.y))
    dark += 1 - lean
    light += 1 + lean
  }

  (dark, light)
}

fn space_left_by(quilt: Quilt) -> Space {
  claim never panics
  claim every cell: Cell {
    result.is_open(cell)
      == (bed.covers(cell) and every piece in quilt.pieces { not piece.place.covers(cell) })
  }

  var left = Space()
  for piece in quilt.pieces { left.reserve(piece.place) }
  left
}

// Seams take a quarter more.
fn with_seams(halves: Int) -> Int { (halves * 5).ceil_div(2 * 4) }

// The cloth in the bag that has one of three tones, from this one up.
fn area_in_tones(quilt: Quilt, darkest: Tone) -> Int {
  claim never panics
  claim result == cloth_in(quilt.scraps, darkest, darkest + 2) and result >= 0

  quilt.scraps.filter(scrap => 0 <= scrap.fabric.tone - darkest < 3).sum(scrap => scrap.area())
}
