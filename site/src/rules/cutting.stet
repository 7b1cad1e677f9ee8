// How one piece is cut from one scrap: out of a corner, by two straight cuts.
import ./rect { Cm, Rect }

// A piece is cut this much wider and longer than it shows, for half a centimeter of seam all round.
pub const seam_allowance = 1

// Every rectangle here is measured on the remnant that the scrap is part of, so a print runs on
// across a cut. A piece that `is_turned` lies across the cloth, and is turned to go on the bed.
pub data Cut { piece: Rect, beside: Rect, below: Rect, is_turned: Bool }

// The cloth that's hidden in the seams of a piece that shows as `place`.
pub fn seam_area(place: Rect) -> Int {
  // README.md's 1 cm is written out here, so that a change to `seam_allowance` is noticed.
  claim result == (place.width + 1) * (place.height + 1) - place.width * place.height

  (place.width + place.height + seam_allowance) * seam_allowance
}

// Whether a piece for `place` can come from this scrap, lying either way, with its seams.
pub fn fits(scrap: Rect, place: Rect) -> Bool {
  place.breadth() + seam_allowance <= scrap.breadth()
    and place.length() + seam_allowance <= scrap.length()
}

// Anything smaller would be all seam, or too small to hold.
pub fn is_worth_keeping(offcut: Rect) -> Bool {
  claim result != is_waste(offcut)

  offcut.breadth() >= 2 and offcut.length() >= 5
}

// README.md's rule: under 2 cm broad, or under 5 cm long. It shares nothing with the code above, so
// that one slip can't change both.
spec fn is_waste(offcut: Rect) -> Bool {
  offcut.width < 2 or offcut.height < 2 or (offcut.width < 5 and offcut.height < 5)
}

fn wasted_area(offcut: Rect) -> Int {
  claim result == if is_waste(offcut) { offcut.width * offcut.height } else { 0 }

  if is_worth_keeping(offcut) { 0 } else { offcut.area() }
}

pub fn Cut.waste(self) -> Int { wasted_area(@beside) + wasted_area(@below) }

// The three parts lie inside the scrap, share no cloth, and leave none over.
pub fn Cut.divides(self, scrap: Rect) -> Bool {
  scrap.contains(@piece)
    and scrap.contains(@beside)
    and scrap.contains(@below)
    and not (@piece.overlaps(@beside) or @piece.overlaps(@below) or @beside.overlaps(@below))
    and @piece.area() + @beside.area() + @below.area() == scrap.area()
}

// This spot is in just one of the parts if it was in the scrap, and otherwise it's in none.
pub spec fn Cut.shares_out(self, scrap: Rect, x: Int, y: Int) -> Bool {
  [@piece, @beside, @below].count(part => part.has(x, y)) == if scrap.has(x, y) { 1 } else { 0 }
}

// The piece is just the size of `place` and its seams.
pub fn Cut.covers(self, place: Rect) -> Bool {
  (across, down) = if @is_turned {
    (@piece.height, @piece.width)
  } else {
    (@piece.width, @piece.height)
  }

  across == place.width + seam_allowance and down == place.height + seam_allowance
}

// Cutting a corner of this size from the scrap wastes at least `waste`, whichever of the two cuts
// runs right through.
spec fn wastes_at_least(scrap: Rect, width: Cm, height: Cm, waste: Int) -> Bool {
  if width > scrap.width or height > scrap.height { return true }
  beside = Rect { width: scrap.width - width, height }
  below = Rect { width, height: scrap.height - height }
  waste <= wasted_area(Rect { ..beside, height: scrap.height }) + wasted_area(below)
    and waste <= wasted_area(beside) + wasted_area(Rect { ..below, width: scrap.width })
}

// Cuts a piece for `place` in the way that wastes least.
pub fn best_cut(scrap: Rect, place: Rect) -> Cut {
  require fits(scrap, place)
  claim result.divides(scrap) and result.covers(place)
  claim result.piece.area() == place.area() + seam_area(place)
  claim wastes_at_least(scrap, result.piece.width, result.piece.height, result.waste())
  claim wastes_at_least(scrap, result.piece.height, result.piece.width, result.waste())

  (width, height) = (place.width + seam_allowance, place.height + seam_allowance)
  if height > scrap.width or width > scrap.height { return cut_corner(scrap, width, height, false) }
  if width > scrap.width or height > scrap.height { return cut_corner(scrap, height, width, true) }
  thriftier(cut_corner(scrap, width, height, false), cut_corner(scrap, height, width, true))
}

// The first cut runs right through the scrap, either down it or across it.
fn cut_corner(scrap: Rect, width: Cm, height: Cm, is_turned: Bool) -> Cut {
  require width <= scrap.width and height <= scrap.height
  claim result.divides(scrap)
  claim result.piece == Rect { ..scrap, width, height } and result.is_turned == is_turned
  claim wastes_at_least(scrap, width, height, result.waste())

  piece = Rect { ..scrap, width, height }
  beside = Rect { ..scrap, x: piece.right(), width: scrap.width - width }
  below = Rect { ..scrap, y: piece.bottom(), height: scrap.height - height }
  thriftier(
    Cut { piece, beside, below: Rect { ..below, width }, is_turned },
    Cut { piece, beside: Rect { ..beside, height }, below, is_turned },
  )
}

// Of two cuts that waste the same, the one that leaves a larger offcut is more use later.
fn thriftier(a: Cut, b: Cut) -> Cut {
  if (a.waste(), -a.largest_offcut()) <= (b.waste(), -b.largest_offcut()) { a } else { b }
}

fn Cut.largest_offcut(self) -> Int { max(@beside.area(), @below.area()) }

// What `divides` is meant to say, put in terms of single spots of cloth.
pub proof fn each_spot_goes_to_one_part(scrap: Rect, place: Rect, x: Int, y: Int) {
  require fits(scrap, place)
  claim if best_cut(scrap, place) returns cut { cut.shares_out(scrap, x, y) }
}

// The search passes over a scrap that doesn't fit, so `fits` mustn't refuse one that could be cut.
pub proof fn no_scrap_is_overlooked(scrap: Rect, place: Rect, other: Cut) {
  require other.divides(scrap) and other.covers(place)
  claim fits(scrap, place)
}
