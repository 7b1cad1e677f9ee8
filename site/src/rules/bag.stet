// The search of the bag for the scrap that a piece is best cut from.
import ./cutting { best_cut, fits }
import ./fabric { Fabric, Tone }
import ./rect { Rect }

// `cloth` is the part of its remnant that this scrap is.
pub data Scrap { fabric: Fabric, cloth: Rect }

// A place on the bed that needs a piece, and the tone that would suit it.
pub data Wish { place: Rect, tone: Tone }

// One square centimeter of one remnant.
pub data Spot { fabric: Fabric, x: Int, y: Int }

pub fn Scrap.area(self) -> Int { @cloth.area() }

pub spec fn Scrap.has(self, spot: Spot) -> Bool {
  @fabric == spot.fabric and @cloth.has(spot.x, spot.y)
}

// No scrap that's large enough has a better tone, and none with as good a tone wastes less. None
// that ties in both is smaller.
pub spec fn is_best(chosen: Scrap, scraps: [Scrap], wish: Wish) -> Bool {
  fits(chosen.cloth, wish.place) and every other in scraps { not beats(other, chosen, wish) }
}

spec fn beats(other: Scrap, chosen: Scrap, wish: Wish) -> Bool {
  require fits(chosen.cloth, wish.place)

  if not fits(other.cloth, wish.place) { return false }
  (theirs, ours) = (other.fabric.mismatch(wish.tone), chosen.fabric.mismatch(wish.tone))
  if theirs != ours { return theirs < ours }
  saving = best_cut(chosen.cloth, wish.place).waste() - best_cut(other.cloth, wish.place).waste()
  saving > 0 or (saving == 0 and other.area() < chosen.area())
}

// Finds the best scrap for a wish, unless they're all too small.
pub fn search(scraps: [Scrap], wish: Wish) -> Int? {
  claim (result is none) == every scrap in scraps { not fits(scrap.cloth, wish.place) }
  claim if result is some(at) { 0 <= at < scraps.size and is_best(scraps[at], scraps, wish) }

  var best: Int? = none
  for at, scrap in scraps {
    if not fits(scrap.cloth, wish.place) { continue }
    if best is some(held) and rank(scraps[held], wish) <= rank(scrap, wish) { continue }
    best = at
  }

  best
}

// A tie goes to the smaller scrap, which saves the large ones for long strips.
fn rank(scrap: Scrap, wish: Wish) -> (Int, Int, Int) {
  require fits(scrap.cloth, wish.place)

  (scrap.fabric.mismatch(wish.tone), best_cut(scrap.cloth, wish.place).waste(), scrap.area())
}
