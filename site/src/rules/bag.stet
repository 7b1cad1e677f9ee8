// The search of the bag for the scrap that a piece is best cut from.
import ./cutting { best_cut, fits }
import ./fabric { Fabric, Tone }
import ./rect { Rect }

// `cloth` is the part of its remnant that this scrap is.
pub data Scrap { fabric: Fabric, cloth: Rect }

// A place on the bed that needs a piece, and the tone that would suit it.
pub data Wish { place: Rect, tone: Tone }

// One square centimeter of one remnant.
pub data Spot { fabric: Fabric, x: Int, y: Int }

pub fn Scrap.area(self) -> Int { @cloth.area() }

pub spec fn Scrap.has(self, spot: Spot) -> Bool {
  @fabric == spot.fabric and @cloth.has(spot.x, spot.y)
}

// No scrap that's large enough has a better tone, and none with as good a tone wastes less. If it's
// a neighbor's cloth, so is every scrap that ties in both. None that ties in all three is smaller.
pub spec fn is_best(chosen: Scrap, scraps: [Scrap], wish: Wish, neighbors: [u32]) -> Bool {
  fits(chosen.cloth, wish.place)
    and every other in scraps { not beats(other, chosen, wish, neighbors) }
}

spec fn beats(other: Scrap, chosen: Scrap, wish: Wish, neighbors: [u32]) -> Bool {
  require fits(chosen.cloth, wish.place)

  if not fits(other.cloth, wish.place) { return false }
  (theirs, ours) = (other.fabric.mismatch(wish.tone), chosen.fabric.mismatch(wish.tone))
  if theirs != ours { return theirs < ours }
  saving = best_cut(chosen.cloth, wish.place).waste() - best_cut(other.cloth, wish.place).waste()
  if saving != 0 { return saving > 0 }
  is_neighbors_cloth = neighbors.has(chosen.fabric.remnant)
  if neighbors.has(other.fabric.remnant) != is_neighbors_cloth { return is_neighbors_cloth }
  other.area() < chosen.area()
}

// Finds the best scrap for a wish, unless they're all too small. `neighbors` has the remnants that
// lie beside its place.
pub fn search(scraps: [Scrap], wish: Wish, neighbors: [u32]) -> Int? {
  claim (result is none) == every scrap in scraps { not fits(scrap.cloth, wish.place) }
  claim if result is some(at) {
    0 <= at < scraps.size and is_best(scraps[at], scraps, wish, neighbors)
  }

  var best: Int? = none
  for at, scrap in scraps {
    if not fits(scrap.cloth, wish.place) { continue }
    if best is some(held) and rank(scraps[held], wish, neighbors) <= rank(scrap, wish, neighbors) {
      continue
    }

    best = at
  }

  best
}

// A neighbor's cloth would hide the seam, so it loses a tie in tone and waste. After that a tie
// goes to the smaller scrap, which saves the large ones for long strips.
fn rank(scrap: Scrap, wish: Wish, neighbors: [u32]) -> (Int, Int, Bool, Int) {
  require fits(scrap.cloth, wish.place)

  waste = best_cut(scrap.cloth, wish.place).waste()
  (scrap.fabric.mismatch(wish.tone), waste, neighbors.has(scrap.fabric.remnant), scrap.area())
}
