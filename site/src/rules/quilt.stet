// All of the cloth: in the bag, on the bed and in the waste basket. Other modules can only change a
// Quilt through these methods, so its rules hold whatever they ask for.
import ./bag { Scrap, Spot, Wish, is_best, search }
import ./block { BlockId, Strip }
import ./cutting { Cut, best_cut, fits, is_worth_keeping, seam_area }
import ./rect { Rect }
import ./remnants { story }

part proofs/quilt

pub const bed = Rect { width: 180, height: 140 }

// A remnant is measured from its own corner, so every scrap of it lies within this.
const largest_remnant = Rect { width: 1000, height: 1000 }

// `source` is the scrap that the piece came from, as it was before the cut. `strip` is what it was
// cut for, and it may be only a part of that.
pub data Piece { place: Rect, source: Scrap, cut: Cut, strip: Strip }

// All of a piece's cloth, with its seams.
pub fn Piece.scrap(self) -> Scrap { Scrap { ..@source, cloth: @cut.piece } }

// What a piece leaves when it's unpicked.
pub fn Piece.hole(self) -> Strip { Strip { ..@strip, place: @place, is_hole: true } }

// A remnant was unpicked from this place, so no spot of it will take that remnant again.
pub data Refusal { place: Rect, remnant: u32, block: BlockId? }

pub fn Piece.refusal(self) -> Refusal {
  Refusal { place: @place, remnant: @source.fabric.remnant, block: @strip.block }
}

// The areas that the cloth is now in, in square centimeters.
pub data Ledger { shown: Int, seams: Int, bag: Int, waste: Int }

// `remnants` has each remnant as it went into the bag. Only the proofs keep that.
pub type Quilt {
  pub readonly scraps: List<Scrap> = [],
  pub readonly pieces: List<Piece> = [],
  pub readonly waste: List<Scrap> = [],
  pub readonly refusals: List<Refusal> = [],
  pub readonly put_in: Int = 0,
  pub readonly remnants: ProofOnly<List<Scrap>> = proof_only([]),
}
  // No cloth is ever made or lost.
  claim @put_in == shown_area(@pieces) + area_in_seams(@pieces) + area_of(@scraps) + area_of(@waste)
  claim @put_in == area_of(@remnants)
  // Each spot of each remnant is in just one piece, scrap or sliver, and they have no other cloth.
  claim every spot: Spot {
    times_sewn(spot, @pieces) + times_in(spot, @scraps) + times_in(spot, @waste)
      == times_in(spot, @remnants)
  }
  claim every spot: Spot { times_in(spot, @remnants) <= 1 }
  // Each remnant has its own number.
  claim every later in 0..@remnants.size {
    every earlier in 0..later {
      @remnants[earlier].fabric.remnant != @remnants[later].fabric.remnant
    }
  }
  // Every piece fits, with its seams, within the scrap that it came from.
  claim every piece in @pieces {
    piece.cut.divides(piece.source.cloth) and piece.cut.covers(piece.place)
  }
  // No piece hangs off the bed, or covers another.
  claim every piece in @pieces { bed.contains(piece.place) }
  claim every later in 0..@pieces.size {
    every earlier in 0..later { not @pieces[earlier].place.overlaps(@pieces[later].place) }
  }
  // Nothing that could have been used is thrown away.
  claim every sliver in @waste { not is_worth_keeping(sliver.cloth) }
  claim every scrap in @scraps { largest_remnant.contains(scrap.cloth) }
  claim every piece in @pieces { largest_remnant.contains(piece.cut.piece) }
  // No spot has cloth of a remnant that was unpicked from it, until its block is taken out.
  claim every piece in @pieces {
    every refusal in @refusals {
      if refusal.place.overlaps(piece.place) { piece.source.fabric.remnant != refusal.remnant }
    }
  }
  claim every method except [forget_refusals] { (old @refusals).is_prefix_of(@refusals) }
  claim every method except [unpick] { (old @pieces).is_prefix_of(@pieces) }

spec fn shown_area(pieces: [Piece]) -> Int { pieces.sum(piece => piece.place.area()) }
spec fn area_in_seams(pieces: [Piece]) -> Int { pieces.sum(piece => seam_area(piece.place)) }
spec fn area_of(scraps: [Scrap]) -> Int { scraps.sum(scrap => scrap.area()) }

spec fn cloth_of(piece: Piece) -> Scrap { Scrap { ..piece.source, cloth: piece.cut.piece } }

spec fn times_in(spot: Spot, scraps: [Scrap]) -> Int { scraps.count(scrap => scrap.has(spot)) }

spec fn times_sewn(spot: Spot, pieces: [Piece]) -> Int {
  pieces.count(piece => cloth_of(piece).has(spot))
}

spec fn offcuts(piece: Piece) -> [Scrap] {
  [
    Scrap { ..piece.source, cloth: piece.cut.beside },
    Scrap { ..piece.source, cloth: piece.cut.below },
  ]
}

spec fn kept_offcuts(piece: Piece) -> [Scrap] {
  offcuts(piece).filter(offcut => is_worth_keeping(offcut.cloth))
}

spec fn wasted_offcuts(piece: Piece) -> [Scrap] {
  offcuts(piece).filter(offcut => offcut.area() > 0 and not is_worth_keeping(offcut.cloth))
}

pub fn Quilt.new() -> Quilt {
  claim result.put_in == 0

  Quilt {}
}

pub fn Quilt.ledger(self) -> Ledger {
  claim result.shown + result.seams + result.bag + result.waste == @put_in
  claim result.shown == shown_area(@pieces) and result.seams == area_in_seams(@pieces)
  claim result.bag == area_of(@scraps) and result.waste == area_of(@waste)

  Ledger {
    shown: @pieces.sum(piece => piece.place.area()),
    seams: @pieces.sum(piece => seam_area(piece.place)),
    bag: @scraps.sum(scrap => scrap.area()),
    waste: @waste.sum(scrap => scrap.area()),
  }
}

pub fn Quilt.add_remnant(edit self, remnant: Scrap) {
  proved require remnant.cloth.x == 0 and remnant.cloth.y == 0
  proved require every earlier in @remnants { earlier.fabric.remnant != remnant.fabric.remnant }
  claim identical(self, Quilt { ..old self, scraps: @scraps, put_in: @put_in, remnants: @remnants })
  claim @remnants == old @remnants + [remnant]
  claim @scraps == old @scraps + [remnant] and @put_in == old @put_in + remnant.area()

  @scraps.push(remnant)
  @put_in += remnant.area()
  @remnants = proof_only(@remnants + [remnant])
}

pub fn Quilt.has_room(self, place: Rect) -> Bool {
  // `sew` is worded with this, so it mustn't refuse a place that's free.
  claim result or not bed.contains(place) or any piece in @pieces { place.overlaps(piece.place) }

  bed.contains(place) and @pieces.all(piece => not piece.place.overlaps(place))
}

// The bag as it counts for this place: without the remnants that any spot of it refuses.
pub fn Quilt.scraps_for(self, place: Rect) -> List<Scrap> {
  claim result == @scraps.filter(scrap => not @refuses(scrap, place))

  here = @refusals.filter(refusal => refusal.place.overlaps(place))
  @scraps.filter(scrap => here.all(refusal => refusal.remnant != scrap.fabric.remnant))
}

pub spec fn Quilt.refuses(self, scrap: Scrap, place: Rect) -> Bool {
  any refusal in @refusals {
    refusal.place.overlaps(place) and refusal.remnant == scrap.fabric.remnant
  }
}

// The remnant of each piece that shares a seam with this place.
pub fn Quilt.remnants_beside(self, place: Rect) -> List<u32> {
  claim every scrap: Scrap { result.has(scrap.fabric.remnant) == @is_beside(scrap, place) }

  @pieces.filter(piece => piece.place.adjoins(place)).map(piece => piece.source.fabric.remnant)
}

// A piece of this scrap's remnant shares a seam with the place.
spec fn Quilt.is_beside(self, scrap: Scrap, place: Rect) -> Bool {
  any piece in @pieces {
    piece.place.adjoins(place) and piece.source.fabric.remnant == scrap.fabric.remnant
  }
}

// The place would take this scrap in place of the chosen one, with as good a tone and no more
// waste.
spec fn Quilt.would_do_as_well(self, other: Scrap, chosen: Scrap, wish: Wish) -> Bool {
  require fits(chosen.cloth, wish.place)

  fits(other.cloth, wish.place)
    and not @refuses(other, wish.place)
    and other.fabric.mismatch(wish.tone) <= chosen.fabric.mismatch(wish.tone)
    and best_cut(other.cloth, wish.place).waste() <= best_cut(chosen.cloth, wish.place).waste()
}

// Cuts a piece from the best scrap, and sews it in its place. Returns none if that place is taken,
// or no scrap that it will take is large enough.
pub fn Quilt.sew(edit self, wish: Wish, strip: Strip) -> Piece? {
  spec is_possible = old @has_room(wish.place)
    and any scrap in old @scraps_for(wish.place) { fits(scrap.cloth, wish.place) }
  claim never panics
  claim (result is not none) == is_possible
  claim @put_in == old @put_in and @remnants == old @remnants and @refusals == old @refusals
  claim if result is none { identical(self, old self) }
  claim if result is some(piece) {
    piece.place == wish.place and piece.strip == strip and @pieces == old @pieces + [piece]
  }

  claim if result is some(piece) {
    (old @scraps).has(piece.source)
      and is_best(piece.source, old @scraps_for(wish.place), wish, old @remnants_beside(wish.place))
  }

  // A piece is never cut from a neighbor's remnant while other cloth would do as well.
  claim if result is some(piece) and (old self).is_beside(piece.source, wish.place) {
    every other in old @scraps {
      if (old self).would_do_as_well(other, piece.source, wish) {
        (old self).is_beside(other, wish.place)
      }
    }
  }

  // The scrap that was cut leaves the bag, and the rest stay as they were. Each offcut that's any
  // use goes back in, the others go in the basket, and nothing else does either.
  claim if result is some(piece) {
    any at, scrap in old @scraps {
      scrap == piece.source and @scraps == (old @scraps).without(at) + kept_offcuts(piece)
    }
  }

  claim if result is some(piece) { @waste == old @waste + wasted_offcuts(piece) }

  // What reaches the basket is just the waste that the scrap was chosen by.
  claim if result is some(piece) {
    area_of(@waste) == area_of(old @waste) + best_cut(piece.source.cloth, wish.place).waste()
  }

  if not @has_room(wish.place) { return none }
  welcome = @scraps_for(wish.place)
  best = try search(welcome, wish, @remnants_beside(wish.place))
  chosen = @scraps.find(welcome[best]) else panic("it came from the bag")
  source = @scraps.remove(chosen)
  prove largest_remnant.contains(source.cloth)
  cut = best_cut(source.cloth, wish.place)
  piece = Piece { place: wish.place, source, cut, strip }
  @pieces.push(piece)
  put_away(Scrap { ..source, cloth: cut.beside }, edit @scraps, edit @waste)
  put_away(Scrap { ..source, cloth: cut.below }, edit @scraps, edit @waste)

  // The cloth has only been moved about.
  prove @scraps == (old @scraps).without(chosen) + kept_offcuts(piece)
  prove @waste == old @waste + wasted_offcuts(piece)
  proof cutting_keeps_the_area(old self, chosen, piece)
  prove every spot: Spot {
    times_sewn(spot, @pieces) + times_in(spot, @scraps) + times_in(spot, @waste)
      == times_in(spot, @remnants)
  } by {
    cutting.each_spot_goes_to_one_part(source.cloth, wish.place, spot.x, spot.y)
    cutting_keeps_each_spot(old self, chosen, piece, spot)
  }

  piece
}

// Takes one piece off the bed, and puts its cloth away as it would an offcut.
pub fn Quilt.unpick(edit self, at: Int) -> Piece {
  proved require 0 <= at < @pieces.size
  claim never panics
  claim result == (old @pieces)[at] and @pieces == (old @pieces).without(at)
  claim @put_in == old @put_in and @remnants == old @remnants
  claim @refusals
    == old @refusals + [
      Refusal {
        place: result.place,
        remnant: result.source.fabric.remnant,
        block: result.strip.block,
      },
    ]

  // It's one scrap, of its own fabric and of the size that it was cut, and joins no other.
  claim if is_worth_keeping(result.cut.piece) {
    @scraps == old @scraps + [cloth_of(result)] and @waste == old @waste
  } else {
    @scraps == old @scraps and @waste == old @waste + [cloth_of(result)]
  }

  piece = @pieces.remove(at)
  put_away(piece.scrap(), edit @scraps, edit @waste)
  @refusals.push(piece.refusal())
  piece
}

// Once a block has been taken out, its place will take any cloth again.
pub fn Quilt.forget_refusals(edit self, block: BlockId) {
  proved require every piece in @pieces { piece.strip.block != block }
  claim identical(self, Quilt { ..old self, refusals: @refusals })
  claim @refusals == (old @refusals).filter(refusal => refusal.block != block)

  @refusals.retain(refusal => refusal.block != block)
}

fn put_away(offcut: Scrap, edit scraps: List<Scrap>, edit waste: List<Scrap>) {
  if is_worth_keeping(offcut.cloth) {
    scraps.push(offcut)
  } else if offcut.area() > 0 {
    waste.push(offcut)
  }
}

// The harm that must never happen: the same cloth showing in two places on the bed.
pub proof fn no_spot_is_sewn_twice(quilt: Quilt, earlier: Int, later: Int, spot: Spot) {
  require 0 <= earlier < later < quilt.pieces.size
  claim not (cloth_of(quilt.pieces[earlier]).has(spot) and cloth_of(quilt.pieces[later]).has(spot))
}

// This is the remnant, counted from the first that went in the bag, that held the piece's cloth.
spec fn Quilt.is_cut_from(self, piece: Piece, at: Int) -> Bool {
  0 <= at < @remnants.size and @remnants[at].has(corner_of(piece))
}

spec fn corner_of(piece: Piece) -> Spot {
  Spot { fabric: piece.source.fabric, x: piece.cut.piece.x, y: piece.cut.piece.y }
}

// No two remnants share a name.
pub proof fn each_remnant_has_its_own_name(quilt: Quilt, a: Int, b: Int) {
  require 0 <= a < quilt.remnants.size and 0 <= b < quilt.remnants.size
  claim (story(quilt.remnants[a].fabric) == story(quilt.remnants[b].fabric)) == (a == b)

  remnants.a_name_has_one_number(quilt.remnants[a].fabric, quilt.remnants[b].fabric)
}

pub proof fn each_piece_has_a_remnant(quilt: Quilt, piece: Piece) {
  require quilt.pieces.has(piece)
  claim any at in 0..quilt.remnants.size { quilt.is_cut_from(piece, at) }

  prove times_sewn(corner_of(piece), quilt.pieces) >= 1
}

// Two pieces bear the same name just when they were cut from the same remnant.
pub proof fn a_name_tells_the_remnant(quilt: Quilt, a: Piece, a_from: Int, b: Piece, b_from: Int) {
  require quilt.is_cut_from(a, a_from) and quilt.is_cut_from(b, b_from)
  claim (story(a.source.fabric) == story(b.source.fabric)) == (a_from == b_from)

  each_remnant_has_its_own_name(quilt, a_from, b_from)
}
