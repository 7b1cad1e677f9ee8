// Lemmas for `Quilt.sew`: cutting a piece from the chosen scrap only moves cloth about.
part of quilt

proof fn cutting_keeps_the_area(quilt: Quilt, chosen: Int, piece: Piece) {
  require quilt.scraps.get(chosen) == piece.source and piece.cut.divides(piece.source.cloth)
  require piece.cut.piece.area() == piece.place.area() + seam_area(piece.place)
  claim quilt.put_in
    == shown_area(quilt.pieces + [piece])
      + area_in_seams(quilt.pieces + [piece])
      + area_of(quilt.scraps.without(chosen) + kept_offcuts(piece))
      + area_of(quilt.waste + wasted_offcuts(piece))

  prove area_of(kept_offcuts(piece)) + area_of(wasted_offcuts(piece))
    == piece.cut.beside.area() + piece.cut.below.area()
}

proof fn cutting_keeps_each_spot(quilt: Quilt, chosen: Int, piece: Piece, spot: Spot) {
  require quilt.scraps.get(chosen) == piece.source
  require piece.cut.shares_out(piece.source.cloth, spot.x, spot.y)
  claim times_in(spot, quilt.remnants)
    == times_sewn(spot, quilt.pieces + [piece])
      + times_in(spot, quilt.scraps.without(chosen) + kept_offcuts(piece))
      + times_in(spot, quilt.waste + wasted_offcuts(piece))

  prove times_in(spot, kept_offcuts(piece)) + times_in(spot, wasted_offcuts(piece))
    == times_in(spot, offcuts(piece))
  prove times_in(spot, [piece.source]) == times_sewn(spot, [piece]) + times_in(spot, offcuts(piece))
}
