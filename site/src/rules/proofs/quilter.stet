// Lemmas for the Quilter, which carry what it knows of single cells over to whole places.
part of quilter

// If two places overlap, they both have this cell.
spec fn shared_corner(a: Rect, b: Rect) -> Cell { Cell { x: max(a.x, b.x), y: max(a.y, b.y) } }

proof fn bare_bed_refuses_nothing(quilter: Quilter, place: Rect) {
  require quilter.layout.space.has_room(place)
  claim every refusal in quilter.quilt.refusals { not refusal.place.overlaps(place) }

  prove every refusal in quilter.quilt.refusals { not refusal.place.overlaps(place) } by {
    spec corner = shared_corner(refusal.place, place)
    prove not (refusal.place.covers(corner) and place.covers(corner))
  }
}

proof fn no_piece_is_in_a_strip(quilter: Quilter, piece: Piece, strip: Strip) {
  require quilter.quilt.pieces.has(piece) and quilter.waiting.has(strip)
  claim not piece.place.overlaps(strip.place)

  spec corner = shared_corner(piece.place, strip.place)
  prove pieces_over(corner, quilter.quilt.pieces) + strips_over(corner, quilter.waiting) <= 1
}

proof fn strips_are_in_the_block_or_not(cell: Cell, strips: [Strip], block: BlockId) {
  claim strips_over(cell, strips)
    == strips_over(cell, strips.filter(strip => strip.block != block))
      + strips.count(strip => strip.block == block and strip.place.covers(cell))

  if strips.size > 0 {
    strips_are_in_the_block_or_not(cell, strips[..strips.size - 1], block)
  }
}
