import random
import shading { vec2 }
import ./quilt { Ledger }
import ./rect { Rect }
import ./samples { sample }

fn begun(seed: Int, design: Design, cloth: Int = full_bag) -> Quilter {
  var quilter = Quilter(seed, :farmhouse, design), rng = random.new(seed)
  quilter.fill_bag(cloth)
  for _ in 0..=rng.below(12) {
    _ = quilter.start_block(rng.below(bed.width), rng.below(bed.height), Style.all[rng.below(3)])
  }

  quilter
}

fn sew_all(edit quilter: Quilter) {
  while quilter.sew_next() is not none {}
}

fn mean(pieces: [Piece], measure: fn(Piece) -> Int) -> F64 {
  F64(pieces.sum(measure)) / F64(pieces.size)
}

test "nothing is sewn until a patch is tapped" {
  var quilter = Quilter(1, :farmhouse, :star)
  quilter.fill_bag(full_bag)
  expect quilter.sew_next() is none and quilter.stage() == :needs_a_patch
  expect quilter.start_block(30, 30, :log_cabin)
  expect quilter.sew_next()?.place == Rect { x: 26, y: 26, width: 9, height: 9 }
  expect quilter.stage() == :sewing
}

test "a patch is finished before the one that was tapped earlier is begun" {
  var quilter = Quilter(1, :farmhouse, :blank)
  for _ in 0..2 { _ = quilter.add_remnant(sample(10, 6)) }
  expect quilter.start_block(30, 30, :log_cabin) and quilter.start_block(90, 70, :log_cabin)
  expect quilter.sew_next()?.place == Rect { x: 86, y: 66, width: 9, height: 5 }
  expect quilter.sew_next()?.place == Rect { x: 86, y: 71, width: 9, height: 4 }
}

test "a stroke sets the tone of a strip that has already been laid out" {
  var quilter = Quilter(1, :farmhouse, :blank)
  quilter.fill_bag(full_bag)
  _ = quilter.start_block(90, 70, :log_cabin)
  _ = quilter.sew_next()
  is_light = each(true, false)
  quilter.brush(vec2(80, 70), vec2(100, 70), if is_light { 1 } else { -1 })
  piece = quilter.sew_next() else panic("the bag is full")
  expect if is_light { piece.source.fabric.tone >= 6 } else { piece.source.fabric.tone <= 2 }
}

test "a full bag is enough to cover the bed, with little to spare" {
  var quilter = begun(each(1..5), each(Design.blank, Design.star))
  sew_all(edit quilter)
  expect quilter.stage() == :finished
  expect quilter.quilt.ledger().bag < quilter.quilt.put_in / 5
}

test "a bag that has only a ribbon, too narrow for its seams, is out of cloth" {
  var quilter = begun(1, :blank, cloth: 0)
  _ = quilter.add_remnant(sample(40, 1))
  expect quilter.sew_next() is none and quilter.stage() == :out_of_cloth
  _ = quilter.add_remnant(sample(2, 2))
  expect quilter.stage() == :sewing and quilter.sew_next()?.place.area() == 1
}

test "a quilt that takes the very last scrap is finished, and not out of cloth" {
  var quilter = begun(1, :blank, cloth: 0)
  while quilter.waiting.first() is some(next) {
    _ = quilter.add_remnant(sample(next.place.width + 1, next.place.height + 1))
    _ = quilter.sew_next()
  }

  expect quilter.quilt.scraps.is_empty() and quilter.stage() == :finished
}

test "strips get narrower and stranger as the bag empties" {
  var quilter = begun(each(1..5), each(Design.blank, Design.star))
  sew_all(edit quilter)
  pieces = quilter.quilt.pieces
  (early, late) = (pieces[..50], pieces[pieces.size - 100..])
  expect mean(late, piece => piece.place.breadth())
    < mean(early, piece => piece.place.breadth()) / 2.0
  expect early.all(piece => piece.source.fabric.print.loudness < 2)
  expect mean(late, piece => piece.source.fabric.print.loudness) > 0.6
  expect late.count(piece => piece.source.fabric.print.loudness >= 2) > 25
}

test "the quilt is light where the bed was brushed light, and dark where it was brushed dark" {
  var quilter = begun(each(1..5), :barn_raising)
  sew_all(edit quilter)
  light = quilter.quilt.pieces.filter(piece => quilter.sketch.mean_shade(piece.place) > 0.5)
  dark = quilter.quilt.pieces.filter(piece => quilter.sketch.mean_shade(piece.place) < -0.5)
  expect mean(light, piece => piece.source.fabric.tone) > 5.0
  expect mean(dark, piece => piece.source.fabric.tone) < 3.0
}

test "work stops only when the bag is empty, and more cloth always finishes it" (
  seed: u8,
  design: Design,
) {
  set_time_limit(120s)
  var quilter = begun(seed, design, cloth: full_bag / 4)
  sew_all(edit quilter)
  expect quilter.stage() == :out_of_cloth and quilter.quilt.ledger().bag == 0

  quilter.fill_bag(full_bag * 3 / 2)
  sew_all(edit quilter)
  expect quilter.stage() == :finished and quilter.quilt.ledger().shown == bed.area()
}

test "each piece knows its block, whose pieces make a rectangle round its patch" {
  var quilter = begun(each(1..5), :blank)
  sew_all(edit quilter)
  for piece in quilter.quilt.pieces {
    expect (piece.strip.block is none) == (piece.strip.role == :filler)
    id = piece.strip.block else continue
    expect id.patch.contains(piece.place) == (piece.strip.role == :starting_patch)
    if piece.strip.role != :starting_patch { continue }

    places = quilter.quilt.pieces.filter(other => other.strip.block == id).map(other => other.place)
    expect places.sum(place => place.area()) == bounds_of(places).area()
  }
}

fn bounds_of(places: [Rect]) -> Rect {
  var left = bed.width, top = bed.height, right = 0, bottom = 0
  for place in places {
    (left, top) = (min(left, place.x), min(top, place.y))
    (right, bottom) = (max(right, place.right()), max(bottom, place.bottom()))
  }

  Rect { x: left, y: top, width: right - left, height: bottom - top }
}

// ## Holes

fn sew_one(edit quilter: Quilter) -> Piece { quilter.sew_next() else panic("there's cloth for it") }

// A patch has been cut from all of the only remnant, and then unpicked.
fn with_patch_unpicked() -> Quilter {
  var quilter = Quilter(1, :farmhouse, :blank)
  _ = quilter.add_remnant(sample(10, 10))
  _ = quilter.start_block(90, 70, :log_cabin)
  _ = sew_one(edit quilter)
  _ = quilter.unpick(0)
  quilter
}

test "a hole that has no other cloth stops all the sewing, and no block can start in it" {
  var quilter = with_patch_unpicked()
  expect quilter.quilt.ledger() == Ledger { shown: 0, seams: 0, bag: 100, waste: 0 }
  expect quilter.sew_next() is none and quilter.stage() == :needs_other_cloth
  expect not quilter.start_block(90, 70, :log_cabin)
}

test "a hole takes the least wasteful of the other scraps, and its own is free for other strips" {
  var quilter = with_patch_unpicked()
  _ = quilter.add_remnant(sample(11, 10))
  _ = quilter.add_remnant(sample(20, 20))
  patch = sew_one(edit quilter)
  expect patch.place == Rect { x: 86, y: 66, width: 9, height: 9 }
  expect patch.source.cloth == Rect { width: 20, height: 20 }
  expect quilter.quilt.ledger() == Ledger { shown: 81, seams: 19, bag: 510, waste: 0 }
  expect sew_one(edit quilter).source.cloth == Rect { width: 10, height: 10 }
}

test "a newly tapped patch goes ahead of a hole, and may have the cloth that the hole refuses" {
  var quilter = with_patch_unpicked()
  expect quilter.start_block(30, 30, :log_cabin) and quilter.stage() == :sewing
  expect sew_one(edit quilter).place == Rect { x: 26, y: 26, width: 9, height: 9 }
  expect quilter.stage() == :needs_other_cloth
}

test "a hole that's sewn in several pieces passes its refusals on to each" {
  var quilter = with_patch_unpicked()
  for _ in 0..2 { _ = quilter.add_remnant(sample(10, 6, tone: 0)) }
  expect sew_one(edit quilter).place == Rect { x: 86, y: 66, width: 9, height: 5 }
  expect sew_one(edit quilter).place == Rect { x: 86, y: 71, width: 9, height: 4 }

  // The top refuses its own cloth and the first remnant, so it has to make do with the bottom's.
  _ = quilter.unpick(0)
  bottom = quilter.unpick(0)
  again = sew_one(edit quilter)
  expect again.place == Rect { x: 86, y: 66, width: 9, height: 4 }
    and again.source == bottom.scrap()
  expect quilter.stage() == :needs_other_cloth
}

test "holes are sewn oldest first, after a tapped patch and before the next strip" {
  var quilter = Quilter(1, :farmhouse, :blank)
  quilter.fill_bag(full_bag)
  _ = quilter.start_block(90, 70, :log_cabin)
  for _ in 0..5 { _ = sew_one(edit quilter) }
  next = copy quilter.waiting[0].place
  (first, second) = (quilter.unpick(3), quilter.unpick(0))
  _ = quilter.start_block(4, 4, :housetop)
  third = quilter.unpick(0)
  expect List.filled_by(5, _ => sew_one(edit quilter).place)
    == [Rect { width: 9, height: 9 }, first.place, second.place, third.place, next]
}

test "a hole asks for the middle tone in a patch, and otherwise as the sketch or its pattern says" {
  var quilter = Quilter(1, :farmhouse, :blank)
  for tone in [0, 0, 4, 4, 6, 6] { _ = quilter.add_remnant(sample(44, 30, tone: tone)) }
  _ = quilter.start_block(90, 70, :log_cabin)
  expect List.filled_by(4, _ => sew_one(edit quilter).source.fabric.tone) == [4, 0, 0, 6]

  (at, shade, tone): (Int, F32, Int) = each((0, 1, 4), (1, 0, 0), (1, 1, 6), (3, 0, 6), (3, -1, 0))
  gone = quilter.unpick(at)
  quilter.brush(vec2(80, 70), vec2(100, 70), shade)
  again = sew_one(edit quilter)
  expect again.place == gone.place and again.source.fabric.tone == tone
  expect again.source.fabric != gone.source.fabric
}

// ## Whole blocks

fn take_out(edit quilter: Quilter, x: Int, y: Int) {
  block = BlockId { patch: Rect { x: x - 4, y: y - 4, width: 9, height: 9 } }
  while quilter.quilt.pieces.find_where(piece => piece.strip.block == block) is some(at) {
    _ = quilter.unpick(at)
  }

  quilter.clear_away(block)
}

// Two blocks, at (60, 50) and (90, 70), that have yet to be sewn.
fn two_blocks() -> Quilter {
  var quilter = Quilter(1, :farmhouse, :blank)
  quilter.fill_bag(full_bag * 2)
  for (x, y) in [(60, 50), (90, 70)] { _ = quilter.start_block(x, y, :log_cabin) }
  quilter
}

test "with the only block gone, the quilt waits for a tap, and that spot takes the same cloth" {
  var quilter = with_patch_unpicked()
  take_out(edit quilter, 90, 70)
  expect quilter.waiting.is_empty() and quilter.stage() == :needs_a_patch
  expect quilter.sew_next() is none and quilter.start_block(90, 70, :log_cabin)
  expect sew_one(edit quilter).source.cloth == Rect { width: 10, height: 10 }
}

test "a block that's taken out grows no more, and its neighbor spreads into its place" {
  var quilter = two_blocks()
  for _ in 0..each(4, 5) { _ = sew_one(edit quilter) }
  take_out(edit quilter, 60, 50)
  sew_all(edit quilter)
  neighbor = BlockId { patch: Rect { x: 86, y: 66, width: 9, height: 9 } }
  expect quilter.stage() == :finished
  expect quilter.quilt.pieces.all(piece => piece.strip.block == neighbor)
}

test "another block's holes and refusals stay" {
  var quilter = two_blocks()
  for _ in 0..2 { _ = sew_one(edit quilter) }
  gone = quilter.unpick(0)
  take_out(edit quilter, 60, 50)
  expect quilter.quilt.refusals == [gone.refusal()] and quilter.stage() == :sewing
  again = sew_one(edit quilter)
  expect again.place == gone.place and again.source.fabric != gone.source.fabric
}

test "a filler that's only chalked goes with the last block, but one that was begun stays" {
  var quilter = two_blocks()
  while quilter.waiting[0].role != :filler { _ = sew_one(edit quilter) }
  state = each("chalked", "sewn", "unpicked")
  if state != "chalked" { _ = sew_one(edit quilter) }
  if state == "unpicked" { _ = quilter.unpick(quilter.quilt.pieces.size - 1) }
  take_out(edit quilter, 60, 50)
  take_out(edit quilter, 90, 70)
  expect quilter.waiting.is_empty() == (state == "chalked")
  sew_all(edit quilter)
  expect quilter.stage() == if state == "chalked" { :needs_a_patch } else { :finished }
  expect quilter.quilt.pieces.all(piece => piece.strip.role == :filler)
}
