// Keeping a cloth from lying beside itself, in a whole world. Remnants are lettered from A, in the
// order that they went in the bag.
import random
import shading { vec2 }
import ./choices { Setup }
import ./rules/bag { Scrap }
import ./rules/cutting { best_cut, fits }
import ./rules/piecing { next_wish }
import ./rules/quilt { Piece }
import ./rules/rect { Rect }
import ./rules/remnants { Palette }
import ./rules/samples { sample }
import ./world { World }

fn begun(remnants: [(Int, Int)], taps: [(Int, Int)]) -> World {
  var running = World(1, Setup { palette: :harvest, design: :blank, supply: :nothing })
  for (width, height) in remnants { _ = running.add_remnant(sample(width, height)) }
  for (x, y) in taps { running.start_block(vec2(F32(x), F32(y)), :log_cabin) }
  running
}

// Plays at Fast until this many more pieces have been cut, and describes them.
fn cut(edit running: World, count: Int) -> List<Text> {
  before = running.quilter.quilt.pieces.size
  running.step(F64(count) / 20.0 - 0.001, :fast)
  running.quilter.quilt.pieces[before..].map(describe)
}

fn describe(piece: Piece) -> Text {
  Rect { x, y, width, height } = piece.place
  "{width} × {height} at ({x}, {y}) from {["A", "B", "C"][Int(piece.source.fabric.remnant) - 1]}"
}

// Quilt, Seams, Bag and Waste.
fn figures(running: World) -> List<Int> {
  ledger = running.quilter.quilt.ledger()
  [ledger.shown, ledger.seams, ledger.bag, ledger.waste]
}

test "each strip passes over the cloth that it would touch, and no other" {
  var running = begun([(20, 10), (30, 10), (40, 10)], [(90, 70)])
  expect cut(edit running, 4) == [
    "9 × 9 at (86, 66) from A",
    "3 × 9 at (95, 66) from B",
    "12 × 3 at (86, 75) from C",
    "2 × 12 at (84, 66) from B",
  ]
  expect figures(running) == [168, 63, 669, 0]
}

test "a corner doesn't count, but 1 cm of seam does, even with a piece that's on its way" {
  (y, second) = each((79, "9 × 9 at (95, 75) from A"), (78, "9 × 9 at (95, 74) from B"))
  var running = begun([(20, 10), (30, 10)], [(99, y), (90, 70)])
  expect cut(edit running, 2) == ["9 × 9 at (86, 66) from A", second]
  expect running.bench.sewn.is_empty() and figures(running) == [162, 38, 300, 0]
}

test "with only one remnant, every piece is cut from it" {
  var running = begun([(20, 10)], [(90, 70)])
  pieces = cut(edit running, 100)
  expect pieces.size == 5 and pieces.all(piece => piece.ends_with("from A"))
  expect figures(running) == [142, 58, 0, 0]
}

test "a piece isn't made smaller to suit other cloth" {
  var running = begun([(44, 30), (10, 4)], [(90, 70)])
  expect cut(edit running, 2) == ["9 × 9 at (86, 66) from A", "7 × 9 at (95, 66) from A"]
  expect figures(running) == [144, 36, 1180, 0]
}

// Three patches have landed. Then the one at (90, 70) is unpicked, and the one at this point.
fn with_two_holes(x: F32, y: F32) -> World {
  var running = begun([(10, 10), (20, 10)], [(30, 30), (99, 70), (90, 70)])
  expect cut(edit running, 100)
    == ["9 × 9 at (86, 66) from A", "9 × 9 at (95, 66) from B", "9 × 9 at (26, 26) from B"]
  for spot in [vec2(90, 70), vec2(x, y)] {
    running.unpick(running.piece_at(spot) else panic("the patch has landed"))
  }

  _ = running.add_remnant(sample(30, 10))
  running
}

test "a hole passes over its neighbor's cloth, as well as the cloth that it refuses" {
  var running = with_two_holes(30, 30)
  expect cut(edit running, 2) == ["9 × 9 at (86, 66) from C", "9 × 9 at (26, 26) from A"]
  expect figures(running) == [243, 57, 300, 0]
}

test "a piece that has been unpicked is no longer a neighbor" {
  var running = with_two_holes(99, 70)
  expect cut(edit running, 2) == ["9 × 9 at (86, 66) from B", "9 × 9 at (95, 66) from A"]
  expect figures(running) == [243, 57, 300, 0]
}

// ## Whole quilts

// A slow, plain account of neighbors: one place, stretched by 1 cm across or down, meets the other.
fn share_a_seam(a: Rect, b: Rect) -> Bool {
  a != b
    and (Rect { ..a, x: a.x - 1, width: a.width + 2 }.overlaps(b)
      or Rect { ..a, y: a.y - 1, height: a.height + 2 }.overlaps(b))
}

fn touches_own_cloth(scrap: Scrap, place: Rect, pieces: [Piece]) -> Bool {
  pieces.any(
    other => other.source.fabric.remnant == scrap.fabric.remnant
      and share_a_seam(place, other.place)
  )
}

test "twenty hearts need no more cloth, and under a fifth of their pieces touch their own" {
  set_time_limit(120s)
  var touching = 0, total = 0
  for seed in 1..=20 {
    palette = Palette.all[seed % Palette.all.size]
    var running = World(seed, Setup { palette, design: :heart, supply: :just_enough })
    dealt = copy running.quilter.quilt.put_in
    running.is_unattended = true
    for _ in 0..600 {
      if running.quilter.stage() != :finished { running.step(0.25, :fast) }
    }

    expect running.quilter.stage() == :finished and running.quilter.quilt.put_in == dealt
    pieces = running.quilter.quilt.pieces
    touching += pieces.count(piece => touches_own_cloth(piece.source, piece.place, pieces))
    total += pieces.size
  }

  expect touching * 5 < total
}

test "no patch, strip, filler or hole gets a neighbor's cloth while other cloth would do as well" {
  set_time_limit(120s)
  seed = each(1..=3)
  var running = World(seed, Setup { palette: :harvest, design: :star, supply: :plenty })
  var rng = random.new(seed), unpicked = List<Piece>()
  for _ in 0..12 { running.start_block_anywhere(:log_cabin) }

  var maker = copy running.quilter
  while maker.stage() != :finished {
    if rng.below(10) == 0 and not maker.quilt.pieces.is_empty() {
      unpicked.push(maker.unpick(rng.below(maker.quilt.pieces.size)))
    }

    before = copy maker.quilt
    piece = maker.sew_next() else panic("there's plenty of cloth")
    Piece { place, source, strip, .. } = piece
    if not touches_own_cloth(source, place, before.pieces) { continue }

    tone =
      next_wish(strip, maker.sketch, before.scraps_for(strip.place))?.tone else panic("it was sewn")
    for other in before.scraps {
      is_refused =
        unpicked.any(gone => gone.place.overlaps(place) and gone.source.fabric == other.fabric)
      would_do = not is_refused
        and fits(other.cloth, place)
        and other.fabric.mismatch(tone) <= source.fabric.mismatch(tone)
        and best_cut(other.cloth, place).waste() <= piece.cut.waste()
      if would_do { expect touches_own_cloth(other, place, before.pieces) }
    }
  }

  expect maker.quilt.pieces.any(piece => piece.strip.role == :filler and piece.strip.is_hole)
}
