// Keeping a cloth from lying beside itself, in a whole world. Remnants are lettered from A, in the
// order that they went in the bag.
import shading { vec2 }
import ./choices { Setup }
import ./rules/bag { Scrap }
import ./rules/fabric { Fabric }
import ./rules/quilt { Piece }
import ./rules/rect { Rect }
import ./world { World }

fn add_linen(edit running: World, width: Int, height: Int) {
  _ = running.add_remnant(Scrap { fabric: Fabric { tone: 4 }, cloth: Rect { width, height } })
}

fn begun(remnants: [(Int, Int)], taps: [(Int, Int)]) -> World {
  var running = World(1, Setup { palette: :harvest, design: :blank, supply: :nothing })
  for (width, height) in remnants { add_linen(edit running, width, height) }
  for (x, y) in taps { running.start_block(vec2(F32(x), F32(y)), :log_cabin) }
  running
}

// Plays at Fast until this many more pieces have been cut, and describes them.
fn cut(edit running: World, count: Int) -> List<Text> {
  before = running.quilter.quilt.pieces.size
  running.step(F64(count) / 20.0 - 0.001, :fast)
  running.quilter.quilt.pieces[before..].map(describe)
}

fn describe(piece: Piece) -> Text {
  Rect { x, y, width, height } = piece.place
  "{width} × {height} at ({x}, {y}) from {["A", "B", "C"][Int(piece.source.fabric.remnant) - 1]}"
}

// Quilt, Seams, Bag and Waste.
fn figures(running: World) -> List<Int> {
  ledger = running.quilter.quilt.ledger()
  [ledger.shown, ledger.seams, ledger.bag, ledger.waste]
}

test "each strip passes over the cloth that it would touch, and no other" {
  var running = begun([(20, 10), (30, 10), (40, 10)], [(90, 70)])
  expect cut(edit running, 4) == [
    "9 × 9 at (86, 66) from A",
    "3 × 9 at (95, 66) from B",
    "12 × 3 at (86, 75) from C",
    "2 × 12 at (84, 66) from B",
  ]
  expect figures(running) == [168, 63, 669, 0]
}

test "a corner doesn't count, but 1 cm of seam does, even with a piece that's on its way" {
  (y, second) = each((79, "9 × 9 at (95, 75) from A"), (78, "9 × 9 at (95, 74) from B"))
  var running = begun([(20, 10), (30, 10)], [(99, y), (90, 70)])
  expect cut(edit running, 2) == ["9 × 9 at (86, 66) from A", second]
  expect running.bench.sewn.is_empty() and figures(running) == [162, 38, 300, 0]
}

test "with only one remnant, every piece is cut from it" {
  var running = begun([(20, 10)], [(90, 70)])
  pieces = cut(edit running, 100)
  expect pieces.size == 5 and pieces.all(piece => piece.ends_with("from A"))
  expect figures(running) == [142, 58, 0, 0]
}

test "a piece isn't made smaller to suit other cloth" {
  var running = begun([(44, 30), (10, 4)], [(90, 70)])
  expect cut(edit running, 2) == ["9 × 9 at (86, 66) from A", "7 × 9 at (95, 66) from A"]
  expect figures(running) == [144, 36, 1180, 0]
}

// Three patches have landed. Then the one at (90, 70) is unpicked, and the one at this point.
fn with_two_holes(x: F32, y: F32) -> World {
  var running = begun([(10, 10), (20, 10)], [(30, 30), (99, 70), (90, 70)])
  expect cut(edit running, 100)
    == ["9 × 9 at (86, 66) from A", "9 × 9 at (95, 66) from B", "9 × 9 at (26, 26) from B"]
  for spot in [vec2(90, 70), vec2(x, y)] {
    running.unpick(running.piece_at(spot) else panic("the patch has landed"))
  }

  add_linen(edit running, 30, 10)
  running
}

test "a hole passes over its neighbor's cloth, as well as the cloth that it refuses" {
  var running = with_two_holes(30, 30)
  expect cut(edit running, 2) == ["9 × 9 at (86, 66) from C", "9 × 9 at (26, 26) from A"]
  expect figures(running) == [243, 57, 300, 0]
}

test "a piece that has been unpicked is no longer a neighbor" {
  var running = with_two_holes(99, 70)
  expect cut(edit running, 2) == ["9 × 9 at (86, 66) from B", "9 × 9 at (95, 66) from A"]
  expect figures(running) == [243, 57, 300, 0]
}
