// Random sessions with the ripper, checked after each step against a plain account of the bed.
import random
import shading { vec2 }
import ./choices { Setup }
import ./rules/drag { Drag }
import ./rules/quilt { Piece }
import ./rules/rect { Rect }
import ./rules/samples { sample }
import ./rules/seams { seen_at }
import ./scene/patchwork { Patch }
import ./world { World }

test "no spot gets back what was unpicked from it, and no cloth is made, lost or drawn twice" {
  set_time_limit(120s)
  seed = each(1..=12)
  var running = World(seed, Setup { palette: :harvest, design: :blank, supply: :nothing })
  var rng = random.new(seed), unpicked = List<Piece>()
  for _ in 0..300 {
    before = copy running.quilter.quilt.pieces
    landed = before[..running.bench.sewn.size]
    spot = vec2(F32(rng.below(60)), F32(rng.below(40))) + 0.5
    var picked = List<Piece>()
    match rng.below(12) {
      0 => running.start_block(spot, :log_cabin)
      1 | 2 => {
        // With so few remnants, holes often meet their own cloth again.
        (width, height) = (rng.between(10, 44), rng.between(4, 30))
        _ = running.add_remnant(sample(width, height, tone: rng.below(9)))
      }
      3 | 4 if running.piece_at(spot) is some(piece) => {
        picked = [piece]
        running.unpick(piece)
      }
      5 => {
        row = Rect { y: spot.y.to_int_clamped(), width: 20, height: 1 }
        picked = landed.filter(piece => piece.place.overlaps(row))
        for x in -6..19 by 5 {
          from = vec2(F32(x) + 0.5, spot.y)
          running.unpick_along(Drag { from: seen_at(from), to: seen_at(from + vec2(5, 0)) })
        }
      }
      6 if before.last()?.strip.block is some(block) => {
        picked = before.filter(piece => piece.strip.block == block)
        running.take_out(block)
        unpicked.retain(piece => piece.strip.block != block)
        expect running.quilter.quilt.pieces == before.filter(piece => not picked.has(piece))
        expect_all_cloth_drawn(running)
        continue
      }
      else => running.step(rng.float() * 0.4, :fast)
    }

    unpicked.extend(picked)
    kept = before.filter(piece => not picked.has(piece))
    now = running.quilter.quilt.pieces
    expect now[..kept.size] == kept and (picked.is_empty() or now.size == kept.size)
    for piece in now {
      expect not unpicked.any(
        gone => gone.place.overlaps(piece.place) and gone.source.fabric == piece.source.fabric
      )
    }

    expect_all_cloth_drawn(running)
  }
}

fn expect_all_cloth_drawn(running: World) {
  made = running.quilter.quilt
  landed = made.pieces[..running.bench.sewn.size]
  expect running.bench.sewn == landed.map(piece => Patch(piece))
  expect running.bench.journeys.map(under_way => under_way.piece) == made.pieces[landed.size..]
  loose = running.bench.loose_cloth(made).sum(drawn => drawn.size.x * drawn.size.y)
  expect loose == F32(made.put_in - landed.sum(piece => piece.cut.piece.area()))
}
