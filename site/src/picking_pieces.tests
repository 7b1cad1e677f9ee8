// What's picked is what's seen. These ask the patches' own shader where each piece is drawn.
import random { Rng }
import shading { Vec2, vec2 }
import ./rules/drag { Drag }
import ./rules/quilt { Piece }
import ./scene/patchwork { Patch }
import ./world { World }

// This is a pixel of a window of 1280 by 800, zoomed all the way in.
const pixel = 0.03

// A quilt that has this many pieces, or else covers the bed.
fn sewn(seed: Int, count: Int) -> World {
  var running = World.opening(seed)
  while running.bench.sewn.size < count and running.quilting_done == 0 { running.step(0.25, :fast) }
  running
}

fn landed(running: World) -> [Piece] { running.quilter.quilt.pieces[..running.bench.sewn.size] }

// Anywhere on the bed, or just off it.
fn any_point(edit rng: Rng) -> Vec2 { vec2(F32(rng.float()) * 184, F32(rng.float()) * 144) - 2 }

type Sight = unseen | at_edge | plain

// Whether a patch is drawn on none, some or all of the pixels round a point.
fn sight_of(patch: Patch, at: Vec2) -> Sight {
  if ((at - patch.center).abs() - patch.size / 2).max(Vec2.zero()).length() > 2 { return :unseen }
  round = [vec2(-1, -1), vec2(1, -1), vec2(-1, 1), vec2(1, 1)]
  match round.count(step => patch.color_at(at + step * (pixel / 2), 0, pixel) is not none) {
    0 => :unseen
    4 => :plain
    else => :at_edge
  }
}

test "a point picks the piece that's drawn there, and none where none is" {
  set_time_limit(120s)
  (seed, count) = each((1, 200), (2, 1000))
  running = sewn(seed, count)
  var rng = random.new(seed)
  for _ in 0..2000 {
    at = any_point(edit rng)
    picked = running.piece_at(at)
    for k, piece in landed(running) {
      sight = sight_of(running.bench.sewn[k], at)
      if sight != :at_edge { expect (at, picked == piece) == (at, sight == :plain) }
    }
  }
}

test "a drag takes the pieces that are drawn along it, and no others" {
  set_time_limit(120s)
  (seed, count) = each((1, 200), (2, 1000))
  before = sewn(seed, count)
  var rng = random.new(seed)
  for turn in 0..40 {
    // Half of them run along a seam, which weaves from side to side of them.
    (from, way) = (any_point(edit rng), (any_point(edit rng) - 80) * F32(rng.float() * 0.5))
    path = match turn % 4 {
      0 => Drag { from: vec2(from.x, from.y.round()), to: vec2(from.x + way.x, from.y.round()) }
      1 => Drag { from: vec2(from.x.round(), from.y), to: vec2(from.x.round(), from.y + way.y) }
      else => Drag { from, to: from + way }
    }

    var after = copy before
    after.unpick_along(path)
    steps = (way.length() / pixel).to_int_clamped() + 1
    walk = List.filled_by(steps + 1, step => path.from.mix(path.to, F32(step) / F32(steps)))
    for k, piece in landed(before) {
      patch = before.bench.sewn[k]
      if landed(after).has(piece) {
        expect (path, walk.any(at => sight_of(patch, at) == :plain)) == (path, false)
      } else {
        expect (path, walk.all(at => sight_of(patch, at) == :unseen)) == (path, false)
      }
    }
  }
}
