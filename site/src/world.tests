import shading { vec2 }
import ./rules/fabric { Print }
import ./rules/quilter { full_bag }
import ./rules/remnants { Palette, story }
import ./rules/samples { sample }
import ./rules/seams { seen_at }
import ./rules/sketch { Design }
import ./scene/shapes { center_of }

fn run_until(edit running: World, is_done: fn(World) -> Bool) {
  for _ in 0..600 {
    if is_done(running) { return }
    running.step(0.25, :fast)
  }

  panic("it should have happened by now")
}

test "left alone, the world finishes each quilt, shows it, and begins a different one" {
  var running = World.opening(each(1..=4))
  for _ in 0..3 {
    before = running.setup
    run_until(edit running, now => now.quilting_done == 1)
    finished_at = running.time
    expect running.bench.sewn.sum(patch => patch.size.x * patch.size.y) == 180 * 140

    running.step(seconds_on_show - 1.0, :fast)
    expect running.setup == before
    run_until(edit running, now => now.quilting_done == 0)
    expect running.setup.design != before.design and running.setup.palette != before.palette
    expect running.time > finished_at
  }
}

test "the helper fills an empty bag" {
  var running = World(1, Setup { palette: :harvest, design: :blank, supply: :nothing })
  running.is_unattended = true
  run_until(edit running, now => now.quilting_done == 1)
  expect running.quilter.quilt.put_in > 180 * 140
}

test "a quilt that the person has had a hand in is never cleared away" {
  var running = World.opening(1)
  running.fill_bag(full_bag)
  match each(0..5) {
    0 => running.start_block(vec2(5, 5), :housetop)
    1 => running.brush(Vec2.zero(), Vec2.zero(), 1)
    2 => running.add_armful()
    3 => running.start_block_anywhere(:housetop)
    else => _ = running.add_remnant(copy running.quilter.quilt.scraps[0])
  }

  running.is_unattended = each(false, true)
  run_until(edit running, now => now.quilting_done == 1)
  for _ in 0..10 { running.step(seconds_on_show, :steady) }
  expect running.quilting_done == 1
}

test "the helper finishes a quilt that the person began, and leaves it on the bed" {
  var running = World(1, Setup { palette: :harvest, design: :blank })
  running.brush(vec2(20, 20), vec2(160, 120), 1)
  running.is_unattended = true
  run_until(edit running, now => now.quilting_done == 1)
  for _ in 0..3 { running.step(seconds_on_show, :steady) }
  expect running.quilting_done == 1
}

test "a pause keeps a finished quilt on the bed" {
  var running = World.opening(1)
  run_until(edit running, now => now.quilting_done == 1)
  running.step(seconds_on_show * 2.0, :paused)
  expect running.quilting_done == 1
}

test "a block can be started anywhere, even when only a little of the bed is free" {
  var running = World.opening(each(1..=4))
  while running.quilter.quilt.ledger().shown < bed.area() * 98 / 100 { running.step(0.05, :fast) }
  waiting = running.quilter.waiting.size
  running.start_block_anywhere(:housetop)
  expect running.quilter.waiting.size == waiting + 1
}

// A full bag, and one patch that has been tapped at (86, 66) to (95, 75) but not yet cut.
fn just_tapped() -> World {
  var running = World(1, Setup { palette: :harvest, design: :blank })
  running.start_block(vec2(90.9, 70.9), :log_cabin)
  running
}

test "one piece is cut on each beat, however the time is divided into frames" {
  var running = just_tapped()
  (pace, pieces) = each((Pace.paused, 0), (Pace.slow, 2), (Pace.steady, 7), (Pace.fast, 43))
  frames = each(1, 17, 128)
  for _ in 0..frames { running.step(2.125 / F64(frames), pace) }
  expect running.quilter.quilt.pieces.size == pieces
}

test "a piece can be pointed at once it has landed, right up to its edges" {
  var running = just_tapped()
  running.step(1.9, :steady)
  expect running.piece_at(vec2(90, 70)) is none
  running.step(0.2, :steady)
  (inside, outside) =
    (each(vec2(86.1, 66.1), vec2(94.9, 74.9)), each(vec2(85.9, 70), vec2(95.1, 70)))
  expect running.piece_at(seen_at(inside)) == running.quilter.quilt.pieces[0]
  expect running.piece_at(seen_at(outside)) is none
}

test "a tap on the floor leaves the world quilting by itself, and a tap on a sewn piece doesn't" {
  var running = World.opening(1)
  running.start_block(each(vec2(-0.5, 70), vec2(90, 140), vec2(1e30, -1e30)), :housetop)
  expect running.is_unattended
  running.start_block(running.bench.sewn[0].center, :housetop)
  expect not running.is_unattended

  // That's how a finger asks for a piece's story, and it doesn't make the quilt theirs.
  expect not running.is_personal
}

test "an armful is 4,000 cm², to the next whole remnant" {
  var running = World(1, Setup { palette: :harvest, design: :blank, supply: :nothing })
  running.add_armful()
  remnants = running.quilter.quilt.scraps
  expect remnants[..remnants.size - 1].sum(remnant => remnant.area()) < 4000
  expect running.quilter.quilt.put_in >= 4000
}

fn names_in_bag(running: World) -> List<Text> {
  running.quilter.quilt.scraps.map(scrap => story(scrap.fabric))
}

fn has_number(name: Str) -> Bool { name.bytes.any(byte => byte.is_digit()) }

test "no two of a thousand remnants share a name, and the first 150 have no number" {
  var running = World(each(1, 2), Setup { palette: :harvest, design: :blank, supply: :plenty })
  dealt = names_in_bag(running)
  expect Set.of(dealt).size == dealt.size and not dealt.any(has_number)

  while running.quilter.quilt.scraps.size < 1000 {
    for print in Print.all {
      _ = running.add_remnant(sample(40, 25, tone: 0, print: print))
    }

    running.add_armful()
  }

  names = names_in_bag(running)
  expect Set.of(names).size == names.size and not names[..150].any(has_number)
  expect names[..dealt.size] == dealt
}

test "every design comes round in every palette" {
  var next = Setup { palette: :farmhouse, design: :heart }, seen = Set<Setup>()
  while not seen.has(next) {
    seen.add(next)
    next = next.following()
  }

  expect seen.size == Palette.all.size * Design.all.size
}

// A number that changes if any piece has another place, cloth or turn in the sewing.
fn fingerprint(pieces: [Piece]) -> Int {
  var total = 0
  for piece in pieces {
    Piece { place, source, cut, .. } = piece
    remnant = Int(source.fabric.remnant)
    for part in [place.x, place.y, place.width, place.height, remnant, cut.piece.x, cut.piece.y] {
      total = (total * 31 + part) % 1_000_000_007
    }
  }

  total
}

// These figures were taken when cloths were first kept apart. Only a new rule should change them.
test "a quilt that's never unpicked is sewn just as it was recorded" {
  (seed, count, expected) = each((1, 584, 792686539), (2, 589, 237651147), (3, 547, 251772537))
  var running = World.opening(seed)
  run_until(edit running, now => now.quilting_done == 1)
  pieces = running.quilter.quilt.pieces
  expect (pieces.size, fingerprint(pieces)) == (count, expected)
}

// ## The ripper

fn finished(seed: Int) -> World {
  var running = World(seed, Setup { palette: :harvest, design: :blank, supply: :plenty })
  for x in [30, 90, 150] {
    for y in [35, 105] {
      running.start_block(vec2(F32(x + y / 10), F32(y + x / 10)), :log_cabin)
    }
  }

  run_until(edit running, now => now.quilting_done == 1)
  running
}

fn piece_under(running: World, x: F32, y: F32) -> Piece {
  running.piece_at(seen_at(vec2(x, y) + 0.5)) else panic("a piece should have landed there")
}

test "a spot that's unpicked five times bears six names, and the rest of the quilt stays" {
  var running = finished(each(1..=3))
  (x, y): (F32, F32) = each((33, 38), (60, 70), (179, 0))
  first = piece_under(running, x, y)
  others = running.quilter.quilt.pieces.filter(piece => piece != first)

  var names = Set.of([story(first.source.fabric)])
  for _ in 0..5 {
    running.unpick(piece_under(running, x, y))
    expect running.quilting_done == 0
    run_until(edit running, now => now.quilting_done == 1)
    names.add(story(piece_under(running, x, y).source.fabric))
  }

  expect names.size == 6
  expect running.quilter.quilt.pieces.filter(piece => not piece.place.overlaps(first.place))
    == others
}

test "a piece that's still on its way can't be picked" {
  var running = just_tapped()
  running.step(1.9, :steady)
  before = copy running.quilter.quilt.pieces
  running.unpick(before[0])
  expect running.quilter.quilt.pieces == before
}

test "unpicking is joining in, and the helper then finishes the quilt and leaves it on the bed" {
  var running = World.opening(1)
  running.unpick(copy running.quilter.quilt.pieces[10])
  expect running.is_personal and not running.is_unattended
  running.is_unattended = true
  run_until(edit running, now => now.quilting_done == 1)
  for _ in 0..3 { running.step(seconds_on_show, :steady) }
  expect running.quilting_done == 1
}

test "the helper tosses in an armful for a hole that needs a different cloth" {
  var running = World(1, Setup { palette: :harvest, design: :blank, supply: :nothing })
  _ = running.add_remnant(sample(10, 10))
  running.start_block(vec2(90, 70), :log_cabin)
  running.step(3.0, :steady)
  running.unpick(piece_under(running, 90, 70))
  running.step(3.0, :fast)
  expect running.quilter.quilt.pieces.is_empty() and running.quilter.quilt.put_in == 100

  running.is_unattended = true
  running.step(0.1, :fast)
  expect 4100 <= running.quilter.quilt.put_in < 5500
  run_until(edit running, now => now.piece_at(vec2(90, 70)) is not none)
}

test "a drag unpicks just the pieces on its row, and their holes are sewn in that order" {
  var running = finished(each(1..=3))
  before = copy running.quilter.quilt.pieces
  row = before.filter(piece => piece.place.y <= 70 < piece.place.bottom())
  running.unpick_along(Drag { from: vec2(200, 70.5), to: vec2(-20, 70.5) })
  expect running.quilter.quilt.pieces == before.filter(piece => not row.has(piece))
  expect running.quilter.waiting.map(hole => hole.place)
    == row.map(piece => piece.place).sorted_by(place => -place.x)
}

test "a drag over the pillows, or over a piece that's on its way, changes nothing" {
  var running = World.opening(1)
  before = copy running.quilter.quilt.pieces
  middle = center_of(before[before.size - 1].place)
  running.unpick_along(Drag { from: vec2(-30, 20), to: vec2(-10, 120) })
  running.unpick_along(Drag { from: middle, to: middle + 0.1 })
  expect running.quilter.quilt.pieces == before
  expect running.is_unattended and not running.is_personal
}

test "once there are darks again, the holes in a dark ground get no light cloth" {
  var running = World(each(1..=6), Setup { palette: :farmhouse, design: :blank })
  for y in 0..=82 by 2 { running.brush(vec2(-5, F32(y)), vec2(185, F32(y)), -1) }
  running.is_unattended = true
  run_until(edit running, now => now.quilting_done == 1)
  for _ in 0..10 { _ = running.add_remnant(sample(44, 30, tone: 0)) }

  y: F32 = each(2.5, 45.5)
  running.unpick_along(Drag { from: vec2(-5, y), to: vec2(185, y) })
  dark = running.quilter.waiting.filter(hole => hole.place.bottom() <= 90)
  run_until(edit running, now => now.quilting_done == 1)
  expect dark.size > 5
  for hole in dark.filter(hole => hole.role != :starting_patch) {
    inside = running.quilter.quilt.pieces.filter(piece => hole.place.contains(piece.place))
    expect inside.sum(piece => piece.place.area()) == hole.place.area()
    expect inside.all(piece => piece.source.fabric.tone < 6)
  }
}

fn block_of(piece: Piece) -> BlockId { piece.strip.block else panic("that's a filler") }

test "just one block's pieces go, and fillers or a new block close its place" {
  var running = finished(each(1..=2))
  running.unpick(piece_under(running, 93, 44))
  run_until(edit running, now => now.quilting_done == 1)
  block = block_of(piece_under(running, 93, 44))
  (before, count) = (copy running.quilter.quilt.pieces, running.piece_count_of(block))
  running.take_out(block)
  kept = copy running.quilter.quilt.pieces
  gone = before.filter(piece => not kept.has(piece))
  expect kept == before.filter(piece => piece.strip.block != block) and gone.size == count > 10
  expect running.quilter.waiting.is_empty() and running.quilter.quilt.refusals.is_empty()
  expect running.quilting_done == 0

  // A pause passes no beats, so every corner of its place is still free.
  running.step(1.0, :paused)
  for piece in gone {
    var trial = copy running.quilter
    expect trial.start_block(piece.place.x, piece.place.y, :housetop)
  }

  is_tapped = each(false, true)
  if is_tapped { running.start_block(center_of(gone[0].place), :housetop) }
  run_until(edit running, now => now.quilting_done == 1)
  expect running.quilter.quilt.pieces[..kept.size] == kept
  added = running.quilter.quilt.pieces[kept.size..]
  expect added.all(piece => piece.strip.role == :filler) == not is_tapped
}

test "a block's pieces that are still on their way go with it, and never land" {
  var running = just_tapped()
  running.step(2.5, :steady)
  block = block_of(piece_under(running, 90, 70))
  expect running.piece_count_of(block) == 8 and running.bench.sewn.size == 2
  running.take_out(block)
  running.step(5.0, :fast)
  expect running.bench.sewn.is_empty() and running.bench.journeys.is_empty()
  expect running.quilter.stage() == :needs_a_patch
}
