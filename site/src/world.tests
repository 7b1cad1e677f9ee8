import ./rules/quilter { full_bag }

fn run_until(edit running: World, is_done: fn(World) -> Bool) {
  for _ in 0..600 {
    if is_done(running) { return }
    running.step(0.25, :fast)
  }

  panic("it should have happened by now")
}

test "left alone, the world finishes each quilt, shows it, and begins a different one" {
  var running = World.opening(each(1..=4))
  for _ in 0..3 {
    before = running.setup
    run_until(edit running, now => now.quilting_done == 1)
    finished_at = running.time
    expect running.bench.sewn.sum(patch => patch.size.x * patch.size.y) == 180 * 140

    running.step(seconds_on_show - 1.0, :fast)
    expect running.setup == before
    run_until(edit running, now => now.quilting_done == 0)
    expect running.setup.design != before.design and running.setup.palette != before.palette
    expect running.time > finished_at
  }
}

test "the helper fills an empty bag" {
  var running = World(1, Setup { palette: :harvest, design: :blank, supply: :nothing })
  running.is_unattended = true
  run_until(edit running, now => now.quilting_done == 1)
  expect running.quilter.quilt.put_in > 180 * 140
}

test "a quilt that the person has had a hand in is never cleared away" {
  var running = World.opening(1)
  running.fill_bag(full_bag)
  match each(0..4) {
    0 => running.start_block(shading.vec2(5, 5), :housetop)
    1 => running.brush(Vec2.zero(), Vec2.zero(), 1)
    2 => running.add_armful()
    else => _ = running.add_remnant(copy running.quilter.quilt.scraps[0])
  }

  run_until(edit running, now => now.quilting_done == 1)
  for _ in 0..10 { running.step(seconds_on_show, :steady) }
  expect running.quilting_done == 1
}

test "a pause keeps a finished quilt on the bed" {
  var running = World.opening(1)
  run_until(edit running, now => now.quilting_done == 1)
  running.step(seconds_on_show * 2.0, :paused)
  expect running.quilting_done == 1
}

test "a block can be started anywhere, even when only a little of the bed is free" {
  var running = World.opening(each(1..=4))
  while running.quilter.quilt.ledger().shown < bed.area() * 98 / 100 { running.step(0.05, :fast) }
  waiting = running.quilter.waiting.size
  running.start_block_anywhere(:housetop)
  expect running.quilter.waiting.size == waiting + 1
}
