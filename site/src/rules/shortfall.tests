import shading { vec2 }
import ./fabric { Print }
import ./quilter { full_bag }
import ./samples { sample }

fn shortfall_of(quilter: Quilter) -> Shortfall { Shortfall(quilter.quilt, quilter.sketch) }

test "the three darkest tones count as darks and the three lightest as lights, in any print" {
  var quilter = Quilter(1, :farmhouse, :blank)
  (tone, darks, lights) = each(
    (0, 14_750, 15_750),
    (2, 14_750, 15_750),
    (3, 15_750, 15_750),
    (5, 15_750, 15_750),
    (6, 15_750, 14_750),
    (8, 15_750, 14_750),
  )
  _ = quilter.add_remnant(sample(40, 25, tone: tone, print: each(Print.plain, Print.fish)))
  expect shortfall_of(quilter) == Shortfall { darks, lights }
}

test "a strip needs cloth until it's sewn, and the need is rounded up" {
  var quilter = Quilter(1, :farmhouse, :blank)
  _ = quilter.add_remnant(sample(10, 10))
  expect quilter.start_block(90, 70, :log_cabin)
  expect shortfall_of(quilter) == Shortfall { darks: 15_750, lights: 15_750 }

  // Half of 25,200 − 81, times one and a quarter, is 15,699.375.
  _ = quilter.sew_next()
  expect shortfall_of(quilter) == Shortfall { darks: 15_700, lights: 15_700 }
}

test "a shade that a strip would take as bare wants half of each" {
  var quilter = Quilter(1, :farmhouse, :blank)
  (shade, darks): (F32, Int) = each((-0.16, 31_500), (-0.15, 15_750), (0.15, 15_750), (0.16, 0))
  for y in 0..=140 by 10 { quilter.brush(vec2(0, F32(y)), vec2(180, F32(y)), shade) }
  expect shortfall_of(quilter) == Shortfall { darks, lights: 31_500 - darks }
}

test "each armful lowers the figure by just its dark cloth, until there's enough" {
  var quilter = Quilter(each(1..=3), :farmhouse, :blank)
  quilter.fill_bag(full_bag)
  for y in 0..=80 by 10 { quilter.brush(vec2(0, F32(y)), vec2(180, F32(y)), -1) }
  expect shortfall_of(quilter).darks > 0 and shortfall_of(quilter).lights <= 0

  while shortfall_of(quilter).darks > 0 {
    (before, already) = (shortfall_of(quilter).darks, quilter.quilt.scraps.size)
    quilter.fill_bag(4000)
    darks = quilter.quilt.scraps[already..].filter(scrap => scrap.fabric.tone <= 2)
    expect shortfall_of(quilter).darks == before - darks.sum(scrap => scrap.area())
  }
}

test "a finished quilt lacks nothing, even with an empty bag" {
  var quilter = Quilter(1, :farmhouse, :blank)
  _ = quilter.start_block(90, 70, :log_cabin)
  while quilter.waiting.first() is some(next) {
    _ = quilter.add_remnant(sample(next.place.width + 1, next.place.height + 1))
    _ = quilter.sew_next()
  }

  expect quilter.quilt.scraps.is_empty() and quilter.stage() == :finished
  expect shortfall_of(quilter) == Shortfall { darks: 0, lights: 0 }
}
