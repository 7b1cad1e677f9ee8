import ../rules/block { Strip }
import ../rules/cutting { seam_area }
import ../rules/quilter { Quilter, full_bag }
import ../rules/bag { Wish }
import ../rules/rect { Rect }
import ../rules/samples { sample }

fn at_work() -> Quilter {
  var maker = Quilter(1, :farmhouse, :heart)
  maker.fill_bag(full_bag / 4)
  _ = maker.start_block(50, 50, :log_cabin)
  maker
}

test "at every moment, the cloth that's drawn adds up to all that was put in" {
  var maker = at_work(), bench = Bench()
  while maker.sew_next() is some(piece) {
    bench.begin(piece)
    for _ in 0..3 {
      bench.advance(0.35)
      loose = bench.loose_cloth(maker.quilt).sum(drawn => drawn.size.x * drawn.size.y)
      landed = maker.quilt.pieces[..bench.sewn.size]
      seams = landed.sum(sewn => seam_area(sewn.place))
      shown = bench.sewn.sum(patch => patch.size.x * patch.size.y)
      expect loose + shown == F32(maker.quilt.put_in - seams)
    }
  }
}

test "a piece goes from the bag, by way of the mat, to its place" {
  var maker = at_work(), bench = Bench()
  bench.begin(maker.sew_next() else panic("the bag is full"))
  expect (bench.traveling(maker.quilt)[0].pose.center - bench.plan.bag).length()
    < floor_plan.bag_radius
  bench.advance(2.5)
  expect (bench.traveling(maker.quilt)[0].pose.center - bench.plan.mat).length() < 20
  bench.advance(3.49)
  expect (bench.traveling(maker.quilt)[0].pose.center - vec2(50.5, 50.5)).length() < 0.1
  expect bench.sewn.is_empty()
  bench.advance(0.02)
  expect bench.sewn.size == 1 and bench.traveling(maker.quilt).is_empty()
}

test "pieces that are under way together land in the order that they were sewn" {
  var maker = at_work(), bench = Bench()
  for _ in 0..12 {
    bench.begin(maker.sew_next() else panic("the bag is full"))
    bench.advance(1)
  }

  bench.advance(lands)
  expect bench.sewn == maker.quilt.pieces.map(piece => Patch(piece))
}

test "an unpicked piece flies from its place to the bag or the basket, while no beat passes" {
  var made = Quilt(), bench = Bench()
  (width, height, home) = each((3, 3, floor_plan.wide.basket), (1, 4, floor_plan.wide.bag))
  place = Rect { x: 50, y: 50, width, height }
  made.add_remnant(sample(width + 1, height + 1))
  piece = made.sew(Wish { place, tone: 4 }, Strip { place, role: :filler, lean: 1 })
  bench.begin(piece else panic("the remnant fits"))
  bench.advance(lands)

  bench.unpick(0, made.unpick(0))
  expect bench.sewn.is_empty() and bench.loose_cloth(made)[0].pose.center == center_of(place)
  bench.tosses.advance(0.4)
  expect 110 < bench.loose_cloth(made)[0].pose.center.x < 160
  bench.tosses.advance(0.4)
  radius = if width == 3 { floor_plan.basket_radius } else { floor_plan.bag_radius }
  expect (bench.loose_cloth(made)[0].pose.center - home).length() < F32(radius)
}
