import ../rules/cutting { seam_area }
import ../rules/quilter { Quilter, full_bag }

fn at_work() -> Quilter {
  var maker = Quilter(1, :farmhouse, :heart)
  maker.fill_bag(full_bag / 4)
  _ = maker.start_block(50, 50, :log_cabin)
  maker
}

test "at every moment, the cloth that's drawn adds up to all that was put in" {
  var maker = at_work(), bench = Bench()
  while maker.sew_next() is some(piece) {
    bench.begin(piece)
    for _ in 0..3 {
      bench.advance(0.35)
      loose = bench.loose_cloth(maker.quilt).sum(drawn => drawn.size.x * drawn.size.y)
      landed = maker.quilt.pieces[..bench.sewn.size]
      seams = landed.sum(sewn => seam_area(sewn.place))
      shown = bench.sewn.sum(patch => patch.size.x * patch.size.y)
      expect loose + shown == F32(maker.quilt.put_in - seams)
    }
  }
}

test "a piece goes from the bag, by way of the mat, to its place" {
  var maker = at_work(), bench = Bench()
  bench.begin(maker.sew_next() else panic("the bag is full"))
  expect (bench.traveling()[0].pose.center - bench.plan.bag).length() < floor_plan.bag_radius
  bench.advance(2.5)
  expect (bench.traveling()[0].pose.center - bench.plan.mat).length() < 20
  bench.advance(3.49)
  expect (bench.traveling()[0].pose.center - vec2(50.5, 50.5)).length() < 0.1
  expect bench.sewn.is_empty()
  bench.advance(0.02)
  expect bench.sewn.size == 1 and bench.traveling().is_empty()
}

test "pieces that are under way together land in the order that they were sewn" {
  var maker = at_work(), bench = Bench()
  for _ in 0..12 {
    bench.begin(maker.sew_next() else panic("the bag is full"))
    bench.advance(1)
  }

  bench.advance(lands)
  expect bench.sewn == maker.quilt.pieces.map(piece => Patch(piece))
}
