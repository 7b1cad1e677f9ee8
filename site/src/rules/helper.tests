import ./quilter { full_bag }

test "the helper starts four blocks at once, and then one every eleven pieces while there's room" {
  var maker = Quilter(1, :farmhouse, :blank)
  var hand = Helper(each(1..=4))
  var started_after = List<Int>()
  maker.fill_bag(full_bag)
  for sewn in 0..30 {
    hand.lend_a_hand(edit maker)
    if maker.waiting[0].role == :starting_patch { started_after.push(sewn) }
    _ = maker.sew_next()
  }

  expect started_after == [0, 1, 2, 3, 11, 22]
}
