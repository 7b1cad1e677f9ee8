test "a strip comes out of a corner with its seams, and leaves the largest offcut that it can" {
  cut = best_cut(Rect { x: 10, y: 20, width: 30, height: 12 }, Rect { width: 20, height: 4 })
  expect cut.piece == Rect { x: 10, y: 20, width: 21, height: 5 }
  expect cut.beside == Rect { x: 31, y: 20, width: 9, height: 5 }
  expect cut.below == Rect { x: 10, y: 25, width: 30, height: 7 }
  expect cut.waste() == 0 and not cut.is_turned
}

test "a strip is turned if it only fits that way" {
  cut = best_cut(Rect { width: 5, height: 30 }, Rect { width: 20, height: 4 })
  expect cut.is_turned and cut.piece == Rect { width: 5, height: 21 }
}

test "a strip is turned if that saves a sliver" {
  cut = best_cut(Rect { width: 11, height: 10 }, Rect { width: 9, height: 4 })
  expect cut.is_turned and cut.waste() == 0
}

test "slivers and crumbs are waste" {
  expect best_cut(Rect { width: 21, height: 6 }, Rect { width: 20, height: 4 }).waste() == 21
  expect best_cut(Rect { width: 24, height: 4 }, Rect { width: 20, height: 3 }).waste() == 12
}

test "a scrap that's just the strip's size has nothing for the seams" {
  strip = Rect { width: 20, height: 4 }
  expect not fits(strip, strip)
  expect fits(Rect { width: 21, height: 5 }, strip)
  expect seam_area(strip) == 25
}

test "an offcut is kept from 2 by 5 cm upward, whichever way it lies" {
  (across, along, is_kept) = each((2, 5, true), (2, 4, false), (4, 4, false), (1, 1000, false))
  expect is_worth_keeping(Rect { width: across, height: along }) == is_kept
  expect is_worth_keeping(Rect { width: along, height: across }) == is_kept
}
