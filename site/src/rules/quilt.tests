import ./fabric { Fabric }
import ./samples { sample }

const strip = Wish { place: Rect { x: 50, y: 50, width: 20, height: 4 }, tone: 3 }

fn quilt_with_one_remnant() -> Quilt {
  var quilt = Quilt()
  quilt.add_remnant(sample(22, 15, tone: 3))
  quilt
}

fn sew_filler(edit quilt: Quilt, wish: Wish) -> Piece? {
  quilt.sew(wish, Strip { place: wish.place, role: :filler, lean: 1 })
}

test "a cut shares the remnant out among the quilt, its seams, the bag and the waste" {
  var quilt = quilt_with_one_remnant()
  expect sew_filler(edit quilt, strip) is not none
  expect quilt.ledger() == Ledger { shown: 80, seams: 25, bag: 220, waste: 5 }
  expect quilt.put_in == 330
}

test "an offcut goes back in the bag, and the next strip is cut from it" {
  var quilt = quilt_with_one_remnant()
  _ = sew_filler(edit quilt, strip)
  second = sew_filler(edit quilt, Wish { ..strip, place: Rect { ..strip.place, y: 54 } })
  expect second?.source.cloth == Rect { y: 5, width: 22, height: 10 }
}

test "the scrap that's cut leaves the bag, and the others stay as they were" {
  var quilt = Quilt()
  remnants = [(1, 0), (2, 3), (3, 8)].map(((number, tone)) => Scrap {
    fabric: Fabric { remnant: u32(number), tone },
    cloth: Rect { width: 22, height: 15 },
  })

  for remnant in remnants { quilt.add_remnant(remnant) }
  _ = sew_filler(edit quilt, strip)
  offcut = Scrap { ..remnants[1], cloth: Rect { y: 5, width: 22, height: 10 } }
  expect quilt.scraps == [remnants[0], remnants[2], offcut]
  expect quilt.waste == [Scrap { ..remnants[1], cloth: Rect { x: 21, width: 1, height: 5 } }]
}

test "a place that's taken, off the bed or too large is refused" {
  var quilt = quilt_with_one_remnant()
  _ = sew_filler(edit quilt, strip)
  place = each(
    Rect { ..strip.place, y: 53 },
    Rect { ..strip.place, x: 161 },
    Rect { ..strip.place, y: -1 },
    Rect { width: 22, height: 4 },
  )
  expect sew_filler(edit quilt, Wish { place, tone: 3 }) is none
  expect quilt.pieces.size == 1
}

test "an unpicked piece goes to the bag with its seams, or to the basket if it's too small" {
  var quilt = quilt_with_one_remnant()
  (width, height, seams, bag, waste) = each((3, 3, 7, 0, 16), (1, 4, 6, 10, 0), (1, 3, 5, 0, 8))
  _ = sew_filler(edit quilt, Wish { place: Rect { width, height }, tone: 3 })
  before = quilt.ledger()
  expect (before.shown, before.seams) == (width * height, seams)
  _ = quilt.unpick(0)
  expect quilt.ledger()
    == Ledger { shown: 0, seams: 0, bag: before.bag + bag, waste: before.waste + waste }
}

test "an unpicked piece doesn't rejoin its offcuts" {
  var quilt = quilt_with_one_remnant()
  _ = sew_filler(edit quilt, strip)
  _ = quilt.unpick(0)
  expect quilt.scraps.map(scrap => scrap.cloth)
    == [Rect { y: 5, width: 22, height: 10 }, Rect { width: 21, height: 5 }]
}

test "a place refuses all of the remnant that was unpicked from it, and the next place doesn't" {
  var quilt = quilt_with_one_remnant()
  _ = sew_filler(edit quilt, strip)
  _ = quilt.unpick(0)
  corner = Rect { x: 69, y: 53, width: 2, height: 2 }
  expect sew_filler(edit quilt, Wish { ..strip, place: each(strip.place, corner) }) is none
  expect sew_filler(edit quilt, Wish { ..strip, place: Rect { ..corner, x: 70 } }) is not none
}

test "a piece is a neighbor of the places along its seams, until it's unpicked" {
  var quilt = Quilt()
  fabric = Fabric { remnant: 7, tone: 3 }
  quilt.add_remnant(Scrap { fabric, cloth: Rect { width: 22, height: 15 } })
  _ = sew_filler(edit quilt, strip)
  below = Rect { x: 69, y: 54, width: 5, height: 5 }
  expect quilt.remnants_beside(below) == [7]
  expect quilt.remnants_beside(Rect { ..below, x: 70 }).is_empty()
  _ = quilt.unpick(0)
  expect quilt.remnants_beside(below).is_empty()
}
