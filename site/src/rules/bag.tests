import ./samples { sample }

const dark_strip = Wish { place: Rect { width: 20, height: 4 }, tone: 1 }

test "the better tone wins, even if it wastes more" {
  expect search([sample(21, 5, 2), sample(22, 6, 1)], dark_strip, []) == 1
}

test "for a black strip, a medium scrap is better than a white one that would waste less" {
  expect search([sample(21, 5, 8), sample(22, 6, 4)], Wish { ..dark_strip, tone: 0 }, []) == 1
}

test "among equally good tones, the least waste wins, even from a larger scrap" {
  expect search([sample(22, 6, 0), sample(40, 30, 2), sample(21, 6, 2)], dark_strip, []) == 1
}

test "if neither wastes anything, the smaller scrap is used up first" {
  expect search([sample(40, 30, 1), sample(5, 21, 1), sample(30, 30, 1)], dark_strip, []) == 1
}

test "a loud print is passed over while a quiet one is near enough" {
  expect search([sample(30, 30, 1, print: :eyes), sample(30, 30, 3)], dark_strip, []) == 1
  expect search([sample(30, 30, 1, print: :eyes), sample(30, 30, 5)], dark_strip, []) == 0
}

test "nothing comes of an empty bag, or of scraps that are too small" {
  expect search([], dark_strip, []) is none
  expect search([sample(20, 20, 1), sample(100, 4, 1)], dark_strip, []) is none
}

// ## Neighbors

fn of_remnant(remnant: u32, cloth: Scrap) -> Scrap {
  Scrap { ..cloth, fabric: Fabric { ..cloth.fabric, remnant } }
}

const small = of_remnant(1, sample(21, 5, 1))
const large = of_remnant(2, sample(40, 30, 1))

test "a neighbor's cloth is passed over, even for a larger scrap that looks just the same" {
  expect search([small, large], dark_strip, [1]) == 1
  expect search([large, small], dark_strip, [1]) == 0
  expect search([large, small], dark_strip, [3]) == 1
}

test "another tone or print would do as well, if it's no further off" {
  neighbor = of_remnant(1, sample(21, 5, 0))
  other = of_remnant(2, each(sample(40, 30, 2), sample(40, 30, 1, print: :daisies)))
  expect search([neighbor, other], dark_strip, [1]) == 1
}

test "a neighbor's cloth is used if the rest is of a worse tone, louder, more wasteful or too small" {
  other =
    each(sample(21, 5, 2), sample(21, 5, 1, print: :daisies), sample(22, 5, 1), sample(20, 5, 1))
  expect search([of_remnant(3, other), large], dark_strip, [2]) == 1
}

test "if both are neighbors' cloth the smaller is used, however many neighbors have it" {
  expect search([large, small], dark_strip, [1, 1, 1, 2]) == 1
}
