const patch = Rect { x: 50, y: 50, width: 9, height: 9 }

// How broad a log cabin's first strip is, when 5 cm is asked for and a neighbor is this far away.
fn breadth_toward_neighbor(gap: Cm) -> Cm? {
  var room = Space(), cabin = Block { id: BlockId { patch }, bounds: patch, style: :log_cabin }
  room.reserve(patch)
  room.reserve(Rect { x: patch.right() + gap, y: 58, width: 9, height: 9 })
  cabin.grow(room, 5)?.place.width
}

test breadth_toward_neighbor {
  1 => 1
  4 => 4
  5 => 5
  6 => 6
  7 => 5
}

// How many strips a log cabin gets before it's finished.
fn count_strips(start: Rect, neighbors: [Rect]) -> Int {
  var room = Space()
  var cabin = Block { id: BlockId { patch: start }, bounds: start, style: :log_cabin }
  var count = 0
  for place in neighbors + [start] { room.reserve(place) }
  while cabin.grow(room, 5) is some(strip) {
    room.reserve(strip.place)
    count += 1
  }

  count
}

test "a block is finished the seventh time that a neighbor is in its way" {
  expect count_strips(patch, [Rect { ..patch, x: 59 }]) == 6 * 3
}

test "the bed's edge is no neighbor, so a block in a corner grows to cover the bed" {
  // It takes 34 strips to cross the other 171 cm, and 26 to go down 131. Each last one takes 6 cm.
  expect count_strips(Rect { width: 9, height: 9 }, []) == 34 + 26
}
