fn first_strips(style: Style, count: Int) -> List<Strip> {
  var layout = Layout(), strips = List<Strip>()
  _ = layout.start_block(54, 54, style)
  for _ in 0..count {
    strips.push(layout.next_strip(5) else panic("the bed is nearly empty"))
  }

  strips
}

test "a log cabin winds clockwise round its patch" {
  expect first_strips(:log_cabin, 4).map(strip => strip.place) == [
    Rect { x: 59, y: 50, width: 5, height: 9 },
    Rect { x: 50, y: 59, width: 14, height: 5 },
    Rect { x: 45, y: 50, width: 5, height: 14 },
    Rect { x: 45, y: 45, width: 19, height: 5 },
  ]
}

test "each style has its own pattern of light and dark" {
  expect first_strips(:log_cabin, 6).map(strip => strip.lean) == [-1, -1, 1, 1, -1, -1]
  expect first_strips(:courthouse_steps, 6).map(strip => strip.lean) == [1, 1, -1, -1, 1, 1]
  expect first_strips(:housetop, 6).map(strip => strip.lean) == [1, 1, 1, 1, -1, -1]
}

test "a new round begins after every four strips" {
  expect first_strips(:log_cabin, 9).map(strip => strip.round) == [0, 0, 0, 0, 1, 1, 1, 1, 2]
}

test "a patch stays on the bed, and can't be started on another or on the floor" {
  var layout = Layout()
  expect layout.start_block(0, 139, :housetop)?.place == Rect { y: 131, width: 9, height: 9 }
  expect layout.start_block(8, 131, :housetop) is none
  expect layout.start_block(-1, 20, :housetop) is none
  expect layout.start_block(10, 135, :housetop)?.place == Rect { x: 9, y: 134, width: 3, height: 3 }
}

test "fillers come only when no block can grow" {
  var layout = Layout(), roles = List<block.Role>()
  _ = layout.start_block(40, 40, :log_cabin)
  _ = layout.start_block(90, 70, :log_cabin)
  _ = layout.start_block(100, 20, :log_cabin)
  _ = layout.start_block(140, 90, :log_cabin)
  _ = layout.start_block(70, 120, :log_cabin)
  while layout.next_strip(5) is some(strip) { roles.push(strip.role) }
  first_filler = roles.find(:filler) else panic("these blocks leave gaps")
  expect not roles[first_filler..].has(:log)
}

// The fillers for a gap of this size in the bed's corner, when they're meant to be 5 cm broad.
fn filler_sizes(width: Cm, height: Cm) -> List<(Cm, Cm)> {
  var layout = Layout(), sizes = List<(Cm, Cm)>()
  layout.space.reserve(Rect { ..bed, x: width, width: bed.width - width })
  layout.space.reserve(Rect { ..bed, y: height, height: bed.height - height })
  while layout.next_strip(5) is some(strip) { sizes.push((strip.place.width, strip.place.height)) }
  sizes
}

test "a narrow gap takes one filler, and a wider one is filled crosswise, leaving no crack" {
  expect filler_sizes(40, 6) == [(40, 6)]
  expect filler_sizes(16, 7) == [(5, 7), (5, 7), (6, 7)]
  expect filler_sizes(7, 13) == [(7, 5), (7, 5), (7, 3)]
}

test "blocks take turns to grow" {
  var layout = Layout()
  _ = layout.start_block(30, 70, :housetop)
  _ = layout.start_block(150, 70, :housetop)
  is_on_the_left =
    List.filled_by(4, _ => layout.next_strip(5) is some(strip) and strip.place.x < 90)
  expect is_on_the_left == [true, false, true, false]
}

type Breadth = Int where 1 <= it <= 8
data Tap { x: u8, y: u8, style: Style, strips_before_next: Breadth }

test "wherever and whenever the taps come, the strips tile the bed" (
  taps: List<Tap>,
  breadth: Breadth,
) {
  var layout = Layout(), strips = List<Strip>()
  for tap in taps {
    if layout.start_block(tap.x, tap.y, tap.style) is some(patch) { strips.push(patch) }
    for _ in 0..tap.strips_before_next {
      if layout.next_strip(breadth) is some(strip) { strips.push(strip) }
    }
  }

  while layout.next_strip(breadth) is some(strip) { strips.push(strip) }
  expect strips.sum(strip => strip.place.area()) == bed.area()
  for at, strip in strips {
    expect bed.contains(strip.place) and strip.place.area() > 0
    expect not strips[..at].any(earlier => earlier.place.overlaps(strip.place))
  }
}
