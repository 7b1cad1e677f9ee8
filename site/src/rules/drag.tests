import shading { vec2 }

const square = Rect { x: 10, y: 10, width: 4, height: 4 }

// When one leg of a drag comes to the square, if it does. picking_pieces.tests has whole drags.
fn meeting(x: F32, y: F32, to_x: F32, to_y: F32) -> F64? {
  Drag { from: vec2(x, y), to: vec2(to_x, to_y) }.straight_meeting(square)
}

test "a drag meets a place that it passes through, starts in or ends in" {
  expect meeting(0, 12, 40, 12) == 0.25 and meeting(12, 24, 12, 4) == 0.5
  expect meeting(11, 11, 90, 70) == 0.0 and meeting(0, 0, 10, 10) == 1.0
  expect meeting(0, 20.1, 20.1, 0) is not none
}

test "a drag misses a place that it stops short of, or passes by a corner" {
  expect meeting(0, 12, 9.9, 12) is none and meeting(20, 12, 14, 12) is none
  expect meeting(0, 19.9, 19.9, 0) is none and meeting(0, 28, 28, 0) is none
}

test "a drag along a seam takes the piece on one side, as a tap there would" {
  expect meeting(0, 10, 40, 10) is not none and meeting(0, 14, 40, 14) is none
  expect meeting(10, 0, 10, 40) is not none and meeting(14, 0, 14, 40) is none
}

type Near = Int where 6 <= it <= 17

// Both ends are in the middle of a square centimeter, so 4,000 steps can't skip a corner.
test "a drag meets just what a slow walk along it would" (
  x: Near,
  y: Near,
  to_x: Near,
  to_y: Near,
) {
  (from, to) = (vec2(F32(x), F32(y)) + 0.5, vec2(F32(to_x), F32(to_y)) + 0.5)
  steps = List.filled_by(4001, step => from.mix(to, F32(step) / 4000))
  first = steps.find_where(at => 10.0001 < at.x < 13.9999 and 10.0001 < at.y < 13.9999)
  met = meeting(from.x, from.y, to.x, to.y)
  expect (met is none) == (first is none)
  if first is some(step) and met is some(time) { expect (F64(step) / 4000.0 - time).abs() < 0.001 }
}

// That's how the keyboard's cursor reaches a piece of 1 cm, and keeps off the pieces beside it.
test "a drag between the middles of squares in a row or a column keeps to it, all over the bed" {
  set_time_limit(120s)
  (across, down) = each((1, 0), (0, 1))
  for y in 0..140 {
    for x in 0..180 {
      middle = vec2(F32(x), F32(y)) + 0.5
      from = seams.seen_at(middle)
      expect (hand_sewn(from) - middle).length() < 0.2
      path = Drag { from, to: seams.seen_at(middle + vec2(F32(across), F32(down)) * 5) }
      for side in [-1, 0, 1] {
        row = Rect {
          x: x + side * down,
          y: y + side * across,
          width: 1 + 5 * across,
          height: 1 + 5 * down,
        }

        expect (row, path.crosses(row)) == (row, side == 0)
      }
    }
  }
}

test "on all four sides, a drag is split into just its parts inside an area and outside it" (
  x: Near,
  y: Near,
  to_x: Near,
  to_y: Near,
) {
  path = Drag { from: vec2(F32(x), F32(y)) + 0.5, to: vec2(F32(to_x), F32(to_y)) + 0.5 }
  (inner, outer) = (path.inside(Region.around(square)), path.outside(Region.around(square)))
  for step in 0..=100 {
    at = path.from.mix(path.to, F32(step) / 100)
    depth = 2 - (at - 12).max_abs_component()
    if depth.abs() < 0.01 { continue }
    expect (inner is some(part) and passes(part, at)) == (depth > 0)
    expect outer.any(part => passes(part, at)) == (depth < 0)
  }
}

// Whether a part of a drag has this point of it.
fn passes(part: Drag, at: Vec2) -> Bool {
  (at - part.from).length() + (part.to - at).length() < (part.to - part.from).length() + 0.001
}
