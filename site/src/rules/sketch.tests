fn shade_at(sketch: Sketch, x: Int, y: Int) -> F32 {
  sketch.mean_shade(Rect { x, y, width: 2, height: 2 })
}

test "a stroke shades all that it passes over, and nothing else" {
  var sketch = Sketch(:blank)
  sketch.brush(vec2(20, 100), vec2(120, 100), -1)
  expect shade_at(sketch, each(20, 70, 120), 100) == -1
  expect shade_at(sketch, 70, 80) == 0 and shade_at(sketch, 140, 100) == 0
}

test "a later stroke covers an earlier one, even from off the bed" {
  var sketch = Sketch(:heart)
  expect shade_at(sketch, 0, 0) == -1 and shade_at(sketch, 90, 70) == 1
  sketch.brush(vec2(-3, -3), vec2(-3, -3), 1)
  expect shade_at(sketch, 0, 0) == 1
}

type Offset = Int where 0 <= it <= 200

test "a stroke that's out of reach of the bed changes nothing" (
  design: Design,
  is_light: Bool,
  a: Offset,
  b: Offset,
) {
  var sketch = Sketch(design)
  (away, along) = (F32(a), F32(b))
  (from, to) = each(
    (vec2(-13, along), vec2(-13 - away, 70)),
    (vec2(193, along), vec2(193 + away, 70)),
    (vec2(along, -13), vec2(90, -13 - away)),
    (vec2(along, 153), vec2(90, 153 + away)),
  )
  expect not sketch.brush(from, to, if is_light { 1 } else { -1 })
}

test "a stroke of the shade that's there already changes nothing, and any other does" {
  (design, there) = each((Design.blank, F32(0)), (Design.heart, F32(-1)))
  shade: F32 = each(-1, 0, 1)
  var sketch = Sketch(design)
  expect sketch.brush(vec2(-30, 5), vec2(5, 5), shade) == (shade != there)
}
