fn shade_at(sketch: Sketch, x: Int, y: Int) -> F32 {
  sketch.mean_shade(Rect { x, y, width: 2, height: 2 })
}

test "a stroke shades all that it passes over, and nothing else" {
  var sketch = Sketch(:blank)
  sketch.brush(vec2(20, 100), vec2(120, 100), -1)
  expect shade_at(sketch, each(20, 70, 120), 100) == -1
  expect shade_at(sketch, 70, 80) == 0 and shade_at(sketch, 140, 100) == 0
}

test "a later stroke covers an earlier one, even from off the bed" {
  var sketch = Sketch(:heart)
  expect shade_at(sketch, 0, 0) == -1 and shade_at(sketch, 90, 70) == 1
  sketch.brush(vec2(-3, -3), vec2(-3, -3), 1)
  expect shade_at(sketch, 0, 0) == 1
}
