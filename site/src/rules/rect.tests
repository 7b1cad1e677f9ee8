const square = Rect { width: 4, height: 4 }

test "rectangles adjoin along any side, but not at a corner, across a gap or by overlapping" {
  for (x, y) in [(4, 0), (4, 3), (-4, -3), (3, 4), (-3, -4)] {
    expect square.adjoins(Rect { ..square, x, y })
  }

  for (x, y) in [(4, 4), (-4, 4), (5, 0), (0, -5), (3, 0), (0, 0)] {
    expect not square.adjoins(Rect { ..square, x, y })
  }
}
