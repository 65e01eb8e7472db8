import vectors { vec2 }

test "a ribbon is as wide as it's asked to be, and has round ends" {
  outline = ribbon([vec2(0.0, 0.0), vec2(10.0, 0.0)], [4.0, 2.0])
  for (x, y) in [(0.0, 1.9), (0.0, -1.9), (10.0, 0.9), (-1.9, 0.0), (10.9, 0.0)] {
    expect plane.surrounds(outline, vec2(x, y))
  }

  for (x, y) in [(0.0, 2.1), (10.0, -1.1), (-1.6, 1.6), (11.1, 0.0)] {
    expect not plane.surrounds(outline, vec2(x, y))
  }
}
