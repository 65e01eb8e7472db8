import vectors { vec2 }
import ./helpers { line_through }

test "a ribbon is as wide as it's asked to be, and has round ends" {
  outline = around(line_through([(0, 0), (10_000, 0)]), [4.0, 2.0]).map(plane.from_point)
  for (x, y) in [(0.0, 1.9), (0.0, -1.9), (10.0, 0.9), (-1.9, 0.0), (10.9, 0.0)] {
    expect plane.surrounds(outline, vec2(x, y))
  }

  for (x, y) in [(0.0, 2.1), (10.0, -1.1), (-1.6, 1.6), (11.1, 0.0)] {
    expect not plane.surrounds(outline, vec2(x, y))
  }
}
