fn segment(x0: F64, y0: F64, x1: F64, y1: F64) -> Segment {
  Segment { from: vec2(x0, y0), to: vec2(x1, y1) }
}

test "the distance between segments is to the nearest part" {
  flat = segment(0, 0, 10, 0)
  expect flat.distance(segment(5, -1, 5, 1)) == 0.0
  expect flat.distance(segment(5, 2, 5, 9)) == 2.0
  expect flat.distance(segment(13, 4, 20, 4)) == 5.0
  expect flat.distance(segment(12, 0, 20, 0)) == 2.0
  expect flat.distance(Segment.dot(vec2(-3.0, 4.0))) == 5.0
}

test "an L surrounds its arms and not its notch, whichever way it's drawn" {
  corners = [(0.0, 0.0), (2.0, 0.0), (2.0, 8.0), (9.0, 8.0), (9.0, 9.0), (0.0, 9.0), (0.0, 0.0)]
  outline = corners.map(((x, y)) => vec2(x, y))
  drawn = if each(true, false) { outline } else { outline.reversed() }
  expect surrounds(drawn, vec2(1.0, 8.0)) and surrounds(drawn, vec2(8.0, 8.5))
  expect not surrounds(drawn, vec2(5.0, 5.0)) and not surrounds(drawn, vec2(-1.0, 8.0))
}

test "a point comes back from millimeters unchanged" (point: Point) {
  expect to_point(from_point(point)) == point
}
