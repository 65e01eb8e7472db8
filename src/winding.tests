import ./helpers { line_through }
import ./ruler { Xy, corners_at, polygon_of }

test "a line may run into a notch, but not through the text or inside it" {
  notched = line_through([(0, 0), (9, 0), (9, 3), (3, 3), (3, 6), (9, 6), (9, 9), (0, 9), (0, 0)])
  expect keeps_out(line_through([(12, 4), (4, 5)]), notched)
  expect not keeps_out(line_through([(-1, 4), (4, 5)]), notched)
  expect not keeps_out(line_through([(1, 3), (2, 6)]), notched)
}

type Small = Int where 0 <= it <= 6

// The proof takes the count of windings as what "inside" means, so the ruler checks that. It's
// asked about a place a hair to the right and below, since the point may be on the outline.
test "an outline surrounds the points that SVG would fill" (corners: [(Small, Small); 6]) {
  pairs = corners.map(((x, y)) => (Int(x), Int(y)))
  outline = line_through(pairs + [pairs[0]])
  filled = polygon_of(corners_at(pairs))
  for x in 0..=6 {
    for y in 0..=6 {
      beside = Xy { x: F64(x) + 1e-3, y: F64(y) + 1e-6 }
      expect surrounds(outline, Point { x, y }) == filled.holds(beside)
    }
  }
}
