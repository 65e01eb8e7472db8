// On a grid of 3 by 3 points, pieces that meet do so at a fraction whose denominator is at most 8.
fn meet_at_some_fraction(a: Piece, b: Piece) -> Bool {
  for n in 1..=8 {
    for s in 1..=n {
      for t in 1..=n {
        same_x = a.from.x * n + (a.to.x - a.from.x) * s == b.from.x * n + (b.to.x - b.from.x) * t
        same_y = a.from.y * n + (a.to.y - a.from.y) * s == b.from.y * n + (b.to.y - b.from.y) * t
        if same_x and same_y { return true }
      }
    }
  }

  false
}

test "pieces are apart exactly when they have no point in common" {
  points = List.filled_by(9, i => Point { x: i % 3, y: i / 3 })
  pieces = points.flat_map(from => points.filter(to => to != from).map(to => Piece { from, to }))
  for a in pieces {
    for b in pieces { expect are_apart(a, b) == not meet_at_some_fraction(a, b) }
  }
}

test "two pieces are apart in either order or in neither, at any size" (a: Piece, b: Piece) {
  expect are_apart(a, b) == are_apart(b, a)
}
