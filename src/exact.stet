// Points and straight pieces in whole micrometers, so that whether two pieces meet has an exact
// answer.

// 100 m either way, which keeps every product below within an Int.
pub type Micrometers = Int where -100_000_000 <= it <= 100_000_000
type Span = Int where -200_000_000 <= it <= 200_000_000

// x runs to the right and y runs down the page, as in SVG.
pub data Point { x: Micrometers, y: Micrometers }

// A piece holds its end but not its start. So the pieces of a line have no point in common, and
// nor do a branch and the stem that it starts on.
pub data Piece { from: Point, to: Point }

// Over 0 if `after` bends clockwise from this piece as seen on the page, and under 0 if it bends
// counterclockwise.
pub fn Piece.cross(self, after: Piece) -> Int {
  (@to.x - @from.x) * (after.to.y - after.from.y) - (@to.y - @from.y) * (after.to.x - after.from.x)
}

// Over 0 if the two point the same general way.
pub fn Piece.dot(self, after: Piece) -> Int {
  (@to.x - @from.x) * (after.to.x - after.from.x) + (@to.y - @from.y) * (after.to.y - after.from.y)
}

// Whether the point that's s/n of the way along `a` is also t/n of the way along `b`.
pub spec fn meet_at(a: Piece, b: Piece, s: Int, t: Int, n: Int) -> Bool {
  0 < s <= n
    and 0 < t <= n
    and (n - s) * a.from.x + s * a.to.x == (n - t) * b.from.x + t * b.to.x
    and (n - s) * a.from.y + s * a.to.y == (n - t) * b.from.y + t * b.to.y
}

// Fractions are enough, since pieces with whole ends that meet at all meet at a fraction.
pub spec fn never_meet(a: Piece, b: Piece) -> Bool {
  every s: Int, t: Int, n: Int { not meet_at(a, b, s, t, n) }
}

// Looks for a straight line that has `a` on one side and `b` on the other.
pub fn are_apart(a: Piece, b: Piece) -> Bool {
  claim if result { never_meet(a, b) }

  are_split_by_axes_of(a, a, b) or are_split_by_axes_of(b, a, b)
}

fn are_split_by_axes_of(axes: Piece, a: Piece, b: Piece) -> Bool {
  claim if result { never_meet(a, b) }

  x = axes.to.x - axes.from.x
  y = axes.to.y - axes.from.y
  are_split(a, b, x, y)
    or are_split(a, b, -x, -y)
    or are_split(a, b, -y, x)
    or are_split(a, b, y, -x)
}

// Whether one piece lies wholly beyond the other, in the direction (x, y).
fn are_split(a: Piece, b: Piece, x: Span, y: Span) -> Bool {
  claim if result { never_meet(a, b) }

  a_from = x * a.from.x + y * a.from.y
  a_to = x * a.to.x + y * a.to.y
  b_from = x * b.from.x + y * b.from.y
  b_to = x * b.to.x + y * b.to.y
  a_top = max(a_from, a_to)
  b_top = max(b_from, b_to)
  is_b_beyond = a_top <= b_from and a_top < b_to
  is_a_beyond = b_top <= a_from and b_top < a_to
  prove every s: Int, t: Int, n: Int {
    if is_b_beyond { not meet_at(a, b, s, t, n) }
  } by {
    beyond_is_apart(a, b, x, y, a_top, s, t, n)
  }

  prove every s: Int, t: Int, n: Int {
    if is_a_beyond { not meet_at(a, b, s, t, n) }
  } by {
    beyond_is_apart(b, a, x, y, b_top, t, s, n)
  }

  is_b_beyond or is_a_beyond
}

// Pieces never meet if one is wholly to the left of the other, or wholly above it.
pub proof fn boxed_off_is_apart(a: Piece, b: Piece) {
  claim if is_left_of(a, b) or is_left_of(b, a) or is_above(a, b) or is_above(b, a) {
    never_meet(a, b)
  }

  // One is a split across the page.
  prove if is_left_of(a, b) or is_left_of(b, a) { are_split(a, b, 1, 0) }

  // The other is a split down it.
  prove if is_above(a, b) or is_above(b, a) { are_split(a, b, 0, 1) }
}

pub spec fn is_left_of(a: Piece, b: Piece) -> Bool { max(a.from.x, a.to.x) < min(b.from.x, b.to.x) }

pub spec fn is_above(a: Piece, b: Piece) -> Bool { max(a.from.y, a.to.y) < min(b.from.y, b.to.y) }

spec fn height(point: Point, x: Int, y: Int) -> Int { x * point.x + y * point.y }

// Every point of `a` is at most `level` high, and every point of `b` is higher.
proof fn beyond_is_apart(a: Piece, b: Piece, x: Int, y: Int, level: Int, s: Int, t: Int, n: Int) {
  claim if height(a.from, x, y) <= level
      and height(a.to, x, y) <= level
      and height(b.from, x, y) >= level
      and height(b.to, x, y) > level {
    not meet_at(a, b, s, t, n)
  }

  if meet_at(a, b, s, t, n) {
    prove (n - s) * height(a.from, x, y) + s * height(a.to, x, y)
      == (n - t) * height(b.from, x, y) + t * height(b.to, x, y)
  }
}
