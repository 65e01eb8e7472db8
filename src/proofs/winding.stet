// Why an outline winds equally often around all the points of a piece that it doesn't meet.
//
// Slide a place along the piece to its end. The ray from it sweeps a strip of the page, and a side
// starts or stops crossing the ray only where one of its corners is in that strip. Each corner ends
// one side and starts the next, so around a closed outline the changes cancel.
part of winding

// 1 or -1 for a corner that the ray sweeps over, on its way down or up from `at` to the piece's
// end.
spec fn swept(corner: Point, piece: Piece, at: Place) -> Int {
  side = offset(piece, place_of(corner))
  if at.y < at.n * corner.y <= at.n * piece.to.y and side < 0 { return 1 }
  if at.n * piece.to.y < at.n * corner.y <= at.y and side > 0 { return -1 }
  0
}

proof fn windings_are_steady(outline: Line, end: Int, piece: Piece, s: Int, n: Int) {
  require 0 < s <= n, 0 <= end < outline.points.size
  require outline.points[0] == outline.points[outline.points.size - 1]
  require every i in 1..outline.points.size { never_meet(piece, outline.piece(i)) }
  claim windings(outline, end, along(piece, s, n)) - windings(outline, end, place_of(piece.to))
    == swept(outline.points[end], piece, along(piece, s, n))
      - swept(outline.points[0], piece, along(piece, s, n))

  if end > 0 {
    windings_are_steady(outline, end - 1, piece, s, n)
    before = if end == 1 { outline.points.size - 1 } else { end - 1 }
    do_not_straddle(piece, outline.piece(before), outline.piece(end))
    side_changes_at_corners(outline.piece(end), piece, s, n)
  }
}

spec fn have_one_sign(a: Int, b: Int) -> Bool { (a > 0 and b > 0) or (a < 0 and b < 0) }

// The two are parallel, or one keeps to one side of the other, but for the piece's start.
spec fn is_beside(piece: Piece, side: Piece) -> Bool {
  from = offset(side, place_of(piece.from))
  to = offset(side, place_of(piece.to))
  from == to
    or from == 0
    or have_one_sign(from, to)
    or have_one_sign(offset(piece, place_of(side.from)), offset(piece, place_of(side.to)))
}

// Otherwise Cramer's rule finds where they meet. A side doesn't hold its start, so a meeting there
// is with the side before it.
proof fn do_not_straddle(piece: Piece, before: Piece, side: Piece) {
  require before.to == side.from, never_meet(piece, before), never_meet(piece, side)
  claim is_beside(piece, side)

  from = offset(side, place_of(piece.from))
  to = offset(side, place_of(piece.to))
  start = offset(piece, place_of(side.from))
  end = offset(piece, place_of(side.to))
  prove to - from == start - end
  prove to * piece.from.x - from * piece.to.x == start * side.to.x - end * side.from.x
  prove to * piece.from.y - from * piece.to.y == start * side.to.y - end * side.from.y
  if not is_beside(piece, side) {
    n = (to - from).abs()
    if start == 0 {
      prove meet_at(piece, before, from.abs(), n, n)
    } else {
      prove meet_at(piece, side, from.abs(), start.abs(), n)
    }
  }
}

proof fn side_changes_at_corners(side: Piece, piece: Piece, s: Int, n: Int) {
  require 0 < s <= n, is_beside(piece, side)
  claim crossing(side, along(piece, s, n)) - crossing(side, place_of(piece.to))
    == swept(side.to, piece, along(piece, s, n)) - swept(side.from, piece, along(piece, s, n))

  at = along(piece, s, n)
  from = offset(side, place_of(piece.from))
  to = offset(side, place_of(piece.to))
  start = offset(piece, place_of(side.from))
  end = offset(piece, place_of(side.to))
  prove offset(side, at) == (n - s) * from + s * to
  prove to - from == start - end
  changes_by_heights(
    n * side.from.y,
    n * side.to.y,
    at.y,
    n * piece.to.y,
    (n - s) * start,
    (n - s) * end,
    offset(side, at),
    n * to,
  )
}

spec fn sign_of(is_plus: Bool, is_minus: Bool) -> Int {
  (if is_plus { 1 } else { 0 }) - if is_minus { 1 } else { 0 }
}

// The same for a side from a to b and a slide from p to q, given only each end's y and its offset
// from the other line.
proof fn changes_by_heights(
  a_y: Int,
  b_y: Int,
  p_y: Int,
  q_y: Int,
  a: Int,
  b: Int,
  p: Int,
  q: Int,
) {
  require q - p == a - b, q * p_y - p * q_y == a * b_y - b * a_y
  require p == q or have_one_sign(p, q) or have_one_sign(a, b)
  claim sign_of(a_y <= p_y < b_y and p > 0, b_y <= p_y < a_y and p < 0)
      - sign_of(a_y <= q_y < b_y and q > 0, b_y <= q_y < a_y and q < 0)
    == sign_of(p_y < b_y <= q_y and b < 0, q_y < b_y <= p_y and b > 0)
      - sign_of(p_y < a_y <= q_y and a < 0, q_y < a_y <= p_y and a > 0)
}
