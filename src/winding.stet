// Whether a line is outside a closed outline. The outline's inside is all that it winds around,
// which is found by counting the sides that cross a ray from the point toward the right.
import ./exact { Piece, Point, meet_at, never_meet }
import ./line { Line, never_touch }

part proofs/winding

// The point (x/n, y/n).
pub spec data Place { x: Int, y: Int, n: Int }

pub spec fn place_of(point: Point) -> Place { Place { x: point.x, y: point.y, n: 1 } }

// The point that's s/n of the way along the piece.
pub spec fn along(piece: Piece, s: Int, n: Int) -> Place {
  Place {
    x: (n - s) * piece.from.x + s * piece.to.x,
    y: (n - s) * piece.from.y + s * piece.to.y,
    n,
  }
}

// Its sign says which side of the piece the place is on, and it's 0 in line with the piece.
pub spec fn offset(piece: Piece, at: Place) -> Int {
  (piece.to.x - piece.from.x) * (at.y - at.n * piece.from.y)
    - (piece.to.y - piece.from.y) * (at.x - at.n * piece.from.x)
}

// 1 for a side that crosses the ray on its way down the page, and -1 on its way up.
pub spec fn crossing(side: Piece, at: Place) -> Int {
  if at.n * side.from.y <= at.y < at.n * side.to.y and offset(side, at) > 0 { return 1 }
  if at.n * side.to.y <= at.y < at.n * side.from.y and offset(side, at) < 0 { return -1 }
  0
}

// How often the outline winds around the place, as far as its point number `end`.
pub spec fn windings(outline: Line, end: Int, at: Place) -> Int {
  if end < 1 or end >= outline.points.size { return 0 }
  windings(outline, end - 1, at) + crossing(outline.piece(end), at)
}

pub spec fn is_outside(at: Place, outline: Line) -> Bool {
  windings(outline, outline.points.size - 1, at) == 0
}

// Every point of the line is outside, between its corners too.
pub spec fn lies_outside(line: Line, outline: Line) -> Bool {
  is_outside(place_of(line.points[0]), outline) and every i in 1..line.points.size {
    every s: Int, n: Int {
      if 0 < s <= n { is_outside(along(line.piece(i), s, n), outline) }
    }
  }
}

// It's enough to look at the corners, since a piece that meets no side can't get in between them.
pub fn keeps_out(line: Line, outline: Line) -> Bool {
  claim if result { never_touch(line, outline) and lies_outside(line, outline) }

  is_out = outline.points[0] == outline.points[outline.points.size - 1]
    and line.misses(outline)
    and line.points.all(point => not surrounds(outline, point))
  prove every i in 1..line.points.size, s: Int, n: Int {
    if is_out and 0 < s <= n { is_outside(along(line.piece(i), s, n), outline) }
  } by {
    windings_are_steady(outline, outline.points.size - 1, line.piece(i), s, n)
  }

  is_out
}

fn surrounds(outline: Line, point: Point) -> Bool {
  claim result == not is_outside(place_of(point), outline)

  var count = 0
  for end in 1..outline.points.size {
    invariant count == windings(outline, end - 1, place_of(point))

    side = outline.piece(end)
    toward = Piece { from: side.from, to: point }
    if side.from.y <= point.y < side.to.y and side.cross(toward) > 0 { count += 1 }
    if side.to.y <= point.y < side.from.y and side.cross(toward) < 0 { count -= 1 }
  }

  count != 0
}
