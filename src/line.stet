// A line of straight pieces, with a box around it so that distant lines are quick to tell apart.
import ./exact { Point, Piece, are_apart, never_meet }

pub type Line { pub readonly points: List<Point>, low: Point, high: Point }
  claim @points.size >= 2
  claim every point in @points {
    @low.x <= point.x <= @high.x and @low.y <= point.y <= @high.y
  }

pub fn Line.new(take points: List<Point>) -> Line {
  require points.size >= 2
  claim result.points == old points

  var low = points[0], high = points[0]
  for point in points {
    low = Point { x: min(low.x, point.x), y: min(low.y, point.y) }
    high = Point { x: max(high.x, point.x), y: max(high.y, point.y) }
  }

  Line { points, low, high }
}

// The piece that ends at point number `end`.
pub fn Line.piece(self, end: Int) -> Piece {
  require 1 <= end < @points.size
  claim result.from == @points[end - 1] and result.to == @points[end]

  Piece { from: @points[end - 1], to: @points[end] }
}

pub spec fn never_touch(a: Line, b: Line) -> Bool {
  every i in 1..a.points.size {
    every j in 1..b.points.size { never_meet(a.piece(i), b.piece(j)) }
  }
}

pub spec fn never_touches_itself(line: Line) -> Bool {
  every i in 1..line.points.size {
    every j in 1..i { never_meet(line.piece(i), line.piece(j)) }
  }
}

pub fn Line.misses(self, other: Line) -> Bool {
  claim if result { never_touch(self, other) }

  if @is_boxed_off_from(other) { return true }
  every i in 1..@points.size {
    every j in 1..other.points.size { are_apart(@piece(i), other.piece(j)) }
  }
}

pub fn Line.misses_itself(self) -> Bool {
  claim if result { never_touches_itself(self) }

  every i in 1..@points.size {
    every j in 1..i { are_apart(@piece(i), @piece(j)) }
  }
}

fn Line.is_boxed_off_from(self, other: Line) -> Bool {
  claim if result { never_touch(self, other) }

  is_boxed_off =
    @high.x < other.low.x or other.high.x < @low.x or @high.y < other.low.y or other.high.y < @low.y

  // Without this step, the proof takes a long search.
  prove every i in 1..@points.size, j in 1..other.points.size {
    if is_boxed_off { never_meet(@piece(i), other.piece(j)) }
  } by {
    exact.boxed_off_is_apart(@piece(i), other.piece(j))
  }

  is_boxed_off
}
