// Measures paths, as the calligrapher would with a ruler. The geometry here is slow and plain, and
// shares nothing with the program's.
pub data Xy { x: F64, y: F64 }

pub fn Xy.distance(self, other: Xy) -> F64 {
  ((@x - other.x) * (@x - other.x) + (@y - other.y) * (@y - other.y)).sqrt()
}

pub fn Xy.halfway_to(self, other: Xy) -> Xy {
  Xy { x: (@x + other.x) / 2.0, y: (@y + other.y) / 2.0 }
}

// How many degrees a line from a through b to c turns at b. Clockwise on the page is over 0.
pub fn bend(a: Xy, b: Xy, c: Xy) -> F64 {
  across = (b.x - a.x) * (c.y - b.y) - (b.y - a.y) * (c.x - b.x)
  ahead = (b.x - a.x) * (c.x - b.x) + (b.y - a.y) * (c.y - b.y)
  across.atan2(ahead).to_degrees()
}

data Side { a: Xy, b: Xy }

fn Side.has_on_left(self, point: Xy) -> Bool {
  (@b.x - @a.x) * (point.y - @a.y) < (@b.y - @a.y) * (point.x - @a.x)
}

fn Side.is_far_from(self, other: Side, gap: F64) -> Bool {
  max(@a.x, @b.x) + gap < min(other.a.x, other.b.x)
    or max(other.a.x, other.b.x) + gap < min(@a.x, @b.x)
    or max(@a.y, @b.y) + gap < min(other.a.y, other.b.y)
    or max(other.a.y, other.b.y) + gap < min(@a.y, @b.y)
}

fn Side.crosses(self, other: Side) -> Bool {
  not @is_far_from(other, 0.0)
    and @has_on_left(other.a) != @has_on_left(other.b)
    and other.has_on_left(@a) != other.has_on_left(@b)
}

fn Side.distance(self, point: Xy) -> F64 {
  (x, y) = (@b.x - @a.x, @b.y - @a.y)
  if x == 0.0 and y == 0.0 { return point.distance(@a) }
  share = (((point.x - @a.x) * x + (point.y - @a.y) * y) / (x * x + y * y)).clamp(0.0, 1.0)
  point.distance(Xy { x: @a.x + share * x, y: @a.y + share * y })
}

// Sides that don't cross are nearest at an end of one of them.
fn Side.passes_near(self, other: Side, gap: F64) -> Bool {
  not @is_far_from(other, gap)
    and (min(@distance(other.a), @distance(other.b)) < gap
      or min(other.distance(@a), other.distance(@b)) < gap)
}

// A path, with the box around it. A closed one ends where it began.
pub data Trace { points: List<Xy>, is_closed: Bool, low: Xy, high: Xy }

pub fn trace_of(points: List<Xy>, is_closed: Bool) -> Trace {
  var low = points[0], high = points[0]
  for point in points {
    low = Xy { x: min(low.x, point.x), y: min(low.y, point.y) }
    high = Xy { x: max(high.x, point.x), y: max(high.y, point.y) }
  }

  Trace { points, is_closed, low, high }
}

pub fn polygon_of(corners: List<Xy>) -> Trace { trace_of(corners + [corners[0]], true) }

pub fn Trace.middle(self) -> Xy { @low.halfway_to(@high) }

fn Trace.diagonal(self) -> Side { Side { a: @low, b: @high } }

// As in SVG, a path that crosses itself is filled wherever it winds around.
pub fn Trace.holds(self, point: Xy) -> Bool {
  if not @is_closed or @diagonal().is_far_from(Side { a: point, b: point }, 0.0) { return false }

  var windings = 0
  for i in 1..@points.size {
    (a, b) = (@points[i - 1], @points[i])
    if (a.y > point.y) != (b.y > point.y)
        and point.x < a.x + (b.x - a.x) * (point.y - a.y) / (b.y - a.y) {
      windings += if a.y > point.y { 1 } else { -1 }
    }
  }

  windings != 0
}

// The sides that may come within `gap` of the other path.
fn Trace.sides_near(self, other: Trace, gap: F64) -> List<Side> {
  box = other.diagonal()
  var sides = List<Side>()
  for i in 1..@points.size {
    side = Side { a: @points[i - 1], b: @points[i] }
    if not side.is_far_from(box, gap) { sides.push(side) }
  }

  sides
}

pub fn Trace.overlaps(self, other: Trace) -> Bool { not @keeps_gap(other, 0.0) }

// Whether the two neither cross nor nest, and are nowhere less than `gap` apart.
pub fn Trace.keeps_gap(self, other: Trace, gap: F64) -> Bool {
  if @diagonal().is_far_from(other.diagonal(), gap) { return true }

  theirs = other.sides_near(self, gap)
  for mine in @sides_near(other, gap) {
    for side in theirs {
      if mine.is_far_from(side, gap) { continue }
      if mine.crosses(side) or mine.passes_near(side, gap) { return false }
    }
  }

  not @holds(other.points[0]) and not other.holds(@points[0])
}

// For a closed path.
pub fn Trace.crosses_itself(self) -> Bool {
  sides = @sides_near(self, 0.0).filter(side => side.a != side.b)
  for i, side in sides {
    // Each side meets its neighbors, and the last one's neighbor is the first.
    for j in (if i == sides.size - 1 { 1 } else { 0 })..i - 1 {
      if side.crosses(sides[j]) { return true }
    }
  }

  false
}

pub fn corners_at(pairs: [(Int, Int)]) -> List<Xy> {
  pairs.map(((x, y)) => Xy { x: F64(x), y: F64(y) })
}

fn line_at(pairs: [(Int, Int)]) -> Trace { trace_of(corners_at(pairs), false) }

test "the ruler measures a gap from a corner to a side" {
  wall = line_at([(0, -9), (0, 9)])
  wedge = line_at([(5, -1), (2, 0), (5, 1)])
  expect wall.keeps_gap(wedge, 2.0) and wedge.keeps_gap(wall, 2.0)
  expect not wall.keeps_gap(wedge, 2.001) and not wedge.keeps_gap(wall, 2.001)
  expect not wall.keeps_gap(line_at([(-5, 0), (5, 0)]), 0.1)
}

test "the ruler sees shapes that cross or nest, and passes those that are apart" {
  square = polygon_of(corners_at([(0, 0), (4, 0), (4, 4), (0, 4)]))
  expect square.overlaps(line_at([(-1, 2), (5, 3)]))
  expect square.overlaps(line_at([(1, 2), (2, 3)])) and line_at([(1, 2), (2, 3)]).overlaps(square)
  expect not square.overlaps(line_at([(3, 6), (6, 3)]))
}

test "the ruler measures a bend" {
  [a, b, c] = corners_at([(0, 0), (5, 0), (7, 2)]) else panic("three corners")
  expect bend(a, b, c).round() == 45.0 and bend(c, b, a).round() == -45.0
}

test "the ruler fills the middle of a star, and sees that it crosses itself" {
  star = polygon_of(corners_at([(0, -10), (6, 8), (-9, -3), (9, -3), (-6, 8)]))
  expect star.holds(Xy { x: 0, y: 0 }) and not star.holds(Xy { x: 0, y: 7 })
  expect star.crosses_itself()
  expect not polygon_of(corners_at([(0, 0), (4, 0), (2, 1), (4, 4), (0, 4)])).crosses_itself()
}
