// Geometry in millimeters. As in SVG, x runs to the right and y runs down the page.
import math { tau }
import vectors { vec2 }
import ./exact { Point }

pub type Vec = vectors.Vec2<F64>

// The vector of length 1 at this angle, in radians clockwise from the x axis.
pub fn direction(angle: F64) -> Vec { vec2(angle.cos(), angle.sin()) }

pub fn angle_of(vector: Vec) -> F64 { vector.y.atan2(vector.x) }

// The same angle, from 0 up to a full turn.
pub fn within_a_turn(angle: F64) -> F64 { angle - (angle / tau).floor() * tau }

pub fn to_point(at: Vec) -> Point { Point { x: to_micrometers(at.x), y: to_micrometers(at.y) } }

fn to_micrometers(millimeters: F64) -> exact.Micrometers {
  (millimeters * 1000.0).round().to_int(-100_000_000, 100_000_000)
    else panic("a page's ranges keep every point within 100 m")
}

pub fn from_point(point: Point) -> Vec { vec2(F64(point.x), F64(point.y)) / 1000.0 }

// The most that a gap loses when points are rounded, for a center line and again for the SVG.
pub const rounding = 0.003

// Its ends may be the same point.
pub data Segment { from: Vec, to: Vec }

pub fn Segment.dot(at: Vec) -> Segment { Segment { from: at, to: at } }

pub fn Segment.distance(self, other: Segment) -> F64 {
  if @straddles(other) and other.straddles(self) { return 0.0 }
  to_other = min(other.squared_distance(@from), other.squared_distance(@to))
  from_other = min(@squared_distance(other.from), @squared_distance(other.to))
  min(to_other, from_other).sqrt()
}

// Whether this segment's ends are on opposite sides of the line through `other`.
fn Segment.straddles(self, other: Segment) -> Bool {
  along = other.to - other.from
  along.cross(@from - other.from) * along.cross(@to - other.from) < 0.0
}

pub fn Segment.squared_distance(self, point: Vec) -> F64 {
  along = @to - @from
  offset = point - @from
  progress = offset.dot(along)
  if progress <= 0.0 { return offset.length_squared() }
  if progress >= along.length_squared() { return (point - @to).length_squared() }
  (offset - along * (progress / along.length_squared())).length_squared()
}

// The segments from each point to the next.
pub fn segments(points: [Vec]) -> List<Segment> {
  List.filled_by(max(points.size - 1, 0), i => Segment { from: points[i], to: points[i + 1] })
}

// Whether a closed outline, whose last point is its first, winds around the point.
pub fn surrounds(outline: [Vec], point: Vec) -> Bool {
  var windings = 0
  for i in 1..outline.size {
    from = outline[i - 1]
    to = outline[i]
    side = (to - from).cross(point - from)
    if from.y <= point.y < to.y and side > 0.0 { windings += 1 }
    if to.y <= point.y < from.y and side < 0.0 { windings -= 1 }
  }

  windings != 0
}
