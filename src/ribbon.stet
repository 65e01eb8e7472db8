// The closed outline of a stem or a stalk. It goes out along one edge and comes back along the
// other, with a round end at each turn.
import math { pi }
import ./exact { Point }
import ./line { Line }
import ./plane { Vec, direction }

// How many points a round end has between the two edges.
const end_points = 5

// A stem or stalk that's this wide keeps its two edges apart when they're rounded to micrometers,
// even where it tapers.
pub const thinnest = 0.01

// Each point of the line is exactly halfway between the matching points of the two edges.
pub spec fn is_centered_on(outline: [Point], line: Line) -> Bool {
  count = line.points.size
  outline.size == 2 * (count + end_points) + 1
    and outline[0] == outline[outline.size - 1]
    and every i, point in line.points {
      out = outline[i]
      back = outline[2 * count + end_points - 1 - i]
      out.x + back.x == 2 * point.x and out.y + back.y == 2 * point.y
    }
}

// No part of the outline is farther from its point than half the width there, which is the room
// that was kept for it.
pub fn around(line: Line, widths: [F64]) -> List<Point> {
  require widths.size == line.points.size
  claim is_centered_on(result, line)

  points = line.points
  last = points.size - 1
  sideways = List.filled_by(points.size, i => {
    heading = plane.from_point(points[min(i + 1, last)]) - plane.from_point(points[max(i - 1, 0)])
    heading.normalize_or_zero().perpendicular() * (widths[i] / 2.0)
  })

  offsets = sideways.map(plane.to_point)
  out = List.filled_by(points.size, i => minus(points[i], offsets[i]))
  back = List.filled_by(points.size, i => plus(points[last - i], offsets[last - i]))
  out
    + round_end(points[last], -sideways[last])
    + back
    + round_end(points[0], sideways[0])
    + [out[0]]
}

// The points between the two ends of a half circle.
fn round_end(center: Point, spoke: Vec) -> List<Point> {
  List.filled_by(end_points, i => {
    angle = F64(i + 1) * pi / F64(end_points + 1)
    plus(center, plane.to_point(spoke.rotate(direction(angle))))
  })
}

fn plus(at: Point, offset: Point) -> Point { Point { x: at.x + offset.x, y: at.y + offset.y } }

fn minus(at: Point, offset: Point) -> Point { Point { x: at.x - offset.x, y: at.y - offset.y } }
