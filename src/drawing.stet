// The finished design as plain shapes. Both pictures are made from one Drawing.
import math { pi }
import random
import ./flowers
import ./growth
import ./leaves
import ./page { Page }
import ./plane { Vec, direction }
import ./shape { Figure }

// `stems` has the leaves' stalks too.
pub data Drawing { stems: List<List<Vec>>, leaves: List<Figure>, flowers: List<Figure> }

pub fn design(page: Page, seed: Int) -> Drawing {
  var rng = random.new(seed)
  var plant = growth.grow(page, edit rng)
  var stems = List<List<Vec>>()
  for i, curl in plant.vine.curls {
    stems.push(ribbon(curl.stem.points.map(plane.from_point), plant.shoots[i].widths))
  }

  var room = copy plant.room
  blooms = flowers.bloom(page, plant, edit room, edit rng)
  foliage = leaves.fill(page, edit plant, edit room, edit rng)
  for i, stalk in plant.vine.stalks {
    points = stalk.line.points.map(plane.from_point)
    stems.push(ribbon(points, List.filled(points.size, foliage[i].stalk_width)))
  }

  Drawing { stems, leaves: foliage.map(leaf => leaf.blade), flowers: blooms }
}

// The closed outline of a line that has these widths at its points, with round ends. No part of it
// is farther from its point than half the width, which is the room that was kept for it.
fn ribbon(points: [Vec], widths: [F64]) -> List<Vec> {
  require points.size >= 2, widths.size == points.size

  last = points.size - 1
  sideways = List.filled_by(points.size, i => {
    heading = points[min(i + 1, last)] - points[max(i - 1, 0)]
    heading.normalize_or_zero().perpendicular() * (widths[i] / 2.0)
  })

  out = List.filled_by(points.size, i => points[i] - sideways[i])
  back = List.filled_by(points.size, i => points[last - i] + sideways[last - i])
  out
    + round_end(points[last], -sideways[last])
    + back
    + round_end(points[0], sideways[0])
    + [out[0]]
}

// The points between the two ends of a half circle.
fn round_end(center: Vec, spoke: Vec) -> List<Vec> {
  List.filled_by(5, i => center + spoke.rotate(direction(F64(i + 1) * pi / 6.0)))
}
