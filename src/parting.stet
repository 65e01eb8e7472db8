// How a branch or a stalk parts from its parent. It's let off the gap near the fork, but mustn't
// come back.
import ./page { Page }
import ./plane { Segment, Vec }
import ./plant { Plant }
import ./room { MarkRange }
import ./vine { Fork }

// A branch or a stalk starts on a stem, and takes about this many of its pieces to draw clear.
pub const pieces_to_part = 16

// The room's marks that a stalk growing from this place needn't keep its gap from.
pub fn marks_for_stalk(plant: Plant, place: Fork) -> MarkRange {
  shoot = plant.shoots[place.parent]
  MarkRange {
    first: shoot.first_mark + max(place.point - pieces_to_part, 0),
    last: shoot.first_mark + min(place.point + pieces_to_part, shoot.widths.size - 1) - 1,
  }
}

// The room's marks that a branch needn't keep its gap from: its parent's stem, from just before the
// fork to the end of that bend, which on a curl is the tip. That far the two bend apart, so a
// branch can't come back to the inner turn.
pub fn marks_for_branch(page: Page, plant: Plant, place: Fork?) -> MarkRange {
  fork = place else return room.no_marks
  shoot = plant.shoots[fork.parent]
  points = plant.vine.stems[fork.parent].line.points
  at = plane.from_point(points[fork.point])

  // On a very large curl, a wide gap spans more than the usual count of pieces.
  var first = max(fork.point - pieces_to_part, 0)
  while first > 0 and (plane.from_point(points[first]) - at).length() < page.gap + page.stem_width {
    first -= 1
  }

  last = match shoot.form {
    :curl(_) => points.size - 1
    :runner(runner) => runner.bend_at(fork.point).last
  }

  MarkRange { first: shoot.first_mark + first, last: shoot.first_mark + last - 1 }
}

// Whether any curl touches its parent a second time.
pub fn has_curl_that_comes_back(page: Page, plant: Plant) -> Bool {
  any i, shoot in plant.shoots {
    shoot.form is :curl(curl)
      and comes_back(page, plant, plant.vine.stems[i].fork, curl.arc.points(), shoot.widths)
  }
}

// Whether a branch's first arc touches its parent a second time, behind the fork. Where the gap is
// about as wide as a curl, it's let off that much of its parent.
pub fn comes_back(page: Page, plant: Plant, place: Fork?, arc: [Vec], widths: [F64]) -> Bool {
  fork = place else return false
  parent = plant.shoots[fork.parent]
  points = plant.vine.stems[fork.parent].line.points
  pieces = plane.segments(arc)
  var has_parted = false
  for i in reverse marks_for_branch(page, plant, fork).first - parent.first_mark..fork.point {
    behind = Segment { from: plane.from_point(points[i]), to: plane.from_point(points[i + 1]) }
    touches = any j in 0..pieces.size {
      across = max(widths[j], widths[j + 1]) + max(parent.widths[i], parent.widths[i + 1])
      pieces[j].distance(behind) < across / 2.0 + plane.rounding
    }

    if touches and has_parted { return true }
    has_parted = has_parted or not touches
  }

  false
}
