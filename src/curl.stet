// A curl as it's drawn: an arc that swells, a spiral that tapers, and an eye for its flower.
import ./page { Page }
import ./plane { Segment, Vec }
import ./room { Room }
import ./scroll { Approach, Spot }

pub data Curl {
  spot: Spot,
  arc: Approach,
  width: F64,      // that the stem swells to
  last_fork: Int,  // Branches leave from the outside of the spiral, up to this point.
  eye: Eye,
}

// The room for a flower in the middle of a spiral, as radii. `kept` is set aside when the curl is
// added, and the flower opens as far toward `full` as the finished vine allows.
pub data Eye { kept: F64, full: F64 }

// A curl that's ready to be added to a plant. It has a width at each point of its center line.
pub data NewCurl { curl: Curl, points: List<Vec>, widths: List<F64> }

pub fn NewCurl.new(page: Page, arc: Approach, first_width: F64, width: F64) -> NewCurl {
  turns = turns_for(page, arc.spot.radius / width)
  lead_in = arc.points()
  spiral = arc.spiral(turns)
  swelling = List.filled_by(
    lead_in.size,
    i => first_width + (width - first_width) * F64(i) / F64(lead_in.size - 1),
  )
  tapering =
    List.filled_by(spiral.size, i => width * (1.0 - 0.55 * (F64(i + 1) / F64(spiral.size)).powi(2)))

  last_fork = lead_in.size
    + (F64(spiral.size) * scroll.outer_turns / turns).to_int_clamped(0, spiral.size - 2)
  eye = eye_of(arc.spot, turns, page.gap + width / 2.0)
  NewCurl {
    curl: Curl { spot: arc.spot, arc, width, last_fork, eye },
    points: lead_in + spiral,
    widths: swelling + tapering,
  }
}

// The eye is in the spot, so it's clear of all that came before. This keeps later stems off it.
pub fn Curl.mark_eye(self, edit room: Room, gap: F64) {
  room.mark(Segment.dot(@spot.center), @eye.kept + plane.rounding + gap)
}

// A thin stem can wind more often in its spot. One that ends in a flower winds less, to leave room.
fn turns_for(page: Page, radius_in_widths: F64) -> F64 {
  (1.0 + 0.075 * radius_in_widths).clamp(1.2, if page.flowers.is_empty() { 2.2 } else { 1.7 })
}

// A flower covers the end of its own stem, and stays inside the outer turn, which is where other
// stems branch off. Keeping all of its room and a wide gap too would leave them no place to start.
fn eye_of(spot: Spot, turns: F64, branch_clearance: F64) -> Eye {
  outer_turn = scroll.spiral_radius(scroll.outer_turns / turns)
  full = spot.radius * (outer_turn - 0.22).clamp(0.24, 0.48)
  inside_branches = spot.radius * outer_turn - branch_clearance
  Eye { kept: inside_branches.clamp(smallest_berry * spot.radius, full), full }
}

// This share of its spot's radius just covers the end of the stem.
const smallest_berry = 0.15
