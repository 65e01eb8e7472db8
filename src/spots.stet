// Looks for a free spot for one curl, and for an arc that joins it to the vine.
import math { tau }
import random
import ./bare { Extent }
import ./buds { Search }
import ./outlet { Outlet, outlets_of, outlets_on, root_outlets }
import ./page { Page }
import ./parting
import ./plane { Segment, Vec, direction }
import ./plant { Plant }
import ./ribbon
import ./scroll { Approach, Spot }
import ./vine { Fork }
import ./work

const most_misses = 8

// Adds a curl in the nearest free spot that a stem can reach, if there is one.
pub fn fill_nearest(page: Page, edit plant: Plant, search: Search, edit rng: random.Rng) -> Bool {
  at_root = Spot { center: page.root_position(), radius: 0.0 }
  (around, outlets) = match search.origin {
    :root => (at_root, root_outlets(page))
    :root_by_chance => (at_root, rng.sample(root_outlets(page), 8))
    :curl(parent) => (plant.curl(parent).spot, outlets_of(plant, parent))
    :runner(parent, span) => {
      (middle, _) = plant.course_at(Fork { parent, point: span.middle() })
      (Spot { center: middle, radius: 0.0 }, outlets_on(plant, parent, span))
    }
  }

  // A spiral falls away from its spot's rim, so a child can sit a little inside that.
  extra_gap = max(page.curl_gap - page.gap, 0.0)
  touching = Extent.outer_turn.share_of_radius * around.radius
    + search.radius
    + if search.origin.is_root() { 0.0 } else { page.gap + extra_gap }

  // There may be thousands of free spots beyond a wall, so a few on each ring stand for the rest.
  // All are tried before giving up: for the smallest curl, and before a root is refused.
  is_thorough = search.origin.is_root() or search.radius <= page.smallest_curl / 2.0
  var slack = search.range.nearest
  while slack <= search.range.farthest {
    distance = touching + slack * (search.radius + 0.2 * around.radius)
    var misses = 0
    for center in ring(around.center, distance, search.radius, edit rng) {
      plant.add_work(work.of_looking)
      is_free = plant.room.holds_disc(center, search.radius)
        and plant.room.has_elbow_room(center, search.radius, extra_gap)
      if not is_free { continue }

      plant.add_work(work.of_joining(outlets.size))
      if join(page, edit plant, outlets, Spot { center, radius: search.radius }) { return true }
      misses += 1
      if misses == most_misses and not is_thorough { break }
    }

    slack += search.range.step
  }

  false
}

// Places on a circle, in a random order, that are close enough together to find a spot of this
// radius.
fn ring(center: Vec, distance: F64, spot_radius: F64, edit rng: random.Rng) -> List<Vec> {
  count = (tau * distance / (0.12 * spot_radius)).to_int_clamped(24, 240)
  phase = rng.float()
  var places =
    List.filled_by(count, i => center + direction((F64(i) + phase) * tau / F64(count)) * distance)
  rng.shuffle(edit places)
  places
}

// Joins a free spot to the vine by the most graceful arc that has a clear way there.
fn join(page: Page, edit plant: Plant, outlets: [Outlet], spot: Spot) -> Bool {
  in_proportion = page.stem_width * (2.0 * spot.radius / page.widest_curl()).sqrt()
  width = in_proportion.clamp(ribbon.thinnest, spot.radius / 6.0)
  center_line = Spot { ..spot, radius: spot.radius - width / 2.0 }
  var ways =
    outlets.filter_map(outlet => (try scroll.approach(outlet.start, center_line), outlet.fork))
  ways.sort_by(((arc, _)) => (arc.radius / (1.7 * spot.radius)).ln().abs())
  for (arc, fork) in ways {
    if has_clear_way(page, plant, arc, fork, width) and plant.add_curl(page, arc, fork, width) {
      return true
    }
  }

  false
}

fn has_clear_way(page: Page, plant: Plant, arc: Approach, fork: Fork?, width: F64) -> Bool {
  own_parent = parting.marks_for_branch(page, plant, fork)

  // Most arcs are blocked, and their middle usually shows it at little cost.
  if not plant.room.is_clear(Segment.dot(arc.middle()), width / 2.0, own_parent) { return false }
  plane.segments(arc.points()).all(piece => plant.room.is_clear(piece, width / 2.0, own_parent))
}
