// Where a runner could set off, and which of those places to try.
import random
import ./outlet { outlets_of, root_outlets }
import ./page { Page }
import ./parting
import ./plant { Plant }
import ./room { MarkRange, no_marks }
import ./route { Route }
import ./scroll { Start }
import ./vine { Turn }
import ./wave { Bend, Launch }

// Every launch from the vine or the root that's near where the route leaves the vine.
pub fn for_route(page: Page, plant: Plant, route: Route) -> List<Launch> {
  departure = route.stations[route.departure].at
  distance = 5.0 * page.runner_room()
  branches = List
    .filled_by(plant.shoots.size, parent => parent)
    .flat_map(parent => outlets_of(plant, parent))
    .filter(outlet => (outlet.start.at - departure).length() < distance)
    .map(outlet => Launch {
      start: outlet.start,
      fork: outlet.fork,
      parting: parting.marks_for_branch(page, plant, outlet.fork),
      is_mid_bend: true,
    })

  branches
    + at_root(page, plant).filter(launch => (launch.start.at - departure).length() < distance)
}

// The first runner may set off any way, and a second straight back from it.
fn at_root(page: Page, plant: Plant) -> List<Launch> {
  first = plant.shoots.first() else return root_outlets(page)
    .map(outlet => Launch { start: outlet.start, fork: none, parting: no_marks })

  :runner(runner) = first.form else return []
  if plant.vine.stems.count(stem => stem.fork is none) > 1 { return [] }

  at = page.root_position()
  heading = (at - runner.points[1]).normalize_or_zero()
  near = runner.points.find_where(point => (point - at).length() > page.gap + runner.width)
  first_runner = MarkRange {
    first: first.first_mark,
    last: first.first_mark + (near else runner.points.size - 1) - 1,
  }

  Turn.all.map(turn => Launch {
    start: Start { at, heading, turn },
    fork: none,
    parting: first_runner,
    is_mid_bend: turn != runner.bends[0].turn,
  })
}

// The first runner leaves room behind it for a second, if it can.
pub fn two_way(page: Page, plant: Plant, launches: [Launch]) -> List<Launch> {
  if not plant.shoots.is_empty() { return launches }

  open_behind = launches.filter(launch => {
    behind = Turn.all.map(turn => Start { ..launch.start, heading: -launch.start.heading, turn })
    can_bend(page, plant, launch.start, 1.0)
      and behind.any(start => can_bend(page, plant, start, 1.0))
  })

  if open_behind.is_empty() { launches } else { open_behind }
}

// At a corner or a junction, a heading that the search wouldn't choose may be the one that lets the
// vine go every way.
pub fn few_ways_out(
  page: Page,
  plant: Plant,
  launches: [Launch],
  edit rng: random.Rng,
) -> List<Launch> {
  open = if rng.chance(0.5) {
    two_way(page, plant, launches)
  } else {
    launches.filter(launch => can_bend(page, plant, launch.start, 0.45))
  }

  rng.sample(open, min(open.size, 1 + rng.below(6)))
}

// Whether there's room to begin a bend whose radius is this share of the page's `runner_room`.
fn can_bend(page: Page, plant: Plant, start: Start, share: F64) -> Bool {
  bend = Bend { start, radius: share * page.runner_room(), sweep: 0.8 }
  bend.is_clear(plant.room, page.runner_width(), no_marks)
}
