// Grows the vine. Roomy spots are filled first: each curl looks around itself for a spot of some
// size that a stem can reach, and settles for less only when no curl can do better.
import math { tau }
import random
import ./buds { Buds, Search }
import ./page { Page }
import ./parting
import ./plane { Segment, Vec, direction }
import ./plant { Plant, ground_of }
import ./ribbon
import ./room { MarkRange }
import ./runner { Span }
import ./scroll { Approach, Spot, Start }
import ./vine { Fork, Turn }
import ./wave { Launch }

pub table Stunted | message: LogLine {
  root_in_text    | "the root is inside a blocked area"
  root_crowded    | "the root is off the page, in its border, or too near a blocked area"
  no_room         | "there's no room for a curl near the root"
  no_runner_room  | "there's no room for a curl or for 10 mm of runner near the root"
}

// The curls that can be reached from the root. There may be none, if runners are still to come.
pub fn grow(page: Page, edit rng: random.Rng, is_wary: Bool) -> Plant {
  claim if succeeds { result.vine.ground == ground_of(page) }
  claim if succeeds {
    (result.vine.stems.size > 0 or page.runners) and result.vine.stalks.is_empty()
  }

  root = page.root_position()
  var plant = Plant(page, is_wary)
  if plant.room.is_blocked(root) { fail Stunted.root_in_text }
  if not plant.room.holds_disc(root, page.stem_width / 2.0) { fail Stunted.root_crowded }

  var buds = Buds(:root, page.widest_curl() / 2.0)
  spread(page, edit plant, edit buds, none, edit rng)
  if plant.shoots.is_empty() and not page.runners { fail Stunted.no_room }
  plant
}

// A little growth, to see where it leads. Only this many generations of new curls branch, and to
// spots of at most `radius`. The next generation keeps its buds for later.
pub data Probe { generations: Int, radius: F64 }

// Adds curls until no more fit, or until the probe is done.
pub fn spread(page: Page, edit plant: Plant, edit buds: Buds, probe: Probe?, edit rng: random.Rng) {
  var later = List<Search>()
  while buds.pop() is some(search) {
    if search.origin.is_root() and not plant.shoots.is_empty() { continue }
    if probe is some(limit) and search.generation > limit.generations {
      later.push(search)
    } else if find_curl(page, edit plant, search, edit rng) {
      // Not every curl aims as high, or an open page would fill with equal ones.
      var radius = page.widest_curl() * (1.0 - 0.25 * rng.float()) / 2.0
      if probe is some(limit) and search.generation < limit.generations {
        radius = min(radius, limit.radius)
      }

      buds.add(
        :curl(plant.shoots.size - 1),
        max(radius, page.smallest_curl / 2.0),
        search.generation + 1,
      )
      buds.push(search)
    } else if search.radius > page.smallest_curl / 2.0 {
      buds.push(Search { ..search, radius: max(search.radius * 0.94, page.smallest_curl / 2.0) })
    }
  }

  for search in later { buds.push(search) }
}

// A place where a stem could set off.
data Outlet { start: Start, fork: Fork? }

const most_misses = 8

// Adds a curl in the nearest free spot that a stem can reach, if there is one.
fn find_curl(page: Page, edit plant: Plant, search: Search, edit rng: random.Rng) -> Bool {
  at_root = Spot { center: page.root_position(), radius: 0.0 }
  (around, outlets) = match search.origin {
    :root => (at_root, root_outlets(page))
    :root_by_chance => (at_root, rng.sample(root_outlets(page), 8))
    :curl(parent) => (plant.curl(parent).spot, outlets_of(plant, parent))
    :runner(parent, span) => {
      (middle, _) = plant.course_at(Fork { parent, point: span.middle() })
      (Spot { center: middle, radius: 0.0 }, outlets_on(plant, parent, span))
    }
  }

  // A spiral falls away from its spot's rim, so a child can sit a little inside that.
  extra_gap = max(page.curl_gap - page.gap, 0.0)
  touching = 0.8 * around.radius
    + search.radius
    + if search.origin.is_root() { 0.0 } else { page.gap + extra_gap }

  // There may be thousands of free spots beyond a wall, so a few on each ring stand for the rest.
  // All are tried before giving up: for the smallest curl, and before a root is refused.
  is_thorough = search.origin.is_root() or search.radius <= page.smallest_curl / 2.0
  var slack = search.range.nearest
  while slack <= search.range.farthest {
    distance = touching + slack * (search.radius + 0.2 * around.radius)
    var misses = 0
    for center in ring(around.center, distance, search.radius, edit rng) {
      plant.add_work(1)
      is_free = plant.room.holds_disc(center, search.radius)
        and plant.room.has_elbow_room(center, search.radius, extra_gap)
      if not is_free { continue }

      plant.add_work(outlets.size)
      if join(page, edit plant, outlets, Spot { center, radius: search.radius }) { return true }
      misses += 1
      if misses == most_misses and not is_thorough { break }
    }

    slack += search.range.step
  }

  false
}

// Places on a circle, in a random order, that are close enough together to find a spot of this
// radius.
fn ring(center: Vec, distance: F64, spot_radius: F64, edit rng: random.Rng) -> List<Vec> {
  count = (tau * distance / (0.12 * spot_radius)).to_int_clamped(24, 240)
  phase = rng.float()
  var places =
    List.filled_by(count, i => center + direction((F64(i) + phase) * tau / F64(count)) * distance)
  rng.shuffle(edit places)
  places
}

fn root_outlets(page: Page) -> List<Outlet> {
  List.filled_by(72, i => {
    heading = direction(F64(i / 2) * tau / 36.0)
    Outlet { start: Start { at: page.root_position(), heading, turn: Turn.all[i % 2] }, fork: none }
  })
}

fn outlets_of(plant: Plant, parent: Int) -> List<Outlet> {
  match plant.shoots[parent].form {
    :curl(curl) =>
      outlets_on(plant, parent, Span { first: 2, last: curl.last_fork, turn: curl.arc.start.turn })
    :runner(runner) => runner.bends.flat_map(bend => outlets_on(plant, parent, bend.inside()))
  }
}

fn outlets_on(plant: Plant, parent: Int, span: Span) -> List<Outlet> {
  var outlets = List<Outlet>()
  for point in span.first..=span.last {
    fork = Fork { parent, point }
    (at, heading) = plant.course_at(fork)
    outlets.push(Outlet { start: Start { at, heading, turn: span.turn.opposite() }, fork })
  }

  outlets
}

// Every place within `distance` of a point where a runner could leave the vine, or the root.
pub fn launches_near(page: Page, plant: Plant, point: Vec, distance: F64) -> List<Launch> {
  branches = List
    .filled_by(plant.shoots.size, parent => parent)
    .flat_map(parent => outlets_of(plant, parent))
    .filter(outlet => (outlet.start.at - point).length() < distance)
    .map(outlet => Launch {
      start: outlet.start,
      fork: outlet.fork,
      parting: parting.marks_for_branch(page, plant, outlet.fork),
      is_mid_bend: true,
    })

  branches
    + root_launches(page, plant).filter(launch => (launch.start.at - point).length() < distance)
}

// The first runner may set off any way, and a second straight back from it.
fn root_launches(page: Page, plant: Plant) -> List<Launch> {
  first = plant.shoots.first() else return root_outlets(page)
    .map(outlet => Launch { start: outlet.start, fork: none, parting: room.no_marks })

  :runner(runner) = first.form else return []
  if plant.vine.stems.count(stem => stem.fork is none) > 1 { return [] }

  at = page.root_position()
  heading = (at - runner.points[1]).normalize_or_zero()
  near = runner.points.find_where(point => (point - at).length() > page.gap + runner.width)
  first_runner = MarkRange {
    first: first.first_mark,
    last: first.first_mark + (near else runner.points.size - 1) - 1,
  }

  Turn.all.map(turn => Launch {
    start: Start { at, heading, turn },
    fork: none,
    parting: first_runner,
    is_mid_bend: turn != runner.bends[0].turn,
  })
}

// Joins a free spot to the vine by the most graceful arc that has a clear way there.
fn join(page: Page, edit plant: Plant, outlets: [Outlet], spot: Spot) -> Bool {
  in_proportion = page.stem_width * (2.0 * spot.radius / page.widest_curl()).sqrt()
  width = in_proportion.clamp(ribbon.thinnest, spot.radius / 6.0)
  center_line = Spot { ..spot, radius: spot.radius - width / 2.0 }
  var ways =
    outlets.filter_map(outlet => (try scroll.approach(outlet.start, center_line), outlet.fork))
  ways.sort_by(((arc, _)) => (arc.radius / (1.7 * spot.radius)).ln().abs())
  for (arc, fork) in ways {
    if has_clear_way(page, plant, arc, fork, width) and plant.add_curl(page, arc, fork, width) {
      return true
    }
  }

  false
}

fn has_clear_way(page: Page, plant: Plant, arc: Approach, fork: Fork?, width: F64) -> Bool {
  own_parent = parting.marks_for_branch(page, plant, fork)

  // Most arcs are blocked, and their middle usually shows it at little cost.
  if not plant.room.is_clear(Segment.dot(arc.middle()), width / 2.0, own_parent) { return false }
  plane.segments(arc.points()).all(piece => plant.room.is_clear(piece, width / 2.0, own_parent))
}
