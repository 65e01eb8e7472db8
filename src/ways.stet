// Finds the ways from the root that are wide enough for a runner, and which of them lead to bare
// room. They make a tree, which keeps to the middle of each margin and prefers the wide ones.
import ./bare { Extent }
import ./grid { Grid }
import ./page { Page }
import ./plane { Segment, Vec }
import ./plant { Plant }
import ./room { Room }
import ./route { Errand, Route }
import ./scroll { Spot }
import ./shape { Figure }
import ./work

// `room` has just the text and the border. The first waypoint is the root, and each other comes
// after the one that it's reached from.
pub type Ways {
  grid: Grid,
  room: Room,
  runner_room: F64,
  bare_distance: F64,  // It also sets the scale of what's narrow, near or by the root.
  curl_room: F64,      // It takes a runner to get through less.
  sight: F64,          // Whatever is this far from the vine is bare, so it doesn't matter how far.
  waypoints: List<Waypoint>,
  is_root_cramped: Bool = false,  // whether its margin is under two curls wide
}

// A cell on a way. `length` is how far the way has come from the root, and `narrow_for` how far
// since it last had room for a curl. If it's been excused, it needs no runner while the vine is no
// farther away than `excused_to`.
data Waypoint {
  cell: Int,
  from: Int,
  cost: F64,
  length: F64,
  narrow_for: F64,
  excused_to: F64? = none,
}

fn Waypoint.is_cheaper(self, other: Waypoint) -> Bool { @cost < other.cost }

fn Waypoint.is_excused(self, distance: F64) -> Bool {
  @excused_to is some(most) and distance <= most
}

// For a page whose root is clear of the text and the border.
pub fn Ways.new(page: Page) -> Ways {
  runner_room = page.runner_room()
  bare_distance = bare.distance_for_runners(page)
  var ways = Ways {
    grid: Grid(page, runner_room / 5.0),
    room: Room(page),
    runner_room,
    bare_distance,
    sight: 1.5 * bare_distance + page.stem_width + page.deepest_pocket(),
    curl_room: max(bare_distance, page.branching_curl()),
    waypoints: [],
  }

  ways.explore(ways.grid.cell_at(page.root_position()))
  ways.is_root_cramped = ways.waypoints.all(
    waypoint => not ways.is_by_root(waypoint)
      or ways.room.clearance(ways.grid.middle(waypoint.cell), ways.bare_distance)
        < ways.bare_distance
  )
  ways
}

// The narrowest margin has a cell with this much clearance, wherever the cells fall in it.
fn Ways.least_clearance(self) -> F64 { (@runner_room - 1.02 * @grid.step) / 2.0 }

// More clearance than this makes no difference to a runner.
fn Ways.most_clearance(self) -> F64 { 0.75 * @curl_room }

const neighbors = [(1, 0), (0, 1), (-1, 0), (0, -1), (1, 1), (-1, 1), (-1, -1), (1, -1)]

fn Ways.explore(edit self, root: Int) {
  var costs = List.filled(@grid.size(), F64.infinity())
  var clearances = List<F64?>.filled(@grid.size(), none)
  var frontier = Heap<Waypoint>()
  costs[root] = 0.0
  frontier.push(
    Waypoint { cell: root, from: 0, cost: 0.0, length: 0.0, narrow_for: @bare_distance },
    Waypoint.is_cheaper,
  )
  while frontier.pop(Waypoint.is_cheaper) is some(waypoint) {
    if waypoint.cost > costs[waypoint.cell] { continue }

    at = @grid.middle(waypoint.cell)
    for offset in neighbors {
      cell = @grid.beside(waypoint.cell, offset) else continue
      to = @grid.middle(cell)
      clearance = clearances[cell] else @room.clearance(to, @most_clearance())
      clearances[cell] = clearance
      step = (to - at).length()
      cost = waypoint.cost + step / clearance.powi(2)
      if not (cost < costs[cell]) { continue }

      // The root may be at a margin's edge, or in its corner.
      is_open = if (to - @grid.middle(root)).length() < @bare_distance {
        @room.is_clear(Segment { from: at, to }, 0.0)
      } else {
        clearance >= @least_clearance()
      }

      if not is_open { continue }

      costs[cell] = cost
      narrow_for = if clearance >= @bare_distance / 2.0 { 0.0 } else { waypoint.narrow_for + step }
      next = Waypoint {
        cell,
        from: @waypoints.size,
        cost,
        length: waypoint.length + step,
        narrow_for,
      }

      frontier.push(next, Waypoint.is_cheaper)
    }

    @waypoints.push(waypoint)
  }

  // From a root at the edge of a wide margin, a short way may keep to that edge.
  roomy = @waypoints
    .filter(waypoint => @is_by_root(waypoint) and waypoint.narrow_for == 0.0)
    .map(waypoint => @grid.middle(waypoint.cell))
  for i in 0..@waypoints.size {
    if @is_by_root(@waypoints[i])
        and roomy.any(at => (at - @position(i)).length() < @bare_distance) {
      @waypoints[i].narrow_for = 0.0
    }
  }
}

// How far each cell is from a plant's first few `stems`. A distance that's beyond the ways'
// `sight` may be too long.
pub data Cover { distances: List<F64>, stems: Int = 0 }

pub fn Ways.no_cover(self) -> Cover {
  Cover { distances: List.filled(@grid.size(), F64.infinity()) }
}

// Adds the stems that the plant has grown since, and returns the work that took. Roughly, each
// covers the points all along it, and the middle of its spiral.
pub fn Ways.catch_up(self, edit cover: Cover, plant: Plant) -> Int {
  var discs = List<Spot>()
  for i in cover.stems..plant.shoots.size {
    discs.append(@dots_along(plant.vine.stems[i].line.points.map(plane.from_point)))
    if plant.shoots[i].form is :curl(curl) { discs.push(Extent.middle.of(curl)) }
  }

  cover.stems = plant.shoots.size
  swept_cells = @grid.lower(edit cover.distances, discs, @sight)
  work.of_covering(swept_cells, discs.size)
}

pub fn Ways.cover_of(self, plant: Plant) -> Cover {
  var cover = @no_cover()
  _ = @catch_up(edit cover, plant)
  cover
}

fn Ways.dots_along(self, points: [Vec]) -> List<Spot> {
  plane.segments(points).flat_map(piece => {
    count = ((piece.to - piece.from).length() / @grid.step).to_int_clamped(0, 2000) + 1
    List.filled_by(count, i => Spot {
      center: piece.from.mix(piece.to, F64(i + 1) / F64(count)),
      radius: 0.0,
    })
  })
}

fn Ways.is_by_root(self, waypoint: Waypoint) -> Bool { waypoint.length < 2.0 * @bare_distance }

fn Ways.is_narrow(self, waypoint: Waypoint) -> Bool { waypoint.narrow_for > 0.75 * @bare_distance }

// What counts as bare, of the room that isn't excused. Usually a wide margin is let off by `slack`,
// which is for leaves that are still to come. With `all_room` it all counts, however near the vine.
pub type Demand = usual(slack: F64) | all_room

// A narrow margin is bare if its very edge is. Leaves lean away from the root, and leave room
// behind it that matters to a small margin, so there's no slack there.
fn Ways.is_bare(self, waypoint: Waypoint, distance: F64, demand: Demand) -> Bool {
  if waypoint.is_excused(distance) { return false }
  :usual(slack) = demand else return true

  most_slack = if @is_narrow(waypoint) {
    -@least_clearance()
  } else if @is_root_cramped and @is_by_root(waypoint) {
    0.0
  } else {
    slack
  }

  distance > @bare_distance + min(slack, most_slack)
}

// A leaf may reach where no stem does, so it takes a finished drawing to show what needs a runner.
// This excuses what the drawing covers. In a wide margin it excuses slivers too, wherever no more
// than `share` of the room within a large curl's width is bare.
pub fn Ways.excuse(edit self, page: Page, plant: Plant, leaves: [Figure], share: F64) {
  to_stems = @cover_of(plant).distances
  var to_drawing = copy to_stems
  _ = @grid.lower(edit to_drawing, leaves.flat_map(leaf => @dots_along(leaf.shape.outline)), @sight)
  for edit waypoint in @waypoints { waypoint.excused_to = none }

  // The cover has no width, and a sweep may find a distance that's too long by a cell's diagonal.
  error = 1.5 * @grid.step
  demand = Demand.usual(page.stem_width / 2.0 + error)
  is_bare = @waypoints.map(waypoint => @is_bare(waypoint, to_drawing[waypoint.cell], demand))
  cells = @waypoints.map(waypoint => waypoint.cell)
  var bare_cells = List<Int>()
  for i, cell in cells {
    if is_bare[i] { bare_cells.push(cell) }
  }

  room_around = @grid.counts_around(cells, page.widest_curl())
  bare_around = @grid.counts_around(bare_cells, page.widest_curl())
  for i, cell in cells {
    is_sliver =
      not @is_narrow(@waypoints[i]) and F64(bare_around[cell]) <= share * F64(room_around[cell])
    if is_sliver or not is_bare[i] { @waypoints[i].excused_to = to_stems[cell] + error }
  }
}

pub fn Ways.bare_count(self, cover: Cover, demand: Demand) -> Int {
  distances = cover.distances
  @waypoints.count(waypoint => @is_bare(waypoint, distances[waypoint.cell], demand))
}

// Those of the errands that have bare room anywhere along them.
pub fn Ways.still_bare(self, errands: [Errand], cover: Cover, demand: Demand) -> List<Errand> {
  distances = cover.distances
  errands.filter(errand => {
    var at = errand.goal
    while at > errand.bare
        and not @is_bare(@waypoints[at], distances[@waypoints[at].cell], demand) {
      at = @waypoints[at].from
    }

    @is_bare(@waypoints[at], distances[@waypoints[at].cell], demand)
  })
}

// Where a route's first bare waypoint may be.
pub type Scope = narrow_margins | any_margin

// The longest way that leaves the cover and passes bare room. It goes on to the end of that margin,
// or to where a way from the other side meets it. None goes where an errand is already `blocked`.
pub fn Ways.longest_route(
  self,
  cover: Cover,
  demand: Demand,
  blocked: [Errand] = [],
  scope: Scope = :any_margin,
) -> Route? {
  distances = cover.distances

  // For each waypoint, the last one on the way there that the vine touches, and the first bare one
  // since.
  var departures = List.filled(@waypoints.size, 0)
  var first_bare = List<Int?>.filled(@waypoints.size, none)
  var longest = 0.0, best: Errand? = none
  for i, waypoint in @waypoints {
    distance = distances[waypoint.cell]
    if @is_touched(distance) {
      departures[i] = i
      continue
    }

    departures[i] = departures[waypoint.from]
    first = first_bare[waypoint.from]
      else if @is_bare(waypoint, distance, demand) { i } else { continue }
    first_bare[i] = first
    length = waypoint.length - @waypoints[departures[i]].length
    if waypoint.is_excused(distance) and not @is_narrow(waypoint) { continue }
    if scope is :narrow_margins and not @is_narrow(@waypoints[first]) { continue }
    if length > longest
        and not blocked.any(errand => @distance(errand.bare, first) < @runner_room) {
      (longest, best) = (length, Errand { bare: first, goal: i })
    }
  }

  @route_for(try best, cover)
}

fn Ways.is_touched(self, distance: F64) -> Bool { distance < @runner_room / 2.0 }

// Whether an errand is only to a pocket or a corner of a wide margin. It ends soon after its first
// bare waypoint, and has come from the open.
pub fn Ways.is_for_pocket(self, errand: Errand, demand: Demand) -> Bool {
  :usual(slack) = demand else return false
  (first, goal) = (@waypoints[errand.bare], @waypoints[errand.goal])
  if @is_narrow(goal) or (@is_root_cramped and @is_by_root(first)) { return false }

  var before = errand.bare
  while before > 0 and @waypoints[before].length > first.length - @bare_distance {
    before = @waypoints[before].from
  }

  goal.length - first.length < @bare_distance + slack
    and @room.clearance(@position(before), @bare_distance) >= 0.75 * @bare_distance
}

// Whether two errands set off from about the same part of the vine.
pub fn Ways.are_near(self, errand: Errand, other: Errand) -> Bool {
  @distance(errand.bare, other.bare) < 3.0 * @bare_distance
}

fn Ways.distance(self, waypoint: Int, other: Int) -> F64 {
  (@position(waypoint) - @position(other)).length()
}

fn Ways.position(self, waypoint: Int) -> Vec { @grid.middle(@waypoints[waypoint].cell) }

pub fn Ways.route_for(self, errand: Errand, cover: Cover) -> Route {
  distances = cover.distances
  var departure = errand.bare
  while departure > 0 and not @is_touched(distances[@waypoints[departure].cell]) {
    departure = @waypoints[departure].from
  }

  var path: List<Int> = [errand.goal], at = errand.goal
  while at > 0 and @waypoints[at].length > @waypoints[departure].length - 2.0 * @bare_distance {
    at = @waypoints[at].from
    path.push(at)
  }

  path.reverse()
  stations = route.stations_along(
    path.map(waypoint => @position(waypoint)),
    @room,
    @grid.step,
    @most_clearance(),
  )
  Route {
    errand,
    turnoffs: route.turnoffs_along(stations, @room, @runner_room, @curl_room),
    stations,
    departure: path.count(waypoint => waypoint < departure),
    first_bare: path.count(waypoint => waypoint < errand.bare),
  }
}

pub fn Ways.cell_count(self) -> Int { @grid.size() }
