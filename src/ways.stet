// Finds the ways from the root that are wide enough for a runner, and which of them lead to bare
// room. They make a tree, which keeps to the middle of each margin and prefers the wide ones.
import ./grid { Grid }
import ./page { Page }
import ./plane { Segment, Vec }
import ./plant { Plant }
import ./room { Room }
import ./route { Errand, Route }
import ./scroll { Spot }
import ./shape { Figure }
import ./work

// `room` has just the text and the border. A place is bare if it's farther than `reach` from the
// vine. The first place is the root, and each other comes after the one that it's reached from.
pub type Ways {
  grid: Grid,
  room: Room,
  runner_room: F64,
  reach: F64,
  curl_room: F64,  // It takes a runner to get through less.
  sight: F64,      // Whatever is this far from the vine is bare, so it doesn't matter how far.
  places: List<Place>,
  is_root_cramped: Bool = false,  // whether its margin is under two curls wide
}

// `length` is how far the way has come from the root, and `narrow_for` how far since it last had
// room for a curl. If it's been excused, it needs no runner while the vine is no farther away
// than `excused_to`.
data Place {
  cell: Int,
  from: Int,
  cost: F64,
  length: F64,
  narrow_for: F64,
  excused_to: F64? = none,
}

fn Place.is_cheaper(self, other: Place) -> Bool { @cost < other.cost }

fn Place.is_excused(self, distance: F64) -> Bool { @excused_to is some(most) and distance <= most }

// For a page whose root is clear of the text and the border.
pub fn Ways.new(page: Page) -> Ways {
  runner_room = page.runner_room()
  reach = max(page.smallest_curl, 2.0 * runner_room)
  var ways = Ways {
    grid: Grid(page, runner_room / 5.0),
    room: Room(page),
    runner_room,
    reach,
    sight: 1.5 * reach + page.stem_width + page.deepest_pocket(),
    curl_room: max(reach, page.branching_curl()),
    places: [],
  }

  ways.explore(ways.grid.cell_at(page.root_position()))
  ways.is_root_cramped = ways.places.all(
    place => not ways.is_by_root(place)
      or ways.room.clearance(ways.grid.middle(place.cell), ways.reach) < ways.reach
  )
  ways
}

// The narrowest margin has a cell with this much clearance, wherever the cells fall in it.
fn Ways.least_clearance(self) -> F64 { (@runner_room - 1.02 * @grid.step) / 2.0 }

// More clearance than this makes no difference to a runner.
fn Ways.most_clearance(self) -> F64 { 0.75 * @curl_room }

const neighbors = [(1, 0), (0, 1), (-1, 0), (0, -1), (1, 1), (-1, 1), (-1, -1), (1, -1)]

fn Ways.explore(edit self, root: Int) {
  var costs = List.filled(@grid.size(), F64.infinity())
  var clearances = List<F64?>.filled(@grid.size(), none)
  var frontier = Heap<Place>()
  costs[root] = 0.0
  frontier.push(
    Place { cell: root, from: 0, cost: 0.0, length: 0.0, narrow_for: @reach },
    Place.is_cheaper,
  )
  while frontier.pop(Place.is_cheaper) is some(place) {
    if place.cost > costs[place.cell] { continue }

    at = @grid.middle(place.cell)
    for offset in neighbors {
      cell = @grid.beside(place.cell, offset) else continue
      to = @grid.middle(cell)
      clearance = clearances[cell] else @room.clearance(to, @most_clearance())
      clearances[cell] = clearance
      step = (to - at).length()
      cost = place.cost + step / clearance.powi(2)
      if not (cost < costs[cell]) { continue }

      // The root may be at a margin's edge, or in its corner.
      is_open = if (to - @grid.middle(root)).length() < @reach {
        @room.is_clear(Segment { from: at, to }, 0.0)
      } else {
        clearance >= @least_clearance()
      }

      if not is_open { continue }

      costs[cell] = cost
      narrow_for = if clearance >= @reach / 2.0 { 0.0 } else { place.narrow_for + step }
      next = Place { cell, from: @places.size, cost, length: place.length + step, narrow_for }
      frontier.push(next, Place.is_cheaper)
    }

    @places.push(place)
  }

  // From a root at the edge of a wide margin, a short way may keep to that edge.
  roomy = @places
    .filter(place => @is_by_root(place) and place.narrow_for == 0.0)
    .map(place => @grid.middle(place.cell))
  for i in 0..@places.size {
    if @is_by_root(@places[i]) and roomy.any(at => (at - @position(i)).length() < @reach) {
      @places[i].narrow_for = 0.0
    }
  }
}

// How far each cell is from a plant's first few `stems`. A distance that's beyond the ways'
// `sight` may be too long.
pub data Cover { distances: List<F64>, stems: Int = 0 }

pub fn Ways.no_cover(self) -> Cover {
  Cover { distances: List.filled(@grid.size(), F64.infinity()) }
}

// Adds the stems that the plant has grown since, and returns the work that took. Roughly, each
// covers the points all along it, and the middle of its spiral.
pub fn Ways.catch_up(self, edit cover: Cover, plant: Plant) -> Int {
  var discs = List<Spot>()
  for i in cover.stems..plant.shoots.size {
    discs.append(@dots_along(plant.vine.stems[i].line.points.map(plane.from_point)))
    if plant.shoots[i].form is :curl(curl) {
      discs.push(Spot { ..curl.spot, radius: 0.6 * curl.spot.radius })
    }
  }

  cover.stems = plant.shoots.size
  swept_cells = @grid.lower(edit cover.distances, discs, @sight)
  work.of_covering(swept_cells, discs.size)
}

pub fn Ways.cover_of(self, plant: Plant) -> Cover {
  var cover = @no_cover()
  _ = @catch_up(edit cover, plant)
  cover
}

fn Ways.dots_along(self, points: [Vec]) -> List<Spot> {
  plane.segments(points).flat_map(piece => {
    count = ((piece.to - piece.from).length() / @grid.step).to_int_clamped(0, 2000) + 1
    List.filled_by(count, i => Spot {
      center: piece.from.mix(piece.to, F64(i + 1) / F64(count)),
      radius: 0.0,
    })
  })
}

fn Ways.is_by_root(self, place: Place) -> Bool { place.length < 2.0 * @reach }

fn Ways.is_narrow(self, place: Place) -> Bool { place.narrow_for > 0.75 * @reach }

// What counts as bare, of the room that isn't excused. Usually a wide margin is let off by `slack`,
// which is for leaves that are still to come. With `all_room` it all counts, however near the vine.
pub type Demand = usual(slack: F64) | all_room

// A narrow margin is bare if its very edge is. Leaves lean away from the root, and leave room
// behind it that matters to a small margin, so there's no slack there.
fn Ways.is_bare(self, place: Place, distance: F64, demand: Demand) -> Bool {
  if place.is_excused(distance) { return false }
  :usual(slack) = demand else return true

  most_slack = if @is_narrow(place) {
    -@least_clearance()
  } else if @is_root_cramped and @is_by_root(place) {
    0.0
  } else {
    slack
  }

  distance > @reach + min(slack, most_slack)
}

// A leaf may reach where no stem does, so it takes a finished drawing to show what needs a runner.
// This excuses what the drawing covers. In a wide margin it excuses slivers too, wherever no more
// than `share` of the room within a large curl's width is bare.
pub fn Ways.excuse(edit self, page: Page, plant: Plant, leaves: [Figure], share: F64) {
  to_stems = @cover_of(plant).distances
  var to_drawing = copy to_stems
  _ = @grid.lower(edit to_drawing, leaves.flat_map(leaf => @dots_along(leaf.shape.outline)), @sight)
  for edit place in @places { place.excused_to = none }

  // The cover has no width, and a sweep may find a distance that's too long by a cell's diagonal.
  error = 1.5 * @grid.step
  demand = Demand.usual(page.stem_width / 2.0 + error)
  is_bare = @places.map(place => @is_bare(place, to_drawing[place.cell], demand))
  cells = @places.map(place => place.cell)
  var bare_cells = List<Int>()
  for i, cell in cells {
    if is_bare[i] { bare_cells.push(cell) }
  }

  room_around = @grid.counts_around(cells, page.widest_curl())
  bare_around = @grid.counts_around(bare_cells, page.widest_curl())
  for i, cell in cells {
    is_sliver =
      not @is_narrow(@places[i]) and F64(bare_around[cell]) <= share * F64(room_around[cell])
    if is_sliver or not is_bare[i] { @places[i].excused_to = to_stems[cell] + error }
  }
}

pub fn Ways.bare_count(self, cover: Cover, demand: Demand) -> Int {
  distances = cover.distances
  @places.count(place => @is_bare(place, distances[place.cell], demand))
}

// Those of the errands that have bare room anywhere along them.
pub fn Ways.still_bare(self, errands: [Errand], cover: Cover, demand: Demand) -> List<Errand> {
  distances = cover.distances
  errands.filter(errand => {
    var at = errand.goal
    while at > errand.bare and not @is_bare(@places[at], distances[@places[at].cell], demand) {
      at = @places[at].from
    }

    @is_bare(@places[at], distances[@places[at].cell], demand)
  })
}

// Where a route's first bare place may be.
pub type Scope = narrow_margins | any_margin

// The longest way that leaves the cover and passes bare room. It goes on to the end of that margin,
// or to where a way from the other side meets it. None goes where an errand is already `blocked`.
pub fn Ways.longest_route(
  self,
  cover: Cover,
  demand: Demand,
  blocked: [Errand] = [],
  scope: Scope = :any_margin,
) -> Route? {
  distances = cover.distances

  // For each place, the last one on the way there that the vine touches, and the first bare one
  // since.
  var departures = List.filled(@places.size, 0), first_bare = List<Int?>.filled(@places.size, none)
  var longest = 0.0, best: Errand? = none
  for i, place in @places {
    distance = distances[place.cell]
    if @is_touched(distance) {
      departures[i] = i
      continue
    }

    departures[i] = departures[place.from]
    bare = first_bare[place.from] else if @is_bare(place, distance, demand) { i } else { continue }
    first_bare[i] = bare
    length = place.length - @places[departures[i]].length
    if place.is_excused(distance) and not @is_narrow(place) { continue }
    if scope is :narrow_margins and not @is_narrow(@places[bare]) { continue }
    if length > longest and not blocked.any(errand => @distance(errand.bare, bare) < @runner_room) {
      (longest, best) = (length, Errand { bare, goal: i })
    }
  }

  @route_for(try best, cover)
}

fn Ways.is_touched(self, distance: F64) -> Bool { distance < @runner_room / 2.0 }

// Whether an errand is only to a pocket or a corner of a wide margin. It ends soon after its first
// bare place, and has come from the open.
pub fn Ways.is_for_pocket(self, errand: Errand, demand: Demand) -> Bool {
  :usual(slack) = demand else return false
  (bare, goal) = (@places[errand.bare], @places[errand.goal])
  if @is_narrow(goal) or (@is_root_cramped and @is_by_root(bare)) { return false }

  var before = errand.bare
  while before > 0 and @places[before].length > bare.length - @reach {
    before = @places[before].from
  }

  goal.length - bare.length < @reach + slack
    and @room.clearance(@position(before), @reach) >= 0.75 * @reach
}

// Whether two errands set off from about the same part of the vine.
pub fn Ways.are_near(self, errand: Errand, other: Errand) -> Bool {
  @distance(errand.bare, other.bare) < 3.0 * @reach
}

fn Ways.distance(self, place: Int, other: Int) -> F64 {
  (@position(place) - @position(other)).length()
}

fn Ways.position(self, place: Int) -> Vec { @grid.middle(@places[place].cell) }

pub fn Ways.route_for(self, errand: Errand, cover: Cover) -> Route {
  distances = cover.distances
  var departure = errand.bare
  while departure > 0 and not @is_touched(distances[@places[departure].cell]) {
    departure = @places[departure].from
  }

  var path: List<Int> = [errand.goal], at = errand.goal
  while at > 0 and @places[at].length > @places[departure].length - 2.0 * @reach {
    at = @places[at].from
    path.push(at)
  }

  path.reverse()
  stations =
    route.stations_along(path.map(place => @position(place)), @room, @grid.step, @most_clearance())
  Route {
    errand,
    turnoffs: route.turnoffs_along(stations, @room, @runner_room, @curl_room),
    stations,
    departure: path.count(place => place < departure),
    first_bare: path.count(place => place < errand.bare),
  }
}

pub fn Ways.cell_count(self) -> Int { @grid.size() }
