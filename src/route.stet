// The center line of a margin, which a runner waves along.
import ./page { Page }
import ./plane { Segment, Vec }
import ./room { Room }

// `heading` has a length of 1, and `half_room` is the distance to the nearest text or border.
pub data Station { at: Vec, heading: Vec, half_room: F64 }

// How far a point is to the right of the center line.
pub fn Station.offset(self, point: Vec) -> F64 { @heading.cross(point - @at) }

// The stations are about a fifth of the page's `runner_room` apart. They begin a little way back
// inside the vine, leave it at the one numbered `departure`, and come to bare room at `first_bare`.
pub data Route {
  errand: Errand,
  stations: List<Station>,
  departure: Int,
  first_bare: Int,
  turnoffs: List<Turnoff>,
}

// What a route is for, which stays the same when the vine is cut back. These are the numbers of two
// waypoints in ways.stet: the first that's bare, and the last.
pub data Errand { bare: Int, goal: Int }

// The mouth of another way, beside a station. `side` is 1 for the right, and -1 for the left.
pub data Turnoff { station: Int, side: F64 }

// Turns a path from cell to cell into a smooth line, midway between the margin's sides. `room` has
// just the text and the border.
pub fn stations_along(take path: List<Vec>, room: Room, step: F64, most: F64) -> List<Station> {
  for _ in 0..3 {
    smooth(edit path)
    path = List.filled_by(path.size, i => {
      sideways = heading_at(path, i).perpendicular()
      right = room.clearance(path[i] + sideways * step, most)
      left = room.clearance(path[i] - sideways * step, most)
      path[i] + sideways * ((right - left) / 2.0)
    })
  }

  smooth(edit path)
  List.filled_by(path.size, i => Station {
    at: path[i],
    heading: heading_at(path, i),
    half_room: room.clearance(path[i], most),
  })
}

fn smooth(edit path: List<Vec>) {
  for _ in 0..4 {
    before = copy path
    for i in 1..path.size - 1 {
      path[i] = before[i].mix(before[i - 1].mix(before[i + 1], 0.5), 0.5)
    }
  }
}

fn heading_at(path: [Vec], i: Int) -> Vec {
  (path[min(i + 2, path.size - 1)] - path[max(i - 2, 0)]).normalize_or_zero()
}

// The middle of each stretch of a narrow margin where there's a clear way out to one side.
pub fn turnoffs_along(
  stations: [Station],
  room: Room,
  runner_room: F64,
  curl_room: F64,
) -> List<Turnoff> {
  var turnoffs = List<Turnoff>()
  for side in [1.0, -1.0] {
    var first = 0
    for i, station in stations {
      to = station.at + station.heading.perpendicular() * (side * (station.half_room + runner_room))
      is_open = station.half_room < 0.7 * curl_room
        and room.is_clear(Segment { from: station.at, to }, 0.2 * runner_room)
      if is_open { continue }

      if first < i {
        turnoffs.push(Turnoff { station: (first + i - 1) / 2, side })
      }

      first = i + 1
    }
  }

  // At a crossing, the runner swings out to one side and then to the other.
  turnoffs.map(turnoff => {
    is_crossing = turnoffs.any(
      other => other.side != turnoff.side and (other.station - turnoff.station).abs() < 6
    )
    shift = if not is_crossing { 0 } else if turnoff.side > 0.0 { -4 } else { 3 }
    Turnoff { ..turnoff, station: turnoff.station + shift }
  })
}

// Whether it leaves the vine at the root, or just beside it.
pub fn Route.is_at_root(self, page: Page) -> Bool {
  (@stations[@departure].at - page.root_position()).length() < 2.0 * page.runner_room()
}

// Whether it passes more room than the largest curl leaves, before its first bare place.
pub fn Route.crosses_wide_room(self, page: Page) -> Bool {
  wide = @stations[@departure..@first_bare].count(
    station => station.half_room > 0.55 * page.branching_curl()
  )
  F64(wide) * page.runner_room() / 5.0 > page.widest_curl() + page.smallest_curl
}

// Whether there's no corner, turnoff, opening or end within a few stations.
pub fn Route.is_straight_at(self, station: Int) -> Bool {
  here = @stations[station]
  ahead = @stations.get(station + 8) else return false
  behind = @stations[max(station - 3, 0)]
  [behind, ahead].all(
    other => other.heading.dot(here.heading) > 0.97
      and (other.half_room / here.half_room).ln().abs() < 0.2
  ) and not @turnoffs.any(turnoff => -3 <= turnoff.station - station <= 8)
}

// The station that's nearest to a point, of those around the one numbered `guess`.
pub fn Route.locate(self, point: Vec, guess: Int) -> Int {
  var at = guess
  for way in [1, -1] {
    while @stations.get(at + way) is some(next)
        and (next.at - point).length_squared() < (@stations[at].at - point).length_squared() {
      at += way
    }
  }

  at
}

// Whether a line comes this near to the route's first bare place.
pub fn Route.is_served_by(self, line: [Vec], distance: F64) -> Bool {
  bare = @stations[@first_bare].at
  line.any(point => (point - bare).length() < distance)
}

// Whether the way has opened out for curls of this size, at a station or just ahead. A corner or a
// crossing that would barely hold one doesn't count, or the curl would plug it.
pub fn Route.opens_at(self, station: Int, curl: F64) -> Bool {
  here = @stations[station].at
  rest = @stations[station..]
  ahead = rest[..rest.find_where(next => (next.at - here).length() > 2.0 * curl) else rest.size]
  (near, far) = (ahead[..ahead.size / 3], ahead[ahead.size / 3..])
  near.any(next => next.half_room >= 0.7 * curl)
    or (ahead.size < rest.size and far.all(next => next.half_room >= 0.55 * curl))
}
