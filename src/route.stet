// The center line of a margin, which a runner waves along.
import ./plane { Vec }
import ./room { Room }

// `heading` has a length of 1, and `half_room` is the distance to the nearest text or border.
pub data Station { at: Vec, heading: Vec, half_room: F64 }

// The stations are about a fifth of the page's `runner_room` apart. They begin a little way back
// inside the vine, leave it at the one numbered `departure`, and come to bare room at `first_bare`.
pub data Route { stations: List<Station>, departure: Int, first_bare: Int }

// Turns a path from cell to cell into a smooth line, midway between the margin's sides. `room` has
// just the text and the border.
pub fn stations_along(take path: List<Vec>, room: Room, step: F64, most: F64) -> List<Station> {
  for _ in 0..3 {
    smooth(edit path)
    path = List.filled_by(path.size, i => {
      sideways = heading_at(path, i).perpendicular()
      right = room.clearance(path[i] + sideways * step, most)
      left = room.clearance(path[i] - sideways * step, most)
      path[i] + sideways * ((right - left) / 2.0)
    })
  }

  smooth(edit path)
  List.filled_by(path.size, i => Station {
    at: path[i],
    heading: heading_at(path, i),
    half_room: room.clearance(path[i], most),
  })
}

fn smooth(edit path: List<Vec>) {
  for _ in 0..4 {
    before = copy path
    for i in 1..path.size - 1 {
      path[i] = before[i].mix(before[i - 1].mix(before[i + 1], 0.5), 0.5)
    }
  }
}

fn heading_at(path: [Vec], i: Int) -> Vec {
  (path[min(i + 2, path.size - 1)] - path[max(i - 2, 0)]).normalize_or_zero()
}

// The station that's nearest to a point, of those around the one numbered `guess`.
pub fn Route.locate(self, point: Vec, guess: Int) -> Int {
  var at = guess
  for way in [1, -1] {
    while @stations.get(at + way) is some(next)
        and (next.at - point).length_squared() < (@stations[at].at - point).length_squared() {
      at += way
    }
  }

  at
}

// Whether a line comes this near to the route's first bare place.
pub fn Route.is_served_by(self, line: [Vec], distance: F64) -> Bool {
  bare = @stations[@first_bare].at
  line.any(point => (point - bare).length() < distance)
}
