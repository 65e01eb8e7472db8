// Finds all of the margins that lies open to the root, and which parts of that a vine leaves bare.
import vectors { vec2 }
import ./growth { Plant, Shoot }
import ./page { Page }
import ./plane { Segment, Vec }
import ./room { Room }
import ./scroll { Spot }

// `places` are in order of how far they are from the root, which is the first. A place is bare if
// it's farther than `reach` from the vine.
pub type Survey { grid: Grid, places: List<Place>, reach: F64 }

// A cell that can be reached from the root. `from` is the place before it on a shortest way there.
// It's roomy if the smallest curl might fit somewhere in the cell.
data Place { cell: Int, from: Int, is_roomy: Bool }

// For a page whose root is clear of the text and the border.
pub fn Survey.new(page: Page) -> Survey {
  room = Room(page)
  grid = Grid(page)
  roomy_radius = max((page.smallest_curl - grid.step) / 2.0, 0.0)
  root = grid.cell_at(page.root_position())
  var places: List<Place> = [Place { cell: root, from: 0, is_roomy: false }]
  var is_found = List.filled_by(grid.size(), cell => cell == root)
  var from = 0
  while from < places.size {
    at = grid.middle(places[from].cell)
    for way in [vec2(1.0, 0.0), vec2(0.0, 1.0), vec2(-1.0, 0.0), vec2(0.0, -1.0)] {
      to = at + way * grid.step
      cell = grid.cell_at(to)
      if is_found[cell] or not room.is_clear(Segment { from: at, to }, 0.0) { continue }

      is_found[cell] = true
      places.push(Place { cell, from, is_roomy: room.is_clear(Segment.dot(to), roomy_radius) })
    }

    from += 1
  }

  Survey { grid, places, reach: page.smallest_curl }
}

// About what it takes to find the dead ends once, in the units of a plant's `work`.
pub fn Survey.work(self) -> Int { @grid.size() / 4 }

// A curl that the vine stops at, though there's room for another beyond it. `bare_share` is how
// much of the open margins is bare that way.
pub data DeadEnd { curl: Int, bare_share: F64 }

pub fn Survey.dead_ends(self, plant: Plant) -> List<DeadEnd> {
  require plant.shoots.size > 0

  nearest = @grid.nearest_curls(plant, @reach)
  count = plant.shoots.size
  var bare = List.filled(count, 0), has_room = List.filled(count, false)

  // For each place, the last curl that's passed on the way there.
  var passed = List.filled(@places.size, 0)
  for i, place in @places {
    passed[i] = nearest[place.cell] else passed[place.from]
    if nearest[place.cell] is none {
      bare[passed[i]] += 1
      if place.is_roomy { has_room[passed[i]] = true }
    }
  }

  ends =
    List.filled_by(count, curl => DeadEnd { curl, bare_share: F64(bare[curl]) / F64(@places.size) })
  ends.filter(end => has_room[end.curl])
}

// Square cells over the page, numbered row by row. The root is at the middle of one.
data Grid { first_middle: Vec, step: F64, columns: Int, rows: Int }

const most_steps_across = 1000.0

fn Grid.new(page: Page) -> Grid {
  step = max(page.smallest_curl / 5.0, max(page.width, page.height) / most_steps_across)
  Grid {
    first_middle: page.root_position().map(at => at - (at / step).floor() * step),
    step,
    columns: (page.width / step).to_int_clamped(0, 1000) + 1,
    rows: (page.height / step).to_int_clamped(0, 1000) + 1,
  }
}

fn Grid.size(self) -> Int { @columns * @rows }

fn Grid.middle(self, cell: Int) -> Vec {
  @first_middle + vec2(F64(cell % @columns), F64(cell / @columns)) * @step
}

// The column and row of the nearest cell.
fn Grid.locate(self, point: Vec) -> (Int, Int) {
  steps = (point - @first_middle) / @step
  (steps.x.round().to_int_clamped(0, @columns - 1), steps.y.round().to_int_clamped(0, @rows - 1))
}

fn Grid.cell_at(self, point: Vec) -> Int {
  (column, row) = @locate(point)
  row * @columns + column
}

// For each cell, the nearest curl that's within `reach` of it.
fn Grid.nearest_curls(self, plant: Plant, reach: F64) -> List<Int?> {
  var curls = List<Int?>.filled(@size(), none), distances = List.filled(@size(), reach)
  for curl, shoot in plant.shoots {
    for disc in discs_on(shoot) {
      corner = vec2(1.0, 1.0) * (disc.radius + reach)
      (left, top) = @locate(disc.center - corner)
      (right, bottom) = @locate(disc.center + corner)
      for row in top..=bottom {
        for cell in row * @columns + left..=row * @columns + right {
          distance = (@middle(cell) - disc.center).length() - disc.radius
          if distance < distances[cell] {
            curls[cell] = curl
            distances[cell] = distance
          }
        }
      }
    }
  }

  curls
}

// Roughly what a curl covers: points along its arc, and the part of its spot that the spiral fills.
fn discs_on(shoot: Shoot) -> List<Spot> {
  shoot.arc.points().chunks(4).map(points => Spot { center: points[0], radius: 0.0 })
    + [Spot { ..shoot.spot, radius: 0.8 * shoot.spot.radius }]
}
