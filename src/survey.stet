// Finds all of the margins that lies open to the root, and which parts of that a vine leaves bare.
import vectors { vec2 }
import ./bare { Extent }
import ./curl { Curl }
import ./grid { Grid }
import ./page { Page }
import ./plane { Segment, Vec }
import ./plant { Plant }
import ./room { Room }
import ./scroll { Spot }

// `open_cells` are in order of how far they are from the root, whose cell is the first.
pub type Survey { grid: Grid, open_cells: List<OpenCell>, bare_distance: F64 }

// A cell that can be reached from the root. `from` is the open cell before it on a shortest way
// there. It's roomy if the smallest curl might fit somewhere in it.
data OpenCell { cell: Int, from: Int, is_roomy: Bool }

// For a page whose root is clear of the text and the border.
pub fn Survey.new(page: Page) -> Survey {
  room = Room(page)
  grid = Grid(page, page.smallest_curl / 5.0)
  roomy_radius = max((page.smallest_curl - grid.step) / 2.0, 0.0)
  root = grid.cell_at(page.root_position())
  var open_cells: List<OpenCell> = [OpenCell { cell: root, from: 0, is_roomy: false }]
  var is_found = List.filled_by(grid.size(), cell => cell == root)
  var from = 0
  while from < open_cells.size {
    at = grid.middle(open_cells[from].cell)
    for way in [vec2(1.0, 0.0), vec2(0.0, 1.0), vec2(-1.0, 0.0), vec2(0.0, -1.0)] {
      to = at + way * grid.step
      cell = grid.cell_at(to)
      if is_found[cell] or not room.is_clear(Segment { from: at, to }, 0.0) { continue }

      is_found[cell] = true
      open_cells.push(OpenCell {
        cell,
        from,
        is_roomy: room.is_clear(Segment.dot(to), roomy_radius),
      })
    }

    from += 1
  }

  Survey { grid, open_cells, bare_distance: bare.distance(page) }
}

pub fn Survey.cell_count(self) -> Int { @grid.size() }

// A curl that the vine stops at, though there's room for another beyond it. `bare_share` is how
// much of the open margins is bare that way.
pub data DeadEnd { curl: Int, bare_share: F64 }

pub fn Survey.dead_ends(self, plant: Plant) -> List<DeadEnd> {
  require plant.shoots.size > 0

  nearest = nearest_curls(@grid, plant, @bare_distance)
  count = plant.shoots.size
  var bare_counts = List.filled(count, 0), has_room = List.filled(count, false)

  // For each open cell, the last curl that's passed on the way there.
  var passed = List.filled(@open_cells.size, 0)
  for i, open in @open_cells {
    passed[i] = nearest[open.cell] else passed[open.from]
    if nearest[open.cell] is none {
      bare_counts[passed[i]] += 1
      if open.is_roomy { has_room[passed[i]] = true }
    }
  }

  ends = List.filled_by(count, curl => DeadEnd {
    curl,
    bare_share: F64(bare_counts[curl]) / F64(@open_cells.size),
  })

  ends.filter(end => has_room[end.curl])
}

// How much of the open margins is surely bare, in a drawing of the plant that has these outlines.
pub fn Survey.share_left_by(self, plant: Plant, outlines: [List<Vec>]) -> F64 {
  dots = outlines.flat_map(outline => outline.map(center => Spot { center, radius: 0.0 }))
  distances = @grid.distances(dots + plant.curls().map(curl => Extent.whole_spot.of(curl)))
  F64(@open_cells.count(open => distances[open.cell] > @bare_distance + 1.5 * @grid.step))
    / F64(@open_cells.size)
}

// For each cell, the nearest curl that's within `bare_distance` of it.
fn nearest_curls(grid: Grid, plant: Plant, bare_distance: F64) -> List<Int?> {
  var curls = List<Int?>.filled(grid.size(), none)
  var distances = List.filled(grid.size(), bare_distance)
  for curl in 0..plant.shoots.size {
    for disc in discs_on(plant.curl(curl)) {
      corner = vec2(1.0, 1.0) * (disc.radius + bare_distance)
      (left, top) = grid.locate(disc.center - corner)
      (right, bottom) = grid.locate(disc.center + corner)
      for row in top..=bottom {
        for cell in row * grid.columns + left..=row * grid.columns + right {
          distance = (grid.middle(cell) - disc.center).length() - disc.radius
          if distance < distances[cell] {
            curls[cell] = curl
            distances[cell] = distance
          }
        }
      }
    }
  }

  curls
}

// Roughly what a curl covers: points along its arc, and a disc for its spiral.
fn discs_on(curl: Curl) -> List<Spot> {
  curl.arc.points().chunks(4).map(points => Spot { center: points[0], radius: 0.0 })
    + [Extent.outer_turn.of(curl)]
}
