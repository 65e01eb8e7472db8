// Square cells over the page, numbered row by row. The root is at the middle of one.
import vectors { vec2 }
import ./page { Page }
import ./plane { Vec }
import ./scroll { Spot }

pub data Grid { first_middle: Vec, step: F64, columns: Int, rows: Int }

const most_steps_across = 1000.0

// The cells are `least_step` wide, or wider on a very large page.
pub fn Grid.new(page: Page, least_step: F64) -> Grid {
  step = max(least_step, max(page.width, page.height) / most_steps_across)
  Grid {
    first_middle: page.root_position().map(at => at - (at / step).floor() * step),
    step,
    columns: (page.width / step).to_int_clamped(0, 1000) + 1,
    rows: (page.height / step).to_int_clamped(0, 1000) + 1,
  }
}

pub fn Grid.size(self) -> Int { @columns * @rows }

pub fn Grid.middle(self, cell: Int) -> Vec {
  @first_middle + vec2(F64(cell % @columns), F64(cell / @columns)) * @step
}

// The column and row of the nearest cell.
pub fn Grid.locate(self, point: Vec) -> (Int, Int) {
  steps = (point - @first_middle) / @step
  (steps.x.round().to_int_clamped(0, @columns - 1), steps.y.round().to_int_clamped(0, @rows - 1))
}

pub fn Grid.cell_at(self, point: Vec) -> Int {
  (column, row) = @locate(point)
  row * @columns + column
}

// The cell that's this many columns and rows away, if the page has one.
pub fn Grid.beside(self, cell: Int, offset: (Int, Int)) -> Int? {
  column = cell % @columns + offset.0
  row = cell / @columns + offset.1
  if 0 <= column < @columns and 0 <= row < @rows { row * @columns + column } else { none }
}

// For each cell, how many of these cells are within `distance` of it both across and down.
pub fn Grid.counts_around(self, cells: [Int], distance: F64) -> List<Int> {
  // Each sum is of the cells above and to the left of a corner.
  across = @columns + 1
  var sums = List.filled(across * (@rows + 1), 0)
  for cell in cells {
    sums[(cell / @columns + 1) * across + cell % @columns + 1] += 1
  }

  for corner in across + 1..sums.size {
    if corner % across == 0 { continue }
    sums[corner] += sums[corner - 1] + sums[corner - across] - sums[corner - across - 1]
  }

  steps = (distance / @step).to_int_clamped(0, 1000)
  List.filled_by(@size(), cell => {
    (column, row) = (cell % @columns, cell / @columns)
    (left, right) = (max(column - steps, 0), min(column + steps + 1, @columns))
    (top, bottom) = (max(row - steps, 0) * across, min(row + steps + 1, @rows) * across)
    sums[bottom + right] - sums[bottom + left] - sums[top + right] + sums[top + left]
  })
}

// How far each cell's middle is from the nearest disc. A sweep down the page and one back up hand
// each disc on from cell to cell, until it's out of `sight`. One disc can hide another that's
// centered beside it, so a distance may be too long by about a cell's diagonal.
pub fn Grid.distances(self, discs: [Spot], sight: F64 = F64.infinity()) -> List<F64> {
  var nearest = Nearest {
    discs: List.filled(@size(), -1),
    distances: List.filled(@size(), F64.infinity()),
  }

  for i, disc in discs { nearest.offer(self, @locate(disc.center), discs, i) }

  for way in [1, -1] {
    for down in 0..@rows {
      for across in 0..@columns {
        (column, row) = if way == 1 {
          (across, down)
        } else {
          (@columns - 1 - across, @rows - 1 - down)
        }

        cell = row * @columns + column
        if not (nearest.distances[cell] < sight) { continue }

        for (right, below) in [(way, 0), (-1, way), (0, way), (1, way)] {
          nearest.offer(self, (column + right, row + below), discs, nearest.discs[cell])
        }
      }
    }
  }

  nearest.distances
}

// Brings `distances` down to those from some more discs, and returns how many cells that took. Only
// the cells within `sight` of the box around the discs are swept.
pub fn Grid.lower(self, edit distances: List<F64>, discs: [Spot], sight: F64) -> Int {
  first = discs.first() else return 0
  var low = first.center, high = first.center
  for disc in discs {
    corner = vec2(1.0, 1.0) * (disc.radius + sight)
    (low, high) = (low.min(disc.center - corner), high.max(disc.center + corner))
  }

  ((left, top), (right, bottom)) = (@locate(low), @locate(high))
  part = Grid {
    first_middle: @middle(top * @columns + left),
    step: @step,
    columns: right - left + 1,
    rows: bottom - top + 1,
  }

  near = part.distances(discs, sight)
  for row in 0..part.rows {
    for column in 0..part.columns {
      cell = (top + row) * @columns + left + column
      distances[cell] = min(distances[cell], near[row * part.columns + column])
    }
  }

  part.size()
}

// A cell that no disc has reached has -1.
data Nearest { discs: List<Int>, distances: List<F64> }

inline fn Nearest.offer(edit self, grid: Grid, place: (Int, Int), discs: [Spot], disc: Int) {
  (column, row) = place
  if not (0 <= column < grid.columns and 0 <= row < grid.rows) { return }

  cell = row * grid.columns + column
  if @discs[cell] == disc { return }

  middle = grid.first_middle + vec2(F64(column), F64(row)) * grid.step
  distance = (middle - discs[disc].center).length() - discs[disc].radius
  if distance < @distances[cell] {
    @discs[cell] = disc
    @distances[cell] = distance
  }
}
