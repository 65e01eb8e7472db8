// Square cells over the page, numbered row by row. The root is at the middle of one.
import vectors { vec2 }
import ./page { Page }
import ./plane { Vec }
import ./scroll { Spot }

pub data Grid { first_middle: Vec, step: F64, columns: Int, rows: Int }

const most_steps_across = 1000.0

// The cells are `least_step` wide, or wider on a very large page.
pub fn Grid.new(page: Page, least_step: F64) -> Grid {
  step = max(least_step, max(page.width, page.height) / most_steps_across)
  Grid {
    first_middle: page.root_position().map(at => at - (at / step).floor() * step),
    step,
    columns: (page.width / step).to_int_clamped(0, 1000) + 1,
    rows: (page.height / step).to_int_clamped(0, 1000) + 1,
  }
}

pub fn Grid.size(self) -> Int { @columns * @rows }

pub fn Grid.middle(self, cell: Int) -> Vec {
  @first_middle + vec2(F64(cell % @columns), F64(cell / @columns)) * @step
}

// The column and row of the nearest cell.
pub fn Grid.locate(self, point: Vec) -> (Int, Int) {
  steps = (point - @first_middle) / @step
  (steps.x.round().to_int_clamped(0, @columns - 1), steps.y.round().to_int_clamped(0, @rows - 1))
}

pub fn Grid.cell_at(self, point: Vec) -> Int {
  (column, row) = @locate(point)
  row * @columns + column
}

// The cell that's this many columns and rows away, if the page has one.
pub fn Grid.beside(self, cell: Int, offset: (Int, Int)) -> Int? {
  column = cell % @columns + offset.0
  row = cell / @columns + offset.1
  if 0 <= column < @columns and 0 <= row < @rows { row * @columns + column } else { none }
}

// For each cell, how many of these cells are within `distance` of it both across and down.
pub fn Grid.counts_around(self, cells: [Int], distance: F64) -> List<Int> {
  // Each sum is of the cells above and to the left of a corner.
  across = @columns + 1
  var sums = List.filled(across * (@rows + 1), 0)
  for cell in cells {
    sums[(cell / @columns + 1) * across + cell % @columns + 1] += 1
  }

  for corner in across + 1..sums.size {
    if corner % across == 0 { continue }
    sums[corner] += sums[corner - 1] + sums[corner - across] - sums[corner - across - 1]
  }

  steps = (distance / @step).to_int_clamped(0, 1000)
  List.filled_by(@size(), cell => {
    (column, row) = (cell % @columns, cell / @columns)
    (left, right) = (max(column - steps, 0), min(column + steps + 1, @columns))
    (top, bottom) = (max(row - steps, 0) * across, min(row + steps + 1, @rows) * across)
    sums[bottom + right] - sums[bottom + left] - sums[top + right] + sums[top + left]
  })
}

// How far each cell's middle is from the nearest disc. A sweep down the page and one back up hand
// each disc on from cell to cell. One disc can hide another that's centered beside it, so a
// distance may be too long by about a cell's diagonal.
pub fn Grid.distances(self, discs: [Spot]) -> List<F64> {
  var nearest = Nearest {
    discs: List<Int?>.filled(@size(), none),
    distances: List.filled(@size(), F64.infinity()),
  }

  for i, disc in discs { nearest.offer(self, @cell_at(disc.center), discs, i) }

  for way in [1, -1] {
    for i in 0..@size() {
      cell = if way == 1 { i } else { @size() - 1 - i }
      disc = nearest.discs[cell] else continue
      for offset in [(way, 0), (-1, way), (0, way), (1, way)] {
        if @beside(cell, offset) is some(next) { nearest.offer(self, next, discs, disc) }
      }
    }
  }

  nearest.distances
}

data Nearest { discs: List<Int?>, distances: List<F64> }

fn Nearest.offer(edit self, grid: Grid, cell: Int, discs: [Spot], disc: Int) {
  if @discs[cell] == disc { return }

  distance = (grid.middle(cell) - discs[disc].center).length() - discs[disc].radius
  if distance < @distances[cell] {
    @discs[cell] = disc
    @distances[cell] = distance
  }
}
