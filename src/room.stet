// Keeps track of what's on the page, to answer whether there's room for something more.
import vectors { vec2 }
import ./page { Page }
import ./plane { Segment, Vec }

// Nothing else may come within `reach` of the segment.
data Mark { segment: Segment, reach: F64 }

// Marks are numbered in the order that they were made. Both ends are included.
pub data MarkRange { first: Int, last: Int }

pub const no_marks = MarkRange { first: 0, last: -1 }

// The page is cut into square cells, and each lists the marks that reach into it.
pub type Room {
  low: Vec,
  high: Vec,
  cell_size: F64,
  columns: Int,
  rows: Int,
  cells: List<List<Int>>,
  marks: List<Mark>,
  blocks: List<List<Vec>>,
  block_marks: Int = 0,  // how many of the marks, from the first, are the blocks' sides
}

const most_cells_across = 1000.0

// A room that holds just the page's border and its blocked areas.
pub fn Room.new(page: Page) -> Room {
  size = vec2<F64>(page.width, page.height)
  cell_size =
    max(min(page.widest_curl() / 8.0, page.smallest_curl), max(size.x, size.y) / most_cells_across)
  columns = (size.x / cell_size).to_int_clamped(0, 1000) + 1
  rows = (size.y / cell_size).to_int_clamped(0, 1000) + 1
  low = vec2<F64>(page.border, page.border)
  cells = List.filled(columns * rows, List<Int>())
  blocks = page.block_outlines()
  var room = Room { low, high: size - low, cell_size, columns, rows, cells, marks: [], blocks }
  for outline in blocks {
    for side in plane.segments(outline) { room.mark(side, page.text_gap) }
  }

  room.block_marks = room.marks.size
  room
}

pub fn Room.next_mark(self) -> Int { @marks.size }

pub fn Room.mark(edit self, segment: Segment, reach: F64) {
  (left, top, right, bottom) = @cells_around(segment, reach)
  for row in top..=bottom {
    for column in left..=right {
      // A long slanting side passes through few of the cells in its box.
      middle = vec2(F64(column) + 0.5, F64(row) + 0.5) * @cell_size
      if segment.distance(Segment.dot(middle)) < reach + @cell_size {
        @cells[row * @columns + column].push(@marks.size)
      }
    }
  }

  @marks.push(Mark { segment, reach })
}

// Marks each piece of a stem, and returns the number of the first.
pub fn Room.mark_stem(edit self, points: [Vec], widths: [F64], gap: F64) -> Int {
  first = @marks.size
  for i, piece in plane.segments(points) { @mark(piece, max(widths[i], widths[i + 1]) / 2.0 + gap) }
  first
}

// Whether the segment, widened by `radius` all around, is inside the border and out of every
// mark's reach. `except` is for the stem that it grows from. Only the outline of a blocked area is
// marked, which is enough for whatever is joined to the vine.
pub fn Room.is_clear(self, segment: Segment, radius: F64, except: MarkRange = no_marks) -> Bool {
  low = segment.from.min(segment.to)
  high = segment.from.max(segment.to)
  is_inside = @low.x <= low.x - radius
    and @low.y <= low.y - radius
    and high.x + radius <= @high.x
    and high.y + radius <= @high.y
  is_inside and @is_out_of_reach(segment, radius, except)
}

// Whether a disc leaves this much more than the usual gap to the vine. Blocks don't count.
pub fn Room.has_elbow_room(self, center: Vec, radius: F64, extra: F64) -> Bool {
  @is_out_of_reach(Segment.dot(center), radius + extra, MarkRange {
    first: 0,
    last: @block_marks - 1,
  })
}

fn Room.is_out_of_reach(self, segment: Segment, radius: F64, except: MarkRange) -> Bool {
  low = segment.from.min(segment.to)
  high = segment.from.max(segment.to)
  (left, top, right, bottom) = @cells_around(segment, radius)

  // Most answers are no, and the cells in the middle are the likeliest to show it.
  for i in 0..=bottom - top {
    row = from_middle(top, bottom, i)
    for j in 0..=right - left {
      for number in @cells[row * @columns + from_middle(left, right, j)] {
        if except.first <= number <= except.last { continue }
        mark = @marks[number]
        limit = mark.reach + radius
        beyond = (mark.segment.from.min(mark.segment.to) - high).max(
          low - mark.segment.from.max(mark.segment.to)
        )
        if beyond.x >= limit or beyond.y >= limit { continue }  // Their boxes are far enough apart.
        if mark.segment.distance(segment) < limit { return false }
      }
    }
  }

  true
}

// The numbers from `first` to `last`, counted outward from the middle one.
fn from_middle(first: Int, last: Int, count: Int) -> Int {
  (first + last) / 2 + if count % 2 == 0 { -count / 2 } else { (count + 1) / 2 }
}

// The radius of the largest clear disc around a point, up to `most`. It's below 0 within a mark's
// reach, or in the border.
pub fn Room.clearance(self, point: Vec, most: F64) -> F64 {
  to_border = (point - @low).min(@high - point)
  var least = min(most, min(to_border.x, to_border.y))
  (left, top, right, bottom) = @cells_around(Segment.dot(point), max(least, 0.0))
  for row in top..=bottom {
    for column in left..=right {
      for number in @cells[row * @columns + column] {
        mark = @marks[number]
        least = min(least, mark.segment.squared_distance(point).sqrt() - mark.reach)
      }
    }
  }

  least
}

pub fn Room.holds_disc(self, center: Vec, radius: F64) -> Bool {
  @is_clear(Segment.dot(center), radius) and not @is_blocked(center)
}

pub fn Room.is_blocked(self, point: Vec) -> Bool {
  @blocks.any(outline => plane.surrounds(outline, point))
}

// For a closed outline that's clear, and so crosses no block.
pub fn Room.has_block_inside(self, outline: [Vec]) -> Bool {
  @blocks.any(block => plane.surrounds(outline, block[0]))
}

// The first column and row, and then the last. What's off the page has no cells of its own.
fn Room.cells_around(self, segment: Segment, radius: F64) -> (Int, Int, Int, Int) {
  low = (segment.from.min(segment.to) - vec2(radius, radius)) / @cell_size
  high = (segment.from.max(segment.to) + vec2(radius, radius)) / @cell_size
  (
    low.x.to_int_clamped(0, @columns - 1),
    low.y.to_int_clamped(0, @rows - 1),
    high.x.to_int_clamped(0, @columns - 1),
    high.y.to_int_clamped(0, @rows - 1),
  )
}
