// Checks the rules on the SVG itself, as the calligrapher would with a ruler. The geometry here is
// slow and plain, and shares nothing with the program's.
data Xy { x: F64, y: F64 }

// A path of the picture, with the box around it.
data Trace { points: List<Xy>, is_closed: Bool, low: Xy, high: Xy }

fn trace_of(points: List<Xy>, is_closed: Bool) -> Trace {
  var low = points[0], high = points[0]
  for point in points {
    low = Xy { x: min(low.x, point.x), y: min(low.y, point.y) }
    high = Xy { x: max(high.x, point.x), y: max(high.y, point.y) }
  }

  Trace { points, is_closed, low, high }
}

fn layer_in(picture: Str, name: Str) -> List<Trace> {
  group = picture.split_text("<g id='{name}'").list()[1].cut_text("</g>").0
  group.split_text(" d='M").list()[1..].map(rest => {
    path = rest.cut('\'').0
    points = path.trim_suffix("Z").words().map(words => {
      [x, y] = words.split(',').map(word => word.to_float() else panic("not a number")) else {
        panic("not a pair")
      }

      Xy { x, y }
    })

    trace_of(points, path.ends_with("Z"))
  })
}

fn is_left_of(a: Xy, b: Xy, point: Xy) -> Bool {
  (b.x - a.x) * (point.y - a.y) < (b.y - a.y) * (point.x - a.x)
}

fn Trace.holds(self, point: Xy) -> Bool {
  var crossings = 0
  for i in 1..@points.size {
    (a, b) = (@points[i - 1], @points[i])
    if (a.y > point.y) != (b.y > point.y)
        and point.x < a.x + (b.x - a.x) * (point.y - a.y) / (b.y - a.y) {
      crossings += 1
    }
  }

  @is_closed and crossings % 2 == 1
}

fn Trace.overlaps(self, other: Trace) -> Bool {
  if @high.x < other.low.x
      or other.high.x < @low.x
      or @high.y < other.low.y
      or other.high.y < @low.y {
    return false
  }

  for i in 1..@points.size {
    (a, b) = (@points[i - 1], @points[i])
    for j in 1..other.points.size {
      (c, d) = (other.points[j - 1], other.points[j])
      if max(a.x, b.x) < min(c.x, d.x) or max(c.x, d.x) < min(a.x, b.x) { continue }
      if is_left_of(a, b, c) != is_left_of(a, b, d) and is_left_of(c, d, a) != is_left_of(c, d, b) {
        return true
      }
    }
  }

  @holds(other.points[0]) or other.holds(@points[0])
}

// The page is 90 mm square, and has its root at (10, 80). Returns how many paths the stems have.
fn check_picture(blocks: [List<Xy>], settings: Str, seed: Int) -> Int {
  polygons =
    blocks.map(block => "\{\"polygon\": [{block.map(at => "[{at.x}, {at.y}]").join(", ")}]}")
  layout = page.read(
    `{"width": 90, "height": 90, "root": [10, 80], "border": 4, "blocked": [`
      + polygons.join(", ")
      + "]"
      + settings
      + "}"
  )
  picture = svg(layout, drawing.design(layout, seed), :outline, false)
  stems = layer_in(picture, "stems")
  leaves = layer_in(picture, "leaves")
  flowers = layer_in(picture, "flowers")

  // Nothing is in the text, or in the border.
  texts = blocks.map(block => trace_of(block + [block[0]], true))
  for trace in stems + leaves + flowers {
    expect min(trace.low.x, trace.low.y) >= 3.998 and max(trace.high.x, trace.high.y) <= 86.002
    expect not texts.any(text => text.overlaps(trace))
  }

  // The first stem covers the root, and each other stem or stalk meets just one earlier one.
  expect stems[0].holds(Xy { x: 10, y: 80 })
  for i in 1..stems.size {
    expect stems[..i].count(stem => stem.overlaps(stems[i])) == 1
  }

  // A leaf meets its own stalk and nothing else. A flower meets no stem but its own.
  blades = leaves.filter(trace => trace.is_closed)
  for i, blade in blades {
    expect stems.count(stem => stem.overlaps(blade)) == 1
    expect not blades[..i].any(other => other.overlaps(blade))
    expect not flowers.any(part => part.overlaps(blade))
  }

  for part in flowers { expect stems.count(stem => stem.overlaps(part)) <= 1 }
  stems.size
}

table Settings | members: Str {
  usual        | ""
  tight        | `, "gap": 0.1, "curl_gap": 0.1, "text_gap": 0.1, "smallest_curl": 14`
  bold         | `, "stem_width": 4, "leaf_length": 25, "leaves": [{"shape": "oak"}, {"shape": "heart"}]`
  loose        | `, "gap": 3, "curl_gap": 8, "text_gap": 5`
  tendrils     | `, "flowers": [], "leaves": [], "largest_curl": 16, "smallest_curl": 6`
  one_size     | `, "largest_curl": 20, "smallest_curl": 20, "stem_width": 0.1`
}

type Across = Int where 0 <= it <= 60
type Down = Int where -10 <= it <= 100
data Triangle { corners: [(Across, Down); 3], is_above_root: Bool }

// The triangles may be slivers, overlap or run off the page, but leave the root's corner free.
test "the rules hold around any blocks" (triangles: [Triangle; 3], settings: Settings, seed: u8) {
  set_time_limit(120s)
  blocks = triangles.map(
    triangle => triangle.corners.map(((across, down)) => if triangle.is_above_root {
      Xy { x: F64(down), y: F64(50 - across) }
    } else {
      Xy { x: F64(40 + across), y: F64(down) }
    })
  )
  _ = check_picture(blocks, settings.members, seed)
}

fn notched_text() -> List<Xy> {
  [(36, 24), (66, 24), (66, 40), (50, 40), (50, 44), (66, 44), (66, 60), (36, 60)].map(
    ((x, y)) => Xy { x: F64(x), y: F64(y) }
  )
}

test "the rules hold around a notched text, and on an empty page" {
  settings = each(Settings.all).members
  expect check_picture([notched_text()], settings, 1) > 3
  expect check_picture([], settings, 1) > 3
}

test "the rules hold for a petal whose vein is far longer than itself" {
  flowers = `, "flowers": [{"petal": "M0 0 L5 -3 L10 0 L5 3 Z M0 0 H60"}]`
  expect check_picture([notched_text()], flowers, 1) > 3
}

test "the ruler sees shapes that cross or nest, and passes those that are apart" {
  square = trace_of(
    [(0, 0), (4, 0), (4, 4), (0, 4), (0, 0)].map(((x, y)) => Xy { x: F64(x), y: F64(y) }),
    true,
  )
  expect square.overlaps(trace_of([Xy { x: -1, y: 2 }, Xy { x: 5, y: 3 }], false))
  expect square.overlaps(trace_of([Xy { x: 1, y: 2 }, Xy { x: 2, y: 3 }], false))
  expect not square.overlaps(trace_of([Xy { x: 3, y: 6 }, Xy { x: 6, y: 3 }], false))
}
