// Checks the rules on the SVG itself.
import ./ruler { Trace, Xy, corners_at, polygon_of, trace_of }

fn layer_in(picture: Str, name: Str) -> List<Trace> {
  group = picture.split_text("<g id='{name}'").list()[1].cut_text("</g>").0
  group.split_text(" d='M").list()[1..].map(rest => {
    path = rest.cut('\'').0
    points = path.trim_suffix("Z").words().map(words => {
      [x, y] = words.split(',').map(word => word.to_float() else panic("not a number")) else {
        panic("not a pair")
      }

      Xy { x, y }
    })

    trace_of(points, path.ends_with("Z"))
  })
}

fn is_disc(trace: Trace) -> Bool {
  radius = (trace.high.x - trace.low.x) / 2.0
  trace.is_closed
    and trace.points.all(point => (point.distance(trace.middle()) - radius).abs() < 0.003)
}

// A flower is its petals and then a round heart, and a berry is a disc alone.
data Bloom { parts: List<Trace>, center: Xy, radius: F64 }

fn blooms_in(picture: Str) -> List<Bloom> {
  var blooms = List<Bloom>(), parts = List<Trace>()
  for part in layer_in(picture, "flowers") {
    parts.push(part)
    if not is_disc(part) { continue }

    center = part.middle()
    distances = parts.flat_map(trace => trace.points.map(point => point.distance(center)))
    radius = distances.max() else panic("a disc has points")
    blooms.push(Bloom { parts: replace(edit parts, []), center, radius })
  }

  expect parts.is_empty()
  blooms
}

// Each curl ends in one flower or berry, which keeps the gap from all but that curl's stem. The
// curls' stems come before the stalks, and in the same order as their flowers.
fn check_blooms(picture: Str, gap: F64) {
  stems = layer_in(picture, "stems")
  leaves = layer_in(picture, "leaves")
  blooms = blooms_in(picture)
  expect blooms.size == stems.size - leaves.count(trace => trace.is_closed)
  for i, bloom in blooms {
    tip = stems[i].points[stems[i].points.size / 2 - 3]  // An outline goes out and comes back.
    expect tip.distance(bloom.center) < bloom.radius

    others = stems[..i] + stems[i + 1..] + leaves + blooms[..i].flat_map(other => copy other.parts)
    expect bloom.parts.all(part => others.all(other => part.keeps_gap(other, gap)))
  }
}

// The page is 90 mm square, and has its root at (10, 80). Returns how many paths the stems have.
fn check_picture(blocks: [List<Xy>], settings: Str, seed: Int) -> Int {
  polygons =
    blocks.map(block => "\{\"polygon\": [{block.map(at => "[{at.x}, {at.y}]").join(", ")}]}")
  layout = page.read(
    `{"width": 90, "height": 90, "root": [10, 80], "border": 4, "blocked": [`
      + polygons.join(", ")
      + "]"
      + settings
      + "}"
  )
  picture = svg(layout, drawing.design(layout, seed), :outline, false)
  stems = layer_in(picture, "stems")
  leaves = layer_in(picture, "leaves")
  flowers = layer_in(picture, "flowers")

  // Nothing is in the text, or in the border.
  texts = blocks.map(block => polygon_of(block))
  for trace in stems + leaves + flowers {
    expect min(trace.low.x, trace.low.y) >= 3.998 and max(trace.high.x, trace.high.y) <= 86.002
    expect not texts.any(text => text.overlaps(trace))
  }

  // The first stem covers the root, and each other stem or stalk meets just one earlier one.
  expect stems[0].holds(Xy { x: 10, y: 80 })
  for i in 1..stems.size {
    expect stems[..i].count(stem => stem.overlaps(stems[i])) == 1
  }

  // A leaf meets its own stalk and nothing else. A flower meets no stem but its own.
  blades = leaves.filter(trace => trace.is_closed)
  for i, blade in blades {
    expect stems.count(stem => stem.overlaps(blade)) == 1
    expect not blades[..i].any(other => other.overlaps(blade))
    expect not flowers.any(part => part.overlaps(blade))
  }

  for part in flowers { expect stems.count(stem => stem.overlaps(part)) <= 1 }
  if not layout.flowers.is_empty() { check_blooms(picture, layout.gap) }
  stems.size
}

table Settings | members: Str {
  usual        | ""
  tight        | `, "gap": 0.1, "curl_gap": 0.1, "text_gap": 0.1, "smallest_curl": 14`
  bold         | `, "stem_width": 4, "leaf_length": 25, "leaves": [{"shape": "oak"}, {"shape": "heart"}]`
  loose        | `, "gap": 3, "curl_gap": 8, "text_gap": 5`
  tendrils     | `, "flowers": [], "leaves": [], "largest_curl": 16, "smallest_curl": 6`
  one_size     | `, "largest_curl": 20, "smallest_curl": 20, "stem_width": 0.1`
}

type Across = Int where 0 <= it <= 60
type Down = Int where -10 <= it <= 100
data Triangle { corners: [(Across, Down); 3], is_above_root: Bool }

// The triangles may be slivers, overlap or run off the page, but leave the root's corner free.
test "the rules hold around any blocks" (triangles: [Triangle; 3], settings: Settings, seed: u8) {
  set_time_limit(120s)
  blocks = triangles.map(
    triangle => triangle.corners.map(((across, down)) => if triangle.is_above_root {
      Xy { x: F64(down), y: F64(50 - across) }
    } else {
      Xy { x: F64(40 + across), y: F64(down) }
    })
  )
  _ = check_picture(blocks, settings.members, seed)
}

fn notched_text() -> List<Xy> {
  corners_at([(36, 24), (66, 24), (66, 40), (50, 40), (50, 44), (66, 44), (66, 60), (36, 60)])
}

test "the rules hold around a notched text, and on an empty page" {
  settings = each(Settings.all).members
  expect check_picture([notched_text()], settings, 1) > 3
  expect check_picture([], settings, 1) > 3
}

type Tenths = Int where 1 <= it <= 80
type SmallestCurl = Int where 5 <= it <= 16
type Shortfall = Int where 0 <= it <= 80

// The largest curl is drawn as how far it falls short of the page, so that it's often large.
data Sizes {
  smallest_curl: SmallestCurl,
  shortfall: Shortfall,
  gap: Tenths,
  curl_gap: Tenths,
  stem_width: Tenths,
}

fn Sizes.members(self) -> Text {
  sizes = [
    ("smallest_curl", F64(@smallest_curl)),
    ("largest_curl", F64(max(82 - @shortfall, @smallest_curl))),
    ("gap", F64(@gap) / 10.0),
    ("curl_gap", F64(@curl_gap) / 10.0),
    ("stem_width", F64(@stem_width) / 10.0),
  ]
  sizes.map(((name, size)) => ", \"{name}\": {size}").join("")
}

test "the rules hold whatever the sizes and gaps" (sizes: Sizes, has_text: Bool, seed: u8) {
  set_time_limit(120s)
  _ = check_picture(if has_text { [notched_text()] } else { [] }, sizes.members(), seed)
}

test "the rules hold for a petal whose vein is far longer than itself" {
  flowers = `, "flowers": [{"petal": "M0 0 L5 -3 L10 0 L5 3 Z M0 0 H60"}]`
  expect check_picture([notched_text()], flowers, 1) > 3
}

// Pages whose small curls can grow inside large ones, or whose gap is wide for their curls. The
// columns are the least that fills each well: its curls, and the radius of its largest flower.
table Crowded | members: Str | curls: Int | flower_radius: F64 {
  bold_a3     | `"width": 297, "height": 420, "root": [148, 406], "blocked": [{"rect": [45, 50, 160, 250]}], "largest_curl": 100` | 70 | 22.0
  bold_a4     | `"width": 210, "height": 297, "root": [14, 283], "blocked": [{"rect": [30, 35, 125, 180]}], "largest_curl": 70, "smallest_curl": 5` | 68 | 16.0
  no_text     | `"width": 150, "height": 100, "root": [60, 29], "blocked": [], "largest_curl": 66, "smallest_curl": 4` | 30 | 15.0
  fine_a6     | `"width": 105, "height": 148, "root": [14, 134], "blocked": [{"rect": [20, 15, 65, 40]}], "largest_curl": 70, "gap": 0.2, "curl_gap": 0.2, "stem_width": 0.5` | 20 | 16.0
  dense_a5    | `"width": 148, "height": 210, "root": [14, 196], "blocked": [{"rect": [40, 40, 76, 100]}], "curl_gap": 0.1, "smallest_curl": 4` | 105 | 8.5
  loose_a5    | `"width": 148, "height": 210, "root": [14, 196], "blocked": [{"rect": [40, 40, 76, 100]}], "gap": 3, "largest_curl": 16` | 21 | 2.6
}

test "flowers keep their gap on crowded pages, which stay full and have large flowers" {
  set_time_limit(120s)
  crowded = each(Crowded.all)
  layout = page.read(`{` + crowded.members + "}")
  picture = svg(layout, drawing.design(layout, 1), :outline, false)
  blooms = blooms_in(picture)
  expect blooms.size >= crowded.curls and blooms.any(bloom => bloom.radius >= crowded.flower_radius)
  check_blooms(picture, layout.gap)
}
