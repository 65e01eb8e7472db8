// The page file: what the calligrapher has already put on the page, and what she wants around it.
// All lengths are in millimeters.
import json { Json }
import math { tau }
import vectors { vec2 }
import ./plane { Vec, direction }
import ./shape { Shape }

// Geometry is exact to a micrometer within 100 m, so these keep well inside both ends of that.
pub type Position = F64 where -10_000.0 <= it <= 10_000.0, "must be from -10000 to 10000"
pub type Length = F64 where 0.1 <= it <= 10_000.0, "must be from 0.1 to 10000"
pub type CurlSize = F64 where 2.0 <= it <= 10_000.0, "must be from 2 to 10000"
pub type PenWidth = F64 where 0.1 <= it <= 2.0, "must be from 0.1 to 2"

pub type Color = Text where is_hex_color(it), "must be a color such as #3f7a4a"

fn is_hex_color(text: Str) -> Bool {
  digits = text.strip_prefix("#") else return false
  (digits.size == 3 or digits.size == 6)
    and digits.bytes.all(digit => digit.to_digit(16) is not none)
}

pub type Corners = List<(Position, Position)> where it.size >= 3, "needs at least 3 corners"

pub type Block =
  | rect(x: Position, y: Position, width: Length, height: Length)
  | circle(x: Position, y: Position, radius: Length)
  | polygon(Corners)

pub type PetalCount = Int where 1 <= it <= 100

// `petal` is a stock shape's name or path data.
pub data Flower {
  petal: Text,
  petals: PetalCount = 5,
  color: Color = "#c8473f",
  heart_color: Color = "#e9b93c",
}

pub fn Flower.petal_shape(self) -> Shape { known_shape(@petal) }

const default_flowers: List<Flower> = [
  Flower { petal: "round" },
  Flower { petal: "pointed", petals: 6, color: "#4a72b8" },
]

// `shape` is a stock shape's name or path data.
pub data LeafKind { shape: Text, color: Color = "#3f8050" }

pub fn LeafKind.leaf_shape(self) -> Shape { known_shape(@shape) }

fn known_shape(text: Str) -> Shape {
  shape.read(text) catch _ { panic("`read` tried each shape") }
}

const default_leaves: List<LeafKind> = [
  LeafKind { shape: "ivy" },
  LeafKind { shape: "laurel", color: "#9dbd62" },
]

pub data Page {
  width: Length,
  height: Length,
  root: (Position, Position),
  blocked: List<Block>,
  border: Length = 8.0,           // left bare along the paper's edge
  text_gap: Length = 2.5,         // left bare around each blocked area
  gap: Length = 0.8,              // left bare between the parts of the vine
  curl_gap: Length = 3.5,         // left for leaves between a new curl and the stems around it
  largest_curl: CurlSize = 38.0,  // across
  smallest_curl: CurlSize = 10.0,
  stem_width: Length = 1.2,  // at its thickest
  pen_width: PenWidth? = none,
  stem_color: Color = "#8a6a35",
  paper_color: Color? = none,
  leaf_length: Length = 11.0,  // of the largest leaves
  leaves: List<LeafKind> = default_leaves,
  flowers: List<Flower> = default_flowers,
  runners: Bool = false,  // whether waving stems go where curls can't
} where smallest_curl <= largest_curl, "has a smallest_curl that's above its largest_curl"

pub Page is Json

pub data BadPage { message: Text }

// Unknown names are refused, since a misspelled one would be ignored without a word.
pub fn read(source: [u8]) -> Page {
  page = json.decode_strict<Page>(source) catch e { fail BadPage { message: "{e}" } }
  for i, leaf in page.leaves { try_shape(leaf.shape, "leaves[{i}].shape") }
  for i, flower in page.flowers { try_shape(flower.petal, "flowers[{i}].petal") }
  page
}

fn try_shape(text: Str, place: Str) {
  _ = shape.read(text) catch e { fail BadPage { message: "\"{place}\": {e.reason}" } }
}

pub fn Page.root_position(self) -> Vec { vec2(@root.0, @root.1) }

// The largest curl to look for, which is no wider than the page. It gets the thickest stem.
pub fn Page.widest_curl(self) -> F64 {
  max(min(@largest_curl, min(@width, @height) - 2.0 * @border), @smallest_curl)
}

// The smallest curl that the vine can be counted on to grow past. A branch has to start outside the
// gap around its parent's flower, so a curl that's small for that gap plugs its margin.
pub fn Page.branching_curl(self) -> F64 { max(@smallest_curl, 3.3 * @gap) }

// Whether curls alone can be counted on to fill a wide margin. With a wider gap, even the largest
// may stop the vine, however much room they have.
pub fn Page.do_curls_spread(self) -> Bool { @gap <= @widest_curl() / 4.0 }

// The narrowest margin that's sure to get a runner, which is the scale of a runner's waves too. It
// holds a stem beside the smallest leaf, or is half a curl if that's less. The floors keep the
// waves clear of the gap and of rounding, and the search in proportion to the curls and the page.
pub fn Page.runner_room(self) -> F64 {
  needed = min(@stem_width + @leaf_length / 5.0 + 2.0 * @gap, @smallest_curl / 2.0)
  floor = max(max(@gap, 1.0), max(@smallest_curl / 6.0, max(@width, @height) / 250.0))
  max(needed, floor)
}

// How much farther than `smallest_curl` from the stems a pocket between curls may reach. It's no
// sign that the vine has stopped short, since no curl would fit there with its gap.
pub fn Page.deepest_pocket(self) -> F64 {
  max(@leaf_length / 2.0, max(@curl_gap, @gap) + @smallest_curl / 5.0)
}

// About as thick as a small curl's stem.
pub fn Page.runner_width(self) -> F64 { min(0.6 * @stem_width, @runner_room() / 6.0) }

// The width of the line when none is chosen. It lies outside the shape that it outlines, so it's
// kept thinner than any gap. The vine is grown for this one, so that a change of pen can't move it.
pub fn Page.default_pen(self) -> F64 {
  min(@stem_width / 7.0, min(@gap, min(@text_gap, @border)) / 4.0)
}

// The width of the line in both pictures. The vine makes no room for a chosen pen, so one that's
// too wide for the gaps is thinned.
pub fn Page.pen(self) -> F64 {
  if @pen_width is some(chosen) { min(chosen, @widest_pen().0) } else { @default_pen() }
}

// The widest line that stays on the page and out of the text, and joins no leaf or flower to its
// neighbor, with the member that sets it. All of a stem's line is outside the stem, and half of a
// leaf's or a flower's is.
pub fn Page.widest_pen(self) -> (F64, Literal) {
  var limits: List<(F64, Literal)> = [(@border, "border")]
  if not @blocked.is_empty() { limits.push((@text_gap, "text_gap")) }
  if not (@leaves.is_empty() and @flowers.is_empty()) { limits.push((@gap / 1.5, "gap")) }
  limits.min_by(limit => limit.0) else panic("the border is one")
}

pub fn Page.block_outlines(self) -> List<List<Vec>> { @blocked.map(block => block.outline()) }

const circle_sides = 96

// A closed outline, whose last point is its first. A circle's goes around the outside of it.
fn Block.outline(self) -> List<Vec> {
  var corners: List<Vec> = match self {
    :rect(x, y, width, height) => [
      vec2(x, y),
      vec2(x + width, y),
      vec2(x + width, y + height),
      vec2(x, y + height),
    ]
    :circle(x, y, radius) => {
      step = tau / F64(circle_sides)
      to_corner = radius / (step / 2.0).cos()
      List.filled_by(circle_sides, i => vec2(x, y) + direction(F64(i) * step) * to_corner)
    }
    :polygon(points) => points.map(((x, y)) => vec2(x, y))
  }

  corners.push(corners[0])
  corners
}
