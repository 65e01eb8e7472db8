// Makes page files of many sizes, with the root anywhere and every kind of block, leaf and flower.
import random
import ./helpers { page_file }
import ./page { Block, Page }

// The last few are hard cases: a figure of eight, a crescent that misses its own axis, a sprig that
// is mostly veins, and a leaf with specks beside it.
const shapes = [
  "laurel",
  "ivy",
  "heart",
  "oak",
  "round",
  "pointed",
  "slender",
  "M0 0 L10 4 L20 -5 L24 0 L20 5 L10 -4 Z",
  "M0 0 Q10 -16 20 0 Q10 -8 0 0",
  "M0 0 L3 -1 L6 0 L3 1 Z M0 0 H16 M8 0 L13 5 M8 0 L13 -5",
  "M0 0 L5 -3 L10 0 L5 3 Z M15 0 H16 M8 8 H9",
]

// Lengths are drawn for a page of about 80 mm, and then scaled.
type Dice { rng: random.Rng, scale: F64 }

fn Dice.between(edit self, low: F64, high: F64) -> F64 { low + (high - low) * @rng.float() }

fn Dice.position(edit self, low: F64, high: F64) -> F64 { @between(low, high) * @scale }

// Short lengths are as likely as long ones, factor for factor.
fn Dice.length(edit self, low: F64, high: F64) -> F64 {
  max(low * (high / low).pow(@rng.float()) * @scale, 0.1)
}

fn Dice.block(edit self, width: F64, height: F64) -> Text {
  x = width * @between(-0.1, 1.0)
  y = height * @between(-0.1, 1.0)
  match @rng.below(3) {
    0 => "\{\"rect\": [{x}, {y}, {@length(0.1, 60.0)}, {@length(5.0, 60.0)}]}"
    1 => "\{\"circle\": [{x}, {y}, {@length(0.3, 30.0)}]}"
    else => {
      // The corners are in no order, so the polygon often crosses itself.
      corners = List.filled_by(
        3 + @rng.below(5),
        _ => "[{x + @position(-25.0, 25.0)}, {y + @position(-25.0, 25.0)}]",
      )
      "\{\"polygon\": [{corners.join(", ")}]}"
    }
  }
}

fn Dice.shape(edit self) -> Text { "\"{shapes[@rng.below(shapes.size)]}\"" }

// To see the page that a test failed on, run `stet eval src/random_page.tests 'source(SEED)'`.
pub fn source(seed: Int) -> Text {
  var rng = random.new(seed)
  scale = [0.25, 1.0, 1.0, 1.0, 4.0, 70.0][rng.below(6)]
  var dice = Dice { rng, scale }
  width = dice.position(40.0, 120.0)
  height = dice.position(40.0, 90.0)
  smallest_curl = max(dice.length(7.0, 24.0), 2.0)
  lengths = [
    ("width", width),
    ("height", height),
    ("border", dice.length(0.1, 8.0)),
    ("text_gap", dice.length(0.1, 6.0)),
    ("gap", dice.length(0.05, 4.0)),
    ("curl_gap", dice.length(0.1, 8.0)),
    ("smallest_curl", smallest_curl),
    ("largest_curl", smallest_curl * dice.between(1.0, 5.0)),
    ("stem_width", dice.length(0.1, 8.0)),
    ("leaf_length", dice.length(5.0, 30.0)),
  ]
  root = "[{width * dice.between(0.05, 0.95)}, {height * dice.between(0.05, 0.95)}]"
  blocks = List.filled_by(dice.rng.below(5), _ => dice.block(width, height))
  leaves = List.filled_by(dice.rng.below(4), _ => "\{\"shape\": {dice.shape()}}")
  flowers = List.filled_by(
    dice.rng.below(3),
    _ => "\{\"petal\": {dice.shape()}, \"petals\": {1 + dice.rng.below(8)}}",
  )
  members = lengths.map(((name, length)) => "\"{name}\": {length}") + [
    "\"root\": {root}",
    "\"blocked\": [{blocks.join(", ")}]",
    "\"leaves\": [{leaves.join(", ")}]",
    "\"flowers\": [{flowers.join(", ")}]",
  ]
  page_file(members.map(member => member[..]))
}

pub fn of(seed: Int) -> Page { page.read(source(seed)) }

// The same page with runners, and with two columns of text that leave about the room for one on
// most sides. The root is in the left margin.
pub fn with_narrow_margins(seed: Int) -> Page {
  given = Page { ..of(seed), runners: true }
  var rng = random.new(seed)
  var dice = Dice { rng, scale: given.runner_room() }
  rooms = List.filled_by(5, _ => dice.length(0.8, 4.0))
  edge = given.border + given.text_gap
  column = max(given.width - rooms[0] - rooms[1] - rooms[2] - 2.0 * edge, 1.0) / 2.0
  (left, top) = (edge + rooms[0], edge + rooms[3])
  width = max(column - given.text_gap, 0.1)
  height = max(given.height - top - rooms[4] - edge, 0.1)
  texts: List<Block> = [
    :rect(left, top, width, height),
    :rect(left + width + 2.0 * given.text_gap + rooms[1], top, width, height),
  ]
  root = (given.border + rooms[0] * dice.between(0.3, 0.7), given.root.1)
  Page { ..given, root, blocked: texts + given.blocked.first_items(dice.rng.below(2)) }
}

pub fn of_either_kind(seed: Int, has_runners: Bool) -> Page {
  if has_runners { with_narrow_margins(seed) } else { of(seed) }
}
