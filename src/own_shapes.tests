// Leaves and petals of the calligrapher's own drawing.
import ./helpers { Percent, Tenths, a4_with_runners, a5, between, finest, notched, square }
import ./margins { areas, check_margins }
import ./page { Flower, LeafKind, Page }
import ./random_page
import ./rules { check_page, check_page_or_refusal }
import ./sheet { Sheet }

test "the rules hold for a petal whose vein is far longer than itself" {
  layout = Page { ..notched, flowers: [Flower { petal: "M0 0 L5 -3 L10 0 L5 3 Z M0 0 H60" }] }
  expect check_page(layout, 1).stems.size > 3
}

test "a flower with one petal, straight or curved, covers the end of its stem" {
  petal = each("slender", "M0 0 Q10 -16 20 0 Q10 -8 0 0")
  flowers: List<Flower> = [Flower { petal, petals: 1 }]
  layout = Page { ..square, gap: 3, stem_width: 0.3, largest_curl: 16, flowers }
  expect check_page(layout, 1).stems.size > 3
}

test "a vein that's drawn apart from its leaf lands on no other leaf, and not in the text" {
  layout = Page {
    ..notched,
    gap: 0.1,
    text_gap: 0.1,
    leaves: [LeafKind { shape: "M0 0 L5 -4 L10 0 L5 4 Z M16 0 H17" }],
  }

  expect check_page(layout, 1).stems.size > 30
}

// An ivy leaf, and one that's 100 long and this broad.
fn check_mixed_leaves(leaf_length: F64, breadth: F64, seed: Int) -> Sheet {
  slender = "M0 0 l50 {-breadth / 2.0} L100 0 l-50 {breadth / 2.0} Z"
  leaves: List<LeafKind> = [LeafKind { shape: "ivy" }, LeafKind { shape: slender }]
  check_page(Page { ..finest, leaf_length, leaves }, seed)
}

test "a broad leaf that's shrunk to match a hairline one is still on a stalk" {
  expect check_mixed_leaves(0.2, 0.4, 1).leaves.size > 10
}

type Halvings = Int where 0 <= it <= 16

test "the rules hold for leaves however short or slender" (
  length: Tenths,
  halvings: Halvings,
  seed: u8,
) {
  set_time_limit(120s)
  _ = check_mixed_leaves(F64(length) / 10.0, 50.0 / F64(1 << halvings), seed)
}

const water_lily = "M0 0 L-30 -4 C-30 -45 40 -45 40 0 C40 45 -30 45 -30 4 Z"
const arrowhead = "M0 0 L-30 -14 Q20 -25 60 0 Q20 25 -30 14 Z"

// The third has a single lobe, and the last has a vein that points back.
const lobed_shapes = [
  water_lily,
  arrowhead,
  "M0 0 L-40 -20 L60 0 L10 10 Z",
  "M0 0 L5 -3 L10 0 L5 3 Z M0 0 L-12 4",
]

test "the rules hold for leaves that reach back past their base" (has_runners: Bool, seed: u32) {
  set_time_limit(120s)
  given = random_page.of_either_kind(seed, has_runners)
  layout = Page { ..given, leaves: lobed_shapes[..].map(shape => LeafKind { shape }) }
  check_page_or_refusal(layout, seed)
}

test "a leaf whose lobes reach back past its base grows where it has room" {
  set_time_limit(120s)
  layout = Page { ..a5, curl_gap: 25, leaves: [LeafKind { shape: water_lily }] }
  expect check_page(layout, each(1..=3)).leaves.size >= 30
}

// A kite that's 100 long from its base, whose two lobes reach back by up to 90.
data Lobed { shorter_by: Percent, breadth: Percent }

fn Lobed.reach_back(self) -> F64 { between(90.0, 0.0, @shorter_by) }

// Its outline goes by way of the base, or else starts between the lobes' ends.
fn Lobed.leaves_grown(self, is_notched: Bool, seed: Int) -> Int {
  (back, side) = (-@reach_back(), between(20.0, 70.0, @breadth))
  (start, length) = if is_notched { (0.0, 6.0) } else { (back, 6.0 * (100.0 - back) / 100.0) }
  shape = "M{start} 0 L{back} -10 L0 {-side} L100 0 L0 {side} L{back} 10 Z"
  layout = Page {
    width: 110,
    height: 110,
    root: (14, 96),
    blocked: [],
    curl_gap: 20,
    leaf_length: length,
    leaves: [LeafKind { shape }],
  }

  check_page(layout, seed).leaves.size
}

test "a leaf grows about as often with a notch as one of its size does without" (
  lobed: Lobed,
  seed: u32,
) {
  set_time_limit(120s)
  expect 3 * lobed.leaves_grown(true, seed) >= 2 * lobed.leaves_grown(false, seed)
}

// A runner goes up 5 mm of room, with this one kind of leaf.
fn check_leafy_runner(shape: Str, seed: Int) {
  layout = Page {
    ..a4_with_runners,
    root: (105, 280),
    blocked: [:rect(15.5, 0, 200, 250)],
    leaves: [LeafKind { shape }],
  }

  _ = check_margins(layout, seed, areas([(8.0, 8.0, 13.0, 250.0)]), [])
}

test "a runner has its leaves when they're arrowheads" {
  set_time_limit(120s)
  check_leafy_runner(arrowhead, each(1..=3))
}

test "a runner has its leaves when they have one lobe, on either side" {
  set_time_limit(120s)
  check_leafy_runner(each("M0 0 L-40 -20 L60 0 L10 10 Z", "M0 0 L-40 20 L60 0 L10 -10 Z"), 3)
}

test "a runner has its leaves however far back their lobes reach" (shorter_by: Percent, seed: u32) {
  set_time_limit(120s)
  back = between(-90.0, 0.0, shorter_by)
  check_leafy_runner("M0 0 L{back} -20 Q30 -40 100 0 Q30 40 {back} 20 Z", seed)
}
