// Leaves and petals of the calligrapher's own drawing.
import ./helpers { Tenths, finest, notched, square }
import ./page { Flower, LeafKind, Page }
import ./random_page
import ./rules { check_page, check_page_or_refusal }
import ./sheet { Sheet }

test "the rules hold for a petal whose vein is far longer than itself" {
  layout = Page { ..notched, flowers: [Flower { petal: "M0 0 L5 -3 L10 0 L5 3 Z M0 0 H60" }] }
  expect check_page(layout, 1).stems.size > 3
}

test "a flower with one petal, straight or curved, covers the end of its stem" {
  petal = each("slender", "M0 0 Q10 -16 20 0 Q10 -8 0 0")
  flowers: List<Flower> = [Flower { petal, petals: 1 }]
  layout = Page { ..square, gap: 3, stem_width: 0.3, largest_curl: 16, flowers }
  expect check_page(layout, 1).stems.size > 3
}

test "a vein that's drawn apart from its leaf lands on no other leaf, and not in the text" {
  layout = Page {
    ..notched,
    gap: 0.1,
    text_gap: 0.1,
    leaves: [LeafKind { shape: "M0 0 L5 -4 L10 0 L5 4 Z M16 0 H17" }],
  }

  expect check_page(layout, 1).stems.size > 30
}

// An ivy leaf, and one that's 100 long and this broad.
fn check_mixed_leaves(leaf_length: F64, breadth: F64, seed: Int) -> Sheet {
  slender = "M0 0 l50 {-breadth / 2.0} L100 0 l-50 {breadth / 2.0} Z"
  leaves: List<LeafKind> = [LeafKind { shape: "ivy" }, LeafKind { shape: slender }]
  check_page(Page { ..finest, leaf_length, leaves }, seed)
}

test "a broad leaf that's shrunk to match a hairline one is still on a stalk" {
  expect check_mixed_leaves(0.2, 0.4, 1).leaves.size > 10
}

type Halvings = Int where 0 <= it <= 16

test "the rules hold for leaves however short or slender" (
  length: Tenths,
  halvings: Halvings,
  seed: u8,
) {
  set_time_limit(120s)
  _ = check_mixed_leaves(F64(length) / 10.0, 50.0 / F64(1 << halvings), seed)
}

// A water lily, an arrowhead, one with a single lobe, and one whose vein points back.
const lobed_shapes = [
  "M0 0 L-30 -4 C-30 -45 40 -45 40 0 C40 45 -30 45 -30 4 Z",
  "M0 0 L-30 -14 Q20 -25 60 0 Q20 25 -30 14 Z",
  "M0 0 L-40 -20 L60 0 L10 10 Z",
  "M0 0 L5 -3 L10 0 L5 3 Z M0 0 L-12 4",
]

test "the rules hold for leaves that reach back past their base" (has_runners: Bool, seed: u32) {
  set_time_limit(120s)
  given = random_page.of_either_kind(seed, has_runners)
  layout = Page { ..given, leaves: lobed_shapes[..].map(shape => LeafKind { shape }) }
  check_page_or_refusal(layout, seed)
}
