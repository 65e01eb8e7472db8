// The pages that the rules are checked on.
import codec
import sha256
import ./helpers { a4, a5, small_page }
import ./page { Block, Flower, LeafKind }
import ./random_page
import ./rules { check_page, check_page_or_refusal, check_refusal }
import ./sheet { Sheet }

const square = Page { width: 90, height: 90, root: (10, 80), blocked: [], border: 4 }

const notched = Page {
  ..square,
  blocked: [
    :polygon([(36, 24), (66, 24), (66, 40), (50, 40), (50, 44), (66, 44), (66, 60), (36, 60)]),
  ],
}

table Settings | layout: Page {
  usual        | square
  tight        | Page { ..square, gap: 0.1, curl_gap: 0.1, text_gap: 0.1, smallest_curl: 14 }
  bold         | Page { ..square, stem_width: 4, leaf_length: 25, leaves: [LeafKind { shape: "oak" }, LeafKind { shape: "heart" }] }
  loose        | Page { ..square, gap: 3, curl_gap: 8, text_gap: 5 }
  tendrils     | Page { ..square, flowers: [], leaves: [], largest_curl: 16, smallest_curl: 6 }
  one_size     | Page { ..square, largest_curl: 20, smallest_curl: 20, stem_width: 0.1 }
}

type Across = Int where 0 <= it <= 60
type Down = Int where -10 <= it <= 100
data Triangle { corners: [(Across, Down); 3], is_above_root: Bool }

fn Triangle.block(self) -> Block {
  :polygon(@corners.map(((across, down)) => if @is_above_root {
    (F64(down), F64(50 - across))
  } else {
    (F64(40 + across), F64(down))
  }))
}

// The triangles may be slivers, overlap or run off the page, but leave the root's corner free.
test "the rules hold around any blocks" (triangles: [Triangle; 3], settings: Settings, seed: u8) {
  set_time_limit(120s)
  blocked = triangles[..].map(triangle => triangle.block())
  _ = check_page(Page { ..settings.layout, blocked }, seed)
}

test "the rules hold around a notched text, and on an empty page" {
  empty = each(Settings.all).layout
  expect check_page(Page { ..empty, blocked: notched.blocked }, 1).stems.size > 3
  expect check_page(empty, 1).stems.size > 3
}

type Tenths = Int where 1 <= it <= 80
type SmallestCurl = Int where 5 <= it <= 16
type Shortfall = Int where 0 <= it <= 80

// The largest curl is drawn as how far it falls short of the page, so that it's often large.
data Sizes {
  smallest_curl: SmallestCurl,
  shortfall: Shortfall,
  gap: Tenths,
  curl_gap: Tenths,
  stem_width: Tenths,
}

fn Sizes.on(self, layout: Page) -> Page {
  Page {
    ..layout,
    smallest_curl: F64(@smallest_curl),
    largest_curl: F64(max(82 - @shortfall, @smallest_curl)),
    gap: F64(@gap) / 10.0,
    curl_gap: F64(@curl_gap) / 10.0,
    stem_width: F64(@stem_width) / 10.0,
  }
}

test "the rules hold whatever the sizes and gaps" (sizes: Sizes, has_text: Bool, seed: u8) {
  set_time_limit(120s)
  _ = check_page(sizes.on(if has_text { notched } else { square }), seed)
}

test "the rules hold for a petal whose vein is far longer than itself" {
  layout = Page { ..notched, flowers: [Flower { petal: "M0 0 L5 -3 L10 0 L5 3 Z M0 0 H60" }] }
  expect check_page(layout, 1).stems.size > 3
}

test "a vein that's drawn apart from its leaf lands on no other leaf, and not in the text" {
  layout = Page {
    ..notched,
    gap: 0.1,
    text_gap: 0.1,
    leaves: [LeafKind { shape: "M0 0 L5 -4 L10 0 L5 4 Z M16 0 H17" }],
  }

  expect check_page(layout, 1).stems.size > 30
}

test "a stalk in the tight end of a bare spiral doesn't lie on it a second time" {
  layout = Page {
    ..notched,
    flowers: [],
    gap: 0.15,
    stem_width: 0.9,
    leaf_length: 6,
    smallest_curl: 16,
  }

  expect check_page(layout, 6).stems.size > 30
}

test "a flower with one petal, straight or curved, covers the end of its stem" {
  petal = each("slender", "M0 0 Q10 -16 20 0 Q10 -8 0 0")
  flowers: List<Flower> = [Flower { petal, petals: 1 }]
  layout = Page { ..square, gap: 3, stem_width: 0.3, largest_curl: 16, flowers }
  expect check_page(layout, 1).stems.size > 3
}

// Its curls may be of any size, with the thinnest stems.
const finest = Page {
  width: 12,
  height: 12,
  root: (2, 2),
  blocked: [],
  border: 1,
  gap: 0.2,
  stem_width: 0.1,
  smallest_curl: 2,
  largest_curl: 10000,
}

// An ivy leaf, and one that's 100 long and this broad.
fn check_mixed_leaves(leaf_length: F64, breadth: F64, seed: Int) -> Sheet {
  slender = "M0 0 l50 {-breadth / 2.0} L100 0 l-50 {breadth / 2.0} Z"
  leaves: List<LeafKind> = [LeafKind { shape: "ivy" }, LeafKind { shape: slender }]
  check_page(Page { ..finest, leaf_length, leaves }, seed)
}

test "a broad leaf that's shrunk to match a hairline one is still on a stalk" {
  expect check_mixed_leaves(0.2, 0.4, 1).leaves.size > 10
}

type Halvings = Int where 0 <= it <= 16

test "the rules hold for leaves however short or slender" (
  length: Tenths,
  halvings: Halvings,
  seed: u8,
) {
  set_time_limit(120s)
  _ = check_mixed_leaves(F64(length) / 10.0, 50.0 / F64(1 << halvings), seed)
}

// A curl's stem is thinner the larger that the page would let a curl be. Bars keep the search
// short.
test "the rules hold for the smallest curl on the largest page" {
  set_time_limit(120s)
  bars = List
    .filled_by(100, i => F64(7 + i * 100))
    .flat_map(at => [Block.rect(at, 0, 1, 10000), Block.rect(0, at, 10000, 1)])
  layout = Page { ..finest, width: 10000, height: 10000, blocked: bars }
  expect check_page(layout, 1).curl_count() == 1
}

// Pages whose small curls can grow inside large ones, or whose gap is wide for their curls. The
// columns are the least that fills each well: its curls, and the radius of its largest flower.
table Crowded | layout: Page | curls: Int | flower_radius: F64 {
  bold_a3     | Page { width: 297, height: 420, root: (148, 406), blocked: [:rect(45, 50, 160, 250)], largest_curl: 100 } | 70 | 22.0
  bold_a4     | Page { ..a4, blocked: [:rect(30, 35, 125, 180)], largest_curl: 70, smallest_curl: 5 } | 68 | 16.0
  no_text     | Page { width: 150, height: 100, root: (60, 29), blocked: [], largest_curl: 66, smallest_curl: 4 } | 30 | 15.0
  fine_a6     | Page { width: 105, height: 148, root: (14, 134), blocked: [:rect(20, 15, 65, 40)], largest_curl: 70, gap: 0.2, curl_gap: 0.2, stem_width: 0.5 } | 20 | 16.0
  dense_a5    | Page { ..a5, blocked: [:rect(40, 40, 76, 100)], curl_gap: 0.1, smallest_curl: 4 } | 105 | 8.5
  loose_a5    | Page { ..a5, blocked: [:rect(40, 40, 76, 100)], gap: 3, largest_curl: 16 } | 21 | 2.6
}

test "the rules hold on crowded pages, which stay full and have large flowers" {
  set_time_limit(120s)
  crowded = each(Crowded.all)
  blooms = check_page(crowded.layout, 1).blooms
  expect blooms.size >= crowded.curls and blooms.any(bloom => bloom.radius >= crowded.flower_radius)
}

test "the rules hold on a page of any size, with any root, blocks and shapes" (seed: u32) {
  set_time_limit(120s)
  layout = random_page.of(seed)
  check_page_or_refusal(layout, seed)
}

test "most of those pages grow a vine, so the rules are really tried on them" {
  set_time_limit(120s)
  var grown = 0
  for seed in 0..20 {
    plant = helpers.grown(random_page.of(seed), seed) catch _ { continue }

    if plant.shoots.size >= 3 { grown += 1 }
  }

  expect grown > 10
}

// How each color picture's SHA-256 began in earlier versions. On `thick` and `sparse`, a branch
// comes back to its parent only in a try that isn't kept, which is no reason to change the vine. On
// `leafy`, the curls stop short by the root, but leaves cover that room.
table Kept | layout: Page | seed: Int                                    | digest: Str {
  book     | Page { ..a4, root: (190, 280), blocked: [:rect(18, 20, 147, 220)] } | 1 | "3f685c878036eee7"
  cut_off  | Page { ..a4, root: (190, 280), blocked: [:rect(16, 16, 150, 90), :rect(16, 135, 178, 110)] } | 2 | "ef488e9e7887f9db"
  column   | Page { ..small_page, blocked: [:rect(32, 30, 36, 76)] } | 7 | "19448bcee9092e8e"
  thick    | Page { width: 35, height: 35, root: (7, 17), border: 1, blocked: [], leaves: [], gap: 0.4, stem_width: 5.6, smallest_curl: 7, largest_curl: 26 } | 1 | "3ab8ca210ad72a8b"
  sparse   | Page { width: 98, height: 98, root: (11, 49), border: 1, blocked: [], leaves: [], flowers: [], gap: 9.9, stem_width: 1.6, smallest_curl: 11, largest_curl: 33 } | 1 | "e93404fa5fe1630c"
  leafy    | Page { width: 60, height: 110, root: (17, 50), blocked: [:rect(28.5, 0, 200, 297)], smallest_curl: 4, largest_curl: 8, curl_gap: 6 } | 1 | "a1cceb69d8ee5918"
  stock    | Page { ..small_page, leaves: [LeafKind { shape: "laurel" }, LeafKind { shape: "ivy" }, LeafKind { shape: "heart" }, LeafKind { shape: "oak" }, LeafKind { shape: "round" }, LeafKind { shape: "pointed" }, LeafKind { shape: "slender" }] } | 1 | "9a4e21f32ced5741"
}

test "without runners, a page gets the picture that it always did" {
  set_time_limit(120s)
  kept = each(Kept.all)
  color = helpers.color_picture(kept.layout, kept.seed)
  expect codec.hex(sha256.sha256(color)).starts_with(kept.digest)
}

test "the rules hold with runners, on a page of any size" (seed: u32) {
  set_time_limit(120s)
  layout = Page { ..random_page.of(seed), runners: true }
  check_page_or_refusal(layout, seed)
}

test "the rules hold for runners in narrow margins, whatever the sizes" (seed: u32) {
  set_time_limit(120s)
  layout = random_page.with_narrow_margins(seed)
  check_page_or_refusal(layout, seed)
}

// A water lily, an arrowhead, one with a single lobe, and one whose vein points back.
const lobed_shapes = [
  "M0 0 L-30 -4 C-30 -45 40 -45 40 0 C40 45 -30 45 -30 4 Z",
  "M0 0 L-30 -14 Q20 -25 60 0 Q20 25 -30 14 Z",
  "M0 0 L-40 -20 L60 0 L10 10 Z",
  "M0 0 L5 -3 L10 0 L5 3 Z M0 0 L-12 4",
]

test "the rules hold for leaves that reach back past their base" (has_runners: Bool, seed: u32) {
  set_time_limit(120s)
  given = random_page.of_either_kind(seed, has_runners)
  layout = Page { ..given, leaves: lobed_shapes[..].map(shape => LeafKind { shape }) }
  check_page_or_refusal(layout, seed)
}

test "with a gap as wide as a curl, a branch doesn't come back to the start of its parent" {
  _ = check_page(Page { ..random_page.with_narrow_margins(15), runners: each(true, false) }, 15)
}

const bare_spirals = Page {
  width: 46,
  height: 46,
  root: (9, 23),
  blocked: [],
  border: 1,
  leaves: [],
  flowers: [],
}

test "without runners, a vine whose branch came back to its parent is grown again" {
  layout = each(
    Page {
      ..bare_spirals,
      width: 26,
      height: 26,
      root: (8, 13),
      gap: 6.8,
      stem_width: 0.9,
      smallest_curl: 6,
      largest_curl: 24,
    },
    Page {
      ..bare_spirals,
      root: (7, 23),
      gap: 1.9,
      stem_width: 6.6,
      smallest_curl: 7,
      largest_curl: 16,
    },
    Page {
      ..bare_spirals,
      width: 120,
      height: 120,
      root: (16, 60),
      gap: 14.4,
      stem_width: 4.4,
      smallest_curl: 14,
      largest_curl: 41,
    },
  )
  expect check_page(layout, 1).stems.size > 1
}

test "the rules hold without runners, for gaps and stems about as wide as a curl" (
  gap: Tenths,
  stem_width: Tenths,
  seed: u32,
) {
  set_time_limit(120s)
  layout = Page {
    ..bare_spirals,
    smallest_curl: 7,
    largest_curl: 22,
    gap: F64(gap) / 10.0,
    stem_width: F64(stem_width) / 10.0,
  }

  _ = check_page(layout, seed)
}

test "most of those pages grow runners, so the rules are really tried on them" {
  set_time_limit(120s)
  var grown = 0
  for seed in 0..8 {
    design = drawing.design(random_page.with_narrow_margins(seed), seed) catch _ { continue }
    if design.vine.stems.any(stem => stem.kind is :runner) { grown += 1 }
  }

  expect grown > 4
}

type PenHundredths = Int where 10 <= it <= 200

// The color picture's paths and their colors.
fn vine_on(layout: Page, seed: Int) -> List<Text> {
  color = helpers.color_picture(layout, seed)
  sheet.attributes_in(color, "d") + sheet.attributes_in(color, "fill")
}

test "a change of pen keeps the vine, and the rules hold with any pen" (
  pen: PenHundredths,
  has_runners: Bool,
  seed: u32,
) {
  set_time_limit(120s)
  plain = random_page.of_either_kind(seed, has_runners)
  inked = Page { ..plain, pen_width: F64(pen) / 100.0 }
  _ = check_page(inked, seed) catch reason {
    check_refusal(inked, reason)
    return
  }

  expect vine_on(inked, seed) == vine_on(plain, seed)
}

// The pen's line is allowed for where a stalk leaves the tight end of a spiral.
test "a change of pen keeps the leaves in bare spirals" {
  plain = Page {
    ..small_page,
    blocked: [:rect(40, 0, 70, 140)],
    flowers: [],
    leaves: [LeafKind { shape: "laurel" }],
    leaf_length: 6,
    gap: 0.3,
  }

  expect vine_on(Page { ..plain, pen_width: each(0.1, 0.2, 0.5, 2.0) }, 1) == vine_on(plain, 1)
}

test "the widest pen stays on the page, out of the text and off the leaves, however small a gap" {
  inked = Page { ..small_page, blocked: [:rect(32, 30, 70, 76)], pen_width: 2.0 }
  layout = each(
    Page { ..inked, border: 0.1, gap: 3 },
    Page { ..inked, text_gap: 0.1, gap: 3 },
    Page { ..inked, gap: 0.1 },
    Page { ..inked, gap: 0.8 },
  )
  expect check_page(layout, 1).leaves.size > 3
}
