// The checks of rules.tests hold on pages of many kinds, with runners and without.
import ./drawing
import ./helpers { Tenths, a4, a5, finest, grown, notched, square }
import ./page { Block, LeafKind, Page }
import ./random_page
import ./rules { check_page, check_page_or_refusal }

table Settings | layout: Page {
  usual        | square
  tight        | Page { ..square, gap: 0.1, curl_gap: 0.1, text_gap: 0.1, smallest_curl: 14 }
  bold         | Page { ..square, stem_width: 4, leaf_length: 25, leaves: [LeafKind { shape: "oak" }, LeafKind { shape: "heart" }] }
  loose        | Page { ..square, gap: 3, curl_gap: 8, text_gap: 5 }
  tendrils     | Page { ..square, flowers: [], leaves: [], largest_curl: 16, smallest_curl: 6 }
  one_size     | Page { ..square, largest_curl: 20, smallest_curl: 20, stem_width: 0.1 }
}

type Across = Int where 0 <= it <= 60
type Down = Int where -10 <= it <= 100
data Triangle { corners: [(Across, Down); 3], is_above_root: Bool }

fn Triangle.block(self) -> Block {
  :polygon(@corners.map(((across, down)) => if @is_above_root {
    (F64(down), F64(50 - across))
  } else {
    (F64(40 + across), F64(down))
  }))
}

// The triangles may be slivers, overlap or run off the page, but leave the root's corner free.
test "the rules hold around any blocks" (triangles: [Triangle; 3], settings: Settings, seed: u8) {
  set_time_limit(120s)
  blocked = triangles[..].map(triangle => triangle.block())
  _ = check_page(Page { ..settings.layout, blocked }, seed)
}

test "the rules hold around a notched text, and on an empty page" {
  empty = each(Settings.all).layout
  expect check_page(Page { ..empty, blocked: notched.blocked }, 1).stems.size > 3
  expect check_page(empty, 1).stems.size > 3
}

type SmallestCurl = Int where 5 <= it <= 16
type Shortfall = Int where 0 <= it <= 80

// The largest curl is drawn as how far it falls short of the page, so that it's often large.
data Sizes {
  smallest_curl: SmallestCurl,
  shortfall: Shortfall,
  gap: Tenths,
  curl_gap: Tenths,
  stem_width: Tenths,
}

fn Sizes.on(self, layout: Page) -> Page {
  Page {
    ..layout,
    smallest_curl: F64(@smallest_curl),
    largest_curl: F64(max(82 - @shortfall, @smallest_curl)),
    gap: F64(@gap) / 10.0,
    curl_gap: F64(@curl_gap) / 10.0,
    stem_width: F64(@stem_width) / 10.0,
  }
}

test "the rules hold whatever the sizes and gaps" (sizes: Sizes, has_text: Bool, seed: u8) {
  set_time_limit(120s)
  _ = check_page(sizes.on(if has_text { notched } else { square }), seed)
}

// A curl's stem is thinner the larger that the page would let a curl be. Bars keep the search
// short.
test "the rules hold for the smallest curl on the largest page" {
  set_time_limit(120s)
  bars = List
    .filled_by(100, i => F64(7 + i * 100))
    .flat_map(at => [Block.rect(at, 0, 1, 10000), Block.rect(0, at, 10000, 1)])
  layout = Page { ..finest, width: 10000, height: 10000, blocked: bars }
  expect check_page(layout, 1).curl_count() == 1
}

// Pages whose small curls can grow inside large ones, or whose gap is wide for their curls. The
// columns are the least that fills each well: its curls, and the radius of its largest flower.
table Crowded | layout: Page | curls: Int | flower_radius: F64 {
  bold_a3     | Page { width: 297, height: 420, root: (148, 406), blocked: [:rect(45, 50, 160, 250)], largest_curl: 100 } | 70 | 22.0
  bold_a4     | Page { ..a4, blocked: [:rect(30, 35, 125, 180)], largest_curl: 70, smallest_curl: 5 } | 68 | 16.0
  no_text     | Page { width: 150, height: 100, root: (60, 29), blocked: [], largest_curl: 66, smallest_curl: 4 } | 30 | 15.0
  fine_a6     | Page { width: 105, height: 148, root: (14, 134), blocked: [:rect(20, 15, 65, 40)], largest_curl: 70, gap: 0.2, curl_gap: 0.2, stem_width: 0.5 } | 20 | 16.0
  dense_a5    | Page { ..a5, blocked: [:rect(40, 40, 76, 100)], curl_gap: 0.1, smallest_curl: 4 } | 105 | 8.5
  loose_a5    | Page { ..a5, blocked: [:rect(40, 40, 76, 100)], gap: 3, largest_curl: 16 } | 21 | 2.6
}

test "the rules hold on crowded pages, which stay full and have large flowers" {
  set_time_limit(120s)
  crowded = each(Crowded.all)
  blooms = check_page(crowded.layout, 1).blooms
  expect blooms.size >= crowded.curls and blooms.any(bloom => bloom.radius >= crowded.flower_radius)
}

test "the rules hold on a page of any size, with any root, blocks and shapes" (seed: u32) {
  set_time_limit(120s)
  layout = random_page.of(seed)
  check_page_or_refusal(layout, seed)
}

test "most random pages grow a vine, so the rules are really tried on them" {
  set_time_limit(120s)
  var count = 0
  for seed in 0..20 {
    plant = grown(random_page.of(seed), seed) catch _ { continue }

    if plant.shoots.size >= 3 { count += 1 }
  }

  expect count > 10
}

test "the rules hold with runners, on a page of any size" (seed: u32) {
  set_time_limit(120s)
  layout = Page { ..random_page.of(seed), runners: true }
  check_page_or_refusal(layout, seed)
}

test "the rules hold for runners in narrow margins, whatever the sizes" (seed: u32) {
  set_time_limit(120s)
  layout = random_page.with_narrow_margins(seed)
  check_page_or_refusal(layout, seed)
}

test "most random pages with narrow margins grow runners, so the rules are really tried on those" {
  set_time_limit(120s)
  var count = 0
  for seed in 0..8 {
    design = drawing.design(random_page.with_narrow_margins(seed), seed) catch _ { continue }
    if design.vine.stems.any(stem => stem.kind is :runner) { count += 1 }
  }

  expect count > 4
}
