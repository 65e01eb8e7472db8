// What runners fill, and how they look, as measured on the picture.
import ./helpers { Percent, a4_with_runners, a5, between, color_picture }
import ./margins { areas, check_filled, check_margins, length_of }
import ./page { Block, LeafKind }
import ./rules { Area, bare_share_in, check_page }
import ./ruler { Xy }
import ./sheet { Sheet, Stem }

test "runners fill a book page's head and inner edge, and the wide margins keep their curls" {
  set_time_limit(120s)
  narrow = areas([(8.0, 8.0, 165.0, 17.5), (8.0, 8.0, 15.5, 240.0)])
  wide = areas([(167.5, 8.0, 202.0, 289.0), (8.0, 242.5, 202.0, 289.0)])
  layout = Page { ..a4_with_runners, root: (190, 280), blocked: [:rect(18, 20, 147, 220)] }
  drawn = check_margins(layout, each(1..=3), narrow, wide)
  expect drawn.curl_count() < 35 and drawn.blooms.count(bloom => bloom.radius > 6.0) >= 6
}

test "a page that curls fill gets the same pictures with runners as without" (seed: u32) {
  set_time_limit(120s)
  layout = Page { ..a4_with_runners, blocked: [:rect(40, 40, 130, 207)] }
  expect color_picture(layout, seed) == color_picture(Page { ..layout, runners: false }, seed)
}

test "in 5 mm of room, a runner's leaves shrink as far as a fifth of their length" {
  set_time_limit(120s)
  layout = Page { ..a4_with_runners, root: (190, 280), blocked: [:rect(15.5, 0, 200, 260)] }
  drawn = check_margins(layout, each(1..=3), areas([(8.0, 8.0, 13.0, 260.0)]), [])
  lengths = drawn.leaves.map(leaf => {
    outline = leaf.parts[0].points
    outline.map(point => point.distance(outline[0])).max() else panic("a leaf has points")
  })

  expect lengths.all(length => length >= 2.2) and lengths.any(length => length < 2.5)
}

test "runners fill the gutter between two columns" {
  set_time_limit(120s)
  layout = Page {
    ..a4_with_runners,
    root: (190, 280),
    blocked: [:rect(19, 18, 75, 220), :rect(106, 18, 75, 220)],
  }

  narrow = areas([(8.0, 8.0, 181.0, 15.5), (8.0, 8.0, 16.5, 238.0), (96.5, 15.5, 103.5, 238.0)])
  wide = areas([(183.5, 8.0, 202.0, 289.0), (8.0, 240.5, 202.0, 289.0)])
  _ = check_margins(layout, each(1..=3), narrow, wide)
}

fn flowers_in(area: Area, drawn: Sheet, least_radius: F64) -> Int {
  drawn.blooms.count(bloom => area.holds(bloom.center) and bloom.radius >= least_radius)
}

test "where the way opens out again, curls grow from the runner and fill that room" {
  set_time_limit(120s)
  layout = Page {
    ..a4_with_runners,
    root: (190, 280),
    blocked: [:rect(16, 16, 150, 90), :rect(16, 135, 178, 110)],
  }

  narrow = areas([
    (8.0, 8.0, 166.0, 13.5),
    (8.0, 8.0, 13.5, 106.0),
    (8.0, 135.0, 13.5, 245.0),
    (196.5, 135.0, 202.0, 245.0),
  ])
  wide = areas([(168.5, 8.0, 202.0, 108.5), (8.0, 108.5, 202.0, 132.5), (8.0, 247.5, 202.0, 289.0)])
  drawn = check_margins(layout, each(1..=3), narrow, wide)
  expect wide.all(area => flowers_in(area, drawn, 4.0) >= 2)
}

// A ring of margins with this much room, and a root in it.
fn check_ring(room: F64, x: F64, y: F64, seed: Int) -> Sheet {
  inset = 10.5 + room
  text = Block.rect(inset, inset, 210.0 - 2.0 * inset, 297.0 - 2.0 * inset)
  sides = areas([
    (8.0, 8.0, 8.0 + room, 289.0),
    (202.0 - room, 8.0, 202.0, 289.0),
    (8.0, 8.0, 202.0, 8.0 + room),
    (8.0, 289.0 - room, 202.0, 289.0),
  ])
  check_margins(Page { ..a4_with_runners, root: (x, y), blocked: [text] }, seed, sides, [])
}

test "from a root in a narrow margin, two runners set off back to back, with no curl at all" {
  set_time_limit(120s)
  drawn = check_ring(5.0, each(10.5, 8.61, 12.39), 148.0, each(1..=2))
  expect drawn.curl_count() == 0 and drawn.stem_count() == 2
  for runner in drawn.runners() {
    expect runner.middle[0] == drawn.stems[0].middle[0] and length_of(runner.middle) > 400.0
  }
}

// The page's only room is 5 mm across and this long, and the root is this far along it.
fn pocket(length: F64, root: F64) -> Page {
  Page { width: 16.0 + length, height: 21, root: (8.0 + root, 10.5), blocked: [], runners: true }
}

test "a root needs room for 10 mm of runner, on one side of it or on both together" {
  seed = each(1..=4)
  for layout in [pocket(13.0, 1.0), pocket(15.0, 7.5), pocket(24.0, 12.0)] {
    expect check_page(layout, seed).runners().sum(runner => length_of(runner.middle)) >= 9.99
  }

  expect check_page(pocket(7.0, 1.0), seed) fails :no_runner_room
}

test "from deep in a corner, the vine runs along both narrow margins" {
  set_time_limit(120s)
  layout = Page { ..a4_with_runners, root: (8.7, 288.3), blocked: [:rect(15.5, 0, 200, 281.5)] }
  _ = check_margins(
    layout,
    each(1..=4),
    areas([(8.0, 8.0, 13.0, 289.0), (8.0, 284.0, 202.0, 289.0)]),
    [],
  )
}

test "from just inside a narrow margin, the vine runs up it as well as out to the wide one" {
  set_time_limit(120s)
  layout = Page { ..a4_with_runners, root: (11, 252), blocked: [:rect(16.5, 0, 200, 260)] }
  _ = check_margins(
    layout,
    each(1..=4),
    areas([(8.0, 8.0, 14.0, 260.0)]),
    areas([(8.0, 262.5, 202.0, 289.0)]),
  )
}

test "a runner gets around a corner that's just past the root" {
  set_time_limit(120s)
  _ = check_ring(5.0, each(18.0, 24.0), 288.23, each(1..=3))
}

test "where two gutters cross, the vine takes all four ways" {
  set_time_limit(120s)
  corners = [(0.0, 0.0), (110.0, 0.0), (0.0, 155.0), (110.0, 155.0)]
  quarters = corners.map(((x, y)) => Block.rect(x, y, 100, 145))
  layout = Page { ..a4_with_runners, root: (105, each(150.0, 160.0, 280.0)), blocked: quarters }
  gutters = areas([
    (102.5, 8.0, 107.5, 145.0),
    (102.5, 155.0, 107.5, 289.0),
    (8.0, 147.5, 100.0, 152.5),
    (110.0, 147.5, 202.0, 152.5),
  ])
  _ = check_margins(layout, each(1..=3), gutters, [])
}

// From 5 to 40 mm, and usually too narrow for a curl.
fn room_of(wider_by: Percent) -> F64 { 5.0 + 35.0 * between(0.0, 1.0, wider_by).powi(4) }

type Lane = left | gutter | right | head | foot

// Two columns of text on an A4 page, with a root anywhere in one of its five margins.
data Book { wider_by: [Percent; 5], split: Percent, lane: Lane, across: Percent, down: Percent }

fn Book.lanes(self) -> List<Area> {
  [left, gutter, right, head, foot] = @wider_by.map(room_of) else panic("five margins")
  x = between(8.0 + left + 25.0, 202.0 - right - 25.0 - gutter, @split)
  areas([
    (8.0, 8.0, 8.0 + left, 289.0),
    (x, 8.0, x + gutter, 289.0),
    (202.0 - right, 8.0, 202.0, 289.0),
    (8.0, 8.0, 202.0, 8.0 + head),
    (8.0, 289.0 - foot, 202.0, 289.0),
  ])
}

test "each margin and gutter with 5 mm of room is filled, from any root" (book: Book, seed: u32) {
  set_time_limit(120s)
  [left, gutter, right, head, foot] = book.lanes() else panic("five margins")
  columns = [(left.right, gutter.left), (gutter.right, right.left)]
  (top, height) = (head.bottom + 2.5, foot.top - head.bottom - 5.0)
  texts = columns.map(((from, to)) => Block.rect(from + 2.5, top, to - from - 5.0, height))
  lane = book.lanes()[Int(book.lane)]
  x = between(lane.left + 0.61, lane.right - 0.61, book.across)
  y = between(lane.top + 0.61, lane.bottom - 0.61, book.down)

  // Each is measured between the margins that cross it.
  upright = [left, gutter, right].map(area => Area { ..area, top: head.bottom, bottom: foot.top })
  level = columns.flat_map(((from, to)) => [head, foot].map(area => Area {
    ..area,
    left: from,
    right: to,
  }))

  margins = upright + level
  narrow = upright.filter(area => area.right - area.left < 10.0)
    + level.filter(area => area.bottom - area.top < 10.0 and area.right - area.left > 25.0)
  layout = Page { ..a4_with_runners, root: (x, y), blocked: texts }
  _ = check_margins(layout, seed, narrow, margins)
}

// A ring that has 5 mm of room, between a round text and a frame of small ones.
fn round_margin() -> Page {
  frame = List.filled_by(72, i => {
    at = direction(F64(i) * tau / 72.0) * 90.0
    Block.circle(105.0 + at.x, 148.0 + at.y, 9.9)
  })

  Page { ..a4_with_runners, root: (180, 148), blocked: [Block.circle(105, 148, 70)] + frame }
}

test "a runner follows round text all the way, and stays out of what's walled off" {
  set_time_limit(120s)
  drawn = check_page(round_margin(), each(1..=3))
  middles = drawn.runners().flat_map(runner => copy runner.middle)
  expect middles.all(point => point.distance(Xy { x: 105.0, y: 148.0 }) < 78.0)
  for degrees in 0..360 by 5 {
    at = direction(F64(degrees).to_radians()) * 75.0
    expect middles.any(point => point.distance(Xy { x: 105.0 + at.x, y: 148.0 + at.y }) < 8.0)
  }
}

test "a runner follows a slanted gutter to the room beyond it" (slant: Percent, seed: u32) {
  set_time_limit(120s)
  shift = between(0.0, 130.0, slant)
  across = 10.01 * (1.0 + (shift / 200.0).powi(2)).sqrt()
  blocked = [(0.0, 30.0), (210.0, 30.0 + across)].map(((edge, x)) => Block.polygon([
    (edge, 40),
    (x + shift, 40),
    (x, 240),
    (edge, 240),
  ]))
  beyond = Area { left: 8.0, top: 8.0, right: 202.0, bottom: 37.5 }
  gutter = Area { ..beyond, top: 40.0, bottom: 240.0 }
  layout = Page { ..a4_with_runners, root: (190, 280), blocked }
  expect flowers_in(beyond, check_margins(layout, seed, [], [gutter, beyond]), 4.0) >= 3
}

test "a runner ends in what the page has, or else tapers to a point" {
  strip = Page { width: 120, height: 22, root: (60, 11), blocked: [], runners: true }
  (layout, has_leaves, has_berries) = each(
    (Page { ..strip, flowers: [] }, true, false),
    (Page { ..strip, leaves: [] }, false, true),
    (Page { ..strip, leaves: [], flowers: [] }, false, false),
  )
  drawn = check_page(layout, 1)
  expect drawn.runners().size == 2
  expect (drawn.leaves.size > 0, drawn.blooms.size) == (has_leaves, if has_berries { 2 } else { 0 })
}

test "a runner serves every gap between widely spaced lines" {
  set_time_limit(120s)
  tops = List.filled_by(8, i => 15.0 * F64(i))
  lines = tops.map(top => Block.rect(15.5, top + 15.5, 200, 4))
  blocked = lines + [Block.rect(0, 124, 210, 200), Block.rect(80, 0, 210, 200)]
  gaps = areas(tops[..7].map(top => (15.5, top + 22.0, 77.5, top + 28.0)))
  _ = check_margins(Page { ..a4_with_runners, root: (10.5, 10.5), blocked }, each(1..=3), gaps, [])
}

test "the end of a short margin isn't left bare behind the root" {
  set_time_limit(120s)
  layout = Page {
    ..a4_with_runners,
    root: (22, 145.25),
    blocked: [:rect(0, 0, 77, 135.5), :rect(0, 155, 77, 150), :rect(125, 0, 90, 297)],
  }

  _ = check_margins(layout, each(1..=3), [], areas([(8.0, 138.0, 77.0, 152.5)]))
}

const columns_example: [u8] = embed "../examples/columns.json"

test "runners scale down with the other sizes, and keep out of the wide margins" {
  set_time_limit(120s)
  layout = page.read(columns_example)
  drawn = check_page(layout, each(1..=3))
  for area in areas([(6.0, 6.0, 9.5, 164.0), (62.5, 6.0, 66.0, 164.0), (6.0, 6.0, 117.5, 10.5)]) {
    expect bare_share_in(area, layout, drawn, 7.0, 1.0) <= 0.05
  }

  expect drawn.runners().all(runner => runner.tip().y < 166.0)
}

test "a sliver in the corner behind the root is no reason to change the pictures" {
  set_time_limit(120s)
  layout = Page {
    ..a4_with_runners,
    blocked: [:rect(40, 40, 130, 207)],
    smallest_curl: 5,
    leaf_length: 5,
  }

  seed = each(12, 3)
  is_same = color_picture(layout, seed) == color_picture(Page { ..layout, runners: false }, seed)
  expect is_same
}

// A small page whose margins all have room for large curls. The sizes are drawn as how far they
// are from the finest, which leave the most pockets.
data Roomy { curl: Percent, leaf: Percent, closer_by: Percent, root: (Percent, Percent) }

fn Roomy.page(self) -> Page {
  Page {
    width: 110,
    height: 110,
    root: (between(9.0, 30.0, @root.0), between(101.0, 60.0, @root.1)),
    blocked: [:rect(45, 0, 80, 65)],
    runners: true,
    smallest_curl: between(3.0, 10.0, @curl),
    leaf_length: between(4.0, 11.0, @leaf),
    curl_gap: between(12.0, 2.0, @closer_by),
  }
}

// The part of the room that's within `reach` of the box around a stem.
fn area_around(stem: Stem, layout: Page, reach: F64) -> Area {
  Area {
    left: max(stem.outline.low.x - reach, layout.border),
    top: max(stem.outline.low.y - reach, layout.border),
    right: min(stem.outline.high.x + reach, layout.width - layout.border),
    bottom: min(stem.outline.high.y + reach, layout.height - layout.border),
  }
}

test "in wide margins, runners keep every curl, and change the pictures only where they were bare" (
  roomy: Roomy,
  seed: u32,
) {
  set_time_limit(120s)
  layout = roomy.page()
  plain = sheet.read(color_picture(Page { ..layout, runners: false }, seed))
  drawn = check_page(layout, seed)
  lost_curls = plain.stems[..plain.stem_count()].count(curl => not drawn.stems.has(curl))
  expect lost_curls == 0

  reach = layout.smallest_curl
  for runner in drawn.runners() {
    expect bare_share_in(area_around(runner, layout, reach), layout, plain, reach, 1.0) > 0.0
  }

  // A leaf comes or goes only with a new stem, or to make way for one.
  added = drawn.stems[plain.stem_count()..drawn.stem_count()]
  far = 2.0 * layout.leaf_length + layout.gap + layout.stem_width
  changed = plain.leaves.filter(leaf => not drawn.leaves.has(leaf))
    + drawn.leaves.filter(leaf => not plain.leaves.has(leaf))
  expect changed.count(leaf => added.all(stem => stem.outline.keeps_gap(leaf.parts[0], far))) == 0
}

test "from a root at the edge of a wide margin, the corner beside it isn't taken for a narrow one" {
  set_time_limit(120s)
  (root, smallest_curl, leaf_length, curl_gap, seed) =
    each(((13.13, 101.0), 5.01, 7.1, 3.0, 65), ((9.0, 98.71), 3.62, 4.0, 6.72, 281))
  roomy = Roomy { curl: 0, leaf: 0, closer_by: 0, root: (0, 0) }.page()
  layout = Page { ..roomy, root, smallest_curl, leaf_length, curl_gap }
  is_same = color_picture(layout, seed) == color_picture(Page { ..layout, runners: false }, seed)
  expect is_same
}

const postcard = Page { width: 100, height: 120, root: (14, 106), blocked: [], runners: true }

// The page with this much room all round its text, and its root halfway down the left margin.
fn ringed(layout: Page, room: F64) -> Page {
  inset = 10.5 + room
  Page {
    ..layout,
    root: (8.0 + room / 2.0, layout.height / 2.0),
    blocked: [:rect(inset, inset, layout.width - 2.0 * inset, layout.height - 2.0 * inset)],
  }
}

test "with a wide gap, a margin that just holds a curl is filled all the way round" {
  set_time_limit(120s)
  usual = Page { ..a5, runners: true, gap: 4 }
  small = Page { ..usual, smallest_curl: 4, gap: 2.5 }
  (layout, room, seed) =
    each((small, 6.0, 1), (small, 5.0, 2), (small, 7.0, 3), (usual, 11.0, 8), (usual, 11.5, 1))
  check_filled(ringed(layout, room), seed)
}

// The gap is from a quarter to two thirds of the smallest curl. The room is from that gap, or half
// a curl, up to two and a half curls, and is often about one curl.
data Spaced {
  curl: Percent,
  narrower_by: Percent,
  room: Percent,
  is_tighter: Bool,
  root: (Percent, Percent),
}

fn Spaced.page(self) -> Page {
  curl = between(4.0, 10.0, @curl)
  gap = curl * between(0.67, 0.25, @narrower_by)
  room = between(1.15 * curl, if @is_tighter { max(gap, curl / 2.0) } else { 2.5 * curl }, @room)
  Page {
    ..ringed(Page { ..postcard, smallest_curl: curl, gap }, room),
    root: (between(8.61, 7.39 + room, @root.0), between(60.0, 8.61, @root.1)),
  }
}

test "whatever the gap, a margin with the least room or more is filled, from any root" (
  spaced: Spaced,
  seed: u32,
) {
  set_time_limit(120s)
  check_filled(spaced.page(), seed)
}

test "with a wide gap, the vine gets out of a corner both ways, and into a gutter" {
  set_time_limit(120s)
  ring = ringed(Page { ..postcard, smallest_curl: 4, gap: 2.5 }, 5.8)
  blocked: List<Block> = each(
    [:rect(16.3, 16.3, 200.0, 200.0)],
    [:rect(16.3, 16.3, 28.3, 87.4), :rect(55.4, 16.3, 28.3, 87.4)],
  )
  check_filled(Page { ..ring, blocked, root: (8.61, 8.61) }, each(1..=3))
}

test "where the gap is too wide for any curl to branch, runners go round a wide margin" {
  set_time_limit(120s)
  check_filled(ringed(Page { ..postcard, gap: 4, largest_curl: 10 }, each(14.0, 20.0)), 1)
}

test "there, they go ahead of the curls, which would wall them in" {
  set_time_limit(120s)
  check_filled(Page { ..postcard, gap: 3, smallest_curl: 4, largest_curl: 8 }, each(1..=2))
}

// A runner goes up 5 mm of room, with this one kind of leaf.
fn check_leafy_runner(shape: Str, seed: Int) {
  layout = Page {
    ..a4_with_runners,
    root: (105, 280),
    blocked: [:rect(15.5, 0, 200, 250)],
    leaves: [LeafKind { shape }],
  }

  _ = check_margins(layout, seed, areas([(8.0, 8.0, 13.0, 250.0)]), [])
}

test "a runner has its leaves when they're arrowheads" {
  set_time_limit(120s)
  check_leafy_runner("M0 0 L-30 -14 Q20 -25 60 0 Q20 25 -30 14 Z", each(1..=3))
}

test "and when they have one lobe, on either side" {
  set_time_limit(120s)
  check_leafy_runner(each("M0 0 L-40 -20 L60 0 L10 10 Z", "M0 0 L-40 20 L60 0 L10 -10 Z"), 3)
}

test "a runner has its leaves however far back their lobes reach" (shorter_by: Percent, seed: u32) {
  set_time_limit(120s)
  back = between(-90.0, 0.0, shorter_by)
  check_leafy_runner("M0 0 L{back} -20 Q30 -40 100 0 Q30 40 {back} 20 Z", seed)
}

test "runners fill 4 mm of room, where small curls can only run one way" {
  set_time_limit(120s)
  check_filled(
    Page {
      ..a4_with_runners,
      root: (10, 148),
      blocked: [:rect(14.5, 0, 200, 297)],
      smallest_curl: 2,
    },
    each(1..=2),
  )
}
