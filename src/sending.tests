// Runners fill narrow margins and gutters, and the room beyond them.
import math { tau }
import ./helpers { Percent, a4_with_runners, between }
import ./margins { areas, check_margins }
import ./page { Block, Page }
import ./plane { direction }
import ./ruler { Xy }
import ./rules { Area, bare_share_in, check_page }
import ./sheet { Sheet }

test "runners fill a book page's head and inner edge, and the wide margins keep their curls" {
  set_time_limit(120s)
  narrow = areas([(8.0, 8.0, 165.0, 17.5), (8.0, 8.0, 15.5, 240.0)])
  wide = areas([(167.5, 8.0, 202.0, 289.0), (8.0, 242.5, 202.0, 289.0)])
  layout = Page { ..a4_with_runners, root: (190, 280), blocked: [:rect(18, 20, 147, 220)] }
  drawn = check_margins(layout, each(1..=3), narrow, wide)
  expect drawn.curl_count() < 35 and drawn.blooms.count(bloom => bloom.radius > 6.0) >= 6
}

test "in 5 mm of room, a runner's leaves shrink as far as a fifth of their length" {
  set_time_limit(120s)
  layout = Page { ..a4_with_runners, root: (190, 280), blocked: [:rect(15.5, 0, 200, 260)] }
  drawn = check_margins(layout, each(1..=3), areas([(8.0, 8.0, 13.0, 260.0)]), [])
  lengths = drawn.leaves.map(leaf => {
    outline = leaf.parts[0].points
    outline.map(point => point.distance(outline[0])).max() else panic("a leaf has points")
  })

  expect lengths.all(length => length >= 2.2) and lengths.any(length => length < 2.5)
}

test "runners fill the gutter between two columns" {
  set_time_limit(120s)
  layout = Page {
    ..a4_with_runners,
    root: (190, 280),
    blocked: [:rect(19, 18, 75, 220), :rect(106, 18, 75, 220)],
  }

  narrow = areas([(8.0, 8.0, 181.0, 15.5), (8.0, 8.0, 16.5, 238.0), (96.5, 15.5, 103.5, 238.0)])
  wide = areas([(183.5, 8.0, 202.0, 289.0), (8.0, 240.5, 202.0, 289.0)])
  _ = check_margins(layout, each(1..=3), narrow, wide)
}

fn flowers_in(area: Area, drawn: Sheet, least_radius: F64) -> Int {
  drawn.blooms.count(bloom => area.holds(bloom.center) and bloom.radius >= least_radius)
}

test "where the way opens out again, curls grow from the runner and fill that room" {
  set_time_limit(120s)
  layout = Page {
    ..a4_with_runners,
    root: (190, 280),
    blocked: [:rect(16, 16, 150, 90), :rect(16, 135, 178, 110)],
  }

  narrow = areas([
    (8.0, 8.0, 166.0, 13.5),
    (8.0, 8.0, 13.5, 106.0),
    (8.0, 135.0, 13.5, 245.0),
    (196.5, 135.0, 202.0, 245.0),
  ])
  wide = areas([(168.5, 8.0, 202.0, 108.5), (8.0, 108.5, 202.0, 132.5), (8.0, 247.5, 202.0, 289.0)])
  drawn = check_margins(layout, each(1..=3), narrow, wide)
  expect wide.all(area => flowers_in(area, drawn, 4.0) >= 2)
}

test "where two gutters cross, the vine takes all four ways" {
  set_time_limit(120s)
  corners = [(0.0, 0.0), (110.0, 0.0), (0.0, 155.0), (110.0, 155.0)]
  quarters = corners.map(((x, y)) => Block.rect(x, y, 100, 145))
  layout = Page { ..a4_with_runners, root: (105, each(150.0, 160.0, 280.0)), blocked: quarters }
  gutters = areas([
    (102.5, 8.0, 107.5, 145.0),
    (102.5, 155.0, 107.5, 289.0),
    (8.0, 147.5, 100.0, 152.5),
    (110.0, 147.5, 202.0, 152.5),
  ])
  _ = check_margins(layout, each(1..=3), gutters, [])
}

// From 5 to 40 mm, and usually too narrow for a curl.
fn room_of(wider_by: Percent) -> F64 { 5.0 + 35.0 * between(0.0, 1.0, wider_by).powi(4) }

type Lane = left | gutter | right | head | foot

// Two columns of text on an A4 page, with a root anywhere in one of its five margins.
data Book { wider_by: [Percent; 5], split: Percent, lane: Lane, across: Percent, down: Percent }

fn Book.lanes(self) -> List<Area> {
  [left, gutter, right, head, foot] = @wider_by.map(room_of) else panic("five margins")
  x = between(8.0 + left + 25.0, 202.0 - right - 25.0 - gutter, @split)
  areas([
    (8.0, 8.0, 8.0 + left, 289.0),
    (x, 8.0, x + gutter, 289.0),
    (202.0 - right, 8.0, 202.0, 289.0),
    (8.0, 8.0, 202.0, 8.0 + head),
    (8.0, 289.0 - foot, 202.0, 289.0),
  ])
}

test "each margin and gutter with 5 mm of room is filled, from any root" (book: Book, seed: u32) {
  set_time_limit(120s)
  [left, gutter, right, head, foot] = book.lanes() else panic("five margins")
  columns = [(left.right, gutter.left), (gutter.right, right.left)]
  (top, height) = (head.bottom + 2.5, foot.top - head.bottom - 5.0)
  texts = columns.map(((from, to)) => Block.rect(from + 2.5, top, to - from - 5.0, height))
  lane = book.lanes()[Int(book.lane)]
  x = between(lane.left + 0.61, lane.right - 0.61, book.across)
  y = between(lane.top + 0.61, lane.bottom - 0.61, book.down)

  // Each is measured between the margins that cross it.
  upright = [left, gutter, right].map(area => Area { ..area, top: head.bottom, bottom: foot.top })
  level = columns.flat_map(((from, to)) => [head, foot].map(area => Area {
    ..area,
    left: from,
    right: to,
  }))

  margins = upright + level
  narrow = upright.filter(area => area.right - area.left < 10.0)
    + level.filter(area => area.bottom - area.top < 10.0 and area.right - area.left > 25.0)
  layout = Page { ..a4_with_runners, root: (x, y), blocked: texts }
  _ = check_margins(layout, seed, narrow, margins)
}

// A ring that has 5 mm of room, between a round text and a frame of small ones.
fn round_margin() -> Page {
  frame = List.filled_by(72, i => {
    at = direction(F64(i) * tau / 72.0) * 90.0
    Block.circle(105.0 + at.x, 148.0 + at.y, 9.9)
  })

  Page { ..a4_with_runners, root: (180, 148), blocked: [Block.circle(105, 148, 70)] + frame }
}

test "a runner follows round text all the way, and stays out of what's walled off" {
  set_time_limit(120s)
  drawn = check_page(round_margin(), each(1..=3))
  middles = drawn.runners().flat_map(runner => copy runner.middle)
  expect middles.all(point => point.distance(Xy { x: 105.0, y: 148.0 }) < 78.0)
  for degrees in 0..360 by 5 {
    at = direction(F64(degrees).to_radians()) * 75.0
    expect middles.any(point => point.distance(Xy { x: 105.0 + at.x, y: 148.0 + at.y }) < 8.0)
  }
}

test "a runner follows a slanted gutter to the room beyond it" (slant: Percent, seed: u32) {
  set_time_limit(120s)
  shift = between(0.0, 130.0, slant)
  across = 10.01 * (1.0 + (shift / 200.0).powi(2)).sqrt()
  blocked = [(0.0, 30.0), (210.0, 30.0 + across)].map(((edge, x)) => Block.polygon([
    (edge, 40),
    (x + shift, 40),
    (x, 240),
    (edge, 240),
  ]))
  beyond = Area { left: 8.0, top: 8.0, right: 202.0, bottom: 37.5 }
  gutter = Area { ..beyond, top: 40.0, bottom: 240.0 }
  layout = Page { ..a4_with_runners, root: (190, 280), blocked }
  expect flowers_in(beyond, check_margins(layout, seed, [], [gutter, beyond]), 4.0) >= 3
}

test "a runner ends in what the page has, or else tapers to a point" {
  strip = Page { width: 120, height: 22, root: (60, 11), blocked: [], runners: true }
  (layout, has_leaves, has_berries) = each(
    (Page { ..strip, flowers: [] }, true, false),
    (Page { ..strip, leaves: [] }, false, true),
    (Page { ..strip, leaves: [], flowers: [] }, false, false),
  )
  drawn = check_page(layout, 1)
  expect drawn.runners().size == 2
  expect (drawn.leaves.size > 0, drawn.blooms.size) == (has_leaves, if has_berries { 2 } else { 0 })
}

test "a runner serves every gap between widely spaced lines" {
  set_time_limit(120s)
  tops = List.filled_by(8, i => 15.0 * F64(i))
  lines = tops.map(top => Block.rect(15.5, top + 15.5, 200, 4))
  blocked = lines + [Block.rect(0, 124, 210, 200), Block.rect(80, 0, 210, 200)]
  gaps = areas(tops[..7].map(top => (15.5, top + 22.0, 77.5, top + 28.0)))
  _ = check_margins(Page { ..a4_with_runners, root: (10.5, 10.5), blocked }, each(1..=3), gaps, [])
}

const columns_example: [u8] = embed "../examples/columns.json"

test "runners scale down with the other sizes, and keep out of the wide margins" {
  set_time_limit(120s)
  layout = page.read(columns_example)
  drawn = check_page(layout, each(1..=3))
  for area in areas([(6.0, 6.0, 9.5, 164.0), (62.5, 6.0, 66.0, 164.0), (6.0, 6.0, 117.5, 10.5)]) {
    expect bare_share_in(area, layout, drawn, 7.0, 1.0) <= 0.05
  }

  expect drawn.runners().all(runner => runner.tip().y < 166.0)
}
