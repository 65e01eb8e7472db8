// How much of the margins the curls fill by themselves, as measured on the picture.
import ./helpers { Percent, a4, a5, between }
import ./margins { check_filled }
import ./page { Page }
import ./rules { check_page }

test "with a gap of a quarter of the largest curl, the vine fills an empty page" {
  set_time_limit(120s)
  check_filled(Page { ..a4, root: (105, 148), gap: 4, largest_curl: 16 }, each(1..=10))
}

test "with a wide gap, the vine climbs both sides of the text" {
  set_time_limit(120s)
  layout = Page { ..a5, blocked: [:rect(40, 40, 76, 100)], gap: 3, largest_curl: 16 }
  check_filled(layout, each(1..=20))
}

type LargestCurl = Int where 10 <= it <= 60

// The page has room for about 20 of the largest curls. The gap is drawn as how far it falls short
// of a quarter of one, so that it's often wide.
data EmptyPage {
  largest_curl: LargestCurl,
  smaller_by: Percent,
  narrower_by: Percent,
  root: (Percent, Percent),
}

fn EmptyPage.page(self) -> Page {
  largest = F64(@largest_curl)
  side = 16.0 + 5.5 * largest
  Page {
    width: side,
    height: side,
    root: (between(8.7, side - 8.7, @root.0), between(8.7, side - 8.7, @root.1)),
    blocked: [],
    largest_curl: largest,
    smallest_curl: between(largest, max(largest / 2.0, 10.0), @smaller_by),
    gap: between(largest / 4.0, 0.8, @narrower_by),
    leaves: [],
  }
}

test "the vine fills an empty page for any gap up to a quarter of the largest curl" (
  empty: EmptyPage,
  seed: u32,
) {
  set_time_limit(120s)
  check_filled(empty.page(), seed)
}

test "a gap of a quarter of the default curls, or of very large ones, fills an empty page too" {
  set_time_limit(120s)
  usual = Page { ..a4, root: (105, 148), gap: 9.5 }
  large = Page {
    ..usual,
    width: 2200,
    height: 2200,
    largest_curl: 400,
    smallest_curl: 300,
    gap: 100,
    leaves: [],
  }

  check_filled(each(usual, large), each(1..=3))
}

test "from the middle of a narrow margin, the vine runs both ways" {
  set_time_limit(120s)
  check_filled(Page { ..a4, root: (14, 148), blocked: [:rect(22.5, 0, 200, 297)] }, each(1..=20))
}

test "from the center of a foot margin, the vine runs both ways" {
  set_time_limit(120s)
  check_filled(Page { ..a4, root: (105, 282), blocked: [:rect(0, 0, 210, 272)] }, each(1..=20))
}

type Edge = left | right | head | foot

// A straight margin of an A4 page, with 12 to 60 mm of room, and a root anywhere in it.
data Margin { edge: Edge, wider_by: Percent, across: Percent, along: Percent }

fn Margin.page(self) -> Page {
  room = 12.0 + between(0.0, 1.0, @wider_by).powi(3) * 48.0
  to_text = 8.0 + room + 2.5
  across = between(8.61, 7.39 + room, @across)
  along = between(8.61, if @edge is :left | :right { 288.39 } else { 201.39 }, @along)
  (x, y, left, top) = match @edge {
    :left => (across, along, to_text, 0.0)
    :right => (210.0 - across, along, -to_text, 0.0)
    :head => (along, across, 0.0, to_text)
    :foot => (along, 297.0 - across, 0.0, -to_text)
  }

  Page { ..a4, root: (x, y), blocked: [:rect(left, top, 210, 297)] }
}

test "a straight margin is filled from any root" (margin: Margin, seed: u32) {
  set_time_limit(120s)
  check_filled(margin.page(), seed)
}

// The first curl is hardest to get past from here.
test "the narrowest margin is filled from anywhere on its center line" (
  edge: Edge,
  along: Percent,
  seed: u32,
) {
  set_time_limit(120s)
  check_filled(Margin { edge, wider_by: 0, across: 50, along }.page(), seed)
}

test "a narrow margin that opens on a wide one is filled too, wherever the root is" {
  set_time_limit(120s)
  root = each((14.0, 100.0), (14.0, 192.0), (150.0, 283.0))
  check_filled(Page { ..a4, root, blocked: [:rect(22.5, 0, 200, 200)] }, each(1..=4))
}

// With curls alone, in a left margin with this much room, the stems come within 15 mm of both ends.
fn check_both_ways(room: F64, smallest_curl: F64, root: (F64, F64), seed: Int) {
  layout = Page { ..a4, root, blocked: [:rect(10.5 + room, 0, 200, 297)], smallest_curl }
  outlines = check_page(layout, seed).outlines()
  expect outlines.any(outline => outline.low.y <= 8.0 + 15.0)
  expect outlines.any(outline => outline.high.y >= 289.0 - 15.0)
}

test "in 5 mm of room, small curls run both ways from the middle" {
  set_time_limit(120s)
  check_both_ways(5.0, each(3.0, 2.0), (10.5, 148.0), each(1, 3, 5, 7))
}

// README.md's advice. The room is from 5 to 12 mm and often near 5, and the root is on the center
// line, which is hardest, or anywhere to one side of it.
data Advised {
  wider_by: Percent,
  smaller_by: Percent,
  aside: Percent,
  is_toward_text: Bool,
  along: Percent,
}

test "with curls 2 or 3 mm smaller than a narrow margin, the vine reaches both of its ends" (
  advised: Advised,
  seed: u32,
) {
  set_time_limit(120s)
  room = 5.0 + 7.0 * between(0.0, 1.0, advised.wider_by).powi(3)
  aside = between(0.0, 1.0, advised.aside).powi(3) * (room / 2.0 - 0.61)
  x = 8.0 + room / 2.0 + if advised.is_toward_text { aside } else { -aside }
  smallest_curl = room - between(2.0, 3.0, advised.smaller_by)
  check_both_ways(room, smallest_curl, (x, between(148.0, 8.61, advised.along)), seed)
}
