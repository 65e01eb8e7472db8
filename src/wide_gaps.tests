// Runners fill the margins where the gap is wide for the curls.
import ./helpers { Percent, a5, between }
import ./margins { check_filled }
import ./page { Block, Page }

const postcard = Page { width: 100, height: 120, root: (14, 106), blocked: [], runners: true }

// The page with this much room all round its text, and its root halfway down the left margin.
fn ringed(layout: Page, room: F64) -> Page {
  inset = 10.5 + room
  Page {
    ..layout,
    root: (8.0 + room / 2.0, layout.height / 2.0),
    blocked: [:rect(inset, inset, layout.width - 2.0 * inset, layout.height - 2.0 * inset)],
  }
}

test "with a wide gap, a margin that just holds a curl is filled all the way round" {
  set_time_limit(120s)
  usual = Page { ..a5, runners: true, gap: 4 }
  small = Page { ..usual, smallest_curl: 4, gap: 2.5 }
  (layout, room, seed) =
    each((small, 6.0, 1), (small, 5.0, 2), (small, 7.0, 3), (usual, 11.0, 8), (usual, 11.5, 1))
  check_filled(ringed(layout, room), seed)
}

// The gap is from a quarter to two thirds of the smallest curl. The room is from that gap, or half
// a curl, up to two and a half curls, and is often about one curl.
data Spaced {
  curl: Percent,
  narrower_by: Percent,
  room: Percent,
  is_tighter: Bool,
  root: (Percent, Percent),
}

fn Spaced.page(self) -> Page {
  curl = between(4.0, 10.0, @curl)
  gap = curl * between(0.67, 0.25, @narrower_by)
  room = between(1.15 * curl, if @is_tighter { max(gap, curl / 2.0) } else { 2.5 * curl }, @room)
  Page {
    ..ringed(Page { ..postcard, smallest_curl: curl, gap }, room),
    root: (between(8.61, 7.39 + room, @root.0), between(60.0, 8.61, @root.1)),
  }
}

test "whatever the gap, a margin with the least room or more is filled, from any root" (
  spaced: Spaced,
  seed: u32,
) {
  set_time_limit(120s)
  check_filled(spaced.page(), seed)
}

test "with a wide gap, the vine gets out of a corner both ways, and into a gutter" {
  set_time_limit(120s)
  ring = ringed(Page { ..postcard, smallest_curl: 4, gap: 2.5 }, 5.8)
  blocked: List<Block> = each(
    [:rect(16.3, 16.3, 200.0, 200.0)],
    [:rect(16.3, 16.3, 28.3, 87.4), :rect(55.4, 16.3, 28.3, 87.4)],
  )
  check_filled(Page { ..ring, blocked, root: (8.61, 8.61) }, each(1..=3))
}

test "where the gap is too wide for any curl to branch, runners go round a wide margin" {
  set_time_limit(120s)
  check_filled(ringed(Page { ..postcard, gap: 4, largest_curl: 10 }, each(14.0, 20.0)), 1)
}

test "where no curl can branch, runners go ahead of the curls, which would wall them in" {
  set_time_limit(120s)
  check_filled(Page { ..postcard, gap: 3, smallest_curl: 4, largest_curl: 8 }, each(1..=2))
}
