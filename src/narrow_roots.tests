// With runners, the root may be anywhere in a narrow margin.
import ./helpers { a4_with_runners }
import ./margins { areas, check_filled, check_margins, length_of }
import ./page { Block, Page }
import ./rules { check_page }
import ./sheet { Sheet }

// A ring of margins with this much room, and a root in it.
fn check_ring(room: F64, x: F64, y: F64, seed: Int) -> Sheet {
  inset = 10.5 + room
  text = Block.rect(inset, inset, 210.0 - 2.0 * inset, 297.0 - 2.0 * inset)
  sides = areas([
    (8.0, 8.0, 8.0 + room, 289.0),
    (202.0 - room, 8.0, 202.0, 289.0),
    (8.0, 8.0, 202.0, 8.0 + room),
    (8.0, 289.0 - room, 202.0, 289.0),
  ])
  check_margins(Page { ..a4_with_runners, root: (x, y), blocked: [text] }, seed, sides, [])
}

test "from a root in a narrow margin, two runners set off back to back, with no curl at all" {
  set_time_limit(120s)
  drawn = check_ring(5.0, each(10.5, 8.61, 12.39), 148.0, each(1..=2))
  expect drawn.curl_count() == 0 and drawn.stem_count() == 2
  for runner in drawn.runners() {
    expect runner.middle[0] == drawn.stems[0].middle[0] and length_of(runner.middle) > 400.0
  }
}

// The page's only room is 5 mm across and this long, and the root is this far along it.
fn strip(length: F64, root: F64) -> Page {
  Page { width: 16.0 + length, height: 21, root: (8.0 + root, 10.5), blocked: [], runners: true }
}

test "a root needs room for 10 mm of runner, on one side of it or on both together" {
  seed = each(1..=4)
  for layout in [strip(13.0, 1.0), strip(15.0, 7.5), strip(24.0, 12.0)] {
    expect check_page(layout, seed).runners().sum(runner => length_of(runner.middle)) >= 9.99
  }

  expect check_page(strip(7.0, 1.0), seed) fails :no_runner_room
}

test "from deep in a corner, the vine runs along both narrow margins" {
  set_time_limit(120s)
  layout = Page { ..a4_with_runners, root: (8.7, 288.3), blocked: [:rect(15.5, 0, 200, 281.5)] }
  _ = check_margins(
    layout,
    each(1..=4),
    areas([(8.0, 8.0, 13.0, 289.0), (8.0, 284.0, 202.0, 289.0)]),
    [],
  )
}

test "from just inside a narrow margin, the vine runs up it as well as out to the wide one" {
  set_time_limit(120s)
  layout = Page { ..a4_with_runners, root: (11, 252), blocked: [:rect(16.5, 0, 200, 260)] }
  _ = check_margins(
    layout,
    each(1..=4),
    areas([(8.0, 8.0, 14.0, 260.0)]),
    areas([(8.0, 262.5, 202.0, 289.0)]),
  )
}

test "a runner gets around a corner that's just past the root" {
  set_time_limit(120s)
  _ = check_ring(5.0, each(18.0, 24.0), 288.23, each(1..=3))
}

test "the end of a short margin isn't left bare behind the root" {
  set_time_limit(120s)
  layout = Page {
    ..a4_with_runners,
    root: (22, 145.25),
    blocked: [:rect(0, 0, 77, 135.5), :rect(0, 155, 77, 150), :rect(125, 0, 90, 297)],
  }

  _ = check_margins(layout, each(1..=3), [], areas([(8.0, 138.0, 77.0, 152.5)]))
}

test "runners fill 4 mm of room, where small curls can only run one way" {
  set_time_limit(120s)
  check_filled(
    Page {
      ..a4_with_runners,
      root: (10, 148),
      blocked: [:rect(14.5, 0, 200, 297)],
      smallest_curl: 2,
    },
    each(1..=2),
  )
}
