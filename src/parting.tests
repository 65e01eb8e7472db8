// Once a branch or a stalk has left its parent, it doesn't touch it again.
import ./helpers { Tenths, notched }
import ./page { Page }
import ./random_page
import ./rules { check_page }

test "a stalk in the tight end of a bare spiral doesn't lie on it a second time" {
  layout = Page {
    ..notched,
    flowers: [],
    gap: 0.15,
    stem_width: 0.9,
    leaf_length: 6,
    smallest_curl: 16,
  }

  expect check_page(layout, 6).stems.size > 30
}

test "with a gap as wide as a curl, a branch doesn't come back to the start of its parent" {
  _ = check_page(Page { ..random_page.with_narrow_margins(15), runners: each(true, false) }, 15)
}

const bare_spirals = Page {
  width: 46,
  height: 46,
  root: (9, 23),
  blocked: [],
  border: 1,
  leaves: [],
  flowers: [],
}

test "without runners, a vine whose branch came back to its parent is grown again" {
  layout = each(
    Page {
      ..bare_spirals,
      width: 26,
      height: 26,
      root: (8, 13),
      gap: 6.8,
      stem_width: 0.9,
      smallest_curl: 6,
      largest_curl: 24,
    },
    Page {
      ..bare_spirals,
      root: (7, 23),
      gap: 1.9,
      stem_width: 6.6,
      smallest_curl: 7,
      largest_curl: 16,
    },
    Page {
      ..bare_spirals,
      width: 120,
      height: 120,
      root: (16, 60),
      gap: 14.4,
      stem_width: 4.4,
      smallest_curl: 14,
      largest_curl: 41,
    },
  )
  expect check_page(layout, 1).stems.size > 1
}

test "the rules hold without runners, for gaps and stems about as wide as a curl" (
  gap: Tenths,
  stem_width: Tenths,
  seed: u32,
) {
  set_time_limit(120s)
  layout = Page {
    ..bare_spirals,
    smallest_curl: 7,
    largest_curl: 22,
    gap: F64(gap) / 10.0,
    stem_width: F64(stem_width) / 10.0,
  }

  _ = check_page(layout, seed)
}
