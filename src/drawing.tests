// How much of the margins the vine fills, as measured on its picture.
import ./page
import ./ruler { corners_at, trace_of }
import ./rules { bare_share, check_page }
import ./sheet { Leaf, Sheet }

fn page_of(members: Str) -> Page { page.read(`{` + members + "}") }

const a4 = `"width": 210, "height": 297, `

// The vine keeps every rule, and at most 5% of the room is farther than `smallest_curl` from it.
fn check_full(members: Str, seed: Int) {
  layout = page_of(members)
  expect bare_share(layout, check_page(layout, seed), layout.smallest_curl) <= 0.05
}

test "the bare share is of the room outside the border and the text's gap" {
  layout = page_of(
    `"width": 100, "height": 116, "root": [14, 14], "blocked": [{"rect": [22.5, 0, 99, 200]}]`
  )
  line = trace_of(corners_at([(8, 38), (20, 38)]), false)
  drawn = Sheet { stems: [], leaves: [Leaf { parts: [line] }], blooms: [] }
  expect bare_share(layout, drawn, 10.0) == 0.8
}

test "with a gap of a quarter of the largest curl, the vine fills an empty page" {
  set_time_limit(120s)
  check_full(a4 + `"root": [105, 148], "blocked": [], "gap": 4, "largest_curl": 16`, each(1..=10))
}

test "with a wide gap, the vine climbs both sides of the text" {
  set_time_limit(120s)
  text = `"width": 148, "height": 210, "root": [14, 196], "blocked": [{"rect": [40, 40, 76, 100]}]`
  check_full(text + `, "gap": 3, "largest_curl": 16`, each(1..=20))
}
