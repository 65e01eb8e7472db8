// Where curls fill the margins, runners go only to what was bare, and change nothing else.
import ./helpers { Percent, a4_with_runners, between, color_picture }
import ./page { Page }
import ./rules { Area, bare_share_in, check_page }
import ./sheet { Stem }

test "a page that curls fill gets the same pictures with runners as without" (seed: u32) {
  set_time_limit(120s)
  layout = Page { ..a4_with_runners, blocked: [:rect(40, 40, 130, 207)] }
  expect color_picture(layout, seed) == color_picture(Page { ..layout, runners: false }, seed)
}

test "a sliver in the corner behind the root is no reason to change the pictures" {
  set_time_limit(120s)
  layout = Page {
    ..a4_with_runners,
    blocked: [:rect(40, 40, 130, 207)],
    smallest_curl: 5,
    leaf_length: 5,
  }

  seed = each(12, 3)
  is_same = color_picture(layout, seed) == color_picture(Page { ..layout, runners: false }, seed)
  expect is_same
}

// A small page whose margins all have room for large curls. The sizes are drawn as how far they
// are from the finest, which leave the most pockets.
data Roomy { curl: Percent, leaf: Percent, closer_by: Percent, root: (Percent, Percent) }

fn Roomy.page(self) -> Page {
  Page {
    width: 110,
    height: 110,
    root: (between(9.0, 30.0, @root.0), between(101.0, 60.0, @root.1)),
    blocked: [:rect(45, 0, 80, 65)],
    runners: true,
    smallest_curl: between(3.0, 10.0, @curl),
    leaf_length: between(4.0, 11.0, @leaf),
    curl_gap: between(12.0, 2.0, @closer_by),
  }
}

// The part of the room that's within `reach` of the box around a stem.
fn area_around(stem: Stem, layout: Page, reach: F64) -> Area {
  Area {
    left: max(stem.outline.low.x - reach, layout.border),
    top: max(stem.outline.low.y - reach, layout.border),
    right: min(stem.outline.high.x + reach, layout.width - layout.border),
    bottom: min(stem.outline.high.y + reach, layout.height - layout.border),
  }
}

test "in wide margins, runners keep every curl, and change the pictures only where they were bare" (
  roomy: Roomy,
  seed: u32,
) {
  set_time_limit(120s)
  layout = roomy.page()
  plain = sheet.read(color_picture(Page { ..layout, runners: false }, seed))
  drawn = check_page(layout, seed)
  lost_curls = plain.stems[..plain.stem_count()].count(curl => not drawn.stems.has(curl))
  expect lost_curls == 0

  reach = layout.smallest_curl
  for runner in drawn.runners() {
    expect bare_share_in(area_around(runner, layout, reach), layout, plain, reach, 1.0) > 0.0
  }

  // A leaf comes or goes only with a new stem, or to make way for one.
  added = drawn.stems[plain.stem_count()..drawn.stem_count()]
  far = 2.0 * layout.leaf_length + layout.gap + layout.stem_width
  changed = plain.leaves.filter(leaf => not drawn.leaves.has(leaf))
    + drawn.leaves.filter(leaf => not plain.leaves.has(leaf))
  expect changed.count(leaf => added.all(stem => stem.outline.keeps_gap(leaf.parts[0], far))) == 0
}

test "from a root at the edge of a wide margin, the corner beside it isn't taken for a narrow one" {
  set_time_limit(120s)
  (root, smallest_curl, leaf_length, curl_gap, seed) =
    each(((13.13, 101.0), 5.01, 7.1, 3.0, 65), ((9.0, 98.71), 3.62, 4.0, 6.72, 281))
  roomy = Roomy { curl: 0, leaf: 0, closer_by: 0, root: (0, 0) }.page()
  layout = Page { ..roomy, root, smallest_curl, leaf_length, curl_gap }
  is_same = color_picture(layout, seed) == color_picture(Page { ..layout, runners: false }, seed)
  expect is_same
}
