// Checks the rules of NOTES.md on the SVG itself, for any page.
import ./drawing
import ./growth { Stunted }
import ./page { Block, Page }
import ./picture
import ./ruler { Trace, Xy, bend, polygon_of, trace_of }
import ./sheet { Sheet, Stem, attributes_in, paths_in_layer }
import ./vine { Vine }

// How far rounding to micrometers can move an edge: once for a center line, and once for the SVG.
// The flowers' rule allows for none.
const rounding = 0.0015

// Draws the page, checks every rule, and returns what was drawn.
pub fn check_page(layout: Page, seed: Int) -> Sheet {
  design = drawing.design(layout, seed)
  outline = picture.svg(layout, design, :outline, false)
  color = picture.svg(layout, design, :color, false)
  drawn = sheet.read(outline)
  check_paths(outline, color, drawn)
  check_center_lines(design.vine, drawn)
  check_frame(layout, [outline, color])
  check_border_and_text(layout, drawn)
  check_ink(layout, outline, drawn)
  check_stems(layout, drawn)
  check_leaves(layout, drawn)
  check_blooms(layout, drawn)
  check_endings(layout, drawn)
  drawn
}

// For a page that may be refused.
pub fn check_page_or_refusal(layout: Page, seed: Int) {
  _ = check_page(layout, seed) catch reason { check_refusal(layout, reason) }
}

// How much of the room outside the border and the text's gap is farther than `reach` from all
// that's drawn.
pub fn bare_share(layout: Page, drawn: Sheet, reach: F64) -> F64 {
  far = layout.border
  whole = Area { left: far, top: far, right: layout.width - far, bottom: layout.height - far }
  bare_share_in(whole, layout, drawn, reach, reach / 5.0)
}

pub data Area { left: F64, top: F64, right: F64, bottom: F64 }

pub fn Area.holds(self, point: Xy) -> Bool {
  @left <= point.x <= @right and @top <= point.y <= @bottom
}

// The same for one part of the page, as measured at places that are at most `step` apart.
pub fn bare_share_in(area: Area, layout: Page, drawn: Sheet, reach: F64, step: F64) -> F64 {
  texts = layout.blocked.map(text_in)
  traces = drawn.traces()
  var room = 0, bare = 0
  for x in places_along(area.left, area.right, step) {
    for y in places_along(area.top, area.bottom, step) {
      dot = trace_of([Xy { x, y }, Xy { x, y }], false)
      if texts.all(((text, radius)) => dot.keeps_gap(text, radius + layout.text_gap)) {
        room += 1
        if traces.all(trace => dot.keeps_gap(trace, reach)) { bare += 1 }
      }
    }
  }

  F64(bare) / F64(room)
}

// The middles of equal parts of a side that are at most `step` long.
fn places_along(from: F64, to: F64, step: F64) -> List<F64> {
  length = to - from
  count = (length / step).ceil().to_int() else panic("a side has a length")
  List.filled_by(count, i => from + (F64(i) + 0.5) * length / F64(count))
}

// A page is refused only for a reason that the ruler can see too.
pub fn check_refusal(layout: Page, reason: Stunted) {
  match reason {
    :root_in_text => expect not is_root_clear_of_text(layout, 0.0)
    :root_crowded => expect not has_room_at_root(layout, layout.stem_width / 2.0)
    :no_room | :no_runner_room => {
      expect not has_room_at_root(layout, 1.5 * layout.smallest_curl)
      expect layout.runners == (reason is :no_runner_room)
    }
  }
}

fn has_room_at_root(layout: Page, radius: F64) -> Bool {
  (x, y) = layout.root
  min(min(x, layout.width - x), min(y, layout.height - y)) >= layout.border + radius
    and is_root_clear_of_text(layout, layout.text_gap + radius)
}

// The program blocks off a little more than a circle, by up to a thousandth of its radius.
fn is_root_clear_of_text(layout: Page, gap: F64) -> Bool {
  root = Xy { x: layout.root.0, y: layout.root.1 }
  layout.blocked.map(text_in)
    .all(((text, radius)) => trace_of([root, root], false).keeps_gap(text, 1.001 * radius + gap))
}

// Both pictures have the paths that are measured here, and no others.
fn check_paths(outline: Str, color: Str, drawn: Sheet) {
  paths = attributes_in(outline, "d")
  expect paths == attributes_in(color, "d")
  expect paths_in_layer(outline, "stem-outlines") == paths_in_layer(outline, "stems")
  expect paths.size == drawn.stems.size + drawn.traces().size
}

// The proofs stop at the drawing. This takes them to the SVG, whose stems have the same middles.
fn check_center_lines(proved: Vine, drawn: Sheet) {
  lines = proved.stems.map(stem => copy stem.line) + proved.stalks.map(stalk => copy stalk.line)
  expect drawn.stems.size == lines.size
  for i, line in lines {
    expect drawn.stems[i].middle.map(at => ((at.x * 1000.0).round(), (at.y * 1000.0).round()))
      == line.points.map(point => (F64(point.x), F64(point.y)))
  }
}

// The paths are in the page's millimeters, and both pictures have the same pen. Unless one was
// chosen, the half of a line that's outside its shape takes up to a quarter of any gap.
fn check_frame(layout: Page, pictures: [Text]) {
  least_gap = min(layout.gap, min(layout.text_gap, layout.border))
  for svg in pictures {
    expect attributes_in(svg, "viewBox") == ["0 0 {layout.width} {layout.height}"]
    expect attributes_in(svg, "transform").is_empty()
    expect attributes_in(svg, "stroke-linejoin") == ["round"]
    widths = attributes_in(svg, "stroke-width").map(sheet.number)
    expect widths == attributes_in(pictures[0], "stroke-width").map(sheet.number)
    most = layout.pen_width else (least_gap / 4.0)
    expect widths.all(width => 0.0 < width / 2.0 <= most + rounding)
  }
}

// Nothing is in the border, in the text, or within `text_gap` of it.
fn check_border_and_text(layout: Page, drawn: Sheet) {
  texts = layout.blocked.map(text_in)
  border = layout.border - rounding
  for trace in drawn.traces() {
    expect min(trace.low.x, trace.low.y) >= border
    expect trace.high.x <= layout.width - border and trace.high.y <= layout.height - border
    for (text, radius) in texts {
      expect trace.keeps_gap(text, radius + layout.text_gap - rounding)
    }
  }
}

// No pen line is off the page or in the text, and a leaf's or a flower's lies on no other line but
// those of its own stalk or stem. How far a stroke reaches is read from the picture.
fn check_ink(layout: Page, svg: Str, drawn: Sheet) {
  texts = layout.blocked.map(text_in)
  stem_reach = sheet.stroke_of_layer(svg, "stem-outlines") / 2.0
  leaf_reach = sheet.stroke_of_layer(svg, "leaves") / 2.0
  expect sheet.stroke_of_layer(svg, "flowers") / 2.0 == leaf_reach
  for i, trace in drawn.traces() {
    reach = (if i < drawn.stems.size { stem_reach } else { leaf_reach }) - 2.0 * rounding
    expect min(trace.low.x, trace.low.y) >= reach
    expect trace.high.x <= layout.width - reach and trace.high.y <= layout.height - reach
    for (text, radius) in texts { expect trace.keeps_gap(text, radius + reach) }
  }

  // The other checks find that leaves and flowers keep `gap`, so two lines have to fit in that.
  if not (drawn.leaves.is_empty() and drawn.blooms.is_empty()) {
    expect leaf_reach + max(stem_reach, leaf_reach) <= layout.gap + rounding
  }
}

// A block is all that's within some radius of a path.
fn text_in(block: Block) -> (Trace, F64) {
  match block {
    :rect(x, y, width, height) => {
      (right, bottom) = (x + width, y + height)
      corners: List<Xy> = [
        Xy { x, y },
        Xy { x: right, y },
        Xy { x: right, y: bottom },
        Xy { x, y: bottom },
      ]
      (polygon_of(corners), 0.0)
    }
    :circle(x, y, radius) => (trace_of([Xy { x, y }, Xy { x, y }], false), radius)
    :polygon(corners) => (polygon_of(corners.map(((x, y)) => Xy { x, y })), 0.0)
  }
}

// The first stem starts at the root. Each other stem or stalk grows from one earlier curl or
// runner, and keeps the gap from all the rest.
fn check_stems(layout: Page, drawn: Sheet) {
  stems = drawn.stems
  root = Xy { x: layout.root.0, y: layout.root.1 }
  expect stems[0].outline.holds(root) and stems[0].middle[0].distance(root) <= rounding
  for stem in stems {
    expect not stem.outline.crosses_itself()
    expect stem.widths.all(width => 0.0 < width <= layout.stem_width + rounding)
  }

  for stem in stems[..drawn.stem_count()] {
    if layout.runners and stem.is_runner() { check_runner(stem) } else { check_curl(stem) }
  }

  for i in 1..stems.size {
    near = List
      .filled_by(i, j => j)
      .filter(j => not stems[j].outline.keeps_gap(stems[i].outline, layout.gap - 2.0 * rounding))
    expect near.size == 1 and near[0] < drawn.stem_count()
    parent = stems[near[0]]
    fork = parent.middle.find_where(point => point.distance(stems[i].middle[0]) <= rounding)
      else panic("a stem doesn't start on its parent")
    expect meets_only_at_fork(stems[i], parent, fork)

    // A curl or a runner leaves its parent smoothly, and turns against it. Or it's a second runner
    // from the root, in line with the first.
    if fork == 0 {
      expect near[0] == 0 and parent.is_runner() and stems[i].is_runner() and i < drawn.stem_count()
      expect bend(parent.middle[1], root, stems[i].middle[1]).abs() <= 15.0
    } else if i < drawn.stem_count() {
      expect bend(parent.middle[fork - 1], parent.middle[fork], stems[i].middle[1]).abs() <= 15.0
      expect stems[i].bends()[0] * parent.bends()[min(fork, parent.middle.size - 2) - 1] < 0.0
    }
  }
}

// A curl has to bend one way all along, with no corner, and wind at least once around.
fn check_curl(curl: Stem) {
  bends = curl.bends()
  expect bends.all(degrees => degrees > 0.0) or bends.all(degrees => degrees < 0.0)
  expect bends.all(degrees => degrees.abs() < 30.0) and bends.sum().abs() > 360.0
}

// A runner has no corner, and none of its bends comes near to a full turn.
fn check_runner(runner: Stem) {
  bends = runner.bends()
  expect bends.all(degrees => degrees.abs() < 10.0)
  expect bends.chunks_by(degrees => degrees > 0.0).all(arc => arc.sum().abs() < 225.0)
}

// The two overlap in one stretch of each, which holds the fork.
fn meets_only_at_fork(child: Stem, parent: Stem, fork: Int) -> Bool {
  child.stretch_on(parent) is some((0, _))
    and parent.stretch_on(child) is some((from, to))
    and from <= fork <= to
}

// The points between which this stem overlaps the other, or none unless that's just one stretch.
fn Stem.stretch_on(self, other: Stem) -> (Int, Int)? {
  overlaps = @slices.map(slice => slice.overlaps(other.outline))
  first = try overlaps.find(true)
  last = try overlaps.find_last_where(is_on => is_on)
  if overlaps[first..=last].has(false) { none } else { (first, last + 1) }
}

// A leaf's base is on the end of its stalk, and it keeps the gap from every other stalk, stem and
// leaf.
fn check_leaves(layout: Page, drawn: Sheet) {
  gap = layout.gap - 2.0 * rounding
  stems = drawn.outlines()
  for i, leaf in drawn.leaves {
    stalk = drawn.stem_count() + i
    base = leaf.parts[0].points[0]
    end = drawn.stems[stalk].middle.last() else panic("a stalk has points")
    expect stems[stalk].holds(base) and end.distance(base) <= rounding
    expect keep_gap(leaf.parts, stems[..stalk], gap)
    expect keep_gap(leaf.parts, stems[stalk + 1..], gap)
    for other in drawn.leaves[..i] { expect keep_gap(leaf.parts, other.parts, gap) }
  }
}

// Each curl ends under one flower or berry, and a runner may end under a berry. That keeps the gap
// from all but its own stem.
fn check_blooms(layout: Page, drawn: Sheet) {
  owners = List
    .filled_by(drawn.stem_count(), i => i)
    .filter(i => not drawn.stems[i].is_runner() or has_berry(drawn.stems[i], drawn))
  expect drawn.blooms.size == if layout.flowers.is_empty() { 0 } else { owners.size }
  stems = drawn.outlines()
  for number, bloom in drawn.blooms {
    i = owners[number]
    tip = drawn.stems[i].tip()
    expect stems[i].points[stems[i].points.size / 2 - 3].distance(bloom.center) < bloom.radius
    expect bloom.parts.any(part => not part.keeps_gap(trace_of([tip, tip], false), rounding))

    expect keep_gap(bloom.parts, stems[..i], layout.gap)
    expect keep_gap(bloom.parts, stems[i + 1..], layout.gap)
    for leaf in drawn.leaves { expect keep_gap(bloom.parts, leaf.parts, layout.gap) }
    for other in drawn.blooms[..number] { expect keep_gap(bloom.parts, other.parts, layout.gap) }
  }
}

fn has_berry(runner: Stem, drawn: Sheet) -> Bool {
  drawn.blooms.any(bloom => bloom.parts.size == 1 and bloom.parts[0].holds(runner.tip()))
}

// A runner ends in just one of a curl, a leaf and a berry, or tapers if the page has neither of
// those.
fn check_endings(layout: Page, drawn: Sheet) {
  is_bare_page = layout.leaves.is_empty() and layout.flowers.is_empty()
  for runner in drawn.runners() {
    at_tip = drawn.stems.filter(stem => stem.middle[0].distance(runner.tip()) <= rounding)
    expect drawn.runners().all(other => other.middle[0].distance(runner.tip()) > rounding)
    is_pointed = is_bare_page and runner.widths[runner.widths.size - 1] < 0.012
    expect at_tip.size + [has_berry(runner, drawn), is_pointed].count(it_is => it_is) == 1
  }
}

fn keep_gap(parts: [Trace], others: [Trace], gap: F64) -> Bool {
  parts.all(part => others.all(other => part.keeps_gap(other, gap)))
}
