// Checks how full the margins are, and how the runners in them look, as measured on the picture.
import ./page { Page }
import ./ruler { Xy, bend, corners_at, trace_of }
import ./rules { Area, bare_share, bare_share_in, check_page }
import ./sheet { Leaf, Sheet }

// The vine keeps every rule, and at most 5% of the room is farther than `smallest_curl` from it.
pub fn check_filled(layout: Page, seed: Int) {
  expect bare_share(layout, check_page(layout, seed), layout.smallest_curl) <= 0.05
}

// Each margin of an A4 page is given by its left, top, right and bottom.
pub fn areas(sides: [(F64, F64, F64, F64)]) -> List<Area> {
  sides.map(((left, top, right, bottom)) => Area { left, top, right, bottom })
}

// The vine keeps every rule, and each margin is at most 5% bare. The narrow ones are straight.
pub fn check_margins(layout: Page, seed: Int, narrow: [Area], wide: [Area]) -> Sheet {
  drawn = check_page(layout, seed)
  for area in narrow {
    expect bare_share_in(area, layout, drawn, 10.0, 1.5) <= 0.05
    check_waves(area, drawn)
    check_leafiness(area, drawn)
  }

  for area in wide { expect bare_share_in(area, layout, drawn, 10.0, 3.0) <= 0.05 }
  drawn
}

pub fn length_of(line: [Xy]) -> F64 {
  List.filled_by(line.size - 1, i => line[i].distance(line[i + 1])).sum()
}

// Away from the margin's ends, each bend between a runner's first and last is 6 to 25 mm long, and
// each two together swing across a third of the room.
fn check_waves(area: Area, drawn: Sheet) {
  is_upright = area.bottom - area.top > area.right - area.left
  (room, straight) = if is_upright {
    (area.right - area.left, Area { ..area, top: area.top + 12.0, bottom: area.bottom - 12.0 })
  } else {
    (area.bottom - area.top, Area { ..area, left: area.left + 12.0, right: area.right - 12.0 })
  }

  for runner in drawn.runners() {
    arcs = runner.arcs()
    for i in 1..arcs.size - 1 {
      if arcs[i].all(point => straight.holds(point)) { expect 6.0 <= length_of(arcs[i]) <= 25.0 }
      both = arcs[i - 1] + arcs[i]
      if both.all(point => straight.holds(point)) {
        across = both.map(point => if is_upright { point.x } else { point.y }).sorted()
        expect across[across.size - 1] - across[0] >= room / 3.0
      }
    }
  }
}

// A runner has a leaf for each 15 mm of the margin that it runs along, and some on each side.
fn check_leafiness(area: Area, drawn: Sheet) {
  for runner in drawn.runners() {
    inside = runner.arcs().filter(arc => arc.all(point => area.holds(point)))
    length = inside.sum(arc => length_of(arc))
    sides = drawn.stems[drawn.stem_count()..].filter_map(stalk => {
      fork = try runner.middle.find_where(point => point.distance(stalk.middle[0]) < 0.002)
      if not area.holds(runner.middle[fork]) { return none }
      bend(runner.middle[fork - 1], runner.middle[fork], stalk.middle[1]) > 0.0
    })

    expect F64(sides.size) >= (length / 15.0).floor()
    expect length < 30.0 or (sides.has(true) and sides.has(false))
  }
}

test "the bare share is of the room outside the border and the text's gap" {
  layout = Page { width: 100, height: 116, root: (14, 14), blocked: [:rect(22.5, 0, 99, 200)] }
  line = trace_of(corners_at([(8, 38), (20, 38)]), false)
  drawn = Sheet { stems: [], leaves: [Leaf { parts: [line] }], blooms: [] }
  expect bare_share(layout, drawn, 10.0) == 0.8
}
