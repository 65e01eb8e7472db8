import math { pi }
import vectors { vec2 }
import ./helpers { small_page }
import ./scroll { Start }
import ./wave { Bend }

// Bends of these radii and sweeps, which set off to the right from (20, 70).
fn draft_of(page: Page, shapes: [(F64, F64)]) -> Draft {
  var start = Start { at: vec2(20.0, 70.0), heading: plane.direction(-0.5), turn: :clockwise }
  var bends = List<Bend>()
  for (radius, sweep) in shapes {
    bends.push(Bend { start, radius, sweep })
    start = bends[bends.size - 1].end()
  }

  Draft(page, Room(page), Wave { fork: none, bends, width: 0.7 })
}

const walled = Page { ..small_page, blocked: [:rect(61.4, 0, 40, 140)] }

// Four bends, which end half a millimeter short of the walled page's gap.
fn finished_on(page: Page, seed: Int) -> Runner {
  var rng = random.new(seed)
  draft_of(page, List.filled(4, (10.0, 1.0))).finished(page, edit rng) else panic("it has no end")
}

test "a runner stops short to leave room for its berry" {
  runner = finished_on(Page { ..walled, leaves: [] }, each(1..=4))
  expect runner.ending is :berry(radius)
    and 56.0 < runner.tip().x
    and runner.tip().x + radius <= 58.9
}

test "with no flowers, a runner ends in a leaf" {
  runner = finished_on(Page { ..walled, flowers: [] }, each(1..=4))
  :leaf(leaf) = runner.ending else panic("it has no leaf")
  expect leaf.stalk[0] == runner.tip() and runner.tip().x > 52.0
  expect leaf.blade.shape.outline.all(point => runner.tip().x < point.x <= 58.9)
}

test "with no leaves or flowers, a runner tapers to a point" {
  runner = finished_on(Page { ..walled, flowers: [], leaves: [] }, 1)
  widths = runner.widths(0.4)
  expect runner.ending is :point and (runner.length() - 40.0).abs() < 0.1
  expect widths[0] == 0.4 and widths.max() == 0.7 and widths.last() == ribbon.thinnest
}

test "a wave that comes back to itself is cut short of the gap" {
  loop_back = [(20.0, 1.0), (8.0, 1.2 * pi), (20.0, 0.25), (8.0, 1.2 * pi), (20.0, 0.5)]
  points = draft_of(small_page, loop_back).whole.points
  tip = points[points.size - 1]
  nearest = points[..points.size / 2].map(point => (point - tip).length()).min()
  expect nearest is some(distance) and 1.5 <= distance < 2.5
}
