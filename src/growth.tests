import vectors { vec2 }
import ./helpers { a4, grown, small_page }
import ./page { Block }
import ./plane

const column = Page { ..small_page, blocked: [:rect(32, 30, 36, 76)] }

test "the vine goes all the way around a column of text" {
  plant = grown(column, each(1..=4))
  for (x, y) in [(18.0, 18.0), (82.0, 18.0), (82.0, 70.0), (82.0, 122.0), (18.0, 70.0)] {
    expect plant.curls().any(curl => (curl.spot.center - vec2(x, y)).length() < 18.0)
  }
}

test "curls are as large as their spots allow, within the page's sizes" {
  plant = grown(Page { ..column, largest_curl: 24, smallest_curl: 8 })
  sizes = List.filled_by(
    plant.shoots.size,
    i => 2.0 * plant.curl(i).spot.radius + (plant.shoots[i].widths.max() else panic("no widths")),
  )
  expect sizes.all(size => 7.999 <= size <= 24.001)
  expect sizes.any(size => size > 20.0) and sizes.any(size => size < 10.0)
}

test "curls keep room for leaves between them" {
  plant = grown(Page { ..column, curl_gap: 5 })
  for i, curl in plant.curls() {
    for stem in plant.vine.stems[..i] {
      expect stem.line.points.all(
        point => (plane.from_point(point) - curl.spot.center).length() > curl.spot.radius + 5.0
      )
    }
  }
}

test "keeping a wide gap around the flowers doesn't stop the vine from branching" {
  layout = Page { ..column, gap: 3.5, largest_curl: 16 }
  expect [1, 2, 3, 4].all(seed => grown(layout, seed).shoots.size > 2)
}

test "a largest curl that's far wider than the page doesn't thin the stems" {
  plant = grown(Page { ..column, largest_curl: 10000 })
  expect plant.shoots[0].widths[0] > 0.5
}

test "a roomy place that's walled off stays bare" {
  plant = grown(Page { ..small_page, blocked: [:rect(-5, 70, 110, 0.1)] })
  expect plant.shoots.size > 4
  expect plant.vine.stems.all(curl => curl.line.points.all(point => point.y > 70_000))
}

test "a page that's partly walled off is little more work than an empty one" {
  set_time_limit(120s)
  wall: Block = each(:rect(104, 0, 1, 297), :rect(0, 60, 210, 1), :rect(40, 0, 1, 297))
  expect grown(Page { ..a4, blocked: [wall] }).work < 3 * grown(a4).work / 2
}

test "a stem gets through a gate that's too narrow for a curl" {
  gated = Page { ..small_page, blocked: [:rect(0, 70, 44, 4), :rect(56, 70, 44, 4)] }
  expect grown(gated, each(1..=4)).curls().any(curl => curl.spot.center.y < 40.0)
}

test "a probe grows a few small curls, and the vine goes on from their buds" {
  layout = small_page
  var plant = grown(layout).cut_back(layout, 0), buds = Buds(:root, 6.0), rng = random.new(1)
  spread(layout, edit plant, edit buds, Probe { generations: 1, radius: 6.0 }, edit rng)
  expect plant.shoots.size > 1 and plant.curls().all(curl => curl.spot.radius < 6.0)
  expect not buds.are_on(0)
  for i in 1..plant.shoots.size {
    expect buds.are_on(i) and plant.vine.stems[i].fork?.parent == 0
  }

  spread(layout, edit plant, edit buds, none, edit rng)
  expect plant.curls().any(curl => curl.spot.radius > 12.0) and not buds.are_on(1)
}

test "a root with nowhere to go is reported" {
  expect grown(Page { ..small_page, blocked: [:circle(20, 120, 15)] }) fails :root_in_text
  expect grown(Page { ..small_page, blocked: [:rect(16, 0, 50, 140)] }) fails :root_crowded
  expect grown(Page { ..small_page, border: 15 }) fails :root_crowded
  expect grown(Page { ..small_page, blocked: [:rect(18, 0, 90, 140)] }) fails :no_room
}
