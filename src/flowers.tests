import ./growth
import ./helpers { small_page }

fn in_bloom(flowers: [Flower]) -> (Plant, List<Figure>) {
  page = Page { ..small_page, blocked: [:rect(50, 0, 50, 100)], flowers }
  var rng = random.new(1)
  plant = growth.grow(page, edit rng, is_wary: true)
  var room = copy plant.room
  figures = bloom(page, plant, edit room, edit rng)
  (plant, figures)
}

test "each curl ends under one flower or berry, which covers no other stem" {
  (plant, figures) =
    in_bloom([Flower { petal: "round", petals: 5, color: "#f00", heart_color: "#ff0" }])
  expect figures.any(figure => figure.color == "#ff0")
  for i, curl in plant.vine.stems {
    points = curl.line.points.map(plane.from_point)
    expect figures.any(figure => plane.surrounds(figure.shape.outline, points[points.size - 1]))
    for point in points[..=plant.curl(i).last_fork] {
      expect not figures.any(figure => plane.surrounds(figure.shape.outline, point))
    }
  }
}

test "a flower has the petals that were asked for" {
  flower = Flower { petal: "M0 0 L2 1 L3 0", petals: 7, color: "#f00", heart_color: "#ff0" }
  colors = blossom(flower, direction(0.0), 4.0, 0.0).map(figure => figure.color)
  expect colors.join("") == "#f00".repeat(7) + "#ff0"
}

test "with no flowers the curls are bare" { expect in_bloom([]).1.is_empty() }
