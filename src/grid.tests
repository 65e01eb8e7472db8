import random
import ./helpers { small_page }

fn check_distances(seed: Int) {
  var rng = random.new(seed)
  grid = Grid(small_page, 2.0)
  discs = List.filled_by(1 + rng.below(12), _ => Spot {
    center: vec2(rng.float() * 100.0, rng.float() * 140.0),
    radius: if rng.chance(0.5) { 0.0 } else { rng.float() * 15.0 },
  })

  for cell, distance in grid.distances(discs) {
    exact = discs.map(disc => (grid.middle(cell) - disc.center).length() - disc.radius).min()
      else panic("there are discs")
    expect exact <= distance
    expect exact > 15.0 or distance < exact + 1.42 * grid.step
  }
}

test "the sweeps give about the same distances as trying every disc" (seed: u32) {
  check_distances(seed)
}

test "the sweeps give about the right distances where one disc hides another" {
  check_distances(110)
}

test "with no discs, every cell is out of reach" {
  expect Grid(small_page, 2.0).distances([]).all(distance => distance > 1e9)
}

test "the cells around each one are counted as if by hand" (seed: u32) {
  var rng = random.new(seed)
  grid = Grid(small_page, 10.0)
  cells = List.filled_by(rng.below(40), _ => rng.below(grid.size()))
  distance = 5.0 + 10.0 * F64(rng.below(16))
  for cell, count in grid.counts_around(cells, distance) {
    offsets = cells.map(other => grid.middle(other) - grid.middle(cell))
    expect count == offsets.count(offset => max(offset.x.abs(), offset.y.abs()) < distance)
  }
}

test "adding discs a few at a time gives the same distances, as far as they're in sight" (
  seed: u32,
) {
  var rng = random.new(seed)
  grid = Grid(small_page, 2.0)
  discs = List.filled_by(1 + rng.below(12), _ => Spot {
    center: vec2(rng.float() * 100.0, rng.float() * 140.0),
    radius: rng.float() * 5.0,
  })

  var distances = grid.distances([])
  for few in discs.chunks(1 + rng.below(3)) { _ = grid.lower(edit distances, few, 15.0) }
  for cell, distance in distances {
    exact = discs.map(disc => (grid.middle(cell) - disc.center).length() - disc.radius).min()
      else panic("there are discs")
    expect exact <= distance + 1e-9
    expect exact > 12.0 or distance < exact + 1.42 * grid.step
  }
}
