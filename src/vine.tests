import ./helpers { line_through }

fn bare_vine(blocks: List<Line>, root: Point = Point { x: 100, y: 100 }) -> Vine {
  Vine(Ground { root, far_corner: Point { x: 500, y: 300 }, blocks })
}

// One curl sets off to the right and bends down the page. A box lies above it.
fn vine_with_one_curl() -> Vine {
  box = line_through([(100, 10), (400, 10), (400, 50), (100, 50), (100, 10)])
  var vine = bare_vine([box])
  stem = line_through([(100, 100), (200, 100), (300, 120), (350, 200)])
  expect vine.add(Stem { line: stem, turn: :clockwise, fork: none })
  vine
}

fn branch(points: [(Int, Int)], turn: Turn = :counterclockwise, parent: Int = 0) -> Stem {
  Stem { line: line_through(points), turn, fork: Fork { parent, point: 1 } }
}

test "a smooth branch that turns against its parent is added" {
  var vine = vine_with_one_curl()
  expect vine.add(branch([(200, 100), (300, 95), (350, 70)]))
  expect vine.stems.size == 2
}

test "a curl that breaks one rule is refused" {
  good = [(200, 100), (300, 95), (350, 70)]
  var vine = vine_with_one_curl()

  // turns the same way
  expect not vine.add(branch([(200, 100), (300, 95), (350, 100)], :clockwise))
  expect not vine.add(branch([(200, 100), (300, 95), (350, 100)]))  // only says that it doesn't
  expect not vine.add(branch([(200, 100), (300, 70), (310, 60)]))  // leaves at a corner
  expect not vine.add(branch([(201, 100), (300, 95), (350, 70)]))  // floats
  expect not vine.add(branch([(200, 100), (300, 95), (350, 40)]))  // enters the box
  expect not vine.add(branch([(200, 100), (300, 124), (400, 120)]))  // crosses its parent
  expect not vine.add(branch([(200, 100), (300, 95), (250, 70), (250, 100)]))  // crosses itself
  expect not vine.add(branch(good, parent: 1))  // is its own parent
  expect not vine.add(Stem { ..branch(good), fork: none })  // has no parent
  expect vine.stems.size == 1
}

test "the first curl has to start at the root" {
  var vine = bare_vine([], root: Point { x: 101, y: 100 })
  stem = line_through([(100, 100), (200, 100), (300, 120)])
  expect not vine.add(Stem { line: stem, turn: :clockwise, fork: none })
}

test "a curl that's wholly inside a block is refused, though it crosses no outline" {
  var vine = bare_vine([line_through([(10, 10), (490, 10), (490, 290), (10, 290), (10, 10)])])
  stem = line_through([(100, 100), (200, 100), (300, 120)])
  expect not vine.add(Stem { line: stem, turn: :clockwise, fork: none })
}

test "a curl has to stop short of the page's edge" {
  (end, is_on_page) = each(
    ((499, 299), true),
    ((500, 299), false),
    ((499, 300), false),
    ((1, 200), true),
    ((0, 200), false),
  )
  var vine = bare_vine([])
  stem = line_through([(100, 100), (200, 100), end])
  expect vine.add(Stem { line: stem, turn: :clockwise, fork: none }) == is_on_page
}

fn stalk(points: [(Int, Int)], point: Int = 1, parent: Int = 0) -> Stalk {
  Stalk { line: line_through(points), fork: Fork { parent, point } }
}

test "a stalk that breaks one rule is refused" {
  var vine = vine_with_one_curl()
  expect vine.add_stalk(stalk([(200, 100), (230, 130), (250, 180)]))
  expect not vine.add_stalk(stalk([(201, 100), (230, 70)]))  // floats
  expect not vine.add_stalk(stalk([(200, 100), (230, 70)], parent: 1))  // has no such parent
  expect not vine.add_stalk(stalk([(200, 100), (230, 70)], point: 4))  // has no such fork
  expect not vine.add_stalk(stalk([(200, 100), (230, 50)]))  // touches the box
  expect not vine.add_stalk(stalk([(200, 100), (200, 300)]))  // reaches the page's edge
  expect not vine.add_stalk(stalk([(200, 100), (250, 80), (300, 120)]))  // returns to its parent
  expect not vine.add_stalk(stalk([(200, 100), (230, 70), (240, 80), (205, 80)]))  // crosses itself
  expect not vine.add_stalk(stalk([(300, 120), (220, 160)], point: 2))  // crosses the first stalk
  expect vine.stalks.size == 1
}

test "whichever comes second is refused, of a branch and a stalk that cross" {
  curl = branch([(200, 100), (300, 95), (350, 70)])
  across = stalk([(300, 120), (310, 70)], point: 2)
  var vine = vine_with_one_curl(), other = vine_with_one_curl()
  expect vine.add(curl) and not vine.add_stalk(across)
  expect other.add_stalk(across) and not other.add(curl)
}
