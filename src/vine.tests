import ./helpers { line_through }

fn bare_vine(blocks: List<Line>, root: Point = Point { x: 100, y: 100 }) -> Vine {
  Vine(Ground { root, far_corner: Point { x: 500, y: 300 }, blocks })
}

// One curl sets off to the right and bends down the page. A box lies above it.
fn vine_with_one_curl() -> Vine {
  box = line_through([(100, 10), (400, 10), (400, 50), (100, 50), (100, 10)])
  var vine = bare_vine([box])
  stem = line_through([(100, 100), (200, 100), (300, 120), (350, 200)])
  expect vine.add(Stem { kind: :curl, line: stem, turn: :clockwise, fork: none })
  vine
}

fn branch(points: [(Int, Int)], turn: Turn = :counterclockwise, parent: Int = 0) -> Stem {
  Stem { kind: :curl, line: line_through(points), turn, fork: Fork { parent, point: 1 } }
}

test "a smooth branch that turns against its parent is added" {
  var vine = vine_with_one_curl()
  expect vine.add(branch([(200, 100), (300, 95), (350, 70)]))
  expect vine.stems.size == 2
}

test "a curl that breaks one rule is refused" {
  good = [(200, 100), (300, 95), (350, 70)]
  var vine = vine_with_one_curl()

  // turns the same way
  expect not vine.add(branch([(200, 100), (300, 95), (350, 100)], :clockwise))
  expect not vine.add(branch([(200, 100), (300, 95), (350, 100)]))  // only says that it doesn't
  expect not vine.add(branch([(200, 100), (300, 70), (310, 60)]))  // leaves at a corner
  expect not vine.add(branch([(201, 100), (300, 95), (350, 70)]))  // floats
  expect not vine.add(branch([(200, 100), (300, 95), (350, 40)]))  // enters the box
  expect not vine.add(branch([(200, 100), (300, 124), (400, 120)]))  // crosses its parent
  expect not vine.add(branch([(200, 100), (300, 95), (250, 70), (250, 100)]))  // crosses itself
  expect not vine.add(branch(good, parent: 1))  // is its own parent
  expect not vine.add(Stem { ..branch(good), fork: none })  // has no parent
  expect vine.stems.size == 1
}

test "the first curl has to start at the root" {
  var vine = bare_vine([], root: Point { x: 101, y: 100 })
  stem = line_through([(100, 100), (200, 100), (300, 120)])
  expect not vine.add(Stem { kind: :curl, line: stem, turn: :clockwise, fork: none })
}

test "a curl that's wholly inside a block is refused, though it crosses no outline" {
  var vine = bare_vine([line_through([(10, 10), (490, 10), (490, 290), (10, 290), (10, 10)])])
  stem = line_through([(100, 100), (200, 100), (300, 120)])
  expect not vine.add(Stem { kind: :curl, line: stem, turn: :clockwise, fork: none })
}

test "a curl has to stop short of the page's edge" {
  (end, is_on_page) = each(
    ((499, 299), true),
    ((500, 299), false),
    ((499, 300), false),
    ((1, 200), true),
    ((0, 200), false),
  )
  var vine = bare_vine([])
  stem = line_through([(100, 100), (200, 100), end])
  expect vine.add(Stem { kind: :curl, line: stem, turn: :clockwise, fork: none }) == is_on_page
}

fn stalk(points: [(Int, Int)], point: Int = 1, parent: Int = 0) -> Stalk {
  Stalk { line: line_through(points), fork: Fork { parent, point } }
}

test "a stalk that breaks one rule is refused" {
  var vine = vine_with_one_curl()
  expect vine.add_stalk(stalk([(200, 100), (230, 130), (250, 180)]))
  expect not vine.add_stalk(stalk([(201, 100), (230, 70)]))  // floats
  expect not vine.add_stalk(stalk([(200, 100), (230, 70)], parent: 1))  // has no such parent
  expect not vine.add_stalk(stalk([(200, 100), (230, 70)], point: 4))  // has no such fork
  expect not vine.add_stalk(stalk([(200, 100), (230, 50)]))  // touches the box
  expect not vine.add_stalk(stalk([(200, 100), (200, 300)]))  // reaches the page's edge
  expect not vine.add_stalk(stalk([(200, 100), (250, 80), (300, 120)]))  // returns to its parent
  expect not vine.add_stalk(stalk([(200, 100), (230, 70), (240, 80), (205, 80)]))  // crosses itself
  expect not vine.add_stalk(stalk([(300, 120), (220, 160)], point: 2))  // crosses the first stalk
  expect vine.stalks.size == 1
}

test "whichever comes second is refused, of a branch and a stalk that cross" {
  curl = branch([(200, 100), (300, 95), (350, 70)])
  across = stalk([(300, 120), (310, 70)], point: 2)
  var vine = vine_with_one_curl(), other = vine_with_one_curl()
  expect vine.add(curl) and not vine.add_stalk(across)
  expect other.add_stalk(across) and not other.add(curl)
}

fn runner(points: [(Int, Int)], turn: Turn, fork: Fork? = none) -> Stem {
  Stem { kind: :runner, line: line_through(points), turn, fork }
}

// It sets off to the right, bends down the page at its point 1, and up at its points 2 and 3.
fn vine_with_one_runner() -> Vine {
  var vine = bare_vine([])
  expect vine.add(runner([(100, 100), (150, 100), (200, 110), (250, 110), (300, 100)], :clockwise))
  vine
}

test "a runner that breaks one rule is refused" {
  fork = Fork { parent: 0, point: 1 }
  var vine = vine_with_one_curl()
  for points in [
    [(200, 100), (250, 100), (300, 90), (350, 70)],    // never bends back
    [(200, 100), (250, 95), (300, 95), (350, 85)],     // first bends as its parent does
    [(200, 100), (250, 100), (300, 90), (350, 100)],   // has a corner
    [(200, 100), (250, 80), (300, 50), (350, 30)],     // leaves at a corner
    [(200, 100), (250, 90), (300, 68), (380, 45)],     // enters the box
    [(200, 100), (250, 112), (300, 120), (350, 135)],  // rejoins its parent
  ] {
    expect not vine.add(runner(points, :counterclockwise, fork))
  }

  expect vine.add(runner([(200, 100), (250, 100), (300, 90), (350, 90)], :counterclockwise, fork))
}

test "a branch of a runner turns against the runner's bend at the fork" {
  down = branch([(250, 110), (290, 115), (320, 130)], :clockwise)
  up = branch([(250, 110), (290, 101), (320, 80)], :counterclockwise)
  on = branch([(300, 100), (340, 95), (380, 100)], :clockwise)
  var vine = vine_with_one_runner()
  expect not vine.add(Stem { ..up, fork: Fork { parent: 0, point: 3 } })
  expect vine.add(Stem { ..down, fork: Fork { parent: 0, point: 3 } })
  expect vine.add(Stem { ..on, fork: Fork { parent: 0, point: 4 } })
  expect vine.add(branch([(150, 100), (190, 95), (220, 80)], :counterclockwise))
}

test "just two runners may start at the root, and only back to back" {
  back = runner([(100, 100), (70, 100), (40, 95), (10, 95)], :clockwise)
  third = runner([(100, 100), (70, 102), (40, 109), (10, 112)], :counterclockwise)
  aslant = runner([(100, 100), (70, 110), (40, 115), (10, 125)], :clockwise)
  curl = Stem { ..branch([(100, 100), (70, 100), (40, 95)], :clockwise), fork: none }
  var vine = vine_with_one_runner(), other = vine_with_one_runner(), curled = vine_with_one_curl()
  expect not vine.add(aslant) and not vine.add(curl) and not curled.add(back)
  expect vine.add(back) and not vine.add(third)
  expect other.add(third)
}
