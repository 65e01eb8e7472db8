import ./helpers { line_through }

// One curl sets off to the right and bends down the page. A box lies above it.
fn vine_with_one_curl() -> Vine {
  box = line_through([(0, -90), (300, -90), (300, -50), (0, -50), (0, -90)])
  var vine = Vine(Point { x: 0, y: 0 }, [box])
  stem = line_through([(0, 0), (100, 0), (200, 20), (250, 100)])
  expect vine.add(Curl { stem, turn: :clockwise, fork: none })
  vine
}

fn branch(points: [(Int, Int)], turn: Turn = :counterclockwise, parent: Int = 0) -> Curl {
  Curl { stem: line_through(points), turn, fork: Fork { parent, point: 1 } }
}

test "a smooth branch that turns against its parent is added" {
  var vine = vine_with_one_curl()
  expect vine.add(branch([(100, 0), (200, -5), (250, -30)]))
  expect vine.curls.size == 2
}

test "a curl that breaks one rule is refused" {
  good = [(100, 0), (200, -5), (250, -30)]
  var vine = vine_with_one_curl()
  expect not vine.add(branch([(100, 0), (200, -5), (250, 0)], :clockwise))  // turns the same way
  expect not vine.add(branch([(100, 0), (200, -5), (250, 0)]))  // only says that it doesn't
  expect not vine.add(branch([(100, 0), (200, -30), (210, -40)]))  // leaves at a corner
  expect not vine.add(branch([(101, 0), (200, -5), (250, -30)]))  // floats
  expect not vine.add(branch([(100, 0), (200, -5), (250, -60)]))  // enters the box
  expect not vine.add(branch([(100, 0), (200, 24), (300, 20)]))  // crosses its parent
  expect not vine.add(branch([(100, 0), (200, -5), (150, -30), (150, 0)]))  // crosses itself
  expect not vine.add(branch(good, parent: 1))  // is its own parent
  expect not vine.add(Curl { ..branch(good), fork: none })  // has no parent
  expect vine.curls.size == 1
}

test "the first curl has to start at the root" {
  var vine = Vine(Point { x: 1, y: 0 }, [])
  stem = line_through([(0, 0), (100, 0), (200, 20)])
  expect not vine.add(Curl { stem, turn: :clockwise, fork: none })
}
