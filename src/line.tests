import ./helpers { line_through }

test "lines that cross or touch don't miss each other" {
  flat = line_through([(0, 0), (10, 0), (20, 0)])
  expect not flat.misses(line_through([(15, -5), (15, 5)]))
  expect not flat.misses(line_through([(10, 5), (10, 0)]))
  expect flat.misses(line_through([(0, 1), (20, 1)]))
}

test "a branch may start on another line" {
  expect line_through([(0, 0), (10, 0), (20, 0)]).misses(line_through([(10, 0), (20, 1)]))
}

test "a spiral misses itself, and a loop doesn't" {
  expect line_through([(0, 0), (9, 0), (9, 9), (2, 9), (2, 2), (5, 2)]).misses_itself()
  expect not line_through([(0, 0), (9, 0), (9, 9), (2, 9), (2, -2)]).misses_itself()
}
