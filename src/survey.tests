import ./helpers { grown, small_page }
import ./page { Block }

// The vine is grown below a wall at y = 70, and then surveyed among these other blocks.
fn dead_ends_among(blocked: [Block]) -> List<(plane.Vec, F64)> {
  plant = grown(Page { ..small_page, blocked: [:rect(0, 0, 100, 70)] })
  ends = Survey(Page { ..small_page, blocked }).dead_ends(plant)
  ends
    .filter(end => end.bare_share > 0.01)
    .map(end => (plant.curl(end.curl).spot.center, end.bare_share))
}

test "room that's walled off makes no dead end, however thin the wall" {
  expect dead_ends_among([:rect(0, 70, 100, 0.1)]).is_empty()
}

test "a slot that's too narrow for a curl makes no dead end" {
  expect dead_ends_among([:rect(0, 0, 44, 70), :rect(56, 0, 44, 70)]).is_empty()
}

test "room beyond a gate is bare, and the dead end is at the gate" {
  ends = dead_ends_among([:rect(0, 66, 70, 4), :rect(82, 66, 18, 4)])
  expect ends.all(((center, _)) => (center - vec2(76.0, 70.0)).length() < 30.0)

  // It's 84 by 55.5 mm, and the room on the root's side is 84 by 59.5.
  expect (ends.sum(((_, share)) => share) - 0.48).abs() < 0.02
}
