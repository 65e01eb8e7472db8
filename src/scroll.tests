import vectors { vec2 }

fn eastward(turn: Turn) -> Start { Start { at: vec2(0.0, 0.0), heading: vec2(1.0, 0.0), turn } }

test "a quarter circle reaches a spot that's ahead and below" {
  spot = Spot { center: vec2(10.0, 20.0), radius: 10.0 }
  arc = approach(eastward(:clockwise), spot) else panic("no arc")
  expect arc.radius == 20.0 and (arc.sweep - pi / 2.0).abs() < 1e-9
  expect approach(eastward(:counterclockwise), spot) is none
}

test "no arc reaches a spot that's behind the start, straight ahead or around it" {
  center = each(vec2(-10.0, 20.0), vec2(30.0, 0.0), vec2(0.0, 5.0), vec2(0.0, 0.0))
  expect approach(eastward(each(Turn.all)), Spot { center, radius: 10.0 }) is none
}

test "an arc that would bend nearly all the way back is refused" {
  expect approach(eastward(:clockwise), Spot { center: vec2(6.0, 40.0), radius: 10.0 }) is none
}

test "a stem bends gently and one way, and its spiral stays in the spot" {
  turn = each(Turn.all)
  radius = each(1.0, 10.0, 400.0)
  center = vec2(each(1.0, 1.5, 3.0), each(1.5, 2.0, 4.0) * F64(turn.sign)) * radius
  arc = approach(eastward(turn), Spot { center, radius }) else panic("no arc")
  spiral = arc.spiral(each(1.2, 2.4))
  expect spiral.all(point => (point - center).length() <= radius)

  points = [vec2(-1.0, 0.0)] + arc.points() + spiral
  for i in 2..points.size {
    before = points[i - 1] - points[i - 2]
    after = points[i] - points[i - 1]
    bend = before.cross(after).atan2(before.dot(after)) * F64(turn.sign)
    expect 0.0 < bend < 0.2
  }
}
