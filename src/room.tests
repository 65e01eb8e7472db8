import random
import ./helpers { small_page }

test "a disc keeps the text's gap and the border" {
  room = Room(Page { ..small_page, blocked: [:rect(40, 40, 30, 60)], text_gap: 2, border: 10 })
  expect room.holds_disc(vec2(24.0, 70.0), 14.0)
  expect not room.holds_disc(vec2(24.1, 70.0), 14.0)
  expect not room.holds_disc(vec2(23.9, 70.0), 14.0)
  expect not room.holds_disc(vec2(55.0, 70.0), 1.0)
}

test "a stem may be let off the marks that it grows from, and no others" {
  var room = Room(small_page)
  at = Segment.dot(vec2(50.0, 50.0))
  room.mark(at, 1.0)
  expect not room.is_clear(at, 1.0) and room.is_clear(at, 1.0, MarkRange { first: 0, last: 0 })
  room.mark(at, 1.0)
  expect not room.is_clear(at, 1.0, MarkRange { first: 0, last: 0 })
}

test "the cells give the same answers as trying every mark" (seed: u32) {
  var rng = random.new(seed), room = Room(Page { ..small_page, border: 1 })
  var marks = List<Mark>()
  for _ in 0..12 {
    from = vec2(rng.float() * 140.0 - 20.0, rng.float() * 180.0 - 20.0)
    to = from + plane.direction(rng.float() * 7.0) * rng.float() * 60.0
    segment = Segment { from, to }
    radius = rng.float() * 8.0
    is_on_page = [from, to].all(
      end => 1.0 + radius <= end.x <= 99.0 - radius and 1.0 + radius <= end.y <= 139.0 - radius
    )
    is_free = marks.all(mark => mark.segment.distance(segment) >= mark.reach + radius)
    expect room.is_clear(segment, radius) == (is_on_page and is_free)
    room.mark(segment, radius)
    marks.push(Mark { segment, reach: radius })
  }
}

test "counting from the middle gives each number once" {
  (first, size) = (each(0..4), each(1..8))
  numbers = List.filled_by(size, count => from_middle(first, first + size - 1, count))
  expect numbers.sorted() == List.filled_by(size, i => first + i)
}

test "a point's clearance is the largest disc that's clear there" (x: u8, y: u8) {
  room = Room(Page { ..small_page, blocked: [:rect(40, 40, 30, 60), :circle(20, 20, 4)] })
  at = vec2(F64(x) * 0.4, F64(y) * 0.55)
  radius = room.clearance(at, 12.0)
  expect radius <= 0.001 or room.is_clear(Segment.dot(at), radius - 0.001)
  expect radius == 12.0 or not room.is_clear(Segment.dot(at), max(radius, 0.0) + 0.001)
}
