import vectors { vec2 }
import ./helpers { grown, small_page }
import ./page { Block }

// The vine is grown below a wall at y = 70, and the route is then found among these other blocks.
fn route_among(blocked: [Block]) -> Route? {
  plant = grown(Page { ..small_page, blocked: [:rect(0, 0, 100, 70)] })
  ways = Ways(Page { ..small_page, blocked })
  ways.longest_route(ways.cover_of(plant), :usual(5.0))
}

// A slot that runs up from the vine to the border, with this much room on the right of `left`.
fn slot(left: F64, room: F64) -> List<Block> {
  [:rect(0, 0, left - 2.5, 70), :rect(left + room + 2.5, 0, 99, 70)]
}

test "no route leads to room that's walled off, or down a slit" {
  blocked: List<Block> = each([:rect(0, 70, 100, 0.1)], slot(50.0, 3.5))
  expect route_among(blocked) is none
}

test "a route runs up the middle of a 5 mm slot, wherever the cells fall in it" {
  left = 50.0 + F64(each(0..4)) / 4.0
  route = route_among(slot(left, 5.0)) else panic("there's no route")
  expect route.stations[route.departure].at.y > 68.0
  expect 55.0 < route.stations[route.first_bare].at.y < 70.0
  expect route.stations[route.stations.size - 1].at.y < 12.0
  for station in route.stations.filter(station => 20.0 < station.at.y < 60.0) {
    expect (station.at.x - (left + 2.5)).abs() < 0.05 and (station.half_room - 2.5).abs() < 0.05
    expect station.heading.y < -0.999
  }
}

test "around a ring, the route goes halfway" {
  ways = Ways(Page { ..small_page, blocked: [:rect(20, 20, 60, 100)] })
  route = ways.longest_route(ways.no_cover(), :usual(5.0)) else panic("there's no route")
  expect route.departure == 0
  expect (route.stations[route.stations.size - 1].at - vec2(86.0, 14.0)).length() < 9.0
}

test "a station is located from a guess on either side" {
  route = route_among(slot(50.0, 5.0)) else panic("there's no route")
  wanted = route.first_bare + 20
  expect route.locate(route.stations[wanted].at + vec2(2.0, 0.0), wanted + each(-9, 0, 9)) == wanted
}

test "a route knows where another way turns off it, and to which side" {
  ways = Ways(Page {
    ..small_page,
    blocked: [:rect(19, 0, 99, 60), :rect(19, 70, 99, 99), :rect(40, 0, 99, 99)],
  })

  route = ways.longest_route(ways.no_cover(), :usual(5.0)) else panic("there's no route")
  expect route.turnoffs.map(turnoff => turnoff.side) == [1.0]
  expect (route.stations[route.turnoffs[0].station].at.y - 65.0).abs() <= 1.0
}

test "an errand is done only when all of it is covered" {
  ways = Ways(Page { ..small_page, blocked: [:rect(20, 0, 99, 140)] })
  errand = (ways.longest_route(ways.no_cover(), :usual(5.0)) else panic("there's no route")).errand
  ends = [126.0, 12.0].map(y => Spot { center: vec2(14.0, y), radius: 10.0 })
  middle = Spot { center: vec2(14.0, 70.0), radius: 50.0 }
  expect ways.still_bare([errand], Cover { distances: ways.grid.distances(ends) }, :usual(5.0))
    == [errand]
  expect ways.still_bare(
    [errand],
    Cover { distances: ways.grid.distances(ends + [middle]) },
    :usual(5.0),
  ).is_empty()
}
