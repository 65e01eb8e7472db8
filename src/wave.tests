import vectors { vec2 }
import ./helpers { small_page }
import ./page { Block }
import ./vine { Turn }
import ./ways { Ways }

// From the root at (14, 126), along the longest way that the blocks leave.
fn wave_among(blocked: [Block], seed: Int) -> Wave {
  page = Page { ..small_page, blocked }
  ways = Ways(page)
  route = ways.longest_route(ways.no_cover(), :usual(0.0)) else panic("there's no route")
  launches = List.filled_by(72, i => Launch {
    start: Start {
      at: page.root_position(),
      heading: direction(F64(i / 2) * pi / 18.0),
      turn: Turn.all[i % 2],
    },
    fork: none,
    parting: no_marks,
  })

  var rng = random.new(seed), spent = 0
  follow(page, Room(page), route, launches, edit spent, edit rng) else panic("there's no wave")
}

fn Wave.tip(self) -> Vec { @bends[@bends.size - 1].end().at }

test "a bend's points run from its start to where the next sets off" {
  start = Start { at: vec2(3.0, 4.0), heading: vec2(1.0, 0.0), turn: :clockwise }
  bend = Bend { start, radius: 5.0, sweep: pi / 2.0 }
  (points, end) = (bend.points(), bend.end())
  expect (end.at - vec2(8.0, 9.0)).length() < 1e-9 and end.heading.y > 0.999
  expect end.turn == :counterclockwise
  expect points[0] == start.at and (points[points.size - 1] - end.at).length() < 1e-9
}

test "a wave swings evenly up a straight margin" (seed: u32) {
  room = each(5.0, 8.0, 11.0)
  wave =
    wave_among([:rect(0, 0, 11.5 - room / 2.0, 140), :rect(16.5 + room / 2.0, 0, 99, 140)], seed)
  expect wave.tip().y < 15.0
  for i in 1..wave.bends.size - 1 {
    (before, bend) = (wave.bends[i - 1], wave.bends[i])
    expect bend.start == before.end() and 6.0 < bend.length() < 25.0
    expect i == 1 or (bend.middle().x - before.middle().x).abs() > room / 3.0
  }
}

test "a wave turns back around the end of a thin wall" (seed: u32) {
  walls: List<Block> = [:rect(0, 0, 9, 140), :rect(19, 15.5, 0.1, 140), :rect(29.1, 0, 99, 140)]
  tip = wave_among(walls, seed).tip()
  expect tip.x > 21.0 and tip.y > 125.0
}
