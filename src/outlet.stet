// The places where a stem could set off, from the root or from another stem.
import math { tau }
import ./page { Page }
import ./plane { direction }
import ./plant { Plant }
import ./runner { Span }
import ./scroll { Start }
import ./vine { Fork, Turn }

// One at the root has no fork.
pub data Outlet { start: Start, fork: Fork? }

pub fn root_outlets(page: Page) -> List<Outlet> {
  List.filled_by(72, i => {
    heading = direction(F64(i / 2) * tau / 36.0)
    Outlet { start: Start { at: page.root_position(), heading, turn: Turn.all[i % 2] }, fork: none }
  })
}

pub fn outlets_of(plant: Plant, parent: Int) -> List<Outlet> {
  match plant.shoots[parent].form {
    :curl(curl) =>
      outlets_on(plant, parent, Span { first: 2, last: curl.last_fork, turn: curl.arc.start.turn })
    :runner(runner) => runner.bends.flat_map(bend => outlets_on(plant, parent, bend.inside()))
  }
}

pub fn outlets_on(plant: Plant, parent: Int, span: Span) -> List<Outlet> {
  var outlets = List<Outlet>()
  for point in span.first..=span.last {
    fork = Fork { parent, point }
    (at, heading) = plant.course_at(fork)
    outlets.push(Outlet { start: Start { at, heading, turn: span.turn.opposite() }, fork })
  }

  outlets
}
