// Sends runners along the routes to the room that the curls leave bare.
import math { tau }
import random
import ./growth { Buds, Plant, Probe }
import ./page { Page }
import ./plane { Vec, direction }
import ./route { Route }
import ./runner { Draft, Span }
import ./vine { Fork }
import ./wave
import ./ways { Ways }

pub fn send_runners(page: Page, ways: Ways, edit plant: Plant, edit rng: random.Rng) {
  claim plant.vine.ground == old plant.vine.ground and plant.vine.stalks == old plant.vine.stalks

  // Leaves will cover some of what the stems don't.
  slack = page.leaf_length / 2.0
  while ways.longest_route(ways.cover_of(plant), slack) is some(route) {
    if not send(page, route, edit plant, edit rng) { break }
  }
}

// Sends one runner, and grows curls from it wherever there's room. Returns false, and changes
// nothing, if no runner gets as far as the bare room.
fn send(page: Page, route: Route, edit plant: Plant, edit rng: random.Rng) -> Bool {
  launches = plant.launches_near(page, route.stations[route.departure].at, 5.0 * page.runner_room())
  found = wave.follow(page, plant.room, route, launches, 6, edit rng) else return false
  draft = Draft(page, plant.room, found)
  number = plant.shoots.size
  var buds = Buds.empty()
  if not lead_to_curl(page, route, draft, found.fork, edit plant, edit buds, edit rng) {
    runner = draft.finished(page, edit rng) else return false
    if not route.is_served_by(runner.points, page.runner_room()) { return false }
    if not plant.add_runner(page, runner, found.fork) { return false }
  }

  bud_along(page, plant, number, edit buds)
  plant.spread(page, edit buds, none, edit rng)
  true
}

// Adds the runner as far as the first place where the way opens out and a curl can take over, and
// that curl. Returns false, and changes nothing, if there's no such place.
fn lead_to_curl(
  page: Page,
  route: Route,
  draft: Draft,
  fork: Fork?,
  edit plant: Plant,
  edit buds: Buds,
  edit rng: random.Rng,
) -> Bool {
  number = plant.shoots.size
  var station = route.departure
  for joint, at in draft.joints() {
    station = route.locate(at, station)
    if not route.opens_at(station, page.smallest_curl) { continue }

    runner = draft.leading_to_curl(joint)
    if not route.is_served_by(runner.points, page.runner_room()) { continue }

    var trial = copy plant
    if not trial.add_runner(page, runner, fork) { return false }

    tip = runner.points.size - 1
    buds.add_on(page, number, Span { ..runner.bend_at(tip), first: tip })
    trial.spread(page, edit buds, Probe { generations: 0, radius: 0.0 }, edit rng)
    if trial.shoots.size > number + 1 {
      plant = trial
      return true
    }
  }

  false
}

// Most of a runner's bends have no room beside them, and a search from each would be slow.
fn bud_along(page: Page, plant: Plant, number: Int, edit buds: Buds) {
  :runner(runner) = plant.shoots[number].form else panic("this stem is a runner")
  for bend in runner.bends {
    if has_spot_near(page, plant, runner.points[bend.middle()]) {
      buds.add_on(page, number, bend.inside())
    }
  }
}

fn has_spot_near(page: Page, plant: Plant, at: Vec) -> Bool {
  radius = page.smallest_curl / 2.0
  any i in 0..48 {
    distance = page.curl_gap + radius * F64(1 + i % 2) + page.stem_width
    plant.room.holds_disc(at + direction(F64(i) * tau / 48.0) * distance, radius)
  }
}
