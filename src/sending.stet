// Sends runners along the routes to the room that the curls leave bare.
import math { tau }
import random
import ./growth { Buds, Plant, Probe, Stunted }
import ./page { Page }
import ./plane { Segment, Vec, direction }
import ./route { Errand, Route }
import ./runner { Draft, Span }
import ./vine { Fork }
import ./wave { Launch }
import ./ways { Ways }

// Some ways can't be got into by any try. This much work takes about a second.
const most_work = 20_000_000

// Where the vine is in a runner's way, it's cut back to let the runner go first. That try is kept
// if it leaves less bare.
pub fn send_runners(page: Page, ways: Ways, edit plant: Plant, edit rng: random.Rng) {
  require plant.vine.stalks.is_empty()
  claim plant.vine.ground == old plant.vine.ground and plant.vine.stalks.is_empty()
  claim if succeeds { plant.vine.stems.size > 0 }

  var blocked = send_all(page, ways, edit plant, edit rng), work = 0
  while work < most_work {
    errand = rng.choice(blocked) else break
    var trial = cut_for(page, plant, ways.route_for(errand, ways.cover_of(plant)), edit rng)
    route = ways.route_for(errand, ways.cover_of(trial))
    trial.add_work(2 * ways.work())
    launches = if trial.shoots.is_empty() {
      one_way_out(page, trial, edit rng)
    } else {
      launches_for(page, trial, route)
    }

    if send(page, route, launches, edit trial, edit rng) {
      left = send_all(page, ways, edit trial, edit rng)
      if bare_count(page, ways, trial) < bare_count(page, ways, plant) {
        (plant, blocked) = (copy trial, left)
      }
    }

    work += trial.work
  }

  if plant.vine.stems.is_empty() or is_stub(plant) { fail Stunted.no_runner_room }
}

// Sends every runner that can get past the vine as it is. Returns the errands of those that can't.
fn send_all(page: Page, ways: Ways, edit plant: Plant, edit rng: random.Rng) -> List<Errand> {
  var blocked = List<Errand>()
  while ways.longest_route(ways.cover_of(plant), slack(page, plant), blocked) is some(route) {
    plant.add_work(ways.work())
    launches = two_way_launches(page, plant, launches_for(page, plant, route))
    if doubles_back(page, plant, route) or not send(page, route, launches, edit plant, edit rng) {
      blocked.push(route.errand)
    }
  }

  blocked
}

// A curl can be reached from a root that's just inside a narrow margin. A runner from there would
// have to squeeze back along that curl's stem, where it couldn't wave.
fn doubles_back(page: Page, plant: Plant, route: Route) -> Bool {
  departure = route.stations[route.departure]
  plant.vine.stems.first()?.kind == :curl
    and departure.half_room < page.smallest_curl / 2.0
    and route.is_at_root(page)
}

fn bare_count(page: Page, ways: Ways, plant: Plant) -> Int {
  ways.bare_count(ways.cover_of(plant), slack(page, plant))
}

// The plant without one of the stems that are near where the route leaves it.
fn cut_for(page: Page, plant: Plant, route: Route, edit rng: random.Rng) -> Plant {
  departure = route.stations[route.departure].at
  nearness = launches_for(page, plant, route).filter_map(
    launch => ((try launch.fork).parent, (launch.start.at - departure).length() * rng.float())
  )
  var cut = nearness.min_by(((_, distance)) => distance)?.0 else 0
  while plant.vine.stems.get(cut)?.fork is some(fork)
      and (plant.takes_over_from_runner(fork) or rng.chance(0.25)) {
    cut = fork.parent
  }

  // Two runners from the root have to find their heading together.
  rest = plant.cut_back(page, cut)
  is_from_root =
    plant.vine.stems.get(cut)?.fork is none and (route.is_at_root(page) or rng.chance(0.3))
  if is_from_root { rest.cut_back(page, 0) } else { rest }
}

// A heading that the search wouldn't choose may be the one that lets the vine go both ways.
fn one_way_out(page: Page, plant: Plant, edit rng: random.Rng) -> List<Launch> {
  launches = plant.launches_near(page, page.root_position(), page.runner_room())
    .filter(launch => has_way_ahead(page, plant, launch.start.at, launch.start.heading))
  rng.sample(launches, min(launches.size, 3))
}

// Whether there's no curl, and less than 10 mm of runner.
fn is_stub(plant: Plant) -> Bool {
  plant.curls().is_empty()
    and plant.shoots.sum(shoot => if shoot.form is :runner(runner) { runner.length() } else { 0.0 })
      < 10.0
}

// Leaves will cover some of what the stems don't. To a stub, any room at all is worth reaching.
fn slack(page: Page, plant: Plant) -> F64 {
  if is_stub(plant) { -F64.infinity() } else { page.leaf_length / 2.0 }
}

fn launches_for(page: Page, plant: Plant, route: Route) -> List<Launch> {
  plant.launches_near(page, route.stations[route.departure].at, 5.0 * page.runner_room())
}

// The first runner leaves room behind it for a second, if it can.
fn two_way_launches(page: Page, plant: Plant, launches: [Launch]) -> List<Launch> {
  if not plant.shoots.is_empty() { return launches }
  two_way = launches.filter(
    launch => [1.0, -1.0].all(
      way => has_way_ahead(page, plant, launch.start.at, launch.start.heading * way)
    )
  )
  if two_way.is_empty() { launches } else { two_way }
}

// Whether a runner that sets off like this could bend to one side or the other.
fn has_way_ahead(page: Page, plant: Plant, at: Vec, heading: Vec) -> Bool {
  [0.3, -0.3].any(angle => {
    to = at + heading.rotate(direction(angle)) * page.runner_room()
    plant.room.is_clear(Segment { from: at, to }, 0.25 * page.stem_width)
  })
}

// Sends one runner, and grows curls from it wherever there's room. Returns false, and changes
// nothing, if no runner gets as far as the bare room.
fn send(
  page: Page,
  route: Route,
  launches: [Launch],
  edit plant: Plant,
  edit rng: random.Rng,
) -> Bool {
  var work = 0
  searched = wave.follow(page, plant.room, route, launches, edit work, edit rng)
  plant.add_work(work)
  found = searched else return false
  draft = Draft(page, plant.room, found)
  number = plant.shoots.size
  var buds = Buds.empty()
  if not lead_to_curl(page, route, draft, found.fork, edit plant, edit buds, edit rng) {
    runner = draft.finished(page, edit rng) else return false
    if not route.is_served_by(runner.points, page.runner_room()) { return false }
    if not plant.add_runner(page, runner, found.fork) { return false }
  }

  bud_along(page, plant, number, edit buds)
  plant.spread(page, edit buds, none, edit rng)
  true
}

// Adds the runner as far as the first place where the way opens out and a curl can take over, and
// that curl. Returns false, and changes nothing, if there's no such place.
fn lead_to_curl(
  page: Page,
  route: Route,
  draft: Draft,
  fork: Fork?,
  edit plant: Plant,
  edit buds: Buds,
  edit rng: random.Rng,
) -> Bool {
  number = plant.shoots.size
  var station = route.departure
  for joint, at in draft.joints() {
    station = route.locate(at, station)
    if not route.opens_at(station, page.smallest_curl) { continue }

    runner = draft.leading_to_curl(joint)
    if not route.is_served_by(runner.points, page.runner_room()) { continue }

    var trial = copy plant
    if not trial.add_runner(page, runner, fork) { return false }

    tip = runner.points.size - 1
    buds.add_on(page, number, Span { ..runner.bend_at(tip), first: tip })
    trial.spread(page, edit buds, Probe { generations: 0, radius: 0.0 }, edit rng)
    if trial.shoots.size > number + 1 {
      plant = trial
      return true
    }
  }

  false
}

// Most of a runner's bends have no room beside them, and a search from each would be slow.
fn bud_along(page: Page, plant: Plant, number: Int, edit buds: Buds) {
  :runner(runner) = plant.shoots[number].form else panic("this stem is a runner")
  for bend in runner.bends {
    if has_spot_near(page, plant, runner.points[bend.middle()]) {
      buds.add_on(page, number, bend.inside())
    }
  }
}

fn has_spot_near(page: Page, plant: Plant, at: Vec) -> Bool {
  radius = page.smallest_curl / 2.0
  any i in 0..48 {
    distance = page.curl_gap + radius * F64(1 + i % 2) + page.stem_width
    plant.room.holds_disc(at + direction(F64(i) * tau / 48.0) * distance, radius)
  }
}
