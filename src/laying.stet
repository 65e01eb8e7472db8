// Lays one runner along a route: finds its wave, and adds that to the plant with an ending.
import random
import ./buds { Buds }
import ./growth { Probe }
import ./page { Page }
import ./plant { Plant }
import ./route { Route }
import ./runner { Draft, Span }
import ./vine { Fork }
import ./wave { Launch, Wave }

// Of the plant, it changes only the work.
pub fn find_wave(
  page: Page,
  edit plant: Plant,
  route: Route,
  launches: [Launch],
  edit rng: random.Rng,
) -> Wave? {
  var spent = 0
  found = wave.follow(page, plant.room, route, launches, edit spent, edit rng)
  plant.add_work(spent)
  found
}

// Adds the runner with a leaf, a berry or a point at its end. Returns false, and adds nothing, if
// that doesn't get as far as the bare room.
pub fn add_with_ending(
  page: Page,
  edit plant: Plant,
  route: Route,
  draft: Draft,
  fork: Fork?,
  edit rng: random.Rng,
) -> Bool {
  runner = draft.finished(page, edit rng) else return false
  route.is_served_by(runner.points, page.runner_room()) and plant.add_runner(page, runner, fork)
}

// Adds the runner as far as the first place where the way opens out and a curl can take over, and
// that curl. Returns false, and adds nothing, if there's no such place.
pub fn add_with_curl(
  page: Page,
  edit plant: Plant,
  route: Route,
  draft: Draft,
  fork: Fork?,
  edit buds: Buds,
  edit rng: random.Rng,
) -> Bool {
  number = plant.shoots.size
  var station = route.departure
  for joint, at in draft.joints() {
    station = route.locate(at, station)
    if not route.opens_at(station, page.branching_curl()) { continue }

    runner = draft.leading_to_curl(joint)
    if not route.is_served_by(runner.points, page.runner_room()) { continue }

    var trial = copy plant
    if not trial.add_runner(page, runner, fork) { return false }

    tip = runner.points.size - 1
    at_tip = Span { ..runner.bend_at(tip), first: tip }
    var new_buds = Buds(:runner(number, at_tip), page.widest_curl() / 2.0)
    growth.spread(page, edit trial, edit new_buds, Probe { generations: 0, radius: 0.0 }, edit rng)
    if trial.shoots.size > number + 1 {
      plant = trial
      buds.add_all(new_buds)
      return true
    }

    plant.add_work(trial.work - plant.work)
  }

  false
}
