// Sends runners along the routes to the margins that the curls leave bare, and grows curls from
// them.
import math { tau }
import random
import ./buds { Buds }
import ./growth { Stunted }
import ./launching
import ./laying
import ./page { Page }
import ./plane { Vec, direction }
import ./plant { Plant }
import ./route { Errand, Route }
import ./runner { Draft }
import ./vine { Fork }
import ./wave { Launch }
import ./ways { Cover, Demand, Scope, Ways }
import ./work

// At first a runner has to look its best, and then any will do.
table Standard | most_work: F64 {
  strict       | work.for_strict_runners
  lenient      | work.for_lenient_runners
}

// What's to fill the wide margins. That's usually left to the curls, and then only the runners into
// narrow margins go ahead of them. Where curls don't spread they'd wall the runners in, so every
// runner goes first, and curls grow only from its sides.
table Plan   | ahead_of_curls: Scope | leads_into_curls: Bool | may_cross_wide_room: Bool {
  by_curls   | :narrow_margins       | true                   | false
  by_runners | :any_margin           | false                  | true
}

// Where the vine is in a runner's way, it's cut back to let the runner go first. That try is kept
// if it leaves less bare.
pub fn send_runners(page: Page, ways: Ways, edit plant: Plant, edit rng: random.Rng) {
  require plant.vine.stalks.is_empty()
  claim plant.vine.ground == old plant.vine.ground and plant.vine.stalks.is_empty()
  claim if succeeds { plant.vine.stems.size > 0 }

  allowance = work.runner_allowance(page, plant.work)
  plan: Plan = if page.do_curls_spread() { :by_curls } else { :by_runners }
  var spent = 0
  for standard in Standard.all {
    var job = Job { plant, plan, standard, cover: ways.cover_of(plant) }
    job.send_all(page, ways, edit rng)
    while F64(spent) < allowance * standard.most_work {
      errand = rng.choice(job.blocked) else break
      var trial = job.cut_for(errand, page, ways, edit rng)
      is_started = trial.start_with(errand, job.blocked_near(errand, ways), page, ways, edit rng)
      if is_started { trial.send_all(page, ways, edit rng) }
      spent += trial.plant.work
      if is_started and trial.bare_count(page, ways) < job.bare_count(page, ways) { job = trial }
    }

    plant = job.plant
    if job.blocked.is_empty() { break }
  }

  if plant.vine.stems.is_empty() or is_stub(plant) { fail Stunted.no_runner_room }
}

// A plant that runners are being sent from. `buds` are for the curls that are still to grow from
// those, and `blocked` has the errands of any that couldn't get past the vine.
data Job {
  plant: Plant,
  plan: Plan,
  standard: Standard,
  cover: Cover,
  buds: Buds = Buds.empty(),
  blocked: List<Errand> = [],
}

// Sends every runner that can get past the vine as it is. Some go before the curls, which might
// block their way.
fn Job.send_all(edit self, page: Page, ways: Ways, edit rng: random.Rng) {
  claim @plant.vine.ground == old @plant.vine.ground
    and @plant.vine.stalks == old @plant.vine.stalks

  loop {
    while @send_next(page, ways, @plan.ahead_of_curls, edit rng) {}
    growth.spread(page, edit @plant, edit @buds, none, edit rng)
    @update_cover(ways)
    if not @send_next(page, ways, :any_margin, edit rng) { break }
  }

  // The vine may have got there since by another way. A pocket isn't worth losing a curl for.
  @blocked = ways.still_bare(@blocked, @cover, @demand(page))
    .filter(errand => not ways.is_for_pocket(errand, @demand(page)))
}

// On a plant that's been cut back, sends the runner that was blocked. Returns false if it's blocked
// again, or as many of its neighbors are. That's usual, so it's found out before any curls grow.
fn Job.start_with(
  edit self,
  errand: Errand,
  were_blocked: Int,
  page: Page,
  ways: Ways,
  edit rng: random.Rng,
) -> Bool {
  claim @plant.vine.ground == old @plant.vine.ground
    and @plant.vine.stalks == old @plant.vine.stalks

  route = ways.route_for(errand, @cover)
  @plant.add_work(work.of_rerouting(ways.cell_count(), route.stations.size))
  if not @plan.may_cross_wide_room and route.crosses_wide_room(page) { return false }

  launches = @launches(page, route)
  chosen = if @plant.shoots.is_empty() {
    launching.few_ways_out(page, @plant, launches, edit rng)
  } else {
    launches
  }

  if not @send(page, ways, route, chosen, edit rng) { return false }

  while @send_next(page, ways, :narrow_margins, edit rng) {
    if @blocked_near(errand, ways) >= were_blocked { return false }
  }

  true
}

fn Job.update_cover(edit self, ways: Ways) {
  claim @plant.vine == old @plant.vine

  @plant.add_work(ways.catch_up(edit @cover, @plant))
}

fn Job.blocked_near(self, errand: Errand, ways: Ways) -> Int {
  @blocked.count(other => ways.are_near(errand, other))
}

// Returns false if there's no route left to try.
fn Job.send_next(edit self, page: Page, ways: Ways, scope: Scope, edit rng: random.Rng) -> Bool {
  claim @plant.vine.ground == old @plant.vine.ground
    and @plant.vine.stalks == old @plant.vine.stalks
  claim @plant.vine.stems.size >= (old @plant.vine.stems).size

  route = ways.longest_route(@cover, @demand(page), @blocked, scope) else return false
  @plant.add_work(work.of_routing(ways.cell_count(), route.stations.size))
  launches = launching.two_way(page, @plant, @launches(page, route))
  is_refused = @standard is :strict and doubles_back(page, @plant, route)
  if is_refused or not @send(page, ways, route, launches, edit rng) { @blocked.push(route.errand) }
  true
}

// A branch that's too near the root leaves no gap for a second runner from there. But with a wide
// gap, it may be the only way out of a corner.
fn Job.launches(self, page: Page, route: Route) -> List<Launch> {
  launching.for_route(page, @plant, route).filter(
    launch => @standard is :lenient
      or launch.fork is none
      or (launch.start.at - page.root_position()).length() > page.gap + page.runner_width()
  )
}

// A curl can be reached from a root that's just inside a narrow margin. A runner from there would
// have to squeeze back along that curl's stem, where it couldn't wave.
fn doubles_back(page: Page, plant: Plant, route: Route) -> Bool {
  departure = route.stations[route.departure]
  plant.vine.stems.first()?.kind == :curl
    and departure.half_room < page.smallest_curl / 2.0
    and route.is_at_root(page)
}

fn Job.bare_count(self, page: Page, ways: Ways) -> Int { ways.bare_count(@cover, @demand(page)) }

// Starts over without a stem or two, from near where the errand's route leaves the vine. It may
// take two where runners have met head on.
fn Job.cut_for(self, errand: Errand, page: Page, ways: Ways, edit rng: random.Rng) -> Job {
  claim result.plant.vine.ground == @plant.vine.ground and result.plant.vine.stalks.is_empty()

  route = ways.route_for(errand, @cover)
  (cut, fork) = choose_cut(page, @plant, route, edit rng)
  rest = @plant.cut_back(page, cut)
  (plant, parent): (Plant, Int?) = if fork is none and (route.is_at_root(page) or rng.chance(0.3)) {
    // Two runners from the root have to find their heading together.
    (rest.cut_back(page, 0), none)
  } else if rng.chance(0.3) {
    (second, second_fork) = choose_cut(page, rest, route, edit rng)
    (rest.cut_back(page, second), second_fork?.parent)
  } else {
    (rest, fork?.parent)
  }

  var job = Job { plant, plan: @plan, standard: @standard, cover: ways.no_cover() }
  job.update_cover(ways)
  if parent is some(stem) { job.bud_on(stem, page) }
  job
}

// A stem that's likely to be in the way, or one that it grows from, and that stem's fork. A runner
// goes with the curl that it leads into, since it has no other ending.
fn choose_cut(page: Page, plant: Plant, route: Route, edit rng: random.Rng) -> (Int, Fork?) {
  departure = route.stations[route.departure].at
  nearness = launching.for_route(page, plant, route).filter_map(
    launch => ((try launch.fork).parent, (launch.start.at - departure).length() * rng.float())
  )
  var cut = nearness.min_by(((_, distance)) => distance)?.0 else 0
  while plant.vine.stems.get(cut)?.fork is some(fork)
      and (plant.takes_over_from_runner(fork) or rng.chance(0.25)) {
    cut = fork.parent
  }

  (cut, plant.vine.stems.get(cut)?.fork)
}

// Whether there's no curl, and less than 10 mm of runner.
fn is_stub(plant: Plant) -> Bool {
  plant.curls().is_empty()
    and plant.shoots.sum(shoot => if shoot.form is :runner(runner) { runner.length() } else { 0.0 })
      < 10.0
}

// To a stub, any room at all is worth reaching.
fn Job.demand(self, page: Page) -> Demand {
  if is_stub(@plant) { :all_room } else { :usual(page.deepest_pocket()) }
}

// Sends one runner, with buds wherever there's room beside it. Returns false, and adds nothing, if
// no runner gets as far as the bare room.
fn Job.send(
  edit self,
  page: Page,
  ways: Ways,
  route: Route,
  launches: [Launch],
  edit rng: random.Rng,
) -> Bool {
  claim @plant.vine.ground == old @plant.vine.ground
    and @plant.vine.stalks == old @plant.vine.stalks
  claim @plant.vine.stems.size >= (old @plant.vine.stems).size

  found = laying.find_wave(page, edit @plant, route, launches, edit rng) else return false
  if @standard is :strict and found.looks_ruled(page, route) { return false }

  draft = Draft(page, @plant.room, found)
  number = @plant.shoots.size
  is_added = (@plan.leads_into_curls
      and laying.add_with_curl(page, edit @plant, route, draft, found.fork, edit @buds, edit rng))
    or laying.add_with_ending(page, edit @plant, route, draft, found.fork, edit rng)
  if not is_added { return false }

  @update_cover(ways)
  @bud_on(number, page)
  true
}

// Most of a runner's bends have no room beside them, and a search from each would be slow. A curl
// that can't branch would only plug a turnoff.
fn Job.bud_on(edit self, stem: Int, page: Page) {
  radius = page.widest_curl() / 2.0
  match @plant.shoots[stem].form {
    :curl(_) => @buds.add(:curl(stem), radius)
    :runner(runner) => for bend in runner.bends {
      if has_spot_near(page, @plant, runner.points[bend.middle()]) {
        @buds.add(:runner(stem, bend.inside()), radius)
      }
    }
  }
}

fn has_spot_near(page: Page, plant: Plant, at: Vec) -> Bool {
  radius = min(page.branching_curl(), page.widest_curl()) / 2.0
  any i in 0..48 {
    distance = page.curl_gap + radius * F64(1 + i % 2) + page.stem_width
    plant.room.holds_disc(at + direction(F64(i) * tau / 48.0) * distance, radius)
  }
}
