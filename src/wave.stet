// The shape of a runner: circular arcs that bend left and right by turns. Each takes up the heading
// of the one before, so there's no corner. A search tries many, and keeps the few that best follow
// the route as far as each of its stations.
import math { pi }
import random
import ./page { Page }
import ./plane { Segment, Vec, direction }
import ./room { MarkRange, Room, no_marks }
import ./route { Route, Station }
import ./scroll { Start }
import ./vine { Fork }
import ./work

pub data Bend { start: Start, radius: F64, sweep: F64 }

pub fn Bend.length(self) -> F64 { @radius * @sweep }

fn Bend.sign(self) -> F64 { F64(@start.turn.sign) }

fn Bend.center(self) -> Vec {
  @start.at + @start.heading.perpendicular() * (@sign() * @radius)
}

fn Bend.middle(self) -> Vec {
  @center() + (@start.at - @center()).rotate(direction(@sign() * @sweep / 2.0))
}

// Where the next bend sets off.
pub fn Bend.end(self) -> Start {
  turning = direction(@sign() * @sweep)
  Start {
    at: @center() + (@start.at - @center()).rotate(turning),
    heading: @start.heading.rotate(turning),
    turn: @start.turn.opposite(),
  }
}

pub fn Bend.points(self) -> List<Vec> { scroll.arc_points(@start, @center(), @radius, @sweep) }

// Where a runner could set off. Its first bend needn't keep the gap from the `parting` marks. If it
// sets off in the middle of another stem's bend, that first bend may be short.
pub data Launch { start: Start, fork: Fork?, parting: MarkRange, is_mid_bend: Bool = false }

// `width` is the stem's. There are at least two bends.
pub data Wave { fork: Fork?, bends: List<Bend>, width: F64 }

// A bend, and the way there. `before` is the number of a step that was kept, or none for a first
// bend.
data Step { launch: Int, before: Int?, bend: Bend, end: Start, station: Int, swing: F64, cost: F64 }

// `waiting` has the steps that end near each few stations, whose way may not be clear.
data Search {
  route: read Route,
  launches: [Launch],
  unit: F64,  // the page's `runner_room`
  longest: F64,
  waiting: List<List<Step>>,
  kept: List<Step>,
}

const stations_per_stage = 2

const kept_per_stage = 6

// Most first bends are blocked, so where there are few launches, each is tried many times.
const first_tries = 150

// Goes as far along the route as it can, and adds the work that took to `spent`.
pub fn follow(
  page: Page,
  room: Room,
  route: Route,
  launches: [Launch],
  edit spent: Int,
  edit rng: random.Rng,
) -> Wave? {
  unit = page.runner_room()
  width = page.runner_width()
  var search = Search {
    route,
    launches,
    unit,
    longest: 2.25 * max(page.smallest_curl, 2.0 * unit),
    waiting: List.filled(route.stations.size / stations_per_stage + 1, List<Step>()),
    kept: [],
  }

  for i, launch in launches {
    station = route.stations.find_min_by(station => (station.at - launch.start.at).length_squared())
      else return none
    for _ in 0..(first_tries / launches.size).clamp(1, 20) {
      search.branch_out(i, none, station, edit rng)
    }
  }

  var sorted_steps = 0
  for stage in 0..search.waiting.size {
    var steps = replace(edit search.waiting[stage], [])
    steps.sort_by(step => step.cost)
    first = search.kept.size
    for step in steps {
      if search.kept.size - first == kept_per_stage { break }
      if search.kept[first..].any(other => step.is_like(other, unit)) { continue }

      parting = if step.before is none { launches[step.launch].parting } else { no_marks }
      if not step.bend.is_clear(room, width, parting) { continue }

      search.kept.push(step)
      search.branch_out(step.launch, search.kept.size - 1, step.station, edit rng)
    }

    sorted_steps += steps.size
  }

  spent += work.of_waving(sorted_steps, search.kept.size + max(launches.size, first_tries))

  // A little more length isn't worth a cramped last bend.
  ends = search.kept.filter(step => step.before is not none)
  farthest = try ends.map(step => step.station).max()
  var last = try ends
    .filter(step => step.station >= farthest - 8)
    .min_by(step => step.cost - 0.4 * F64(step.station))
  var bends: List<Bend> = [last.bend]
  while last.before is some(before) {
    last = search.kept[before]
    bends.push(last.bend)
  }

  Wave { fork: launches[last.launch].fork, bends: bends.reversed(), width }
}

// Whether two bends in a row swing across less than about a third of a straight, narrow margin.
pub fn Wave.looks_ruled(self, page: Page, route: Route) -> Bool {
  var station = route.departure
  for i in 1..@bends.size {
    station = route.locate(@bends[i].start.at, station)
    half_room = route.stations[station].half_room
    if not route.is_straight_at(station) or half_room > 0.6 * page.smallest_curl { continue }

    offsets = (@bends[i - 1].points() + @bends[i].points())
      .map(point => route.stations[route.locate(point, station)].offset(point))
      .sorted()
    if offsets[offsets.size - 1] - offsets[0] < 0.7 * half_room { return true }
  }

  false
}

pub fn Bend.is_clear(self, room: Room, width: F64, parting: MarkRange) -> Bool {
  room.is_clear(Segment.dot(@middle()), width / 2.0, parting)
    and room.is_clear(Segment.dot(@end().at), width / 2.0)
    and plane.segments(@points()).all(piece => room.is_clear(piece, width / 2.0, parting))
}

// Steps that end alike would meet the same fate, so only the best is kept.
fn Step.is_like(self, other: Step, unit: F64) -> Bool {
  @end.turn == other.end.turn
    and (@before is none) == (other.before is none)
    and (@end.at - other.end.at).length() < 0.2 * unit
    and @end.heading.dot(other.end.heading) > 0.98
}

const lengths_tried = 7
const sweeps_tried = 14

// A flatter bend would look ruled, and a longer one would begin to be a spiral.
const least_sweep = 0.25
const most_sweep = 1.2 * pi

// Tries bends from the end of a step that was kept, or else from the launch.
fn Search.branch_out(edit self, launch: Int, before: Int?, station: Int, edit rng: random.Rng) {
  (start, cost) = if before is some(step) {
    (@kept[step].end, @kept[step].cost)
  } else {
    (@launches[launch].start, 0.0)
  }

  // Two runners' first bends may join into one at the root.
  is_at_root = before is none and @launches[launch].fork is none
  longest =
    min(@longest / if is_at_root { 2.0 } else { 1.0 }, 1.9 * @easy_length(@route.stations[station]))

  // A short bend is a last resort for getting around a corner, unless it's only the rest of one. So
  // is a tight one for getting out of a fork.
  is_mid_bend = before is none and @launches[launch].is_mid_bend
  full = 1.5 * @unit
  is_straight = @route.is_straight_at(station)
  shortest = if is_mid_bend or not is_straight { 0.4 * @unit } else { full }
  short_cost = if is_mid_bend { 1.0 } else { 30.0 }
  widest = if before is none { scroll.widest_sweep } else { most_sweep }
  for i in 0..lengths_tried {
    length = between(shortest, max(longest, full), i, lengths_tried, edit rng)
    for j in 0..sweeps_tried {
      sweep = between(least_sweep, widest, j, sweeps_tried, edit rng)
      is_tight = length / sweep < 0.45 * @unit
      if is_tight and (not is_mid_bend or length / sweep < 0.28 * @unit) { break }

      bend = Bend { start, radius: length / sweep, sweep }
      end = bend.end()
      reached = @route.locate(end.at, station)
      stage = reached / stations_per_stage
      if before is not none and stage <= station / stations_per_stage { continue }

      there = @route.stations[reached]
      if (end.at - there.at).length() > 2.0 * there.half_room + 0.2 * @unit { continue }

      beside = @route.stations[@route.locate(bend.middle(), (station + reached) / 2)]
      swing = -bend.sign() * @offset(bend.middle(), beside)
      is_flat = is_straight and before is some(step) and @kept[step].swing + swing < least_swings
      total = cost
        + @awkwardness(bend, end, swing, beside, there)
        + (if is_flat { 10.0 } else { 0.0 })
        + @hindrance(bend, station, reached)
        + if is_tight { 10.0 } else if length < full { short_cost } else { 0.0 }
      @waiting[stage].push(Step { launch, before, bend, end, station: reached, swing, cost: total })
    }
  }
}

// A random number in one of `count` parts of a range, which are equal factor for factor.
fn between(low: F64, high: F64, part: Int, count: Int, edit rng: random.Rng) -> F64 {
  low * (high / low).pow((F64(part) + rng.float()) / F64(count))
}

// The easiest bend has this length, starts and ends on the center line, crosses that at
// `easy_angle`, and swings out to `easy_swing` of the way to the margin's side.
fn Search.easy_length(self, station: Station) -> F64 { 2.4 * station.half_room + 0.7 * @unit }

const easy_angle = 0.55
const easy_swing = 0.48

// Two bends in a row should swing this far between them, which is 40% of the room.
const least_swings = 0.8

// How far a bend is from the easiest, weighted by its length. It passes one station, and ends at
// another.
fn Search.awkwardness(
  self,
  bend: Bend,
  end: Start,
  swing: F64,
  beside: Station,
  there: Station,
) -> F64 {
  angle = bend.sign() * there.heading.cross(end.heading).atan2(there.heading.dot(end.heading))

  // Too little swing is worst, since it looks ruled.
  squares = (if swing < easy_swing { 20.0 } else { 4.0 }) * (swing - easy_swing).powi(2)
    + @offset(end.at, there).powi(2)
    + (angle - easy_angle).powi(2)
    + (bend.length() / @easy_length(beside)).ln().powi(2)
  squares * bend.length() / @unit
}

// A branch can only leave from the outside of a bend, so one should swing out just before a
// turnoff.
fn Search.hindrance(self, bend: Bend, from: Int, to: Int) -> F64 {
  @route.turnoffs.sum(turnoff => {
    fork = turnoff.station - 2
    if not (from < fork <= to) { return 0.0 }
    swell = -bend.sign() * turnoff.side * (pi * F64(fork - from) / F64(to - from)).sin()
    if swell > 0.0 { 6.0 * (1.0 - swell) } else { 40.0 }
  })
}

// How far a point is to the right of the center line, as a share of the room on that side.
fn Search.offset(self, point: Vec, station: Station) -> F64 {
  station.offset(point) / max(station.half_room, 0.4 * @unit)
}
