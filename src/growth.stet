// Grows the vine. Roomy spots are filled first: each curl looks around itself for a spot of some
// size that a stem can reach, and settles for less only when no curl can do better.
import math { tau }
import random
import vectors { vec2 }
import ./buds { Buds, Search }
import ./line { Line }
import ./page { Page }
import ./plane { Segment, Vec, direction }
import ./ribbon
import ./room { MarkRange, Room }
import ./runner { Runner, Span }
import ./scroll { Approach, Spot, Start }
import ./vine { Stem, Fork, Ground, Stalk, Turn, Vine }
import ./wave { Launch }

// What drawing and growing need to know of a stem, beside its center line.
pub data Shoot {
  form: Form,
  widths: List<F64>,  // at each point of the stem
  first_mark: Int,    // The room's mark for the stem's first piece. The others follow it.
}

pub type Form = curl(Curl) | runner(Runner)

pub data Curl {
  spot: Spot,
  arc: Approach,
  width: F64,      // that the stem swells to
  last_fork: Int,  // Branches leave from the outside of the spiral, up to this point.
  eye: Eye,
}

// The room for a flower in the middle of a spiral, as radii. `kept` is set aside when the curl is
// added, and the flower opens as far toward `full` as the finished vine allows.
pub data Eye { kept: F64, full: F64 }

// `work` stands for the time that it took to grow, and is the same on any machine. It counts each
// place that was looked at, each outlet that a free place was tried from, and any copying.
pub type Plant {
  pub readonly vine: Vine,
  pub readonly shoots: List<Shoot>,  // one for each of the vine's stems
  pub readonly room: Room,
  pub readonly work: Int = 0,
  is_wary: Bool,  // whether it passes over a curl that would touch its parent a second time
}
  claim @shoots.size == @vine.stems.size

// One with no stem yet.
pub fn Plant.new(page: Page, is_wary: Bool) -> Plant {
  claim result.vine.ground == ground_of(page)
  claim result.vine.stems.is_empty() and result.vine.stalks.is_empty()

  Plant { vine: Vine(ground_of(page)), shoots: [], room: Room(page), is_wary }
}

pub fn Plant.curls(self) -> List<Curl> {
  @shoots.filter_map(shoot => if shoot.form is :curl(curl) { copy curl } else { none })
}

pub fn Plant.curl(self, number: Int) -> Curl {
  :curl(curl) = @shoots[number].form else panic("this stem is a curl")
  curl
}

pub table Stunted | message: LogLine {
  root_in_text    | "the root is inside a blocked area"
  root_crowded    | "the root is off the page, in its border, or too near a blocked area"
  no_room         | "there's no room for a curl near the root"
  no_runner_room  | "there's no room for a curl or for 10 mm of runner near the root"
}

// The page, to the nearest micrometer.
pub fn ground_of(page: Page) -> Ground {
  Ground {
    root: plane.to_point(page.root_position()),
    far_corner: plane.to_point(vec2(page.width, page.height)),
    blocks: page.block_outlines().map(outline => Line(outline.map(plane.to_point))),
  }
}

// The curls that can be reached from the root. There may be none, if runners are still to come.
pub fn grow(page: Page, edit rng: random.Rng, is_wary: Bool) -> Plant {
  claim if succeeds { result.vine.ground == ground_of(page) }
  claim if succeeds {
    (result.vine.stems.size > 0 or page.runners) and result.vine.stalks.is_empty()
  }

  root = page.root_position()
  var plant = Plant(page, is_wary)
  if plant.room.is_blocked(root) { fail Stunted.root_in_text }
  if not plant.room.holds_disc(root, page.stem_width / 2.0) { fail Stunted.root_crowded }

  var buds = Buds(:root, page.widest_curl() / 2.0)
  plant.spread(page, edit buds, none, edit rng)
  if plant.shoots.is_empty() and not page.runners { fail Stunted.no_room }
  plant
}

// A little growth, to see where it leads. Only this many generations of new curls branch, and to
// spots of at most `radius`. The next generation keeps its buds for later.
pub data Probe { generations: Int, radius: F64 }

// Adds curls until no more fit, or until the probe is done.
pub fn Plant.spread(edit self, page: Page, edit buds: Buds, probe: Probe?, edit rng: random.Rng) {
  var later = List<Search>()
  while buds.pop() is some(search) {
    if search.origin.is_root() and not @shoots.is_empty() { continue }
    if probe is some(limit) and search.generation > limit.generations {
      later.push(search)
    } else if @find_curl(page, search, edit rng) {
      // Not every curl aims as high, or an open page would fill with equal ones.
      var radius = page.widest_curl() * (1.0 - 0.25 * rng.float()) / 2.0
      if probe is some(limit) and search.generation < limit.generations {
        radius = min(radius, limit.radius)
      }

      buds.add(
        :curl(@shoots.size - 1),
        max(radius, page.smallest_curl / 2.0),
        search.generation + 1,
      )
      buds.push(search)
    } else if search.radius > page.smallest_curl / 2.0 {
      buds.push(Search { ..search, radius: max(search.radius * 0.94, page.smallest_curl / 2.0) })
    }
  }

  for search in later { buds.push(search) }
}

// The plant without this stem and all that grows from it. Earlier stems keep their numbers.
pub fn Plant.cut_back(self, page: Page, cut: Int) -> Plant {
  var rest = Plant { vine: Vine(@vine.ground), shoots: [], room: Room(page), is_wary: @is_wary }
  var new_numbers = Map<Int, Int>()
  for i, shoot in @shoots {
    if i == cut { continue }
    var fork = @vine.stems[i].fork
    if edit fork is some(place) { place.parent = new_numbers.get(place.parent) else continue }
    new_numbers[i] = rest.shoots.size
    is_added = match shoot.form {
      :curl(curl) => rest.add_curl(page, curl.arc, fork, curl.width)
      :runner(runner) => rest.add_runner(page, runner, fork)
    }

    if not is_added { panic("a stem that fit still fits") }
  }

  rest.work = work_per_mark * rest.room.next_mark()
  rest
}

const work_per_mark = 20

pub fn Plant.add_work(edit self, work: Int) { @work += work }

// Whether a stem that starts here is the curl that a runner leads into.
pub fn Plant.takes_over_from_runner(self, fork: Fork) -> Bool {
  fork.point == @vine.stems[fork.parent].line.points.size - 1
}

// A place where a stem could set off.
data Outlet { start: Start, fork: Fork? }

const most_misses = 8

// Adds a curl in the nearest free spot that a stem can reach, if there is one.
fn Plant.find_curl(edit self, page: Page, search: Search, edit rng: random.Rng) -> Bool {
  at_root = Spot { center: page.root_position(), radius: 0.0 }
  (around, outlets) = match search.origin {
    :root => (at_root, root_outlets(page))
    :root_by_chance => (at_root, rng.sample(root_outlets(page), 8))
    :curl(parent) => (@curl(parent).spot, @outlets_of(parent))
    :runner(parent, span) => {
      (middle, _) = @course_at(Fork { parent, point: span.middle() })
      (Spot { center: middle, radius: 0.0 }, @outlets_on(parent, span))
    }
  }

  // A spiral falls away from its spot's rim, so a child can sit a little inside that.
  extra_gap = max(page.curl_gap - page.gap, 0.0)
  touching = 0.8 * around.radius
    + search.radius
    + if search.origin.is_root() { 0.0 } else { page.gap + extra_gap }

  // There may be thousands of free spots beyond a wall, so a few on each ring stand for the rest.
  // All are tried before giving up: for the smallest curl, and before a root is refused.
  is_thorough = search.origin.is_root() or search.radius <= page.smallest_curl / 2.0
  var slack = search.range.nearest
  while slack <= search.range.farthest {
    distance = touching + slack * (search.radius + 0.2 * around.radius)
    var misses = 0
    for center in ring(around.center, distance, search.radius, edit rng) {
      @work += 1
      is_free = @room.holds_disc(center, search.radius)
        and @room.has_elbow_room(center, search.radius, extra_gap)
      if not is_free { continue }

      @work += outlets.size
      if @join(page, outlets, Spot { center, radius: search.radius }) { return true }
      misses += 1
      if misses == most_misses and not is_thorough { break }
    }

    slack += search.range.step
  }

  false
}

// Places on a circle, in a random order, that are close enough together to find a spot of this
// radius.
fn ring(center: Vec, distance: F64, spot_radius: F64, edit rng: random.Rng) -> List<Vec> {
  count = (tau * distance / (0.12 * spot_radius)).to_int_clamped(24, 240)
  phase = rng.float()
  var places =
    List.filled_by(count, i => center + direction((F64(i) + phase) * tau / F64(count)) * distance)
  rng.shuffle(edit places)
  places
}

fn root_outlets(page: Page) -> List<Outlet> {
  List.filled_by(72, i => {
    heading = direction(F64(i / 2) * tau / 36.0)
    Outlet { start: Start { at: page.root_position(), heading, turn: Turn.all[i % 2] }, fork: none }
  })
}

fn Plant.outlets_of(self, parent: Int) -> List<Outlet> {
  match @shoots[parent].form {
    :curl(curl) =>
      @outlets_on(parent, Span { first: 2, last: curl.last_fork, turn: curl.arc.start.turn })
    :runner(runner) => runner.bends.flat_map(bend => @outlets_on(parent, bend.inside()))
  }
}

fn Plant.outlets_on(self, parent: Int, span: Span) -> List<Outlet> {
  var outlets = List<Outlet>()
  for point in span.first..=span.last {
    fork = Fork { parent, point }
    (at, heading) = @course_at(fork)
    outlets.push(Outlet { start: Start { at, heading, turn: span.turn.opposite() }, fork })
  }

  outlets
}

// Every place within `distance` of a point where a runner could leave the vine, or the root.
pub fn Plant.launches_near(self, page: Page, point: Vec, distance: F64) -> List<Launch> {
  branches = List
    .filled_by(@shoots.size, parent => parent)
    .flat_map(parent => @outlets_of(parent))
    .filter(outlet => (outlet.start.at - point).length() < distance)
    .map(outlet => Launch {
      start: outlet.start,
      fork: outlet.fork,
      parting: @parting_from(page, outlet.fork),
      is_mid_bend: true,
    })

  branches + @root_launches(page).filter(launch => (launch.start.at - point).length() < distance)
}

// The first runner may set off any way, and a second straight back from it.
fn Plant.root_launches(self, page: Page) -> List<Launch> {
  first = @shoots.first() else return root_outlets(page)
    .map(outlet => Launch { start: outlet.start, fork: none, parting: room.no_marks })

  :runner(runner) = first.form else return []
  if @vine.stems.count(stem => stem.fork is none) > 1 { return [] }

  at = page.root_position()
  heading = (at - runner.points[1]).normalize_or_zero()
  near = runner.points.find_where(point => (point - at).length() > page.gap + runner.width)
  parting = MarkRange {
    first: first.first_mark,
    last: first.first_mark + (near else runner.points.size - 1) - 1,
  }

  Turn.all.map(turn => Launch {
    start: Start { at, heading, turn },
    fork: none,
    parting,
    is_mid_bend: turn != runner.bends[0].turn,
  })
}

// The position and heading of a stem, at any point but its first.
pub fn Plant.course_at(self, place: Fork) -> (Vec, Vec) {
  points = @vine.stems[place.parent].line.points
  at = plane.from_point(points[place.point])
  before = (at - plane.from_point(points[place.point - 1])).normalize_or_zero()
  after = (plane.from_point(points[min(place.point + 1, points.size - 1)]) - at).normalize_or_zero()
  (at, (before + after).normalize_or_zero())
}

// Joins a free spot to the vine by the most graceful arc that has a clear way there.
fn Plant.join(edit self, page: Page, outlets: [Outlet], spot: Spot) -> Bool {
  in_proportion = page.stem_width * (2.0 * spot.radius / page.widest_curl()).sqrt()
  width = in_proportion.clamp(ribbon.thinnest, spot.radius / 6.0)
  center_line = Spot { ..spot, radius: spot.radius - width / 2.0 }
  var ways =
    outlets.filter_map(outlet => (try scroll.approach(outlet.start, center_line), outlet.fork))
  ways.sort_by(((arc, _)) => (arc.radius / (1.7 * spot.radius)).ln().abs())
  for (arc, fork) in ways {
    if @has_clear_way(page, arc, fork, width) and @add_curl(page, arc, fork, width) { return true }
  }

  false
}

fn Plant.has_clear_way(self, page: Page, arc: Approach, fork: Fork?, width: F64) -> Bool {
  parting = @parting_from(page, fork)

  // Most arcs are blocked, and their middle usually shows it at little cost.
  if not @room.is_clear(Segment.dot(arc.middle()), width / 2.0, parting) { return false }
  plane.segments(arc.points()).all(piece => @room.is_clear(piece, width / 2.0, parting))
}

// A branch or a stalk starts on a stem, and takes about this many of its pieces to draw clear.
pub const parting_pieces = 16

// The room's marks that a stalk growing from this place needn't keep its gap from.
pub fn Plant.marks_around(self, place: Fork) -> MarkRange {
  shoot = @shoots[place.parent]
  MarkRange {
    first: shoot.first_mark + max(place.point - parting_pieces, 0),
    last: shoot.first_mark + min(place.point + parting_pieces, shoot.widths.size - 1) - 1,
  }
}

// The room's marks that a branch needn't keep its gap from: its parent's stem, from just before the
// fork to the end of that bend, which on a curl is the tip. That far the two bend apart, so a
// branch can't come back to the inner turn.
fn Plant.parting_from(self, page: Page, place: Fork?) -> MarkRange {
  fork = place else return room.no_marks
  shoot = @shoots[fork.parent]
  points = @vine.stems[fork.parent].line.points
  at = plane.from_point(points[fork.point])

  // On a very large curl, a wide gap spans more than the usual count of pieces.
  var first = max(fork.point - parting_pieces, 0)
  while first > 0 and (plane.from_point(points[first]) - at).length() < page.gap + page.stem_width {
    first -= 1
  }

  last = match shoot.form {
    :curl(_) => points.size - 1
    :runner(runner) => runner.bend_at(fork.point).last
  }

  MarkRange { first: shoot.first_mark + first, last: shoot.first_mark + last - 1 }
}

// The room's marks for a curl that ends in a flower: its stem's pieces, and then its eye.
pub fn Shoot.marks(self) -> MarkRange {
  MarkRange { first: @first_mark, last: @first_mark + @widths.size - 1 }
}

pub fn Plant.add_stalk(edit self, stalk: Stalk) -> Bool { @vine.add_stalk(stalk) }

// A thin stem can wind more often in its spot. One that ends in a flower winds less, to leave room.
fn turns_for(page: Page, radius_in_widths: F64) -> F64 {
  (1.0 + 0.075 * radius_in_widths).clamp(1.2, if page.flowers.is_empty() { 2.2 } else { 1.7 })
}

// A flower covers the end of its own stem, and stays inside the outer turn, which is where other
// stems branch off. Keeping all of its room and a wide gap too would leave them no place to start.
fn eye_of(spot: Spot, turns: F64, branch_clearance: F64) -> Eye {
  outer_turn = scroll.spiral_radius(scroll.outer_turns / turns)
  full = spot.radius * (outer_turn - 0.22).clamp(0.24, 0.48)
  inside_branches = spot.radius * outer_turn - branch_clearance
  Eye { kept: inside_branches.clamp(smallest_berry * spot.radius, full), full }
}

// This share of its spot's radius just covers the end of the stem.
const smallest_berry = 0.15

fn Plant.add_curl(edit self, page: Page, arc: Approach, fork: Fork?, width: F64) -> Bool {
  turns = turns_for(page, arc.spot.radius / width)
  lead_in = arc.points()
  spiral = arc.spiral(turns)
  points = lead_in + spiral

  first_width = @first_width(fork, width)
  swelling = List.filled_by(
    lead_in.size,
    i => first_width + (width - first_width) * F64(i) / F64(lead_in.size - 1),
  )
  tapering =
    List.filled_by(spiral.size, i => width * (1.0 - 0.55 * (F64(i + 1) / F64(spiral.size)).powi(2)))
  widths = swelling + tapering

  if @is_wary and @comes_back(page, fork, lead_in, widths) { return false }

  line = Line(points.map(plane.to_point))
  if not @vine.add(Stem { kind: :curl, line, turn: arc.start.turn, fork }) { return false }

  last_fork = lead_in.size
    + (F64(spiral.size) * scroll.outer_turns / turns).to_int_clamped(0, spiral.size - 2)
  first_mark = @room.mark_stem(points, widths, page.gap)

  // The eye is in the spot, so it's clear of all that came before. This keeps later stems off it.
  eye = eye_of(arc.spot, turns, page.gap + width / 2.0)
  if not page.flowers.is_empty() {
    @room.mark(Segment.dot(arc.spot.center), eye.kept + plane.rounding + page.gap)
  }

  curl = Curl { spot: arc.spot, arc, width, last_fork, eye }
  @shoots.push(Shoot { form: :curl(curl), widths, first_mark })
  true
}

// For a runner that was found to be clear, with its ending.
pub fn Plant.add_runner(edit self, page: Page, runner: Runner, fork: Fork?) -> Bool {
  widths = runner.widths(@first_width(fork, runner.width))
  if @comes_back(page, fork, runner.points[..=runner.bends[0].last], widths) { return false }

  line = Line(runner.points.map(plane.to_point))
  if not @vine.add(Stem { kind: :runner, line, turn: runner.bends[0].turn, fork }) { return false }

  first_mark = @room.mark_stem(runner.points, widths, page.gap)
  runner.mark_ending(edit @room, page.gap)
  @shoots.push(Shoot { form: :runner(runner), widths, first_mark })
  true
}

// Whether any curl touches its parent a second time.
pub fn Plant.has_curl_that_comes_back(self, page: Page) -> Bool {
  any i, shoot in @shoots {
    shoot.form is :curl(curl)
      and @comes_back(page, @vine.stems[i].fork, curl.arc.points(), shoot.widths)
  }
}

// Whether a branch's first arc touches its parent a second time, behind the fork. Where the gap is
// about as wide as a curl, it's let off that much of its parent.
fn Plant.comes_back(self, page: Page, place: Fork?, arc: [Vec], widths: [F64]) -> Bool {
  fork = place else return false
  parent = @shoots[fork.parent]
  points = @vine.stems[fork.parent].line.points
  pieces = plane.segments(arc)
  var has_parted = false
  for i in reverse @parting_from(page, fork).first - parent.first_mark..fork.point {
    behind = Segment { from: plane.from_point(points[i]), to: plane.from_point(points[i + 1]) }
    touches = any j in 0..pieces.size {
      across = max(widths[j], widths[j + 1]) + max(parent.widths[i], parent.widths[i + 1])
      pieces[j].distance(behind) < across / 2.0 + plane.rounding
    }

    if touches and has_parted { return true }
    has_parted = has_parted or not touches
  }

  false
}

// A branch starts no thicker than its parent is there, and swells to its own width.
fn Plant.first_width(self, fork: Fork?, width: F64) -> F64 {
  if fork is some(place) { min(@shoots[place.parent].widths[place.point], width) } else { width }
}
