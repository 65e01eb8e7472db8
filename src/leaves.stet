// Tucks leaves into the pockets that the curls have left, the largest leaves first.
import random
import ./line { Line }
import ./page { LeafKind, Page }
import ./parting
import ./plane { Segment, Vec, direction }
import ./plant { Plant }
import ./ribbon
import ./room { MarkRange, Room, no_marks }
import ./shape { Figure, Shape }
import ./vine { Fork, Stalk, Vine }

// The stalk's center line runs from a point of a stem to the base of the blade.
pub data Leaf { stalk: List<Vec>, stalk_width: F64, blade: Figure }

// Each is tried in this order. A size is a share of the leaf's full length, and a stalk's is of
// `leaf_length` at that size.
const sizes: List<F64> = [1.0, 0.86, 0.74, 0.63, 0.53]
const stalk_shares = [0.15, 0.4, 0.75]

// Only a runner's leaves go on to these sizes.
const small_sizes: List<F64> = [0.44, 0.36, 0.28, 0.2]

// Angles from the stem's heading, in radians. Leaves lean the way that their stem grows.
const stalk_angle = 0.55
const leaf_angles: List<F64> = [0.95, 0.6, 1.35]

// In a narrow margin, a leaf may have to lie along its stem.
const runner_leaf_angles: List<F64> = [0.95, 0.6, 1.35, 0.3, 0.05]

// `probe` is a few points of the outline, which rule out most places at little cost. Lobes that
// reach back past the base would lie on the stem, so the stalk runs straight on between them for
// `neck_share` of the leaf's length.
pub data Kind {
  shape: Shape,
  probe: Shape,
  color: Text,
  length: F64,
  neck_share: F64,
  uses: Int = 0,
}

// One side of one point of a stem. `side` is 1 for the right as the stem grows, and -1 for the
// left.
data Site { place: Fork, at: Vec, heading: Vec, side: F64, stem_width: F64, is_on_runner: Bool }

// A vine's leaves, in the order of its stalks.
pub data Foliage { vine: Vine, leaves: List<Leaf> }

// Adds each leaf's stalk to the vine, and returns the leaves in the same order. A stem that's had
// its leaves `earlier` keeps those that still have room, and gets no others.
pub fn fill(
  page: Page,
  edit plant: Plant,
  edit room: Room,
  earlier: read Foliage?,
  edit rng: random.Rng,
) -> List<Leaf> {
  claim plant.vine.ground == old plant.vine.ground and plant.vine.stems == old plant.vine.stems
  claim plant.vine.stalks.size == (old plant.vine.stalks).size + result.size

  var leaves = attach_runners_ends(edit plant)
  var sites = sites_of(plant, page.leaf_length / 12.0)
  if earlier is some(foliage) {
    numbers = foliage.stem_numbers_in(plant)
    leaves.append(carry_over(page, edit plant, edit room, foliage, numbers))
    sites.retain(site => not numbers.has(site.place.parent))
  }

  leaves.append(fit_new(page, edit plant, edit room, sites, edit rng))
  leaves
}

// The leaves that runners end in. Their room was marked when the runners were added.
fn attach_runners_ends(edit plant: Plant) -> List<Leaf> {
  claim plant.vine.ground == old plant.vine.ground and plant.vine.stems == old plant.vine.stems
  claim plant.vine.stalks.size == (old plant.vine.stalks).size + result.size

  var leaves = List<Leaf>()
  for parent, shoot in copy plant.shoots {
    if shoot.form is :runner(runner) and runner.ending is :leaf(leaf) {
      fork = Fork { parent, point: runner.points.size - 1 }
      if not plant.add_stalk(leaf.stalk_from(fork)) {
        panic("a runner's last leaf has had its room kept")
      }

      leaves.push(leaf)
    }
  }

  leaves
}

// For each of its stems, the number of that same stem in the plant, unless it's been cut.
fn Foliage.stem_numbers_in(self, plant: Plant) -> List<Int?> {
  @vine.stems.map(stem => plant.vine.stems.find_where(now => now.line == stem.line))
}

// The earlier leaves that still have their stem, and room.
fn carry_over(
  page: Page,
  edit plant: Plant,
  edit room: Room,
  earlier: Foliage,
  stem_numbers: [Int?],
) -> List<Leaf> {
  claim plant.vine.ground == old plant.vine.ground and plant.vine.stems == old plant.vine.stems
  claim plant.vine.stalks.size == (old plant.vine.stalks).size + result.size

  var leaves = List<Leaf>()
  for i, leaf in earlier.leaves {
    was = earlier.vine.stalks[i].fork
    fork = Fork { ..was, parent: stem_numbers[was.parent] else continue }
    if leaf.has_room(room, parting.marks_for_stalk(plant, fork))
        and attach(page, leaf, fork, edit plant, edit room) {
      leaves.push(leaf)
    }
  }

  leaves
}

// New leaves at these sites. Every site is tried for one size before any gets a smaller leaf.
fn fit_new(
  page: Page,
  edit plant: Plant,
  edit room: Room,
  take sites: List<Site>,
  edit rng: random.Rng,
) -> List<Leaf> {
  claim plant.vine.ground == old plant.vine.ground and plant.vine.stems == old plant.vine.stems
  claim plant.vine.stalks.size == (old plant.vine.stalks).size + result.size

  var leaves = List<Leaf>(), kinds = kinds_of(page)
  for i, size in sizes + small_sizes {
    if i == sizes.size { sites.retain(site => site.is_on_runner) }
    for stalk_share in stalk_shares {
      rng.shuffle(edit sites)
      for site in sites {
        edit kind = kinds[next_kind(kinds, size, edit rng) else return leaves]
        length = if site.is_on_runner {
          kind.length_on_runner(page, size)
        } else {
          size * kind.length
        }

        thickest = if site.is_on_runner { site.stem_width } else { page.stem_width }
        stalk_length = stalk_share * size * page.leaf_length + page.gap + thickest
        leaf = fit_leaf(page, plant, room, site, kind, length, stalk_length) else continue
        if not attach(page, leaf, site.place, edit plant, edit room) { continue }

        leaves.push(leaf)
        kind.uses += 1
      }
    }
  }

  leaves
}

fn Leaf.stalk_from(self, fork: Fork) -> Stalk {
  Stalk { line: Line(@stalk.map(plane.to_point)), fork }
}

// Returns false, and changes nothing, if the vine refuses the stalk.
fn attach(page: Page, leaf: Leaf, fork: Fork, edit plant: Plant, edit room: Room) -> Bool {
  claim plant.vine.ground == old plant.vine.ground and plant.vine.stems == old plant.vine.stems
  claim plant.vine.stalks.size == (old plant.vine.stalks).size + if result { 1 } else { 0 }

  is_added = plant.add_stalk(leaf.stalk_from(fork))
  if is_added { mark_leaf(edit room, leaf, page.gap) }
  is_added
}

// The slenderest kind has the page's leaf length. Broader ones are shorter, so that they weigh
// about the same in the picture, and stand a chance of fitting.
pub fn kinds_of(page: Page) -> List<Kind> {
  least_area = page.leaves.map(choice => choice.leaf_shape().area()).min() else return []
  page.leaves.map(choice => {
    shape = choice.leaf_shape()
    samples = List.filled_by(6, i => shape.outline[i * shape.outline.size / 6])
    length = page.leaf_length * (least_area / shape.area()).pow(0.4)

    // The shortest stalk allows for lobes like ivy's.
    neck_share = max(shape.overhang() - stalk_shares[0], 0.0)
    Kind {
      shape,
      probe: Shape { outline: samples, veins: [] },
      color: choice.color,
      length,
      neck_share,
    }
  })
}

// Usually the kind that's been used least, since the one that fits most easily would take over.
// The smallest sizes are a runner's last chance of a leaf, so there any kind will do.
fn next_kind(kinds: [Kind], size: F64, edit rng: random.Rng) -> Int? {
  rarest = try kinds.find_min_by(kind => kind.uses)
  if size > 0.3 and rng.chance(0.75) { rarest } else { rng.below(kinds.size) }
}

// Both sides of every stem, at points that are at least `spacing` apart.
fn sites_of(plant: Plant, spacing: F64) -> List<Site> {
  var sites = List<Site>()
  for parent, stem in plant.vine.stems {
    var last = plane.from_point(stem.line.points[0])
    for point in 1..stem.line.points.size - 1 {
      place = Fork { parent, point }
      (at, heading) = plant.course_at(place)
      if (at - last).length() < spacing { continue }

      last = at
      stem_width = plant.shoots[parent].widths[point]
      is_on_runner = stem.kind is :runner
      for side in [1.0, -1.0] {
        sites.push(Site { place, at, heading, side, stem_width, is_on_runner })
      }
    }
  }

  sites
}

fn fit_leaf(
  page: Page,
  plant: Plant,
  room: Room,
  site: Site,
  kind: Kind,
  length: F64,
  stalk_length: F64,
) -> Leaf? {
  // A leaf with a lobe on one side may only fit with that turned away from the stem.
  is_left = site.side < 0.0
  mirrorings: List<Bool> = if kind.neck_share > 0.0 { [is_left, not is_left] } else { [is_left] }
  for angle in (if site.is_on_runner { runner_leaf_angles } else { leaf_angles }) {
    start_heading = site.heading.rotate(direction(site.side * stalk_angle))
    heading = site.heading.rotate(direction(site.side * angle))
    elbow = site.at + start_heading * (stalk_length / 2.0)
    curve_end = elbow + heading * (stalk_length / 2.0)
    base = curve_end + heading * (kind.neck_share * length)
    for is_mirrored in mirrorings {
      probe = kind.probe.placed(base, heading * length, is_mirrored)
      if not probe.outline.all(point => room.is_clear(Segment.dot(point), 0.0)) { continue }

      curve = List.filled_by(6, i => {
        t = F64(i) / 6.0
        site.at.mix(elbow, t).mix(elbow.mix(curve_end, t), t)
      })

      blade = Figure {
        shape: kind.shape.placed(base, heading * length, is_mirrored),
        color: kind.color,
      }

      leaf = Leaf {
        stalk: curve + [base],
        stalk_width: stalk_width(page, length, site.stem_width),
        blade,
      }

      if leaf.has_room(room, parting.marks_for_stalk(plant, site.place))
          and parts_for_good(page, leaf, site.place, plant) {
        return leaf
      }
    }
  }

  none
}

// The leaves that a runner could end in, which point straight on from its tip. The largest are
// first.
pub fn for_tip(page: Page, kinds: [Kind], tip: Vec, heading: Vec, stem_width: F64) -> List<Leaf> {
  (sizes[2..] + small_sizes).flat_map(size => kinds.map(kind => {
    length = kind.length_on_runner(page, size)
    base = tip + heading * ((stalk_shares[0] + kind.neck_share) * length + page.gap + stem_width)
    Leaf {
      stalk: [tip, tip.mix(base, 0.5), base],
      stalk_width: stalk_width(page, length, stem_width),
      blade: Figure { shape: kind.shape.placed(base, heading * length), color: kind.color },
    }
  }))
}

// Rounding mustn't take the smallest below a fifth of `leaf_length`.
fn Kind.length_on_runner(self, page: Page, size: F64) -> F64 {
  max(size * @length, page.leaf_length / 5.0 + plane.rounding)
}

fn stalk_width(page: Page, leaf_length: F64, stem_width: F64) -> F64 {
  min((leaf_length / 16.0).clamp(ribbon.thinnest, 0.35 * page.stem_width), stem_width)
}

// The stalk is let off the marks of `own_stem`. At a runner's tip, the blade is let off those of
// the wave `past_tip`, which won't be drawn.
pub fn Leaf.has_room(
  self,
  room: Room,
  own_stem: MarkRange,
  past_tip: MarkRange = no_marks,
) -> Bool {
  blade = @blade.shape
  plane.segments(@stalk).all(piece => room.is_clear(piece, @stalk_width / 2.0, own_stem))
    and blade.footprint().all(piece => room.is_clear(piece, 0.0, past_tip))
    // Clear lines could still go all the way around something.
    and not plane.surrounds(blade.outline, @stalk[0])
    and not room.has_block_inside(blade.outline)
}

// A stalk is let off the gap to its own stem, which can curl back onto it in the tight end of a
// spiral. So wherever their default pen lines would touch, the stem has to be still drawing away.
fn parts_for_good(page: Page, leaf: Leaf, fork: Fork, plant: Plant) -> Bool {
  points = plant.vine.stems[fork.parent].line.points
  widths = plant.shoots[fork.parent].widths
  stalk = plane.segments(leaf.stalk)
  var last_distance = 0.0
  for i in fork.point + 1..min(fork.point + parting.pieces_to_part, points.size - 1) {
    piece = Segment { from: plane.from_point(points[i]), to: plane.from_point(points[i + 1]) }
    distance = stalk.map(part => part.distance(piece)).min() else panic("a stalk has pieces")
    touching = (widths[i] + leaf.stalk_width) / 2.0 + 2.0 * page.default_pen()
    if distance < touching and distance <= last_distance { return false }
    last_distance = distance
  }

  true
}

pub fn mark_leaf(edit room: Room, leaf: Leaf, gap: F64) {
  for piece in plane.segments(leaf.stalk) { room.mark(piece, leaf.stalk_width / 2.0 + gap) }
  for piece in leaf.blade.shape.footprint() { room.mark(piece, gap) }
}
