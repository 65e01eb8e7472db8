// Where the vine stops short of an open margin, cuts it back and lets it try again. This comes
// before any runners, so every stem is a curl.
import random
import ./bare { tolerated_share }
import ./buds { Buds, Origin }
import ./growth { Probe }
import ./page { Page }
import ./plane { Vec }
import ./plant { Plant, ground_of }
import ./survey { DeadEnd, Survey }
import ./work

pub fn fill_out(page: Page, edit plant: Plant, edit rng: random.Rng) {
  require plant.vine.stems.size > 0 and plant.vine.stalks.is_empty()
  claim plant.vine.ground == old plant.vine.ground
  claim plant.vine.stems.size > 0 and plant.vine.stalks.is_empty()

  margins = Survey(page)
  _ = keep_best(page, edit plant, margins, margins.dead_ends(plant), :cut_back, edit rng)
}

// In a narrow margin, only one first curl in thirty may let a branch back past the root, and
// `fill_out` has no time for that many. If the vine still stops there, this tries small first curls
// alone, which is quick. Returns whether it found a better vine. One whose `outlines` leave no more
// than the tolerated share bare is kept as it is.
pub fn start_again(
  page: Page,
  edit plant: Plant,
  outlines: [List<Vec>],
  edit rng: random.Rng,
) -> Bool {
  require plant.vine.stems.size > 0 and plant.vine.stalks.is_empty()
  proved require plant.vine.ground == ground_of(page)
  claim plant.vine.ground == old plant.vine.ground
  claim plant.vine.stems.size > 0 and plant.vine.stalks.is_empty()
  claim result or plant.vine.stems == old plant.vine.stems

  radius = min(page.branching_curl(), page.widest_curl()) / 2.0
  if plant.curl(0).spot.radius > 2.2 * radius { return false }

  margins = Survey(page)
  dead_ends = margins.dead_ends(plant)
  if not stops_by_root(page, plant, dead_ends)
      or margins.share_left_by(plant, outlines) <= tolerated_share {
    return false
  }

  afresh = Retry.afresh(Plant(page, is_wary: true), radius)
  is_changed = keep_best(page, edit plant, margins, dead_ends, afresh, edit rng)
  if is_changed { fill_out(page, edit plant, edit rng) }
  is_changed
}

// How to try for a better vine: from one of its dead ends, or on an `unplanted` page, from a first
// curl of about this radius.
type Retry = cut_back | afresh(unplanted: Plant, radius: F64)

spec fn Retry.suits(self, plant: Plant) -> Bool {
  if self is :afresh(unplanted, _) {
    unplanted.vine.ground == plant.vine.ground and unplanted.vine.stalks.is_empty()
  }
}

// Tries until there's nothing left to try for, or the work is used up. Returns whether it found a
// better vine.
fn keep_best(
  page: Page,
  edit plant: Plant,
  margins: Survey,
  take dead_ends: List<DeadEnd>,
  retry: Retry,
  edit rng: random.Rng,
) -> Bool {
  proved require plant.vine.stems.size > 0 and plant.vine.stalks.is_empty() and retry.suits(plant)
  claim plant.vine.ground == old plant.vine.ground
  claim plant.vine.stems.size > 0 and plant.vine.stalks.is_empty()
  claim result or plant.vine.stems == old plant.vine.stems

  first_work = plant.work
  cells = margins.cell_count()
  var spent = 0, is_changed = false
  while spent < work.for_pruning {
    (trial, overhead) = match retry {
      :cut_back => {
        end = rng.choice(dead_ends.filter(end => end.bare_share > tolerated_share)) else break
        hoped_share = bare_share(dead_ends) - end.bare_share / 2.0
        (try_again(page, plant, end.curl, margins, hoped_share, edit rng), work.of_surveying(cells))
      }
      :afresh(unplanted, radius) => {
        if not stops_by_root(page, plant, dead_ends) { break }
        (try_start(page, unplanted, radius, margins, edit rng), work.of_clearing(cells))
      }
    }

    spent += trial.plant.work + overhead
    left = trial.dead_ends else continue
    if is_better(trial.plant, left, plant, dead_ends) {
      plant = trial.plant
      dead_ends = left
      is_changed = true
    }
  }

  // The plant's work takes in every try, kept or not.
  plant.add_work(first_work + spent - plant.work)
  is_changed
}

// Whether the vine stops short within a few small curls of the root.
fn stops_by_root(page: Page, plant: Plant, dead_ends: [DeadEnd]) -> Bool {
  dead_ends.any(
    end => end.bare_share > tolerated_share
      and (plant.curl(end.curl).spot.center - page.root_position()).length()
        < 8.0 * page.branching_curl()
  )
}

// A try is kept only if it leaves less bare, by enough to be worth any large curls that it loses.
fn is_better(trial: Plant, left: [DeadEnd], plant: Plant, dead_ends: [DeadEnd]) -> Bool {
  gain = bare_share(dead_ends) - bare_share(left)
  gain > 0.0 and boldness(trial) > (1.0 - 3.0 * gain) * boldness(plant)
}

fn bare_share(dead_ends: [DeadEnd]) -> F64 { dead_ends.sum(end => end.bare_share) }

// One large curl counts for more than the small ones that would cover the same room.
fn boldness(plant: Plant) -> F64 { plant.curls().sum(curl => curl.spot.radius.powi(3)) }

// One that was given up has no list of dead ends.
data Trial { plant: Plant, dead_ends: List<DeadEnd>? }

// Growing everything again is slow, so this gives up if the first few curls already leave more than
// `hoped_share` bare.
fn try_again(
  page: Page,
  plant: Plant,
  dead_end: Int,
  margins: Survey,
  hoped_share: F64,
  edit rng: random.Rng,
) -> Trial {
  claim result.plant.vine.ground == plant.vine.ground and result.plant.vine.stalks.is_empty()
  claim if result.dead_ends is not none { result.plant.vine.stems.size > 0 }

  // The way may have been lost a few curls earlier.
  var cut = dead_end, generations = 1
  while plant.vine.stems[cut].fork is some(fork) and rng.chance(0.5) {
    cut = fork.parent
    generations += 1
  }

  // The curl that takes its place is more often small, which leaves room to get past it.
  smallest = page.smallest_curl / 2.0
  largest = min(1.2 * plant.curl(cut).spot.radius, page.widest_curl() / 2.0)
  radius = smallest * (largest / smallest).pow(rng.float().powi(2))
  origin: Origin = if plant.vine.stems[cut].fork is some(fork) { :curl(fork.parent) } else { :root }
  var regrown = plant.cut_back(page, cut), buds = Buds(origin, radius)
  growth.spread(page, edit regrown, edit buds, Probe { generations, radius: largest }, edit rng)
  if regrown.shoots.is_empty() { return Trial { plant: regrown, dead_ends: none } }

  stopped = margins.dead_ends(regrown).filter(end => not buds.are_on(end.curl))
  if bare_share(stopped) > hoped_share { return Trial { plant: regrown, dead_ends: none } }

  growth.spread(page, edit regrown, edit buds, none, edit rng)
  dead_ends = margins.dead_ends(regrown)
  Trial { plant: regrown, dead_ends }
}

// Gives up unless a first curl of about this radius gets two branches, and both of those go on.
fn try_start(
  page: Page,
  take plant: Plant,
  radius: F64,
  margins: Survey,
  edit rng: random.Rng,
) -> Trial {
  claim result.plant.vine.ground == old plant.vine.ground
    and result.plant.vine.stalks == old plant.vine.stalks
  claim if result.dead_ends is not none { result.plant.vine.stems.size > 0 }

  first_radius = min(radius * (1.0 + 0.45 * rng.float()), page.widest_curl() / 2.0)
  var buds = Buds(:root_by_chance, first_radius)
  growth.spread(page, edit plant, edit buds, Probe { generations: 1, radius }, edit rng)
  if plant.shoots.size < 3 { return Trial { plant, dead_ends: none } }

  growth.spread(page, edit plant, edit buds, Probe { generations: 2, radius }, edit rng)
  plant.add_work(work.of_surveying(margins.cell_count()))
  stopped = margins.dead_ends(plant).filter(end => not buds.are_on(end.curl))
  if stops_by_root(page, plant, stopped) { return Trial { plant, dead_ends: none } }

  growth.spread(page, edit plant, edit buds, none, edit rng)
  dead_ends = margins.dead_ends(plant)
  Trial { plant, dead_ends }
}
