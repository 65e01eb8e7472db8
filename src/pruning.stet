// Where the vine stops short of an open margin, cuts it back and lets it try again. This comes
// before any runners, so every stem is a curl.
import random
import ./growth { Buds, Plant, Probe }
import ./page { Page }
import ./survey { DeadEnd, Survey }

// A dead end that leaves no more than this share bare is left for the leaves.
const tolerated_share = 0.02

// Some open room can't be filled by any try. This much work takes about half a second, and is
// enough for over a hundred tries in a narrow margin.
const most_work = 10_000_000

// A try is kept only if it leaves less bare, by enough to be worth any large curls that it loses.
pub fn fill_out(page: Page, edit plant: Plant, edit rng: random.Rng) {
  require plant.vine.stems.size > 0 and plant.vine.stalks.is_empty()
  claim plant.vine.ground == old plant.vine.ground
  claim plant.vine.stems.size > 0 and plant.vine.stalks.is_empty()

  margins = Survey(page)
  first_work = plant.work
  var dead_ends = margins.dead_ends(plant), work = 0
  while work < most_work {
    worth_a_try = dead_ends.filter(end => end.bare_share > tolerated_share)
    end = rng.choice(worth_a_try) else break
    hoped_share = bare_share(dead_ends) - end.bare_share / 2.0
    trial = try_again(page, plant, end.curl, margins, hoped_share, edit rng)
    work += trial.plant.work + margins.work()
    left = trial.dead_ends else continue
    gain = bare_share(dead_ends) - bare_share(left)
    if gain > 0.0 and boldness(trial.plant) > (1.0 - 3.0 * gain) * boldness(plant) {
      plant = trial.plant
      dead_ends = left
    }
  }

  // The plant's work takes in every try, kept or not.
  plant.add_work(first_work + work - plant.work)
}

fn bare_share(dead_ends: [DeadEnd]) -> F64 { dead_ends.sum(end => end.bare_share) }

// One large curl counts for more than the small ones that would cover the same room.
fn boldness(plant: Plant) -> F64 { plant.curls().sum(curl => curl.spot.radius.powi(3)) }

// One that was given up has no list of dead ends.
data Trial { plant: Plant, dead_ends: List<DeadEnd>? }

// Growing everything again is slow, so this gives up if the first few curls already leave more than
// `hoped_share` bare.
fn try_again(
  page: Page,
  plant: Plant,
  dead_end: Int,
  margins: Survey,
  hoped_share: F64,
  edit rng: random.Rng,
) -> Trial {
  claim result.plant.vine.ground == plant.vine.ground and result.plant.vine.stalks.is_empty()
  claim if result.dead_ends is not none { result.plant.vine.stems.size > 0 }

  // The way may have been lost a few curls earlier.
  var cut = dead_end, generations = 1
  while plant.vine.stems[cut].fork is some(fork) and rng.chance(0.5) {
    cut = fork.parent
    generations += 1
  }

  // The curl that takes its place is more often small, which leaves room to get past it.
  smallest = page.smallest_curl / 2.0
  largest = min(1.2 * plant.curl(cut).spot.radius, page.widest_curl() / 2.0)
  radius = smallest * (largest / smallest).pow(rng.float().powi(2))
  var regrown = plant.cut_back(page, cut), buds = Buds(plant.vine.stems[cut].fork?.parent, radius)
  regrown.spread(page, edit buds, Probe { generations, radius: largest }, edit rng)
  if regrown.shoots.is_empty() { return Trial { plant: regrown, dead_ends: none } }

  stopped = margins.dead_ends(regrown).filter(end => not buds.are_on(end.curl))
  if bare_share(stopped) > hoped_share { return Trial { plant: regrown, dead_ends: none } }

  regrown.spread(page, edit buds, none, edit rng)
  dead_ends = margins.dead_ends(regrown)
  Trial { plant: regrown, dead_ends }
}
