// Grows the vine. Roomy spots are filled first: each curl looks around itself for a spot of some
// size that a stem can reach, and settles for less only when no curl can do better.
import random
import ./buds { Buds, Search }
import ./page { Page }
import ./plant { Plant, ground_of }
import ./spots

pub table Stunted | message: LogLine {
  root_in_text    | "the root is inside a blocked area"
  root_crowded    | "the root is off the page, in its border, or too near a blocked area"
  no_room         | "there's no room for a curl near the root"
  no_runner_room  | "there's no room for a curl or for 10 mm of runner near the root"
}

// The curls that can be reached from the root. There may be none, if runners are still to come.
pub fn grow(page: Page, edit rng: random.Rng, is_wary: Bool) -> Plant {
  claim if succeeds { result.vine.ground == ground_of(page) }
  claim if succeeds {
    (result.vine.stems.size > 0 or page.runners) and result.vine.stalks.is_empty()
  }

  root = page.root_position()
  var plant = Plant(page, is_wary)
  if plant.room.is_blocked(root) { fail Stunted.root_in_text }
  if not plant.room.holds_disc(root, page.stem_width / 2.0) { fail Stunted.root_crowded }

  var buds = Buds(:root, page.widest_curl() / 2.0)
  spread(page, edit plant, edit buds, none, edit rng)
  if plant.shoots.is_empty() and not page.runners { fail Stunted.no_room }
  plant
}

// A little growth, to see where it leads. Only this many generations of new curls branch, and to
// spots of at most `radius`. The next generation keeps its buds for later.
pub data Probe { generations: Int, radius: F64 }

// Adds curls until no more fit, or until the probe is done.
pub fn spread(page: Page, edit plant: Plant, edit buds: Buds, probe: Probe?, edit rng: random.Rng) {
  var later = List<Search>()
  while buds.pop() is some(search) {
    if search.origin.is_root() and not plant.shoots.is_empty() { continue }
    if probe is some(limit) and search.generation > limit.generations {
      later.push(search)
    } else if spots.fill_nearest(page, edit plant, search, edit rng) {
      // Not every curl aims as high, or an open page would fill with equal ones.
      var radius = page.widest_curl() * (1.0 - 0.25 * rng.float()) / 2.0
      if probe is some(limit) and search.generation < limit.generations {
        radius = min(radius, limit.radius)
      }

      buds.add(
        :curl(plant.shoots.size - 1),
        max(radius, page.smallest_curl / 2.0),
        search.generation + 1,
      )
      buds.push(search)
    } else if search.radius > page.smallest_curl / 2.0 {
      buds.push(Search { ..search, radius: max(search.radius * 0.94, page.smallest_curl / 2.0) })
    }
  }

  for search in later { buds.push(search) }
}
