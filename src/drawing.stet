// The finished design as plain shapes. Both pictures are made from one Drawing.
import random
import ./exact { Point }
import ./flowers
import ./growth
import ./leaves { Foliage }
import ./page { Page }
import ./parting
import ./plane { Vec }
import ./plant { Plant, ground_of }
import ./pruning
import ./ribbon { is_centered_on }
import ./sending
import ./shape { Figure }
import ./vine { Vine }
import ./ways { Ways }

// `stems` and `stalks` are outlines.
pub type Drawing {
  pub readonly vine: Vine,
  pub readonly stems: List<List<Point>>,
  pub readonly stalks: List<List<Point>>,
  pub readonly leaves: List<Figure>,
  pub readonly flowers: List<Figure>,
  foliage: Foliage,
}
  // The outlines are of the vine's own stems and stalks, with none added and none left out.
  claim @stems.size == @vine.stems.size
    and every i, stem in @vine.stems { is_centered_on(@stems[i], stem.line) }
  claim @stalks.size == @vine.stalks.size
    and every i, stalk in @vine.stalks { is_centered_on(@stalks[i], stalk.line) }
  claim @leaves.size == @stalks.size

// Of its stems, stalks and leaves.
fn Drawing.outlines(self) -> List<List<Vec>> {
  (@stems + @stalks).map(outline => outline.map(plane.from_point))
    + @leaves.map(leaf => copy leaf.shape.outline)
}

// How much of a wide margin has to be bare around a place, for the vine to have stopped short of
// it, or else for it to get a runner as a pocket.
const stopped_share = 0.05
const pocket_share = 0.02

// It uses no port, so nothing but the page and the seed can affect the design.
pub fn design(page: Page, seed: Int) -> Drawing uses nothing {
  claim if succeeds {
    result.vine.ground == ground_of(page) and result.stems.size > 0
  }

  // Passing over one curl changes all that come after it, even if it would have been cut back. So a
  // page without runners keeps the vine that it has always had, unless the fault is still in that.
  var rng = random.new(seed)
  var plant = grow_curls(page, edit rng, is_wary: page.runners)
  if parting.has_curl_that_comes_back(page, plant) {
    rng = random.new(seed)
    plant = grow_curls(page, edit rng, is_wary: true)
  }

  // Each drawing is finished from the same numbers, so that the same curls get the same flowers.
  numbers = copy rng
  var plain = finish(page, plant, none, numbers)
  if plain.stems.size > 0 and pruning.start_again(page, edit plant, plain.outlines(), edit rng) {
    plain = finish(page, plant, none, numbers)
  }

  if not page.runners { return plain }

  var ways = Ways(page)
  ways.excuse(page, plant, plain.leaves, stopped_share)
  sending.send_runners(page, ways, edit plant, edit rng)
  reached = finish(page, plant, plain, numbers)

  ways.excuse(page, plant, reached.leaves, pocket_share)
  sending.fill_pockets(page, ways, edit plant, edit rng)
  finish(page, plant, reached, numbers)
}

fn grow_curls(page: Page, edit rng: random.Rng, is_wary: Bool) -> Plant {
  claim if succeeds { result.vine.ground == ground_of(page) }
  claim if succeeds {
    (result.vine.stems.size > 0 or page.runners) and result.vine.stalks.is_empty()
  }

  var plant = growth.grow(page, edit rng, is_wary)
  if plant.vine.stems.size > 0 { pruning.fill_out(page, edit plant, edit rng) }
  plant
}

// Adds the flowers and the leaves. A stem that was in an earlier drawing keeps its leaves from
// that.
fn finish(page: Page, take plant: Plant, earlier: read Drawing?, numbers: random.Rng) -> Drawing {
  require plant.vine.stalks.is_empty()
  claim result.vine.ground == old plant.vine.ground
  claim result.stems.size == (old plant.vine.stems).size

  if earlier is some(same)
      and (same.vine.ground, same.vine.stems) == (plant.vine.ground, plant.vine.stems) {
    return same
  }

  var room = copy plant.room, rng = copy numbers
  blooms = flowers.bloom(page, plant, edit room, edit rng)
  foliage = leaves.fill(page, edit plant, edit room, earlier?.foliage, edit rng)

  stems = List.filled_by(
    plant.vine.stems.size,
    i => ribbon.around(plant.vine.stems[i].line, plant.shoots[i].widths),
  )
  stalks = List.filled_by(plant.vine.stalks.size, i => {
    line = plant.vine.stalks[i].line
    ribbon.around(line, List.filled(line.points.size, foliage[i].stalk_width))
  })

  blades = foliage.map(leaf => leaf.blade)
  Drawing {
    vine: plant.vine,
    stems,
    stalks,
    leaves: blades,
    flowers: blooms,
    foliage: Foliage { vine: plant.vine, leaves: foliage },
  }
}
