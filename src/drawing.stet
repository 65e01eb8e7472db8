// The finished design as plain shapes. Both pictures are made from one Drawing.
import random
import ./exact { Point }
import ./flowers
import ./growth { Plant }
import ./leaves
import ./page { Page }
import ./pruning
import ./ribbon { is_centered_on }
import ./sending
import ./shape { Figure }
import ./vine { Vine }
import ./ways { Ways }

// `stems` and `stalks` are outlines.
pub type Drawing {
  pub readonly vine: Vine,
  pub readonly stems: List<List<Point>>,
  pub readonly stalks: List<List<Point>>,
  pub readonly leaves: List<Figure>,
  pub readonly flowers: List<Figure>,
}
  // The outlines are of the vine's own stems and stalks, with none added and none left out.
  claim @stems.size == @vine.stems.size
    and every i, stem in @vine.stems { is_centered_on(@stems[i], stem.line) }
  claim @stalks.size == @vine.stalks.size
    and every i, stalk in @vine.stalks { is_centered_on(@stalks[i], stalk.line) }
  claim @leaves.size == @stalks.size

// It uses no port, so nothing but the page and the seed can affect the design.
pub fn design(page: Page, seed: Int) -> Drawing uses nothing {
  claim if succeeds {
    result.vine.ground == growth.ground_of(page) and result.stems.size > 0
  }

  // Passing over one curl changes all that come after it, even if it would have been cut back. So a
  // page without runners keeps the vine that it has always had, unless the fault is still in that.
  var rng = random.new(seed)
  var plant = grow_curls(page, edit rng, is_wary: page.runners)
  if plant.has_curl_that_comes_back(page) {
    rng = random.new(seed)
    plant = grow_curls(page, edit rng, is_wary: true)
  }

  if not page.runners { return finish(page, plant, edit rng) }

  // A leaf may reach where no curl does, so it takes the finished drawing to show what's bare. Both
  // drawings are finished from the same numbers, so they're the same if no runner can be sent.
  var plain_rng = copy rng, runner_rng = copy rng
  plain = finish(page, plant, edit plain_rng)
  ways = Ways(page)
  cover = ways.cover_of(plant) + plain.leaves.flat_map(leaf => ways.dots_along(leaf.shape.outline))
  if plain.stems.size > 0 and ways.longest_route(cover, 0.0) is none { return plain }

  sending.send_runners(page, ways, edit plant, edit runner_rng)
  finish(page, plant, edit rng)
}

fn grow_curls(page: Page, edit rng: random.Rng, is_wary: Bool) -> Plant {
  claim if succeeds { result.vine.ground == growth.ground_of(page) }
  claim if succeeds {
    (result.vine.stems.size > 0 or page.runners) and result.vine.stalks.is_empty()
  }

  var plant = growth.grow(page, edit rng, is_wary)
  if plant.vine.stems.size > 0 { pruning.fill_out(page, edit plant, edit rng) }
  plant
}

// Adds the flowers and the leaves.
fn finish(page: Page, take plant: Plant, edit rng: random.Rng) -> Drawing {
  require plant.vine.stalks.is_empty()
  claim result.vine.ground == old plant.vine.ground
  claim result.stems.size == (old plant.vine.stems).size

  var room = copy plant.room
  blooms = flowers.bloom(page, plant, edit room, edit rng)
  foliage = leaves.fill(page, edit plant, edit room, edit rng)

  stems = List.filled_by(
    plant.vine.stems.size,
    i => ribbon.around(plant.vine.stems[i].line, plant.shoots[i].widths),
  )
  stalks = List.filled_by(plant.vine.stalks.size, i => {
    line = plant.vine.stalks[i].line
    ribbon.around(line, List.filled(line.points.size, foliage[i].stalk_width))
  })

  blades = foliage.map(leaf => leaf.blade)
  Drawing { vine: plant.vine, stems, stalks, leaves: blades, flowers: blooms }
}
