// The finished design as plain shapes. Both pictures are made from one Drawing.
import random
import ./bare
import ./exact { Point }
import ./flowers
import ./growth
import ./leaves { Foliage }
import ./page { Page }
import ./parting
import ./plane { Vec }
import ./plant { Plant, ground_of }
import ./pockets
import ./pruning
import ./ribbon { is_centered_on }
import ./sending
import ./shape { Figure }
import ./vine { Vine }
import ./ways { Ways }

// `stems` and `stalks` are outlines.
pub type Drawing {
  pub readonly vine: Vine,
  pub readonly stems: List<List<Point>>,
  pub readonly stalks: List<List<Point>>,
  pub readonly leaves: List<Figure>,
  pub readonly flowers: List<Figure>,
  foliage: Foliage,
}
  // The outlines are of the vine's own stems and stalks, with none added and none left out.
  claim @stems.size == @vine.stems.size
    and every i, stem in @vine.stems { is_centered_on(@stems[i], stem.line) }
  claim @stalks.size == @vine.stalks.size
    and every i, stalk in @vine.stalks { is_centered_on(@stalks[i], stalk.line) }
  claim @leaves.size == @stalks.size

// Of its stems, stalks and leaves.
fn Drawing.outlines(self) -> List<List<Vec>> {
  (@stems + @stalks).map(outline => outline.map(plane.from_point))
    + @leaves.map(leaf => copy leaf.shape.outline)
}

// It uses no port, so nothing but the page and the seed can affect the design.
pub fn design(page: Page, seed: Int) -> Drawing uses nothing {
  claim if succeeds {
    result.vine.ground == ground_of(page) and result.stems.size > 0
  }

  var sketch = Sketch.of_curls(page, seed)
  sketch.start_again_if_stuck(page)
  if page.runners {
    var ways = Ways(page)
    sketch.reach_bare_margins(page, edit ways)
    sketch.fill_pockets(page, edit ways)
  }

  sketch.drawing
}

// The design between two stages. Leaves reach where stems don't, so each stage looks at the
// `drawing` to see what's bare, changes the `plant`, and draws it again. The plant grows by `rng`,
// and each drawing starts from the same `drawing_rng`, so that the same curls get the same flowers.
data Sketch { plant: Plant, drawing: Drawing, rng: random.Rng, drawing_rng: random.Rng }

// The plant is on this page and has no leaves of its own, and the drawing has all of its stems.
spec fn Sketch.is_of(self, page: Page) -> Bool {
  @plant.vine.ground == ground_of(page)
    and @plant.vine.stalks.is_empty()
    and @drawing.vine.ground == ground_of(page)
    and @drawing.stems.size == @plant.vine.stems.size
}

// Passing over a curl that would come back to its parent changes all that come after it, even if it
// would have been cut back. So a page without runners is grown unwarily, to keep the vine that it
// has always had, and again only if the fault is still in that.
fn Sketch.of_curls(page: Page, seed: Int) -> Sketch {
  claim if succeeds {
    result.is_of(page) and (result.plant.vine.stems.size > 0 or page.runners)
  }

  var rng = random.new(seed)
  var plant = grow_curls(page, edit rng, is_wary: page.runners)
  if parting.has_curl_that_comes_back(page, plant) {
    rng = random.new(seed)
    plant = grow_curls(page, edit rng, is_wary: true)
  }

  drawing = draw(page, plant, none, rng)
  Sketch { plant, drawing, rng, drawing_rng: rng }
}

fn grow_curls(page: Page, edit rng: random.Rng, is_wary: Bool) -> Plant {
  claim if succeeds { result.vine.ground == ground_of(page) }
  claim if succeeds {
    (result.vine.stems.size > 0 or page.runners) and result.vine.stalks.is_empty()
  }

  var plant = growth.grow(page, edit rng, is_wary)
  if plant.vine.stems.size > 0 { pruning.fill_out(page, edit plant, edit rng) }
  plant
}

// A vine that's stuck beside its root is replaced, and none of its leaves are kept.
fn Sketch.start_again_if_stuck(edit self, page: Page) {
  proved require @is_of(page)
  claim @is_of(page) and (@plant.vine.stems.size > 0) == ((old @plant.vine.stems).size > 0)

  if @plant.vine.stems.is_empty() { return }
  if pruning.start_again(page, edit @plant, @drawing.outlines(), edit @rng) {
    @drawing = draw(page, @plant, none, @drawing_rng)
  }
}

fn Sketch.reach_bare_margins(edit self, page: Page, edit ways: Ways) {
  proved require @is_of(page)
  claim if succeeds { @is_of(page) and @plant.vine.stems.size > 0 }

  ways.excuse(page, @plant, @drawing.leaves, bare.stopped_share)
  sending.send_runners(page, ways, edit @plant, edit @rng)
  @redraw(page)
}

fn Sketch.fill_pockets(edit self, page: Page, edit ways: Ways) {
  proved require @is_of(page)
  claim @is_of(page) and @plant.vine.stems.size >= (old @plant.vine.stems).size

  ways.excuse(page, @plant, @drawing.leaves, bare.pocket_share)
  pockets.fill(page, ways, edit @plant, edit @rng)
  @redraw(page)
}

// Draws the plant if its stems have changed. Those that stay keep their leaves.
fn Sketch.redraw(edit self, page: Page) {
  proved require @drawing.vine.ground == @plant.vine.ground and @plant.vine.stalks.is_empty()
  claim @plant.vine == old @plant.vine
  claim @drawing.vine.ground == @plant.vine.ground and @drawing.stems.size == @plant.vine.stems.size

  if @drawing.vine.stems != @plant.vine.stems {
    @drawing = draw(page, @plant, @drawing.foliage, @drawing_rng)
  }
}

// Adds the flowers and the leaves, and outlines the stems and stalks.
fn draw(page: Page, take plant: Plant, earlier: read Foliage?, first_rng: random.Rng) -> Drawing {
  require plant.vine.stalks.is_empty()
  claim result.vine.ground == old plant.vine.ground
  claim result.stems.size == (old plant.vine.stems).size

  var room = copy plant.room, rng = copy first_rng
  blooms = flowers.bloom(page, plant, edit room, edit rng)
  foliage = leaves.fill(page, edit plant, edit room, earlier, edit rng)

  stems = List.filled_by(
    plant.vine.stems.size,
    i => ribbon.around(plant.vine.stems[i].line, plant.shoots[i].widths),
  )
  stalks = List.filled_by(plant.vine.stalks.size, i => {
    line = plant.vine.stalks[i].line
    ribbon.around(line, List.filled(line.points.size, foliage[i].stalk_width))
  })

  blades = foliage.map(leaf => leaf.blade)
  Drawing {
    vine: plant.vine,
    stems,
    stalks,
    leaves: blades,
    flowers: blooms,
    foliage: Foliage { vine: plant.vine, leaves: foliage },
  }
}
