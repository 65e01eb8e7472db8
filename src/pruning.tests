import ./helpers { small_page }
import ./page { Block }

// The plant before and after.
fn filled_out(page: Page, seed: Int) -> (Plant, Plant) {
  var rng = random.new(seed)
  first = growth.grow(page, edit rng, is_wary: true)
  var plant = copy first
  fill_out(page, edit plant, edit rng)
  (first, plant)
}

test "a vine that has filled all that's open to it is left alone" {
  blocked: List<Block> = each([], [:rect(32, 30, 36, 76)], [:rect(0, 70, 100, 0.1)])
  (first, plant) = filled_out(Page { ..small_page, blocked }, each(1..=3))
  expect plant.vine.stems == first.vine.stems
}

test "the vine finds its way through a narrow gate, and keeps its large curls" {
  set_time_limit(120s)
  page = Page { ..small_page, blocked: [:rect(0, 70, 46, 4), :rect(54, 70, 46, 4)] }
  curls = filled_out(page, each(1..=20)).1.curls()
  expect curls.any(curl => curl.spot.center.y < 70.0 and curl.spot.radius > 14.0)
  expect curls.any(curl => curl.spot.center.y > 70.0 and curl.spot.radius > 14.0)
}

test "where no try can get through, pruning gives up with a vine that's no barer" {
  set_time_limit(120s)
  page = Page { ..small_page, blocked: [:rect(0, 30, 46, 60), :rect(54, 30, 46, 60)] }
  (first, plant) = filled_out(page, each(1..=3))
  margins = Survey(page)
  expect 0.1 < bare_share(margins.dead_ends(plant)) <= bare_share(margins.dead_ends(first))
}
