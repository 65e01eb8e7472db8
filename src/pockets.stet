// Sends runners into the pockets that the leaves have left bare. It cuts nothing back, and looks
// for no curls, which have had their chance there.
import random
import ./launching
import ./laying
import ./page { Page }
import ./plant { Plant }
import ./route { Errand, Route }
import ./runner { Draft }
import ./ways { Ways }
import ./work

// There may be hundreds, so the longest go first and the time is limited.
pub fn fill(page: Page, ways: Ways, edit plant: Plant, edit rng: random.Rng) {
  claim plant.vine.ground == old plant.vine.ground and plant.vine.stalks == old plant.vine.stalks
  claim plant.vine.stems.size >= (old plant.vine.stems).size

  var cover = ways.cover_of(plant), blocked = List<Errand>()
  most_work = F64(plant.work) + work.for_pockets(page)
  while F64(plant.work) < most_work {
    route = ways.longest_route(cover, :usual(page.leaf_length / 2.0), blocked) else break
    plant.add_work(work.of_routing(ways.cell_count(), route.stations.size))
    if send(page, edit plant, route, edit rng) {
      plant.add_work(ways.catch_up(edit cover, plant))
    } else {
      blocked.push(route.errand)
    }
  }
}

// Any launch and any wave will do.
fn send(page: Page, edit plant: Plant, route: Route, edit rng: random.Rng) -> Bool {
  claim plant.vine.ground == old plant.vine.ground and plant.vine.stalks == old plant.vine.stalks
  claim plant.vine.stems.size >= (old plant.vine.stems).size

  launches = launching.for_route(page, plant, route)
  found = laying.find_wave(page, edit plant, route, launches, edit rng) else return false
  draft = Draft(page, plant.room, found)
  laying.add_with_ending(page, edit plant, route, draft, found.fork, edit rng)
}
