// Sends runners along the routes to the room that the curls leave bare.
import random
import ./growth { Plant }
import ./page { Page }
import ./route { Route }
import ./runner { Draft }
import ./wave
import ./ways { Ways }

pub fn send_runners(page: Page, ways: Ways, edit plant: Plant, edit rng: random.Rng) {
  claim plant.vine.ground == old plant.vine.ground and plant.vine.stalks == old plant.vine.stalks

  // Leaves will cover some of what the stems don't.
  slack = page.leaf_length / 2.0
  while ways.longest_route(ways.cover_of(plant), slack) is some(route) {
    if not send(page, route, edit plant, edit rng) { break }
  }
}

// Returns false, and changes nothing, if no runner gets as far as the bare room.
fn send(page: Page, route: Route, edit plant: Plant, edit rng: random.Rng) -> Bool {
  launches = plant.launches_near(page, route.stations[route.departure].at, 5.0 * page.runner_room())
  found = wave.follow(page, plant.room, route, launches, 6, edit rng) else return false
  runner = Draft(page, plant.room, found).finished(page, edit rng) else return false
  route.is_served_by(runner.points, page.runner_room())
    and plant.add_runner(page, runner, found.fork)
}
