// What counts as bare: how far a place is from the vine, how much of its spot a curl is taken to
// cover, and how much bare room is worth acting on. survey.stet measures this for the curls, and
// ways.stet for the runners. As in work.stet, a change to any number here changes the vines.
import ./curl { Curl }
import ./page { Page }
import ./scroll { Spot }

// A place is bare if it's farther than this from the vine, as README.md says.
pub fn distance(page: Page) -> F64 { page.smallest_curl }

// The same for runners, except where a wide gap or a large page makes their waves large for a curl.
pub fn distance_for_runners(page: Page) -> F64 { max(distance(page), 2.0 * page.runner_room()) }

// A spiral falls away from its spot's rim, so the disc that stands for it depends on the question.
// - `middle` is inside its outer turn. It's for a measure that already has every point of the stem.
// - `outer_turn` is about where that turn lies on average. It stands in for the spiral's points.
// - `whole_spot` has all that the curl could cover, for finding what's surely bare.
pub table Extent | share_of_radius: F64 {
  middle         | 0.6
  outer_turn     | 0.8
  whole_spot     | 1.0
}

pub fn Extent.of(self, curl: Curl) -> Spot {
  Spot { ..curl.spot, radius: @share_of_radius * curl.spot.radius }
}

// Curls that leave no more than this share of the open margins bare aren't grown again.
pub const tolerated_share = 0.02

// How much of a wide margin has to be bare around a place, for the vine to have stopped short of
// it, or else for it to get a runner as a pocket.
pub const stopped_share = 0.05
pub const pocket_share = 0.02
