// The searches for a curl's spot that are still to be made, with the most promising first.
import ./runner { Span }

// Where a curl's stem is to start. With `root_by_chance` it has only a few ways out of the root to
// choose from, so its arc needn't be the most graceful one.
pub type Origin = root | root_by_chance | curl(stem: Int) | runner(stem: Int, points: Span)

pub fn Origin.is_root(self) -> Bool { self is :root | :root_by_chance }

// How far from its parent a spot may be, in its own radii, and how much that's liked. A long stem
// gets past a narrow place, but leaves a hole, so it has to reach a much better spot.
pub table Range | nearest: F64 | farthest: F64 | step: F64 | appeal: F64 {
  near          | 0.0          | 0.7           | 0.1       | 1.0
  far           | 0.8          | 5.0           | 0.3       | 0.55
}

// A search for a spot of one size. `generation` is 0 where the buds began, 1 for a curl that grew
// from there, and so on.
pub data Search { origin: Origin, range: Range, radius: F64, generation: Int }

fn Search.comes_before(self, other: Search) -> Bool {
  @radius * @range.appeal > other.radius * other.range.appeal
}

pub type Buds { searches: Heap<Search> }

pub fn Buds.empty() -> Buds { Buds { searches: Heap() } }

// Begins at one origin, with spots of up to this radius.
pub fn Buds.new(origin: Origin, radius: F64) -> Buds {
  var buds = Buds.empty()
  buds.add(origin, radius)
  buds
}

// Adds a search in each range, except that one by chance stays right beside the root.
pub fn Buds.add(edit self, origin: Origin, radius: F64, generation: Int = 0) {
  for range in Range.all {
    if range is :far and origin is :root_by_chance { continue }
    @push(Search { origin, range, radius, generation })
  }
}

pub fn Buds.add_all(edit self, other: Buds) {
  for search in other.searches.unordered() { @push(search) }
}

pub fn Buds.push(edit self, search: Search) { @searches.push(search, Search.comes_before) }

pub fn Buds.pop(edit self) -> Search? { @searches.pop(Search.comes_before) }

// Whether this curl may yet branch.
pub fn Buds.are_on(self, curl: Int) -> Bool {
  @searches.unordered().any(search => search.origin == :curl(curl))
}
