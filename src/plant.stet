// A vine while it's growing: its center lines, the form and widths of each stem, and the room that
// they've taken.
import vectors { vec2 }
import ./curl { Curl, NewCurl }
import ./line { Line }
import ./page { Page }
import ./parting
import ./plane { Vec }
import ./room { MarkRange, Room }
import ./runner { Runner }
import ./scroll { Approach }
import ./vine { Fork, Ground, Stalk, Stem, Vine }
import ./work

// What drawing and growing need to know of a stem, beside its center line.
pub data Shoot {
  form: Form,
  widths: List<F64>,  // at each point of the stem
  first_mark: Int,    // The room's mark for the stem's first piece. The others follow it.
}

pub type Form = curl(Curl) | runner(Runner)

// The room's marks for a curl that ends in a flower: its stem's pieces, and then its eye.
pub fn Shoot.marks(self) -> MarkRange {
  MarkRange { first: @first_mark, last: @first_mark + @widths.size - 1 }
}

// `work` is what it took to grow, by the costs in work.stet.
pub type Plant {
  pub readonly vine: Vine,
  pub readonly shoots: List<Shoot>,  // one for each of the vine's stems
  pub readonly room: Room,
  pub readonly work: Int = 0,
  is_wary: Bool,  // whether it passes over a curl that would touch its parent a second time
}
  claim @shoots.size == @vine.stems.size

// One with no stem yet.
pub fn Plant.new(page: Page, is_wary: Bool) -> Plant {
  claim result.vine.ground == ground_of(page)
  claim result.vine.stems.is_empty() and result.vine.stalks.is_empty()

  Plant { vine: Vine(ground_of(page)), shoots: [], room: Room(page), is_wary }
}

pub fn Plant.curls(self) -> List<Curl> {
  @shoots.filter_map(shoot => if shoot.form is :curl(curl) { copy curl } else { none })
}

pub fn Plant.curl(self, number: Int) -> Curl {
  :curl(curl) = @shoots[number].form else panic("this stem is a curl")
  curl
}

// The page, to the nearest micrometer.
pub fn ground_of(page: Page) -> Ground {
  Ground {
    root: plane.to_point(page.root_position()),
    far_corner: plane.to_point(vec2(page.width, page.height)),
    blocks: page.block_outlines().map(outline => Line(outline.map(plane.to_point))),
  }
}

// The position and heading of a stem, at any point but its first.
pub fn Plant.course_at(self, place: Fork) -> (Vec, Vec) {
  points = @vine.stems[place.parent].line.points
  at = plane.from_point(points[place.point])
  before = (at - plane.from_point(points[place.point - 1])).normalize_or_zero()
  after = (plane.from_point(points[min(place.point + 1, points.size - 1)]) - at).normalize_or_zero()
  (at, (before + after).normalize_or_zero())
}

// Whether a stem that starts here is the curl that a runner leads into.
pub fn Plant.takes_over_from_runner(self, fork: Fork) -> Bool {
  fork.point == @vine.stems[fork.parent].line.points.size - 1
}

// For an arc that was found to be clear, to a free spot. Returns false, and changes nothing, if
// the curl would break a rule.
pub fn Plant.add_curl(edit self, page: Page, arc: Approach, fork: Fork?, width: F64) -> Bool {
  NewCurl { curl, points, widths } = NewCurl(page, arc, @first_width(fork, width), width)
  if @is_wary and parting.comes_back(page, self, fork, arc.points(), widths) { return false }

  line = Line(points.map(plane.to_point))
  if not @vine.add(Stem { kind: :curl, line, turn: arc.start.turn, fork }) { return false }

  first_mark = @room.mark_stem(points, widths, page.gap)
  if not page.flowers.is_empty() { curl.mark_eye(edit @room, page.gap) }
  @shoots.push(Shoot { form: :curl(curl), widths, first_mark })
  true
}

// For a runner that was found to be clear, with its ending.
pub fn Plant.add_runner(edit self, page: Page, runner: Runner, fork: Fork?) -> Bool {
  widths = runner.widths(@first_width(fork, runner.width))
  first_bend = runner.points[..=runner.bends[0].last]
  if parting.comes_back(page, self, fork, first_bend, widths) { return false }

  line = Line(runner.points.map(plane.to_point))
  if not @vine.add(Stem { kind: :runner, line, turn: runner.bends[0].turn, fork }) { return false }

  first_mark = @room.mark_stem(runner.points, widths, page.gap)
  runner.mark_ending(edit @room, page.gap)
  @shoots.push(Shoot { form: :runner(runner), widths, first_mark })
  true
}

// A branch starts no thicker than its parent is there, and swells to its own width.
fn Plant.first_width(self, fork: Fork?, width: F64) -> F64 {
  if fork is some(place) { min(@shoots[place.parent].widths[place.point], width) } else { width }
}

pub fn Plant.add_stalk(edit self, stalk: Stalk) -> Bool { @vine.add_stalk(stalk) }

// The plant without this stem and all that grows from it. Earlier stems keep their numbers.
pub fn Plant.cut_back(self, page: Page, cut: Int) -> Plant {
  var rest = Plant { vine: Vine(@vine.ground), shoots: [], room: Room(page), is_wary: @is_wary }
  var new_numbers = Map<Int, Int>()
  for i, shoot in @shoots {
    if i == cut { continue }
    var fork = @vine.stems[i].fork
    if edit fork is some(place) { place.parent = new_numbers.get(place.parent) else continue }
    new_numbers[i] = rest.shoots.size
    is_added = match shoot.form {
      :curl(curl) => rest.add_curl(page, curl.arc, fork, curl.width)
      :runner(runner) => rest.add_runner(page, runner, fork)
    }

    if not is_added { panic("a stem that fit still fits") }
  }

  rest.work = work.of_replanting(rest.room.next_mark())
  rest
}

pub fn Plant.add_work(edit self, more: Int) { @work += more }
