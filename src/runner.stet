// A runner as it's drawn: as much of a wave as leaves room for its ending.
import random
import ./leaves { Leaf }
import ./page { Page }
import ./plane { Segment, Vec }
import ./ribbon
import ./room { MarkRange, Room }
import ./vine { Turn }
import ./wave { Wave }

// The points of a stem, from `first` to `last`, between which it turns one way.
pub data Span { first: Int, last: Int, turn: Turn }

pub fn Span.middle(self) -> Int { (@first + @last) / 2 }

// Branches keep off the ends of a bend, where it's hard to see which way the stem turns.
pub fn Span.inside(self) -> Span { Span { ..self, first: @first + 2, last: @last - 2 } }

pub type Ending = curl | point | berry(radius: F64) | leaf(Leaf)

// `points` is the center line, and `width` is the stem's at its thickest.
pub data Runner { points: List<Vec>, bends: List<Span>, width: F64, ending: Ending }

pub fn Runner.tip(self) -> Vec { @points[@points.size - 1] }

pub fn Runner.length(self) -> F64 {
  plane.segments(@points).sum(piece => (piece.to - piece.from).length())
}

pub fn Runner.bend_at(self, point: Int) -> Span {
  @bends.first_where(bend => point <= bend.last) else panic("the bends cover every point")
}

// It swells over its first bend, and tapers over its last few pieces.
pub fn Runner.widths(self, first_width: F64) -> List<F64> {
  tip_width = match @ending {
    :curl => @width
    :point => ribbon.thinnest
    :berry(_) | :leaf(_) => tip_share * @width
  }

  last = @points.size - 1
  tapering = min(12, last - @bends[0].last)
  List.filled_by(@points.size, i => {
    swelled = first_width + (@width - first_width) * min(F64(i) / F64(@bends[0].last), 1.0)
    min(swelled, tip_width + (@width - tip_width) * F64(last - i) / F64(tapering))
  })
}

const tip_share = 0.6

pub fn Runner.mark_ending(self, edit room: Room, gap: F64) {
  match @ending {
    :curl | :point => {}
    :berry(radius) => room.mark(Segment.dot(@tip()), radius + plane.rounding + gap)
    :leaf(leaf) => leaves.mark_leaf(edit room, leaf, gap)
  }
}

// A wave that's been marked in a room of its own, to try where it can end.
pub type Draft { whole: Runner, room: Room, first_mark: Int }

// The search for a wave doesn't see the wave itself, so it's cut short here if it comes back
// around.
pub fn Draft.new(page: Page, take room: Room, wave: Wave) -> Draft {
  var whole = Runner {
    points: [wave.bends[0].start.at],
    bends: [],
    width: wave.width,
    ending: :point,
  }

  for bend in wave.bends {
    first = whole.points.size - 1
    whole.points.extend(bend.points()[1..])
    whole.bends.push(Span { first, last: whole.points.size - 1, turn: bend.start.turn })
  }

  first_mark = room.next_mark()
  var draft = Draft { whole, room, first_mark }
  for i, piece in plane.segments(whole.points) {
    behind = draft.marks_from(i, 3.0 * page.runner_room())
    if i >= whole.bends[1].last and not draft.room.is_clear(piece, wave.width / 2.0, behind) {
      draft.whole = draft.up_to(i, :point)
      break
    }

    draft.room.mark(piece, wave.width / 2.0 + page.gap)
  }

  draft
}

// The wave's own marks, from at least `distance` before one of its points to its end.
fn Draft.marks_from(self, point: Int, distance: F64) -> MarkRange {
  points = @whole.points
  var first = point, length = 0.0
  while first > 0 and length < distance {
    length += (points[first] - points[first - 1]).length()
    first -= 1
  }

  MarkRange { first: @first_mark + first, last: @first_mark + points.size }
}

fn Draft.up_to(self, last: Int, take ending: Ending) -> Runner {
  Runner {
    points: @whole.points[..=last],
    bends: @whole.bends
      .filter(bend => bend.first < last)
      .map(bend => Span { ..bend, last: min(bend.last, last) }),
    width: @whole.width,
    ending,
  }
}

// The end of each bend but its first, where a curl could take over.
pub fn Draft.joints(self) -> List<Vec> { @whole.bends[1..].map(bend => @whole.points[bend.last]) }

pub fn Draft.leading_to_curl(self, joint: Int) -> Runner {
  @up_to(@whole.bends[joint + 1].last, :curl)
}

// The longest runner that has room for a leaf or a berry, whichever the page has. It keeps enough
// of its second bend to show.
pub fn Draft.finished(self, page: Page, edit rng: random.Rng) -> Runner? {
  if page.leaves.is_empty() and page.flowers.is_empty() { return @whole }

  var kinds = leaves.kinds_of(page)
  rng.shuffle(edit kinds)
  prefers_berry = rng.chance(0.5)
  for last in reverse @whole.bends[1].first + 3..@whole.points.size {
    berry = @berry_at(page, last)
    leaf = @leaf_at(page, kinds, last)
    if (if prefers_berry { berry else leaf } else { leaf else berry }) is some(ending) {
      return @up_to(last, ending)
    }
  }

  none
}

fn Draft.berry_at(self, page: Page, last: Int) -> Ending? {
  radius = 0.24 * page.runner_room()
  own_stem = @marks_from(last, 2.0 * (radius + page.gap + @whole.width))
  has_room = @room.is_clear(Segment.dot(@whole.points[last]), radius + plane.rounding, own_stem)
  if has_room and not page.flowers.is_empty() { :berry(radius) } else { none }
}

fn Draft.leaf_at(self, page: Page, kinds: [leaves.Kind], last: Int) -> Ending? {
  tip = @whole.points[last]
  heading = (tip - @whole.points[last - 1]).normalize_or_zero()
  own_stem = @marks_from(last, 2.0 * (page.gap + @whole.width))
  choices = leaves.for_tip(page, kinds, tip, heading, tip_share * @whole.width)
  :leaf(try choices.first_where(leaf => leaf.has_room(@room, own_stem, @marks_from(last, 0.0))))
}
