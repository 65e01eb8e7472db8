// The vine's stems and stalks, and the rules that they keep. The searches in growth.stet and
// leaves.stet only propose them: this module decides, so the searches are free to change.
import ./exact { Piece, Point }
import ./line { Line, never_touch, never_touches_itself }
import ./winding { lies_outside }

// As seen on the page. Since y runs down, a clockwise turn increases the angle.
pub table Turn     | sign: Int {
  clockwise        | 1
  counterclockwise | -1
}

pub fn Turn.opposite(self) -> Turn {
  if self is :clockwise { :counterclockwise } else { :clockwise }
}

// A place on a stem: the stem's number, and the number of one of its points.
pub data Fork { parent: Int, point: Int }

// The center line runs from the fork (or the root) to the eye of the spiral.
pub data Stem { line: Line, turn: Turn, fork: Fork? }

// The center line runs from the fork to the base of a leaf.
pub data Stalk { line: Line, fork: Fork }

// What the vine grows on. The page runs from (0, 0) to `far_corner`.
pub data Ground { root: Point, far_corner: Point, blocks: List<Line> }

pub type Vine {
  pub readonly ground: Ground,
  pub readonly stems: List<Stem>,
  pub readonly stalks: List<Stalk>,
}
  // Stems never cross or touch, leaving aside the point that each starts from.
  claim every i, stem in @stems {
    every j in 0..i { never_touch(stem.line, @stems[j].line) }
  }
  claim every stem in @stems { never_touches_itself(stem.line) }
  // No stem is in the text or off the page. Only the root could be on the text's edge.
  claim every stem in @stems { is_in_margins(stem.line, @ground) }
  // A curl's `turn` is the way that its stem really bends, all along.
  claim every stem in @stems { winds(stem.line, stem.turn) }
  // The first curl starts at the root, and each other one branches from an earlier one.
  claim every i, stem in @stems {
    if stem.fork is some(fork) {
      0 <= fork.parent < i and branches_from(stem, @stems[fork.parent], fork.point)
    } else {
      i == 0 and stem.line.points[0] == @ground.root
    }
  }
  // Each stalk starts on a stem, and then touches no stem, not even that one, and no stalk.
  claim every stalk in @stalks {
    0 <= stalk.fork.parent < @stems.size
      and starts_on(stalk.line, @stems[stalk.fork.parent], stalk.fork.point)
  }
  claim every stalk in @stalks {
    every stem in @stems { never_touch(stalk.line, stem.line) }
  }
  claim every i, stalk in @stalks {
    every j in 0..i { never_touch(stalk.line, @stalks[j].line) }
  }
  claim every stalk in @stalks { never_touches_itself(stalk.line) }
  claim every stalk in @stalks { is_in_margins(stalk.line, @ground) }

spec fn is_in_margins(line: Line, ground: Ground) -> Bool {
  is_on_page = every point in line.points {
    0 < point.x < ground.far_corner.x and 0 < point.y < ground.far_corner.y
  }

  is_on_page
    and every block in ground.blocks { never_touch(line, block) and lies_outside(line, block) }
}

// Twice the area of the triangle a, b, c, which is over 0 if they go around it clockwise.
spec fn area(a: Point, b: Point, c: Point) -> Int {
  (b.x - a.x) * (c.y - b.y) - (b.y - a.y) * (c.x - b.x)
}

// Whether a line from a through b to c changes its heading by at most about 14 degrees at b.
spec fn is_smooth(a: Point, b: Point, c: Point) -> Bool {
  ahead = (b.x - a.x) * (c.x - b.x) + (b.y - a.y) * (c.y - b.y)
  ahead > 0 and -ahead <= 4 * area(a, b, c) <= ahead
}

spec fn winds(line: Line, turn: Turn) -> Bool {
  line.points.size >= 3 and every i in 2..line.points.size {
    bend = area(line.points[i - 2], line.points[i - 1], line.points[i])
    if turn is :clockwise { bend > 0 } else { bend < 0 }
  }
}

spec fn starts_on(line: Line, parent: Stem, point: Int) -> Bool {
  1 <= point < parent.line.points.size and line.points[0] == parent.line.points[point]
}

spec fn branches_from(child: Stem, parent: Stem, point: Int) -> Bool {
  child.turn != parent.turn
    and starts_on(child.line, parent, point)
    and is_smooth(parent.line.points[point - 1], child.line.points[0], child.line.points[1])
}

pub fn Vine.new(take ground: Ground) -> Vine {
  claim result.ground == old ground and result.stems.is_empty() and result.stalks.is_empty()

  Vine { ground, stems: [], stalks: [] }
}

// Returns false, and changes nothing, if the stem would break a rule.
pub fn Vine.add(edit self, stem: Stem) -> Bool {
  claim @stems == if result { old @stems + [stem] } else { old @stems }
  claim @ground == old @ground and @stalks == old @stalks

  is_allowed = @is_attached(stem)
    and bends_one_way(stem)
    and stem.line.misses_itself()
    and @ground.has_room_for(stem.line)
    and @stems.all(other => stem.line.misses(other.line))
    and @stalks.all(stalk => stalk.line.misses(stem.line))
  if is_allowed { @stems.push(stem) }
  is_allowed
}

// Returns false, and changes nothing, if the stalk would break a rule.
pub fn Vine.add_stalk(edit self, stalk: Stalk) -> Bool {
  claim @stalks == if result { old @stalks + [stalk] } else { old @stalks }
  claim @ground == old @ground and @stems == old @stems

  Stalk { line, fork } = stalk
  parent = @stems.get(fork.parent) else return false
  is_allowed = 1 <= fork.point < parent.line.points.size
    and line.points[0] == parent.line.points[fork.point]
    and line.misses_itself()
    and @ground.has_room_for(line)
    and @stems.all(stem => line.misses(stem.line))
    and @stalks.all(other => line.misses(other.line))
  if is_allowed { @stalks.push(stalk) }
  is_allowed
}

fn Ground.has_room_for(self, line: Line) -> Bool {
  claim if result { is_in_margins(line, self) }

  line.points.all(point => 0 < point.x < @far_corner.x and 0 < point.y < @far_corner.y)
    and @blocks.all(block => winding.keeps_out(line, block))
}

fn Vine.is_attached(self, stem: Stem) -> Bool {
  fork = stem.fork else return @stems.is_empty() and stem.line.points[0] == @ground.root
  parent = @stems.get(fork.parent) else return false
  stem.turn == parent.turn.opposite()
    and 1 <= fork.point < parent.line.points.size
    and runs_on(parent.line.piece(fork.point), stem.line.piece(1))
}

fn runs_on(first: Piece, second: Piece) -> Bool {
  ahead = first.dot(second)
  second.from == first.to and ahead > 0 and 4 * first.cross(second).abs() <= ahead
}

fn bends_one_way(stem: Stem) -> Bool {
  claim result == winds(stem.line, stem.turn)

  line = stem.line
  line.points.size >= 3 and every i in 2..line.points.size {
    line.piece(i - 1).cross(line.piece(i)).sign() == stem.turn.sign
  }
}
