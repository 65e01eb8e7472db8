// The vine's stems and stalks, and the rules that they keep. The searches for curls (spots.stet),
// runners (wave.stet) and leaves (leaves.stet) only propose them: this module decides, so no change
// to a search can break a rule.
import ./exact { Piece, Point }
import ./line { Line, never_touch, never_touches_itself }
import ./winding { lies_outside }

// As seen on the page. Since y runs down, a clockwise turn increases the angle.
pub table Turn     | sign: Int {
  clockwise        | 1
  counterclockwise | -1
}

pub fn Turn.opposite(self) -> Turn {
  if self is :clockwise { :counterclockwise } else { :clockwise }
}

// A place on a stem: the stem's number, and the number of one of its points.
pub data Fork { parent: Int, point: Int }

// A curl winds into a spiral, and a runner waves along a margin.
pub type Kind = curl | runner

// The center line runs from the fork (or the root) to the tip. `turn` is the way that it first
// bends.
pub data Stem { kind: Kind, line: Line, turn: Turn, fork: Fork? }

// The center line runs from the fork to the base of a leaf.
pub data Stalk { line: Line, fork: Fork }

// What the vine grows on. The page runs from (0, 0) to `far_corner`.
pub data Ground { root: Point, far_corner: Point, blocks: List<Line> }

pub type Vine {
  pub readonly ground: Ground,
  pub readonly stems: List<Stem>,
  pub readonly stalks: List<Stalk>,
}
  // Stems never cross or touch, leaving aside the point that each starts from.
  claim every i, stem in @stems {
    every j in 0..i { never_touch(stem.line, @stems[j].line) }
  }
  claim every stem in @stems { never_touches_itself(stem.line) }
  // No stem is in the text or off the page. Only the root could be on the text's edge.
  claim every stem in @stems { is_in_margins(stem.line, @ground) }
  // A curl's `turn` is the way that it really bends, all along. A runner bends that way first, and
  // later the other way, and has no corner.
  claim every stem in @stems {
    if stem.kind is :curl { winds(stem.line, stem.turn) } else { waves(stem.line, stem.turn) }
  }
  // Each stem branches from an earlier one, or starts at the root: first, or behind the first.
  claim every i, stem in @stems {
    if stem.fork is some(fork) {
      0 <= fork.parent < i and branches_from(stem, @stems[fork.parent], fork.point)
    } else {
      stem.line.points[0] == @ground.root and (i == 0 or are_back_to_back(@stems[0], stem))
    }
  }
  // No more than two start at the root.
  claim every i, stem in @stems {
    every j in 1..i { stem.fork is not none or @stems[j].fork is not none }
  }
  // Each stalk starts on a stem, and then touches no stem, not even that one, and no stalk.
  claim every stalk in @stalks {
    0 <= stalk.fork.parent < @stems.size
      and starts_on(stalk.line, @stems[stalk.fork.parent], stalk.fork.point)
  }
  claim every stalk in @stalks {
    every stem in @stems { never_touch(stalk.line, stem.line) }
  }
  claim every i, stalk in @stalks {
    every j in 0..i { never_touch(stalk.line, @stalks[j].line) }
  }
  claim every stalk in @stalks { never_touches_itself(stalk.line) }
  claim every stalk in @stalks { is_in_margins(stalk.line, @ground) }

spec fn is_in_margins(line: Line, ground: Ground) -> Bool {
  is_on_page = every point in line.points {
    0 < point.x < ground.far_corner.x and 0 < point.y < ground.far_corner.y
  }

  is_on_page
    and every block in ground.blocks { never_touch(line, block) and lies_outside(line, block) }
}

// Twice the area of the triangle a, b, c, which is over 0 if they go around it clockwise.
spec fn area(a: Point, b: Point, c: Point) -> Int {
  (b.x - a.x) * (c.y - b.y) - (b.y - a.y) * (c.x - b.x)
}

// Whether a line from a through b to c changes its heading by at most about 14 degrees at b.
spec fn is_smooth(a: Point, b: Point, c: Point) -> Bool {
  ahead = (b.x - a.x) * (c.x - b.x) + (b.y - a.y) * (c.y - b.y)
  ahead > 0 and -ahead <= 4 * area(a, b, c) <= ahead
}

spec fn winds(line: Line, turn: Turn) -> Bool {
  line.points.size >= 3 and every i in 2..line.points.size {
    bend = area(line.points[i - 2], line.points[i - 1], line.points[i])
    if turn is :clockwise { bend > 0 } else { bend < 0 }
  }
}

// Whether the line bends this way at one of its points. At its tip, the point before that counts.
spec fn bends_at(line: Line, point: Int, turn: Turn) -> Bool {
  at = min(point, line.points.size - 2)
  if at < 1 { return false }
  bend = area(line.points[at - 1], line.points[at], line.points[at + 1])
  if turn is :clockwise { bend > 0 } else { bend < 0 }
}

spec fn waves(line: Line, turn: Turn) -> Bool {
  bends_at(line, 1, turn)
    and (any i in 2..line.points.size { bends_at(line, i, turn.opposite()) })
    and every i in 2..line.points.size {
      is_smooth(line.points[i - 2], line.points[i - 1], line.points[i])
    }
}

// Two runners that make one smooth line through the point that they start from.
spec fn are_back_to_back(first: Stem, second: Stem) -> Bool {
  first.kind is :runner
    and second.kind is :runner
    and first.line.points[0] == second.line.points[0]
    and is_smooth(first.line.points[1], second.line.points[0], second.line.points[1])
}

spec fn starts_on(line: Line, parent: Stem, point: Int) -> Bool {
  1 <= point < parent.line.points.size and line.points[0] == parent.line.points[point]
}

spec fn branches_from(child: Stem, parent: Stem, point: Int) -> Bool {
  bends_at(parent.line, point, child.turn.opposite())
    and starts_on(child.line, parent, point)
    and is_smooth(parent.line.points[point - 1], child.line.points[0], child.line.points[1])
}

pub fn Vine.new(take ground: Ground) -> Vine {
  claim result.ground == old ground and result.stems.is_empty() and result.stalks.is_empty()

  Vine { ground, stems: [], stalks: [] }
}

// Returns false, and changes nothing, if the stem would break a rule.
pub fn Vine.add(edit self, stem: Stem) -> Bool {
  claim @stems == if result { old @stems + [stem] } else { old @stems }
  claim @ground == old @ground and @stalks == old @stalks

  is_allowed = @is_attached(stem)
    and (if stem.kind is :curl { bends_one_way(stem) } else { bends_both_ways(stem) })
    and stem.line.misses_itself()
    and @ground.has_room_for(stem.line)
    and @stems.all(other => stem.line.misses(other.line))
    and @stalks.all(stalk => stalk.line.misses(stem.line))
  if is_allowed { @stems.push(stem) }
  is_allowed
}

// Returns false, and changes nothing, if the stalk would break a rule.
pub fn Vine.add_stalk(edit self, stalk: Stalk) -> Bool {
  claim @stalks == if result { old @stalks + [stalk] } else { old @stalks }
  claim @ground == old @ground and @stems == old @stems

  Stalk { line, fork } = stalk
  parent = @stems.get(fork.parent) else return false
  is_allowed = 1 <= fork.point < parent.line.points.size
    and line.points[0] == parent.line.points[fork.point]
    and line.misses_itself()
    and @ground.has_room_for(line)
    and @stems.all(stem => line.misses(stem.line))
    and @stalks.all(other => line.misses(other.line))
  if is_allowed { @stalks.push(stalk) }
  is_allowed
}

fn Ground.has_room_for(self, line: Line) -> Bool {
  claim if result { is_in_margins(line, self) }

  line.points.all(point => 0 < point.x < @far_corner.x and 0 < point.y < @far_corner.y)
    and @blocks.all(block => winding.keeps_out(line, block))
}

fn Vine.is_attached(self, stem: Stem) -> Bool {
  fork = stem.fork else return @may_start_at_root(stem)
  parent = @stems.get(fork.parent) else return false
  1 <= fork.point < parent.line.points.size
    and turn_at(parent.line, fork.point) == stem.turn.opposite()
    and runs_on(parent.line.piece(fork.point), stem.line.piece(1))
}

fn Vine.may_start_at_root(self, stem: Stem) -> Bool {
  claim if result { @stems.is_empty() or are_back_to_back(@stems[0], stem) }

  if stem.line.points[0] != @ground.root { return false }
  first = @stems.first() else return true
  first.kind is :runner
    and stem.kind is :runner
    and (every i in 1..@stems.size { @stems[i].fork is not none })
    and runs_on(Piece { from: first.line.points[1], to: first.line.points[0] }, stem.line.piece(1))
}

// The way that a line bends at one of its points, or just before its tip. None if it's straight.
fn turn_at(line: Line, point: Int) -> Turn? {
  claim every turn: Turn { (result == turn) == bends_at(line, point, turn) }

  at = min(point, line.points.size - 2)
  if at < 1 { return none }
  bend = line.piece(at).cross(line.piece(at + 1))
  if bend > 0 { :clockwise } else if bend < 0 { :counterclockwise } else { none }
}

fn runs_on(first: Piece, second: Piece) -> Bool {
  claim result == (second.from == first.to and is_smooth(first.from, first.to, second.to))

  ahead = first.dot(second)
  second.from == first.to and ahead > 0 and 4 * first.cross(second).abs() <= ahead
}

fn bends_one_way(stem: Stem) -> Bool {
  claim result == winds(stem.line, stem.turn)

  line = stem.line
  line.points.size >= 3 and every i in 2..line.points.size {
    line.piece(i - 1).cross(line.piece(i)).sign() == stem.turn.sign
  }
}

fn bends_both_ways(stem: Stem) -> Bool {
  claim result == waves(stem.line, stem.turn)

  line = stem.line
  turn_at(line, 1) == stem.turn
    and (any i in 2..line.points.size { turn_at(line, i) == stem.turn.opposite() })
    and every i in 2..line.points.size { runs_on(line.piece(i - 1), line.piece(i)) }
}
