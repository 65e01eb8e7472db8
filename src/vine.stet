// The vine's stems and stalks, and the rules that they keep. The searches in growth.stet and
// leaves.stet only propose them: this module decides, so the searches are free to change.
import ./exact { Piece, Point }
import ./line { Line, never_touch, never_touches_itself }
import ./winding { lies_outside }

// As seen on the page. Since y runs down, a clockwise turn increases the angle.
pub table Turn     | sign: Int {
  clockwise        | 1
  counterclockwise | -1
}

pub fn Turn.opposite(self) -> Turn {
  if self is :clockwise { :counterclockwise } else { :clockwise }
}

// A place on a curl's stem: the curl's number, and the number of one of its points.
pub data Fork { parent: Int, point: Int }

// The stem is the center line, from the fork (or the root) to the eye of the spiral.
pub data Curl { stem: Line, turn: Turn, fork: Fork? }

// The center line runs from the fork to the base of a leaf.
pub data Stalk { line: Line, fork: Fork }

// What the vine grows on. The page runs from (0, 0) to `far_corner`.
pub data Ground { root: Point, far_corner: Point, blocks: List<Line> }

pub type Vine {
  pub readonly ground: Ground,
  pub readonly curls: List<Curl>,
  pub readonly stalks: List<Stalk>,
}
  // Stems never cross or touch, leaving aside the point that each starts from.
  claim every i, curl in @curls {
    every j in 0..i { never_touch(curl.stem, @curls[j].stem) }
  }
  claim every curl in @curls { never_touches_itself(curl.stem) }
  // No stem is in the text or off the page. Only the root could be on the text's edge.
  claim every curl in @curls { is_in_margins(curl.stem, @ground) }
  // A curl's `turn` is the way that its stem really bends, all along.
  claim every curl in @curls { winds(curl.stem, curl.turn) }
  // The first curl starts at the root, and each other one branches from an earlier one.
  claim every i, curl in @curls {
    if curl.fork is some(fork) {
      0 <= fork.parent < i and branches_from(curl, @curls[fork.parent], fork.point)
    } else {
      i == 0 and curl.stem.points[0] == @ground.root
    }
  }
  // Each stalk starts on a stem, and then touches no stem, not even that one, and no stalk.
  claim every stalk in @stalks {
    0 <= stalk.fork.parent < @curls.size
      and starts_on(stalk.line, @curls[stalk.fork.parent], stalk.fork.point)
  }
  claim every stalk in @stalks {
    every curl in @curls { never_touch(stalk.line, curl.stem) }
  }
  claim every i, stalk in @stalks {
    every j in 0..i { never_touch(stalk.line, @stalks[j].line) }
  }
  claim every stalk in @stalks { never_touches_itself(stalk.line) }
  claim every stalk in @stalks { is_in_margins(stalk.line, @ground) }

spec fn is_in_margins(line: Line, ground: Ground) -> Bool {
  is_on_page = every point in line.points {
    0 < point.x < ground.far_corner.x and 0 < point.y < ground.far_corner.y
  }

  is_on_page
    and every block in ground.blocks { never_touch(line, block) and lies_outside(line, block) }
}

// Twice the area of the triangle a, b, c, which is over 0 if they go around it clockwise.
spec fn area(a: Point, b: Point, c: Point) -> Int {
  (b.x - a.x) * (c.y - b.y) - (b.y - a.y) * (c.x - b.x)
}

// Whether a line from a through b to c changes its heading by at most about 14 degrees at b.
spec fn is_smooth(a: Point, b: Point, c: Point) -> Bool {
  ahead = (b.x - a.x) * (c.x - b.x) + (b.y - a.y) * (c.y - b.y)
  ahead > 0 and -ahead <= 4 * area(a, b, c) <= ahead
}

spec fn winds(stem: Line, turn: Turn) -> Bool {
  stem.points.size >= 3 and every i in 2..stem.points.size {
    bend = area(stem.points[i - 2], stem.points[i - 1], stem.points[i])
    if turn is :clockwise { bend > 0 } else { bend < 0 }
  }
}

spec fn starts_on(line: Line, parent: Curl, point: Int) -> Bool {
  1 <= point < parent.stem.points.size and line.points[0] == parent.stem.points[point]
}

spec fn branches_from(child: Curl, parent: Curl, point: Int) -> Bool {
  child.turn != parent.turn
    and starts_on(child.stem, parent, point)
    and is_smooth(parent.stem.points[point - 1], child.stem.points[0], child.stem.points[1])
}

pub fn Vine.new(take ground: Ground) -> Vine {
  claim result.ground == old ground and result.curls.is_empty() and result.stalks.is_empty()

  Vine { ground, curls: [], stalks: [] }
}

// Returns false, and changes nothing, if the curl would break a rule.
pub fn Vine.add(edit self, curl: Curl) -> Bool {
  claim @curls == if result { old @curls + [curl] } else { old @curls }
  claim @ground == old @ground and @stalks == old @stalks

  is_allowed = @is_attached(curl)
    and bends_one_way(curl)
    and curl.stem.misses_itself()
    and @ground.has_room_for(curl.stem)
    and @curls.all(other => curl.stem.misses(other.stem))
    and @stalks.all(stalk => stalk.line.misses(curl.stem))
  if is_allowed { @curls.push(curl) }
  is_allowed
}

// Returns false, and changes nothing, if the stalk would break a rule.
pub fn Vine.add_stalk(edit self, stalk: Stalk) -> Bool {
  claim @stalks == if result { old @stalks + [stalk] } else { old @stalks }
  claim @ground == old @ground and @curls == old @curls

  Stalk { line, fork } = stalk
  parent = @curls.get(fork.parent) else return false
  is_allowed = 1 <= fork.point < parent.stem.points.size
    and line.points[0] == parent.stem.points[fork.point]
    and line.misses_itself()
    and @ground.has_room_for(line)
    and @curls.all(curl => line.misses(curl.stem))
    and @stalks.all(other => line.misses(other.line))
  if is_allowed { @stalks.push(stalk) }
  is_allowed
}

fn Ground.has_room_for(self, line: Line) -> Bool {
  claim if result { is_in_margins(line, self) }

  line.points.all(point => 0 < point.x < @far_corner.x and 0 < point.y < @far_corner.y)
    and @blocks.all(block => winding.keeps_out(line, block))
}

fn Vine.is_attached(self, curl: Curl) -> Bool {
  fork = curl.fork else return @curls.is_empty() and curl.stem.points[0] == @ground.root
  parent = @curls.get(fork.parent) else return false
  curl.turn == parent.turn.opposite()
    and 1 <= fork.point < parent.stem.points.size
    and runs_on(parent.stem.piece(fork.point), curl.stem.piece(1))
}

fn runs_on(first: Piece, second: Piece) -> Bool {
  ahead = first.dot(second)
  second.from == first.to and ahead > 0 and 4 * first.cross(second).abs() <= ahead
}

fn bends_one_way(curl: Curl) -> Bool {
  claim result == winds(curl.stem, curl.turn)

  stem = curl.stem
  stem.points.size >= 3 and every i in 2..stem.points.size {
    stem.piece(i - 1).cross(stem.piece(i)).sign() == curl.turn.sign
  }
}
