// The vine's stems, and the rules that they keep. The search in growth.stet only proposes curls:
// `Vine.add` decides, so the search is free to change.
import ./exact { Piece, Point }
import ./line { Line, never_touch, never_touches_itself }

// As seen on the page. Since y runs down, a clockwise turn increases the angle.
pub table Turn     | sign: Int {
  clockwise        | 1
  counterclockwise | -1
}

pub fn Turn.opposite(self) -> Turn {
  if self is :clockwise { :counterclockwise } else { :clockwise }
}

// A place on a curl's stem: the curl's number, and the number of one of its points.
pub data Fork { parent: Int, point: Int }

// The stem is the center line, from the fork (or the root) to the eye of the spiral.
pub data Curl { stem: Line, turn: Turn, fork: Fork? }

pub type Vine {
  pub readonly root: Point,
  pub readonly fences: List<Line>,  // the outlines of the blocked areas and of the page
  pub readonly curls: List<Curl>,
}
  // Stems never cross or touch, but for a branch's starting on its parent.
  claim every i, curl in @curls {
    every j in 0..i { never_touch(curl.stem, @curls[j].stem) }
  }
  claim every curl in @curls { never_touches_itself(curl.stem) }
  // No stem reaches the edge of the text or of the page.
  claim every curl in @curls {
    every fence in @fences { never_touch(curl.stem, fence) }
  }
  // A curl's `turn` is the way that its stem really bends, all along.
  claim every curl in @curls { winds(curl.stem, curl.turn) }
  // The first curl starts at the root, and each other one branches from an earlier one.
  claim every i, curl in @curls {
    if curl.fork is some(fork) {
      0 <= fork.parent < i and branches_from(curl, @curls[fork.parent], fork.point)
    } else {
      i == 0 and curl.stem.points[0] == @root
    }
  }

// Twice the area of the triangle a, b, c, which is over 0 if they go around it clockwise.
spec fn area(a: Point, b: Point, c: Point) -> Int {
  (b.x - a.x) * (c.y - b.y) - (b.y - a.y) * (c.x - b.x)
}

// Whether a line from a through b to c changes its heading by at most about 14 degrees at b.
spec fn is_smooth(a: Point, b: Point, c: Point) -> Bool {
  ahead = (b.x - a.x) * (c.x - b.x) + (b.y - a.y) * (c.y - b.y)
  ahead > 0 and -ahead <= 4 * area(a, b, c) <= ahead
}

spec fn winds(stem: Line, turn: Turn) -> Bool {
  stem.points.size >= 3 and every i in 2..stem.points.size {
    bend = area(stem.points[i - 2], stem.points[i - 1], stem.points[i])
    if turn is :clockwise { bend > 0 } else { bend < 0 }
  }
}

spec fn branches_from(child: Curl, parent: Curl, point: Int) -> Bool {
  child.turn != parent.turn
    and 1 <= point < parent.stem.points.size
    and child.stem.points[0] == parent.stem.points[point]
    and is_smooth(parent.stem.points[point - 1], child.stem.points[0], child.stem.points[1])
}

pub fn Vine.new(root: Point, take fences: List<Line>) -> Vine {
  claim result.root == root and result.fences == old fences and result.curls.is_empty()

  Vine { root, fences, curls: [] }
}

// Returns false, and changes nothing, if the curl would break a rule.
pub fn Vine.add(edit self, curl: Curl) -> Bool {
  claim @curls == if result { old @curls + [curl] } else { old @curls }
  claim @root == old @root and @fences == old @fences

  is_allowed = @is_attached(curl)
    and bends_one_way(curl)
    and curl.stem.misses_itself()
    and @fences.all(fence => curl.stem.misses(fence))
    and @curls.all(other => curl.stem.misses(other.stem))
  if is_allowed { @curls.push(curl) }
  is_allowed
}

fn Vine.is_attached(self, curl: Curl) -> Bool {
  fork = curl.fork else return @curls.is_empty() and curl.stem.points[0] == @root
  parent = @curls.get(fork.parent) else return false
  curl.turn == parent.turn.opposite()
    and 1 <= fork.point < parent.stem.points.size
    and runs_on(parent.stem.piece(fork.point), curl.stem.piece(1))
}

fn runs_on(first: Piece, second: Piece) -> Bool {
  ahead = first.dot(second)
  second.from == first.to and ahead > 0 and 4 * first.cross(second).abs() <= ahead
}

fn bends_one_way(curl: Curl) -> Bool {
  claim result == winds(curl.stem, curl.turn)

  stem = curl.stem
  stem.points.size >= 3 and every i in 2..stem.points.size {
    stem.piece(i - 1).cross(stem.piece(i)).sign() == curl.turn.sign
  }
}
