// The shape of a leaf or a petal, which is one of those below or one that the calligrapher drew.
import vectors { vec2 }
import ./path_data
import ./plane { Segment, Vec }

// The outline is closed, and begins where the shape is attached. Veins are lines drawn on it.
pub data Shape { outline: List<Vec>, veins: List<List<Vec>> }

pub data Figure { shape: Shape, color: Text }

table Stock | path: Str {
  laurel    | "M0 0 C16-24 56-25 74-12 Q88-3 100 6 C80 8 72 22 44 21 C24 20 8 12 0 0 M0 0 Q40-5 80 0"
  ivy       | "M0 0 C-14-12-10-34 6-40 Q22-46 34-54 C42-42 42-32 40-22 C60-24 74-8 88 0 C74 8 60 24 40 22 C42 32 42 42 34 54 Q22 46 6 40 C-10 34-14 12 0 0 M0 0 H62 M4 0 Q18-14 25-36 M4 0 Q18 14 25 36"
  heart     | "M0 0 C-16-18 0-44 28-40 C58-35 70-8 96 2 C68 10 56 38 28 40 C0 42-16 18 0 0 M0 0 Q34-3 68 1 M12-1 Q24-8 34-22 M12-1 Q24 7 34 21"
  oak       | "M0 0 Q8-2 12-10 C18-24 34-22 30-9 C38-36 62-32 52-11 C66-32 86-22 74-9 C90-16 100-8 100 0 C100 8 90 16 74 9 C86 22 66 32 52 11 C62 32 38 36 30 9 C34 22 18 24 12 10 Q8 2 0 0 M0 0 H82"
  round     | "M0 0 C20-22 50-52 78-42 C98-34 102-12 94 0 C102 12 98 34 78 42 C50 52 20 22 0 0 M30 0 H58"
  pointed   | "M0 0 C24-34 66-40 100 0 C66 40 24 34 0 0 M30 0 H66"
  slender   | "M0 0 C30-8 60-20 84-17 C105-14 105 14 84 17 C60 20 30 8 0 0"
}

pub data BadShape { reason: Text }

// Reads a stock shape's name, or path data whose first subpath is the outline. The result is
// attached at (0, 0), and its tip is at (1, 0), whatever size and way up it was drawn.
pub fn read(text: Str) -> Shape {
  is_word = text.bytes.all(byte => byte.is_letter())
  source = if Stock.from_name(text) is some(stock) {
    stock.path
  } else if is_word {
    fail BadShape {
      reason: "expected path data or one of {Stock.all.map(stock => stock.name).join(", ")}",
    }
  } else {
    text
  }

  lines = path_data.read(source) catch e { fail BadShape { reason: "{e}" } }

  var outline = lines.first() else fail BadShape { reason: no_area }
  base = outline[0]
  if outline[outline.size - 1] != base { outline.push(base) }
  tip = outline.max_by(point => (point - base).length()) else panic("an outline has points")
  axis = tip - base
  drawn = Shape { outline, veins: lines[1..] }
  if not (drawn.area() > 1e-6 * axis.length_squared() and axis.length() > 1e-9) {
    fail BadShape { reason: no_area }
  }

  drawn.moved(
    point => vec2(axis.dot(point - base), axis.cross(point - base)) / axis.length_squared()
  )
}

const no_area = "its outline encloses nothing"

// A shape from `read`, attached at `base` and with its tip at `base + axis`.
pub fn Shape.placed(self, base: Vec, axis: Vec, is_mirrored: Bool = false) -> Shape {
  across = if is_mirrored { -axis.perpendicular() } else { axis.perpendicular() }
  @moved(point => base + axis * point.x + across * point.y)
}

// The areas of the triangles that fan out from the base. Where the outline doubles back, as a
// figure of eight does, they're all added, so that they can't cancel out.
pub fn Shape.area(self) -> F64 {
  base = @outline[0]
  plane.segments(@outline).sum(side => (side.from - base).cross(side.to - base).abs()) / 2.0
}

// How far the shape gets from its base. A vein, such as a stamen, may go past the tip.
pub fn Shape.reach(self) -> F64 {
  points = @outline + @veins.flat_map(vein => copy vein)
  points.map(point => (point - points[0]).length()).max() else panic("an outline has points")
}

// How far a shape from `read` reaches back past its base, as a share of its length.
pub fn Shape.overhang(self) -> F64 {
  @footprint().map(line => -line.to.x).max() else panic("an outline has sides")
}

// The lines that the shape needs room for. They tie each vein to the base, or one that's drawn
// apart from the outline could land wholly inside something else without crossing it.
pub fn Shape.footprint(self) -> List<Segment> {
  plane.segments(@outline) + @veins.flat_map(vein => plane.segments([@outline[0]] + vein))
}

fn Shape.moved(self, move: fn(Vec) -> Vec) -> Shape {
  Shape {
    outline: @outline.map(point => move(point)),
    veins: @veins.map(vein => vein.map(point => move(point))),
  }
}
