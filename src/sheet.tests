// Reads an SVG back into the parts of a vine, knowing only the order that they're drawn in.
import ./ruler { Trace, Xy, bend, polygon_of, trace_of }

// The curls and runners come first, in the order of their blooms. The stalks follow, in the order
// of their leaves.
pub data Sheet { stems: List<Stem>, leaves: List<Leaf>, blooms: List<Bloom> }

// `middle` runs between the outline's two edges. `widths` measures the stem across at each point of
// that, and `slices` cuts it there.
pub data Stem { outline: Trace, middle: List<Xy>, widths: List<F64>, slices: List<Trace> }

// The blade, and then its veins.
pub data Leaf { parts: List<Trace> }

// A flower is its petals and then a round heart, and a berry is a disc alone.
pub data Bloom { parts: List<Trace>, center: Xy, radius: F64 }

pub fn read(picture: Str) -> Sheet {
  Sheet {
    stems: layer_in(picture, "stems").map(stem_of),
    leaves: leaves_in(picture),
    blooms: blooms_in(picture),
  }
}

// How many are curls or runners.
pub fn Sheet.stem_count(self) -> Int { @stems.size - @leaves.size }

pub fn Sheet.curl_count(self) -> Int { @stem_count() - @runners().size }

pub fn Sheet.runners(self) -> List<Stem> {
  @stems[..@stem_count()].filter(stem => stem.is_runner())
}

// How many degrees it turns at each point of its middle, from the second. Clockwise is over 0.
pub fn Stem.bends(self) -> List<F64> {
  List.filled_by(@middle.size - 2, i => bend(@middle[i], @middle[i + 1], @middle[i + 2]))
}

pub fn Stem.is_runner(self) -> Bool {
  bends = @bends()
  bends.any(degrees => degrees > 0.0) and bends.any(degrees => degrees < 0.0)
}

// Its middle, cut wherever it changes from bending one way to the other.
pub fn Stem.arcs(self) -> List<List<Xy>> {
  bends = @bends()
  var arcs = List<List<Xy>>(), first = 0
  for i in 1..bends.size {
    if (bends[i] > 0.0) != (bends[i - 1] > 0.0) {
      arcs.push(@middle[first..=i])
      first = i
    }
  }

  arcs + [copy @middle[first..]]
}

pub fn Stem.tip(self) -> Xy { @middle[@middle.size - 1] }

pub fn Sheet.outlines(self) -> List<Trace> { @stems.map(stem => copy stem.outline) }

pub fn Sheet.traces(self) -> List<Trace> {
  @outlines()
    + @leaves.flat_map(leaf => copy leaf.parts)
    + @blooms.flat_map(bloom => copy bloom.parts)
}

// The value of this attribute, for each element that has it.
pub fn attributes_in(picture: Str, name: Str) -> List<Text> {
  picture.split_text(" {name}='").list()[1..].map(rest => "{rest.cut('\'').0}")
}

pub fn paths_in_layer(picture: Str, name: Str) -> List<Text> {
  attributes_in(picture.split_text("<g id='{name}'").list()[1].cut_text("</g>").0, "d")
}

pub fn stroke_of_layer(picture: Str, name: Str) -> F64 {
  number(attributes_in(picture.split_text("<g id='{name}'").list()[1], "stroke-width")[0])
}

pub fn number(word: Str) -> F64 { word.to_float() else panic("not a number") }

fn layer_in(picture: Str, name: Str) -> List<Trace> {
  paths_in_layer(picture, name).map(path => {
    points = path.trim_prefix("M").trim_suffix("Z").words().map(pair => {
      (x, some(y)) = pair.cut(',') else panic("not a pair")
      Xy { x: number(x), y: number(y) }
    })

    // The ruler doesn't measure the side that a Z would add.
    expect not path.ends_with("Z") or points[0] == points[points.size - 1]
    trace_of(points, path.ends_with("Z"))
  })
}

// An outline goes out along one edge and comes back along the other, and each of its round ends has
// five more points.
fn stem_of(outline: Trace) -> Stem {
  points = outline.points
  count = (points.size - 11) / 2
  out = points[..count]
  tip = points[count..count + 5]
  back = points[count + 5..2 * count + 5].reversed()
  slices = List.filled_by(count - 1, i => {
    end: List<Xy> = if i == count - 2 { tip } else { [] }
    polygon_of([out[i], out[i + 1]] + end + [back[i + 1], back[i]])
  })

  middle = List.filled_by(count, i => out[i].halfway_to(back[i]))
  Stem { outline, middle, widths: List.filled_by(count, i => out[i].distance(back[i])), slices }
}

fn leaves_in(picture: Str) -> List<Leaf> {
  var leaves = List<Leaf>()
  for part in layer_in(picture, "leaves") {
    if part.is_closed { leaves.push(Leaf { parts: [] }) }
    leaves[leaves.size - 1].parts.push(part)
  }

  leaves
}

fn is_disc(trace: Trace) -> Bool {
  radius = (trace.high.x - trace.low.x) / 2.0
  trace.is_closed
    and trace.points.all(point => (point.distance(trace.middle()) - radius).abs() < 0.003)
}

fn blooms_in(picture: Str) -> List<Bloom> {
  var blooms = List<Bloom>(), parts = List<Trace>()
  for part in layer_in(picture, "flowers") {
    parts.push(part)
    if not is_disc(part) { continue }

    center = part.middle()
    distances = parts.flat_map(trace => trace.points.map(point => point.distance(center)))
    radius = distances.max() else panic("a disc has points")
    blooms.push(Bloom { parts: replace(edit parts, []), center, radius })
  }

  expect parts.is_empty()
  blooms
}
