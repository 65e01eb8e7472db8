fn shown(text: Str) -> Text {
  lines = read(text) catch e { return "{e}" }
  lines
    .map(
      line => line
        .map(point => "{(point.x * 1e6).round() / 1e6},{(point.y * 1e6).round() / 1e6}")
        .join(" ")
    )
    .join("; ")
}

test "straight commands, absolute and relative" {
  expect shown("M1 2 L3 4 H5 V6 Z") == "1,2 3,4 5,4 5,6 1,2"
  expect shown("m1,2 2,2 h2 v2 z m1 1 l1 0") == "1,2 3,4 5,4 5,6 1,2; 2,3 3,3"
  expect shown("M1-2.5.5 1e1") == "1,-2.5 0.5,10"
  expect shown("") == "" and shown("M1 1") == ""
}

test "short forms of curves equal their long forms" {
  expect shown("M1 1 c0 5 5 5 5 0 s5-5 5 0") == shown("M1 1 C1 6 6 6 6 1 C6-4 11-4 11 1")
  expect shown("M1 1 q3 6 6 0 t6 0") == shown("M1 1 C3 5 5 5 7 1 Q10-5 13 1")
  expect shown("M1 1 L2 1 S5 5 6 1") == shown("M1 1 L2 1 C2 1 5 5 6 1")
}

test "a curve's pieces follow it closely" {
  // This is the parabola y = x * x.
  points = read("M0 0 Q0.5 0 1 1")[0]
  expect points[points.size - 1] == vec2(1.0, 1.0)
  for piece in plane.segments(points) {
    middle = piece.from.mix(piece.to, 0.5)
    expect (middle.y - middle.x * middle.x).abs() < 0.002
  }
}

test "a mistake is reported with its place" {
  expect shown("L1 1") == "a path has to begin with M, on line 1, column 1"
  expect shown("M1 1 L2") == "expected a number, on line 1, column 8"
  expect shown("M1 1e99") == "this number is too large, on line 1, column 4"
  expect shown(each("M0 0 A1 1 0 0 0 2 2", "M0 0Z1 1"))
    == "expected one of the commands M, L, H, V, C, S, Q, T and Z, on line 1, column 6"
}

test "any jumble of a path's characters is read or refused" (picks: List<u8>) {
  alphabet = "MmLlHhVvCcSsQqTtZzA  ,,--..e001122334455"
  var text = "M0 0"
  for pick in picks { text.push_char(Char(alphabet[pick % 40])) }
  lines = read(text) catch _ { return }
  expect lines.all(line => line.size >= 2 and line.all(point => point.is_finite()))
}
