fn refusal(text: Str) -> Text {
  _ = read(text) catch e { return e.reason }
  "accepted"
}

test "a drawn shape is closed, and turned and scaled to lie along the x axis" {
  shape = read("M10 20 L11 19 L10 16 L8 19 M10 20 V18")
  expect shape.outline
    == [vec2(0.0, 0.0), vec2(0.25, 0.25), vec2(1.0, 0.0), vec2(0.25, -0.5), vec2(0.0, 0.0)]
  expect shape.veins == [[vec2(0.0, 0.0), vec2(0.5, 0.0)]]

  expect shape.placed(vec2(10.0, 20.0), vec2(0.0, -4.0)).outline[3] == vec2(8.0, 19.0)
  expect shape.placed(vec2(10.0, 20.0), vec2(0.0, -4.0), true).outline[3] == vec2(12.0, 19.0)
}

test "a stock shape is 1 long, and its veins lie on it" {
  shape = read(each(Stock.all).name)
  expect shape.outline.all(point => point.length() < 1.000001)
  expect shape.veins.all(vein => vein[1..].all(point => plane.surrounds(shape.outline, point)))
}

test "what isn't a shape is refused" {
  expect refusal(each("maple", ""))
    == "expected path data or one of laurel, ivy, heart, oak, round, pointed, slender"
  expect refusal(each("M0 0", "M0 0 H5", "M0 0 H0", "M0 0 h1e-200 v1e-200"))
    == "its outline encloses nothing"
  expect refusal("M0 0 L") == "expected a number, on line 1, column 7"
}
