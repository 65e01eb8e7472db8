import ./helpers { page_file, small_page }

// Reads the small page's size and root, and these other members.
fn page_with(members: [Str]) -> Page {
  read(page_file([`"width": 100, "height": 140, "root": [14, 126]`] + members))
}

fn refusal(members: [Str]) -> Text {
  _ = page_with(members) catch e { return e.message }
  "accepted"
}

// The checks on the SVG take their gaps from the Page, so they wouldn't notice a wrong one.
test "the gaps are those that were given, or else the ones that README.md lists" {
  usual = page_with([`"blocked": []`])
  expect [usual.border, usual.text_gap, usual.gap, usual.curl_gap] == [8.0, 2.5, 0.8, 3.5]
  given = page_with([`"blocked": [], "border": 4, "text_gap": 3, "gap": 2, "curl_gap": 1`])
  expect [given.border, given.text_gap, given.gap, given.curl_gap] == [4.0, 3.0, 2.0, 1.0]
}

// Most other tests make their pages as values.
test "each member of a page file is read as it's given" {
  expect page_with([`"blocked": []`]) == small_page

  given = page_with([
    `"blocked": [{"rect": [1, 2, 3, 4]}, {"circle": [5, 6, 7]}, {"polygon": [[0, 0], [8, 0], [0, 9]]}]`,
    `"largest_curl": 20, "smallest_curl": 6, "stem_width": 0.7, "leaf_length": 5`,
    `"leaves": [{"shape": "oak", "color": "#123"}]`,
    `"flowers": [{"petal": "round", "petals": 7, "color": "#456", "heart_color": "#789"}]`,
    `"stem_color": "#abc", "paper_color": "#def"`,
  ])
  expect given == Page {
    ..small_page,
    blocked: [:rect(1, 2, 3, 4), :circle(5, 6, 7), :polygon([(0, 0), (8, 0), (0, 9)])],
    largest_curl: 20,
    smallest_curl: 6,
    stem_width: 0.7,
    leaf_length: 5,
    leaves: [LeafKind { shape: "oak", color: "#123" }],
    flowers: [Flower { petal: "round", petals: 7, color: "#456", heart_color: "#789" }],
    stem_color: "#abc",
    paper_color: "#def",
  }

  bare = page_with([`"blocked": [], "leaves": [], "flowers": []`])
  expect bare == Page { ..small_page, leaves: [], flowers: [] }
}

test "each kind of block becomes a closed outline" {
  outlines = page_with([
    `"blocked": [{"rect": [1, 2, 3, 4]}, {"polygon": [[0, 0], [5, 0], [0, 5.5]]}]`,
  ]).block_outlines()
  corners = outlines.map(outline => outline.map(corner => "{corner.x},{corner.y}").join(" "))
  expect corners == ["1,2 4,2 4,6 1,6 1,2", "0,0 5,0 0,5.5 0,0"]
}

test "a circle's outline holds the whole circle, and little more" {
  outline = page_with([`"blocked": [{"circle": [50, 60, 20]}]`]).block_outlines()[0]
  for degrees in 0..360 {
    toward = direction(F64(degrees).to_radians())
    expect plane.surrounds(outline, vec2(50.0, 60.0) + toward * 19.9999)
    expect not plane.surrounds(outline, vec2(50.0, 60.0) + toward * 20.02)
  }
}

test "a mistake in the page is named" {
  expect refusal([`"blocked": [{"rect": [1, 2, -3, 4]}]`])
    == `"blocked[0].rect[2]": must be from 0.1 to 10000`
  expect refusal([`"blocked": [{"polygon": [[0, 0], [5, 0]]}]`])
    == `"blocked[0].polygon": needs at least 3 corners`
  expect refusal([`"blocked": [], "gap": "NaN"`]) == `"gap": must be from 0.1 to 10000`
  expect refusal([`"blocked": [], "gaps": 1`])
    == "line 1: gaps isn't allowed here. Did you mean gap?"
  expect refusal([`"blocked": [], "largest_curl": 5`]).contains("above its largest_curl")
  expect refusal([`"blocked": [], "stem_color": "green"`])
    == `"stem_color": must be a color such as #3f7a4a`
  expect refusal([`"blocked": [], "flowers": [{"petal": "M0 0 H1"}]`])
    == `"flowers[0].petal": its outline encloses nothing`
  expect refusal([`"gap": 1`]) == `"blocked": is needed`
}

test "runners are off unless they're asked for, by true and nothing else" {
  expect not page_with([`"blocked": []`]).runners
  expect not page_with([`"blocked": [], "runners": false`]).runners
  expect page_with([`"blocked": [], "runners": true`]).runners
  wrong = each(`"yes"`, `"true"`, "1", "0", "null", "[]")
  expect refusal([`"blocked": []`, "\"runners\": {wrong}"]).contains("runners")
}

test "a pen is a number from 0.1 to 2, or is left out" {
  expect page_with([`"blocked": []`]).pen_width is none
  expect page_with([`"blocked": [], "pen_width": null`]).pen_width is none
  expect page_with([`"blocked": [], "pen_width": 0.1`]).pen_width == 0.1
  expect page_with([`"blocked": [], "pen_width": 2`]).pen_width == 2.0
  wrong = each("0.09", "2.01", "0", "-0.5", "1e999", `"0.5"`, `"fine"`, `"NaN"`, "true", "[]")
  expect refusal([`"blocked": []`, "\"pen_width\": {wrong}"]).contains("pen_width")
}
