import vectors { vec2 }
import ./growth
import ./helpers { small_page }
import ./page { Block }

fn in_leaf(page: Page) -> (Plant, List<Leaf>) {
  var rng = random.new(1)
  var plant = growth.grow(page, edit rng, is_wary: true)
  var room = copy plant.room
  leaves = fill(page, edit plant, edit room, none, edit rng)
  (plant, leaves)
}

fn length_of(leaf: Leaf) -> F64 {
  outline = leaf.blade.shape.outline
  outline.map(point => (point - outline[0]).length()).max() else panic("an outline has points")
}

const column = Page { ..small_page, blocked: [:rect(45, 0, 55, 140)] }

test "every leaf hangs from a stem by its stalk, and the largest come first" {
  (plant, leaves) = in_leaf(Page { ..column, leaves: [LeafKind { shape: "laurel" }] })
  expect leaves.size > 20 and (length_of(leaves[0]) - 11.0).abs() < 1e-6
  for i, leaf in leaves {
    expect plant.vine.stalks[i].line.points == leaf.stalk.map(plane.to_point)
    expect plant.vine.stems.any(curl => curl.line.points.has(plane.to_point(leaf.stalk[0])))
    expect (leaf.stalk[leaf.stalk.size - 1] - leaf.blade.shape.outline[0]).length() < 1e-6
    expect i == 0 or length_of(leaf) < length_of(leaves[i - 1]) + 1e-6
  }
}

test "a broad leaf gets its share beside a slender one" {
  kinds: List<LeafKind> = [
    LeafKind { shape: "laurel", color: "#111" },
    LeafKind { shape: "ivy", color: "#222" },
  ]
  leaves = in_leaf(Page { ..column, leaves: kinds }).1
  for color in ["#111", "#222"] {
    expect leaves.count(leaf => leaf.blade.color == color) > leaves.size / 5
  }
}

test "a pocket that's too small for a curl gets leaves" {
  // The blocks leave a slot that opens at x = 36, and is 9 mm high inside their gaps.
  blocked: List<Block> = [:rect(36, 0, 64, 58), :rect(36, 72, 64, 68)]
  (plant, leaves) = in_leaf(Page { ..small_page, blocked, smallest_curl: 16, leaf_length: 8 })
  expect plant.vine.stems.all(curl => curl.line.points.all(point => point.x < 36_000))
  expect leaves.any(leaf => leaf.blade.shape.outline.any(point => point.x > 36.0))
}

test "a leaf doesn't swallow a speck of text" {
  specks = List.filled_by(30, i => vec2(F64(40 + i % 3 * 7), F64(20 + i / 3 * 11)))
  blocked = specks.map(speck => Block.circle(speck.x, speck.y, 0.1))
  (_, leaves) =
    in_leaf(Page { ..small_page, blocked, text_gap: 0.1, smallest_curl: 20, leaf_length: 18 })
  for speck in specks {
    expect not leaves.any(leaf => plane.surrounds(leaf.blade.shape.outline, speck))
  }
}

test "with no kinds of leaf the pockets stay bare" {
  expect in_leaf(Page { ..column, leaves: [] }).1.is_empty()
}
