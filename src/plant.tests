import ./helpers { grown, line_through, small_page }

fn Plant.grows_from(self, curl: Int, ancestor: Int) -> Bool {
  curl == ancestor or (@vine.stems[curl].fork is some(fork) and @grows_from(fork.parent, ancestor))
}

test "cutting back takes off one curl and all that grows from it, and leaves the rest as it was" {
  layout = Page { ..small_page, blocked: [:rect(32, 30, 36, 76)] }
  plant = grown(layout)
  for cut in 0..plant.shoots.size {
    kept = List.filled_by(plant.shoots.size, i => i).filter(i => not plant.grows_from(i, cut))
    rest = plant.cut_back(layout, cut)
    expect rest.vine.stems.map(curl => copy curl.line)
      == kept.map(i => copy plant.vine.stems[i].line)
    expect rest.shoots.map(shoot => copy shoot.widths) == kept.map(i => copy plant.shoots[i].widths)
    expect rest.room.holds_disc(plant.curl(cut).spot.center, 1.0)
  }
}

test "the vine is held to the page's own root, size and blocks" {
  ground = ground_of(Page { ..small_page, blocked: [:rect(32, 30, 36.5, 76)] })
  expect (ground.root.x, ground.root.y) == (14_000, 126_000)
  expect (ground.far_corner.x, ground.far_corner.y) == (100_000, 140_000)
  corners = [(32_000, 30_000), (68_500, 30_000), (68_500, 106_000), (32_000, 106_000)]
  expect ground.blocks.size == 1
  expect ground.blocks[0].points == line_through(corners + [corners[0]]).points
}
