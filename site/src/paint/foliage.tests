test "a tap picks a leaf by its middle, its tip or either lobe, but not by the air around it" {
  for id, leaf in vine.leaves {
    for offset in [vec2(0, 0), vec2(12, 0), vec2(-7, 6), vec2(-7, -6), vec2(-2, 7), vec2(-2, -7)] {
      expect leaf_at(leaf.place(offset)) == id
    }

    expect leaf_at(leaf.place(vec2(18, 0))) != id and leaf_at(leaf.place(vec2(0, 12))) != id
  }

  expect leaf_at(vine.nest) is none and leaf_at(vec2(-500, 900)) is none
}
