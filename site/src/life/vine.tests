import ../rules/terms { LeafId, leaf_count }

test "there's a leaf for each caterpillar, inside the garden and clear of the others" {
  expect leaves.size == leaf_count
  for k, leaf in leaves {
    expect 10 < leaf.center.x < 150 and 10 < leaf.center.y < 85
    expect leaves[..k].all(other => (other.center - leaf.center).length() > 22)
  }
}

test "an ant can walk from any leaf to any other, in short steps" (from: LeafId, to: LeafId) {
  var here = leaves[from].joint
  for _ in 0..120 {
    next = next_joint(here, leaves[to].joint)
    expect (joints[next].at - joints[here].at).length() < 3
    here = next
  }

  expect here == leaves[to].joint
}

test "the way home only leads down" (leaf: LeafId) {
  var here = leaves[leaf].joint
  for _ in 0..joints[here].depth { here = next_joint(here, 0) }
  expect joints[here].at == nest
}
