test "the third tenant of one leaf isn't named after the first of another" {
  first = Caterpillar { leaf: 0, number: 0, temper: :wary }
  third = Caterpillar { leaf: 3, number: 3 + 2 * 13, temper: :wary }
  expect name_of(first) != name_of(third)
}

test "a leaf's tenants take three names in turn" {
  tenants = List.filled_by(4, k => Caterpillar { leaf: 12, number: 12 + k * 13, temper: :wary })
  expect tenants.map(name_of) == ["Betony", "Privet", "Saffron", "Betony"]
}
