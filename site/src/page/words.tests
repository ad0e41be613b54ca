fn told(outcome: events.Outcome) -> Text {
  headline(Event { who: Caterpillar { leaf: 1, number: 40, temper: :wary }, outcome })
}

expect told(:opened(61)) == "Vetch opened into 61 butterflies."
expect told(:defended(3)) == "Vetch's 3 guards drove off a wasp."
expect told(:taken(0)) == "A wasp took Vetch, who had no steady guard."
expect told(:taken(1)) == "A wasp got past 1 guard and took Vetch."

test "the third tenant of one leaf isn't named after the first of another" {
  first = Caterpillar { leaf: 0, number: 0, temper: :wary }
  third = Caterpillar { leaf: 3, number: 3 + 2 * 13, temper: :wary }
  expect name_of(first) != name_of(third)
}

test "a leaf's tenants take three names in turn" {
  tenants = List.filled_by(4, k => Caterpillar { leaf: 12, number: 12 + k * 13, temper: :wary })
  expect tenants.map(name_of) == ["Betony", "Privet", "Saffron", "Betony"]
}
