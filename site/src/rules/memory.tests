fn memory_of(notes: [Note]) -> Memory {
  var memory = Memory()
  for note in notes { memory.learn(note) }
  memory
}

test "fresh news of a stop replaces what she knew, and stale news doesn't" {
  var memory = memory_of([Note { stop: :leaf(1), rate: 5, age: 3 }])
  memory.learn(Note { stop: :leaf(1), rate: 2, age: 1 })
  memory.learn(Note { stop: :leaf(1), rate: 6, age: 2 })
  expect memory.notes == [Note { stop: :leaf(1), rate: 2, age: 1 }]
}

test "she keeps the three stops that pay best" {
  memory = memory_of([
    Note { stop: :leaf(0), rate: 2 },
    Note { stop: :leaf(1), rate: 1 },
    Note { stop: :puddle(7), rate: 4 },
    Note { stop: :leaf(2), rate: 3 },
  ])
  expect memory.notes.map(note => Int(note.rate)) == [4, 3, 2]
  expect memory.favorite()?.stop == Stop.puddle(7)
}

test "a stop that pays nothing is no favorite" {
  expect memory_of([Note { stop: :leaf(0), rate: 0 }]).favorite() is none
}

test "a note lasts eight beats" {
  var memory = memory_of([Note { stop: :leaf(0), rate: 2 }])
  for _ in 0..8 * 60 - 1 { memory.fade() }
  expect memory.notes.size == 1
  memory.fade()
  expect memory.notes.is_empty()
}

test "only a higher rate somewhere else is better" {
  memory = memory_of([Note { stop: :leaf(0), rate: 5 }, Note { stop: :leaf(1), rate: 3 }])
  expect memory.knows_better(:leaf(0), 2)
  expect not memory.knows_better(:leaf(0), 3)
}
