test "a vacancy raises the rate slowly, and a guard walking away raises it at once" {
  expect next_rate(2, Outlook { temper: :steady, steady: 1, beats_held: 3 }) == 2
  expect next_rate(2, Outlook { temper: :steady, steady: 1, beats_held: 4 }) == 3
  expect next_rate(2, Outlook { temper: :steady, steady: 1, tempted: 1 }) == 3
}

test "a spare guard is let go" {
  expect next_rate(2, Outlook { temper: :steady, steady: 2, tempted: 1 }) == 2
}

test "only a wasp makes a caterpillar bid past its ceiling, and it comes down afterward" {
  expect next_rate(3, Outlook { temper: :thrifty, steady: 0, tempted: 1 }) == 3
  expect next_rate(3, Outlook { temper: :thrifty, steady: 2, is_hunted: true }) == 4
  expect next_rate(6, Outlook { temper: :thrifty, steady: 0, beats_held: 2 }) == 5
}

test "a well guarded caterpillar waits five beats between cuts, and stops at one drop" {
  expect next_rate(3, Outlook { temper: :wary, steady: 3, beats_held: 4 }) == 3
  expect next_rate(3, Outlook { temper: :wary, steady: 3, beats_held: 5 }) == 2
  expect next_rate(1, Outlook { temper: :wary, steady: 3, beats_held: 50 }) == 1
}

// The claims take these numbers from the code, so only a test can hold them.
test "each temper wants its own number of guards, and has its own limit" {
  expect Temper.all.map(temper => Int(guards_wanted(temper, false))) == [1, 2, 3]
  expect Temper.all.map(temper => Int(guards_wanted(temper, true))) == [3, 4, 5]
  for (temper, limit) in [(Temper.thrifty, 3), (Temper.steady, 4), (Temper.wary, 5)] {
    var calm: Rate = 1, hunted: Rate = 1
    for _ in 0..10 {
      calm = next_rate(calm, Outlook { temper, steady: 0, tempted: 1 })
      hunted = next_rate(hunted, Outlook { temper, steady: 0, is_hunted: true })
    }

    expect calm == limit and hunted == 6
  }
}
