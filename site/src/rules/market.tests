import ./terms { crop_size }

// The caterpillar on leaf 2 has this reserve, offers this rate, and is guarded by ant 0.
fn guarded(reserve: Size, rate: Rate) -> Market {
  var market = Market()
  for _ in 0..reserve { market.apply(:graze(2)) }
  market.apply(:offer(2, rate))
  market.apply(:approach(0, 2))
  market
}

// She smells a puddle that offers three drops.
fn Market.tempt(edit self, ant: AntId) {
  @apply(:spill(9, 3))
  @apply(:hear(ant, :puddle(9)))
}

fn Market.wait(edit self, beats: Size) {
  for _ in 0..beats { @apply(:reflect(0)) }
}

test "a payday moves the rate from the reserve to one guard" {
  var market = guarded(10, 3)
  market.apply(:approach(1, 2))
  market.apply(:pay(0))
  expect market.purses[2].reserve == 7
  expect market.workers[0].crop == 3 and market.workers[1].crop == 0
}

test "a caterpillar can't offer what it doesn't have" {
  var market = guarded(4, 3)
  market.apply(:pay(0))
  expect market.purses[2] == Purse { reserve: 1, rate: 1, grazed: 4, paid: 3 }
}

test "a guard turns down a second caterpillar, however well it pays" {
  var market = guarded(10, 1)
  for _ in 0..10 { market.apply(:graze(3)) }
  market.apply(:offer(3, 6))
  market.apply(:approach(0, 3))
  expect market.guards(2) == 1 and market.guards(3) == 0
}

test "a passing ant turns down less than she remembers, and nothing at all" {
  var market = guarded(10, 2)
  market.tempt(1)
  market.apply(:approach(1, 2))
  market.apply(:approach(2, 5))
  expect market.workers[1].post is none and market.workers[2].post is none
}

test "a tempted guard takes five beats to walk away" {
  var market = guarded(10, 2)
  market.tempt(0)
  market.wait(5)
  expect market.guards(2) == 1 and market.guards_who_are(2, :steady) == 0
  market.wait(1)
  expect market.guards(2) == 0
}

test "a matching offer at the last moment brings her back" {
  var market = guarded(10, 2)
  market.tempt(0)
  market.wait(5)
  market.apply(:offer(2, 3))
  market.wait(1)
  expect market.guards_who_are(2, :steady) == 1
}

test "a full guard leaves the best rate, and takes her pay to the nest" {
  var market = guarded(100, 5)
  for _ in 0..4 { market.apply(:pay(0)) }
  market.apply(:unload(0))
  expect market.workers[0].crop == crop_size and market.purses[2].reserve == 82
  market.wait(6)
  market.apply(:unload(0))
  expect market.guards(2) == 0 and market.in_nest == 18 and market.workers[0].crop == 0
}

// Her next payday will fill her. She has 16 drops, and the caterpillar has 84 and pays three.
fn nearly_full() -> Market {
  var market = guarded(100, 4)
  for _ in 0..4 { market.apply(:pay(0)) }
  market.apply(:offer(2, 3))
  market
}

test "a guard who fills stays five beats without pay, whoever offers what, and goes at the sixth" {
  var market = nearly_full()
  market.apply(:pay(0))
  expect market.workers[0].crop == 18 and market.purses[2].reserve == 82
  market.apply(:offer(2, each(0, 3, 6)))
  if each(false, true) { market.tempt(0) }
  for _ in 0..5 {
    market.wait(1)
    market.apply(:pay(0))
    expect market.workers[0].standing() == :on_notice and market.defenders(2) == 1
    expect market.guards_who_are(2, :steady) == 0 and market.guards_who_are(2, :tempted) == 0
  }

  market.wait(1)
  expect market.guards(2) == 0 and market.workers[0].crop == 18 and market.purses[2].reserve == 82
}

test "a guard who fills after two beats of doubt leaves at her fourth from then, despite a match" {
  var market = nearly_full()
  market.apply(:offer(2, 2))
  market.tempt(0)
  market.wait(2)
  expect market.guards_who_are(2, :tempted) == 1
  market.apply(:pay(0))
  market.apply(:offer(2, 3))
  for _ in 0..4 {
    expect market.guards_who_are(2, :departing) == 1
    expect market.guards(2) == 1
      and market.defenders(2) == 0
      and market.guards_who_are(2, :tempted) == 0
    market.wait(1)
  }

  expect market.guards(2) == 0
}

test "the guards of a caterpillar that's gone drift away" {
  var market = guarded(10, 2)
  market.apply(:end(2, :taken))
  market.wait(6)
  expect market.guards(2) == 0 and market.in_wasps == 10 and market.in_wings == 0
}

test "an account has just the drops that a guard had room for, and ends with its caterpillar" {
  var market = nearly_full()
  market.apply(:pay(0))
  expect market.purses[2] == Purse { reserve: 82, rate: 3, grazed: 100, paid: 18 }
  market.apply(:end(2, each(Fate.opened, :taken)))
  market.apply(:pay(0))
  expect market.purses[2] == Purse { reserve: 0, rate: 0, grazed: 0, paid: 0 }
}

test "a puddle is sipped until it's gone" {
  var market = Market()
  market.apply(:spill(9, 7))
  market.apply(:sip(0, 9))
  expect market.puddles.get(9) == 3
  market.apply(:sip(1, 9))
  expect market.puddles.size == 0 and market.workers[0].crop == 4 and market.workers[1].crop == 3
}

test "a puddle smells of just what it pays, down to its last drops" {
  var market = Market(), smelled = List<Int>()
  market.apply(:spill(9, 10))
  for ant in 0..4 {
    market.apply(:hear(ant, :puddle(9)))
    smelled.push(market.workers[ant].memory.rate_at(:puddle(9)))
    market.apply(:sip(ant, 9))
  }

  expect smelled == [4, 4, 2, 0] and market.workers[..4].map(ant => Int(ant.crop)) == smelled
}

test "a tip is the teller's note, with its old rate and its age" {
  var market = guarded(10, 3)
  market.apply(:hear(0, :leaf(2)))
  for _ in 0..2 { market.apply(:tick) }
  market.apply(:offer(2, 1))
  market.apply(:tip(0, 1, :leaf(2)))
  market.apply(:tip(0, 1, :leaf(5)))
  expect market.workers[1].memory.notes == [Note { stop: :leaf(2), rate: 3, age: 2 }]
}
