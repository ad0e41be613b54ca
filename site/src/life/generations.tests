import ./vine

fn ripe(leaf: LeafId) -> Caterpillar {
  Caterpillar { leaf, number: leaf, temper: :wary, stage: :chrysalis, age: 15 }
}

test "a chrysalis opens into a butterfly for every two drops that it kept" {
  var market = Market(), chrysalis = ripe(4), dice = random.new(1)
  for _ in 0..101 { market.apply(:graze(4)) }
  cloud = open(edit chrysalis, edit market, edit dice)
  expect cloud.size == 50 and cloud.all(butterfly => butterfly.temper == :wary)
  expect market.in_wings == 101 and market.purses[4].reserve == 0 and chrysalis.stage == :gone
}

test "a wary caterpillar that was overdue opens into wary butterflies" {
  var market = Market(), dice = random.new(1)
  var caterpillar = Caterpillar { ..ripe(4), stage: :feeding, age: 80 }
  expect caterpillar.is_overdue(market)
  for count in 0..60 * tick.per_second { caterpillar.step(edit market, Tick { count }) }
  expect caterpillar.stage == :chrysalis
  cloud = open(edit caterpillar, edit market, edit dice)
  expect cloud.size == 45 and cloud.all(butterfly => butterfly.temper == :wary)
}

test "a chrysalis opens by day, once it's ripe" {
  (noon, midnight) = (Tick { count: 40 * 60 }, Tick { count: 140 * 60 })
  expect is_ready_to_open(ripe(0), noon)
  expect not is_ready_to_open(ripe(0), midnight)
  expect not is_ready_to_open(Caterpillar { ..ripe(0), age: 13 }, noon)
}

// Night falls at 115.8 seconds, and ends at 161.9.
test "a chrysalis that ripens just after dusk waits for dawn, and opens within five seconds of it" {
  for leaf in 0..leaf_count {
    expect not is_ready_to_open(ripe(leaf), Tick { count: 116 * 60 })
    expect is_ready_to_open(ripe(leaf), Tick { count: 167 * 60 })
  }
}

// Every leaf is empty at first. This returns what's on them half a minute later.
fn resettle(take flock: List<Butterfly>, edit dice: Rng) -> List<Caterpillar> {
  var brood = List.filled_by(leaf_count, leaf => Caterpillar { ..ripe(leaf), stage: :gone })
  for _ in 0..30 * tick.per_second { step(edit flock, edit brood, edit dice) }
  brood
}

test "strays lay on every leaf of an empty vine" (seed: u8) {
  var dice = random.new(seed)
  expect resettle([], edit dice).all(it => it.stage == :egg and it.number == it.leaf + leaf_count)
}

test "most eggs have their mother's temper, and some don't" {
  var dice = random.new(1), thrifty = 0
  for _ in 0..10 {
    cloud = butterflies.cloud(vine.leaves[0].center, :thrifty, 60, edit dice)
    thrifty += resettle(cloud, edit dice).count(it => it.temper == :thrifty)
  }

  expect 100 < thrifty < 130
}
