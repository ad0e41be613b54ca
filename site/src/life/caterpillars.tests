import ./fixtures { bid, feeding_brood, fill }

fn live_for(edit caterpillar: Caterpillar, edit market: Market, seconds: Size) {
  for count in 0..seconds * tick.per_second { caterpillar.step(edit market, Tick { count }) }
}

// Leaf 0 has an empty purse, and a guard who never takes her pay or thinks of leaving.
fn with_idle_guard() -> Market {
  var market = Market()
  bid(edit market, 0, 1)
  market.apply(:approach(0, 0))
  market.apply(:end(0, :opened))
  market
}

test "an egg hatches, grazes three drops a second for 75 seconds with a guard, and pupates" {
  var caterpillar = Caterpillar { leaf: 0, number: 0, temper: :steady }, market = with_idle_guard()
  live_for(edit caterpillar, edit market, 4)
  expect caterpillar.stage == :egg and market.purses[0].reserve == 0
  live_for(edit caterpillar, edit market, 75)
  expect caterpillar.stage == :feeding and caterpillar.body.length > 11
  live_for(edit caterpillar, edit market, 10)
  expect caterpillar.stage == :chrysalis
  expect market.purses[0].reserve == 225 and market.purses[0].rate == 0
}

test "one that has kept too little goes on feeding" {
  var market = with_idle_guard()
  var caterpillar = Caterpillar { leaf: 0, number: 0, temper: :wary, stage: :feeding, age: 80 }
  live_for(edit caterpillar, edit market, 29)
  expect caterpillar.stage == :feeding
  live_for(edit caterpillar, edit market, 1)
  expect caterpillar.stage == :chrysalis
}

type Company = nobody | steady | walking_away | on_notice

test "in three seconds it grazes 6 drops with no guard, and 9 with one of any kind" (leaf: LeafId) {
  company = each(Company.nobody, :steady, :walking_away, :on_notice)
  var caterpillar = feeding_brood()[leaf], market = Market()
  bid(edit market, leaf, 2)
  if company != :nobody { market.apply(:approach(0, leaf)) }
  if company == :on_notice { fill(edit market, 0) }
  if company == :walking_away { market.apply(:offer(leaf, 0)) }
  market.apply(:reflect(0))
  before = market.purses[leaf].reserve
  live_for(edit caterpillar, edit market, 3)
  expect market.purses[leaf].reserve - before == if company == :nobody { 6 } else { 9 }
}

test "with no ants about, it advertises three drops and no more" (temper: Temper) {
  var caterpillar = Caterpillar { leaf: 0, number: 0, temper, stage: :feeding }, market = Market()
  live_for(edit caterpillar, edit market, 60)
  expect market.purses[0].rate == 3
}

// The rate on leaf 2 at the end of each second.
fn rates_over(seconds: Size, take caterpillar: Caterpillar, take market: Market) -> List<Int> {
  List.filled_by(seconds, _ => {
    live_for(edit caterpillar, edit market, 1)
    Int(market.purses[2].rate)
  })
}

// The caterpillar on leaf 2 has the two guards that it wants, at this rate.
fn well_guarded(rate: Rate) -> Market {
  var market = Market()
  bid(edit market, 2, rate)
  for ant in 0..2 { market.apply(:approach(ant, 2)) }
  market
}

test "with enough guards, it cuts each rate that has stood for five beats" {
  expect rates_over(13, feeding_brood()[2], well_guarded(3))
    == [3, 3, 3, 3, 3, 2, 2, 2, 2, 2, 2, 1, 1]
}

test "it bids a drop more each second while a guard is leaving, up to its ceiling, and holds that" {
  var market = well_guarded(1)
  bid(edit market, 7, 6)
  market.apply(:hear(0, :leaf(7)))
  market.apply(:reflect(0))
  expect rates_over(7, feeding_brood()[2], market) == [2, 3, 4, 4, 4, 4, 4]
}

test "it bids a drop more each second for a wasp, and calms down two seconds after she's gone" {
  var caterpillar = feeding_brood()[2]
  caterpillar.frighten(Vec2.zero())
  expect rates_over(4, caterpillar, well_guarded(1)) == [2, 3, 3, 3]
}

test "it advertises a full guard's place, but doesn't bid for her, even if she's walking away" {
  caterpillar = Caterpillar { ..feeding_brood()[2], temper: :thrifty }
  var market = Market()
  bid(edit market, 2, 2)
  market.apply(:approach(0, 2))
  expect caterpillar.asking_rate(market) == 0
  if each(false, true) {
    bid(edit market, 7, 6)
    market.apply(:hear(0, :leaf(7)))
    market.apply(:reflect(0))
    expect rates_over(1, caterpillar, market) == [3]
  }

  fill(edit market, 0)
  expect caterpillar.asking_rate(market) == 2
  expect rates_over(5, caterpillar, market) == [2, 2, 2, 2, 3]
}

// The caterpillar on leaf 2 has this reserve and two steady guards, and pays three drops.
fn with_reserve(reserve: Size) -> Market {
  var market = Market()
  for _ in 0..reserve { market.apply(:graze(2)) }
  market.apply(:offer(2, 3))
  for ant in 0..2 { market.apply(:approach(ant, 2)) }
  market
}

fn wary_at(age: F32) -> Caterpillar {
  Caterpillar { ..feeding_brood()[2], temper: :wary, age, beats_held: 5 }
}

test "a wary caterpillar with 60 drops haggles as a thrifty one once it has fed for 75 seconds" {
  for (age, fright, wanted, rate) in [(70, 0, 3, 3), (80, 0, 1, 2), (80, 2, 3, 4)] {
    var caterpillar = Caterpillar { ..wary_at(F32(age)), alarm: Alarm { fright: F32(fright) } }
    var market = with_reserve(60)
    outlook = caterpillar.outlook(market)
    expect haggling.guards_wanted(outlook.temper, outlook.is_hunted) == wanted
    live_for(edit caterpillar, edit market, 1)
    expect market.purses[2].rate == rate and market.guards(2) == 2 and caterpillar.temper == :wary
  }
}

test "it's only overdue past 75 seconds, with fewer than 90 drops, and while it's feeding" {
  expect wary_at(75.01).is_overdue(with_reserve(89))
  expect not wary_at(75).is_overdue(with_reserve(89))
  expect not wary_at(80).is_overdue(with_reserve(90))
  expect not Caterpillar { ..wary_at(80), stage: :gone }.is_overdue(Market())
}

test "an overdue caterpillar bids no more than three to call its guards back" {
  var market = with_reserve(20)
  market.apply(:offer(2, 1))
  bid(edit market, 7, 6)
  for ant in 0..2 {
    market.apply(:hear(ant, :leaf(7)))
    market.apply(:reflect(ant))
  }

  expect rates_over(5, wary_at(70), market) == [2, 3, 4, 5, 5]
  expect rates_over(5, wary_at(80), market) == [2, 3, 3, 3, 3]
}

// Lets one second pass, which has one of its beats.
fn obey(edit ward: Caterpillar, edit market: Market, orders: Orders?) {
  for count in 0..tick.per_second { ward.step(edit market, Tick { count }, orders: orders) }
}

test "a ward offers the ordered rate in one jump and holds it, even if it's alarmed or overdue" {
  orders = Orders { rate: each(0..=6), guards: each(0, 1, 5) }
  var ward = wary_at(F32(each(10, 80))), market = with_reserve(40)
  for _ in 0..8 {
    if ward.beats_held % 2 == 0 { ward.frighten(Vec2.zero()) }
    obey(edit ward, edit market, orders)
    expect market.purses[2].rate == orders.rate and ward.guards_wanted(market) == orders.guards
    expect ward.asking_rate(market) == if orders.guards > 2 { orders.rate } else { 0 }
  }
}

// Leaf 2 has its beat at tick 46, just after a mouthful.
test "a ward that has 3 drops when it haggles offers 3, and more once it can" {
  var ward = feeding_brood()[2], market = with_reserve(2)
  orders = Orders { rate: 5, guards: 1 }
  ward.step(edit market, Tick { count: 46 }, orders: orders)
  expect market.purses[2].reserve == 3 and market.purses[2].rate == 3
  obey(edit ward, edit market, orders)
  expect market.purses[2].rate == 5
}

test "a ward becomes a chrysalis as usual, and then offers nothing" {
  var ward = wary_at(74.5), market = with_reserve(90)
  for _ in 0..2 { obey(edit ward, edit market, Orders { rate: 6, guards: 5 }) }
  expect ward.stage == :chrysalis and ward.temper == :wary
  expect market.purses[2].rate == 0 and ward.asking_rate(market) == 0
}
