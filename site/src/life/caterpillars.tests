fn live_for(edit caterpillar: Caterpillar, edit market: Market, seconds: Size) {
  for count in 0..seconds * tick.per_second { caterpillar.step(edit market, Tick { count }) }
}

test "an egg hatches, grazes three drops a second for 75 seconds, and pupates" {
  var caterpillar = Caterpillar { leaf: 0, number: 0, temper: :steady }, market = Market()
  live_for(edit caterpillar, edit market, 4)
  expect caterpillar.stage == :egg and market.purses[0].reserve == 0
  live_for(edit caterpillar, edit market, 75)
  expect caterpillar.stage == :feeding and caterpillar.length > 11
  live_for(edit caterpillar, edit market, 10)
  expect caterpillar.stage == :chrysalis
  expect market.purses[0].reserve == 225 and market.purses[0].rate == 0
}

test "one that has kept too little goes on feeding" {
  var market = Market()
  var caterpillar = Caterpillar { leaf: 0, number: 0, temper: :wary, stage: :feeding, age: 80 }
  live_for(edit caterpillar, edit market, 29)
  expect caterpillar.stage == :feeding
  live_for(edit caterpillar, edit market, 1)
  expect caterpillar.stage == :chrysalis
}

test "with no ants about, it advertises three drops and no more" (temper: Temper) {
  var caterpillar = Caterpillar { leaf: 0, number: 0, temper, stage: :feeding }, market = Market()
  live_for(edit caterpillar, edit market, 60)
  expect market.purses[0].rate == 3
}
