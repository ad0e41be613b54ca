fn living(leaf: Int, stage: caterpillars.Stage) -> Caterpillar {
  Caterpillar { leaf, number: leaf, temper: :steady, stage }
}

test "the going rate is the mean of those that are feeding, over the last two minutes" {
  var market = Market(), chronicle = Chronicle()
  for (leaf, rate) in [(0, 1), (1, 4)] {
    for _ in 0..10 { market.apply(:graze(leaf)) }
    market.apply(:offer(leaf, rate))
  }

  chronicle.step([], market, Tick {})
  expect chronicle.going_rates == [0.0]
  brood = [living(0, :feeding), living(1, :feeding), living(2, :chrysalis)]
  for count in 1..=120 * tick.per_second { chronicle.step(brood, market, Tick { count }) }
  expect chronicle.going_rates == List.filled(120, 2.5)
}

test "each outcome has its own tally, and the news goes stale" {
  var chronicle = Chronicle()
  outcomes: List<events.Outcome> = [:opened(40), :taken(1), :defended(3), :defended(2), :opened(7)]
  for outcome in outcomes {
    chronicle.record(Event { who: living(0, :gone), outcome }, Tick {})
  }

  expect (chronicle.wings, chronicle.defended, chronicle.taken) == (47, 2, 1)
  chronicle.step([], Market(), Tick { count: 6 * 60 })
  expect chronicle.news?.outcome == events.Outcome.opened(7)
  chronicle.step([], Market(), Tick { count: 7 * 60 })
  expect chronicle.news is none
}
