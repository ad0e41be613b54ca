import ../life/caterpillars { Account, Alarm, Wardship }
import ../life/events { Event, Outcome }
import ../life/fixtures { fed_for }

fn told(ward: Caterpillar) -> Text { status(ward, Market()) }

expect told(Caterpillar { ..fed_for(0s), stage: :egg })
  == "An egg. Its wasp sets out 40 s after it hatches."

expect told(fed_for(30s)) == "Its wasp sets out in 10 seconds."

expect told(Caterpillar { ..fed_for(39.99s), alarm: Alarm { fright: 1 } })
  == "Its wasp sets out in 1 second."

expect told(fed_for(40s)) == "It's past the age for a wasp of its own."

expect told(Caterpillar { ..fed_for(40s), wardship: Wardship { own_wasp: :waiting } })
  == "Its wasp is waiting for another to go."

expect told(Caterpillar { ..fed_for(40s), wardship: Wardship { own_wasp: :sent } })
  == "Its wasp has set out."

expect told(Caterpillar {
  ..fed_for(47s),
  wardship: Wardship { own_wasp: :sent },
  alarm: Alarm { fright: 1 },
}) == "A wasp is near!"

expect told(fed_for(80s)) == "Overdue. A chrysalis takes 90 drops."

expect told(Caterpillar {
  ..fed_for(75s),
  stage: :chrysalis,
  wardship: Wardship { own_wasp: :waiting },
}) == "Safe in a chrysalis, which takes no orders."

test "a ward's figures are its reserve, its guards, its whole seconds fed and its butterflies" {
  var market = Market()
  for _ in 0..61 { market.apply(:graze(2)) }
  expect figures(fed_for(30.99s), market).map(fact => fact.value) == ["61", "0", "30 s", "30"]
  market.apply(:offer(2, 1))
  for ant in 0..3 { market.apply(:approach(ant, 2)) }
  market.apply(:offer(2, 0))
  market.apply(:reflect(0))
  expect figures(fed_for(30.99s), market)[1].value == "2 + 1 going"
}

fn reported(outcome: Outcome, wild_mean: Int?) -> List<Text> {
  account = Account { grazed: 219, paid: 72, reserve: 147, strikes_survived: 1 }
  report = Report { ending: Event { who: fed_for(0s), outcome, account }, wild_mean }
  results(report).map(fact => "{fact.label}: {fact.value}")
}

expect reported(:opened(73), 48) == ["Drops kept: 147", "Butterflies: 73", "Mean of wild lives: 48"]

expect reported(:taken(1), none)
  == ["Drops lost: 147", "Butterflies: 0", "Mean of wild lives: none yet"]

expect boast(Best { who: fed_for(0s), wings: 73 }) == "Your best is Sorrel, with 73 butterflies."
