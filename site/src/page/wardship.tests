import ../life/caterpillars { Account }
import ../life/events { Event, Outcome }

fn fed_for(ticks: Size) -> Caterpillar {
  Caterpillar {
    leaf: 1,
    number: 1,
    temper: :steady,
    stage: :feeding,
    age: F32(ticks) / 60,
    ticks_fed: ticks,
  }
}

fn told(ward: Caterpillar) -> Text { status(ward, Market()) }

expect told(Caterpillar { ..fed_for(0), stage: :egg })
  == "An egg. Its wasp sets out 40 s after it hatches."

expect told(fed_for(1800)) == "Its wasp sets out in 10 seconds."
expect told(Caterpillar { ..fed_for(2399), fright: 1 }) == "Its wasp sets out in 1 second."
expect told(fed_for(2400)) == "It's past the age for a wasp of its own."

expect told(Caterpillar { ..fed_for(2400), own_wasp: :waiting })
  == "Its wasp is waiting for another to go."

expect told(Caterpillar { ..fed_for(2400), own_wasp: :sent }) == "Its wasp has set out."
expect told(Caterpillar { ..fed_for(2800), own_wasp: :sent, fright: 1 }) == "A wasp is near!"
expect told(fed_for(4800)) == "Overdue. A chrysalis takes 90 drops."

expect told(Caterpillar { ..fed_for(4500), stage: :chrysalis, own_wasp: :waiting })
  == "Safe in a chrysalis, which takes no orders."

test "a ward's figures are its reserve, its guards, its whole seconds fed and its butterflies" {
  var market = Market()
  for _ in 0..61 { market.apply(:graze(1)) }
  expect figures(fed_for(1859), market).map(fact => fact.value) == ["61", "0", "30 s", "30"]
  market.apply(:offer(1, 1))
  for ant in 0..3 { market.apply(:approach(ant, 1)) }
  market.apply(:offer(1, 0))
  market.apply(:reflect(0))
  expect figures(fed_for(1859), market)[1].value == "2 + 1 going"
}

test excuse {
  0, :coming              => none
  0, :on_guard            => "Ant 1 heard, but guards another leaf. She leaves slowly, and only for better pay."
  1, :refused(:own_guard) => "Ant 2 is your ward's guard already."
  2, :refused(:full)      => "Ant 3 is full, and can't take any more pay."
  3, :refused(:no_offer)  => "Ant 4 won't come, because your ward offers nothing."
  43, :refused(:no_place) => "Ant 44 isn't needed. Your ward has all the guards that it wants."
}

fn reported(outcome: Outcome, wild_mean: Int?) -> List<Text> {
  account = Account { grazed: 219, paid: 72, reserve: 147, strikes_survived: 1 }
  report = Report { ending: Event { who: fed_for(0), outcome, account }, wild_mean }
  results(report).map(fact => "{fact.label}: {fact.value}")
}

expect reported(:opened(73), 48) == ["Drops kept: 147", "Butterflies: 73", "Mean of wild lives: 48"]

expect reported(:taken(1), none)
  == ["Drops lost: 147", "Butterflies: 0", "Mean of wild lives: none yet"]

expect boast(Best { who: fed_for(0), wings: 73 }) == "Your best is Vetch, with 73 butterflies."
