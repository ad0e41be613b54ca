import shading
import ../life/caterpillars { Alarm, Wardship }
import ../rules/haggling { Orders }
import ../rules/memory { Note }

test "a caterpillar's profile has its reserve, its rate and its guards" {
  var market = Market()
  for _ in 0..20 { market.apply(:graze(1)) }
  market.apply(:offer(1, 3))
  market.apply(:approach(7, 1))
  vetch = Caterpillar { leaf: 1, number: 1, temper: :steady, stage: :feeding }
  calm = of_caterpillar(vetch, market)
  expect (calm.name, calm.doing) == ("Vetch the Steady", "Calling to passing ants.")
  expect calm.facts.map(fact => fact.value) == ["20 drops", "3 drops", "1, and wants 2"]
  hunted = of_caterpillar(Caterpillar { ..vetch, alarm: Alarm { fright: 1 } }, market)
  expect hunted.doing == "A wasp! Bidding for more guards."
  expect hunted.facts[2].value == "1, and wants 4"
  overdue = of_caterpillar(Caterpillar { ..vetch, age: 80 }, market)
  expect overdue.name == "Vetch the Steady" and overdue.facts[2].value == "1, and wants 1"
  expect overdue.doing == "Well guarded, and paying as little as it dares. Overdue, so economizing."
  ward = Caterpillar {
    ..vetch,
    age: 80,
    alarm: Alarm { fright: 1 },
    wardship: Wardship { heeded: Orders { rate: 3, guards: 5 } },
  }

  expect of_caterpillar(ward, market).doing == "Going by your orders."
  expect of_caterpillar(ward, market).facts[2].value == "1, and wants 5"
}

test "a caterpillar's profile has its account at every stage, and an empty leaf's has none" {
  var market = Market()
  for _ in 0..20 { market.apply(:graze(1)) }
  market.apply(:offer(1, 3))
  market.apply(:approach(7, 1))
  market.apply(:pay(7))
  stage = each(caterpillars.Stage.feeding, :chrysalis)
  vetch = Caterpillar { leaf: 1, number: 1, temper: :steady, stage, strikes_survived: 2 }
  expect of_caterpillar(vetch, market).account
    == Account { grazed: 20, paid: 3, reserve: 17, strikes_survived: 2 }
  egg = Caterpillar { leaf: 2, number: 2, temper: :steady }
  expect of_caterpillar(egg, market).account == Account {}
  expect of_caterpillar(Caterpillar { ..egg, stage: :gone }, market).account is none
}

test "a caterpillar's profile says that it's nervous just when it has no guard at all" {
  var market = Market()
  for _ in 0..20 { market.apply(:graze(1)) }
  market.apply(:offer(1, 3))
  vetch = Caterpillar { leaf: 1, number: 1, temper: :steady, stage: :feeding }
  expect of_caterpillar(vetch, market).doing == "Calling to passing ants. Too nervous to eat well."
  market.apply(:approach(7, 1))
  market.apply(:offer(1, 0))
  market.apply(:reflect(7))
  expect of_caterpillar(vetch, market).doing == "Trying to talk a guard into staying."
}

test "a guard who has smelled sugar is said to be leaving, and why" {
  var world = World()
  world.spill_sugar(shading.vec2(45, 61))
  for _ in 0..60 { world.step() }
  leaving = world.ants.first_where(ant => world.market.workers[ant.id].post == 6)
  profile = of_ant(leaving else panic("leaf 6 has no guard"), world)
  expect profile.doing == "Slowly walking away from Burnet."
  expect profile.facts.map(fact => fact.label) == ["Carrying", "Her pay", "Remembers"]
  expect profile.facts[2].value == "4 from a puddle"
}

test "an ant's profile lists the offers that she remembers, but not her own post's" {
  world = World()
  var worker = Worker { post: 6 }
  worker.memory.learn(Note { stop: :leaf(6), rate: 5 })
  worker.memory.learn(Note { stop: :leaf(2), rate: 0 })
  expect other_offers(worker, world) == "no other offer"
  worker.memory.learn(Note { stop: :leaf(1), rate: 4 })
  worker.memory.learn(Note { stop: :puddle(9), rate: 4 })
  expect other_offers(worker, world) == "4 from Vetch, 4 from a puddle"
}

test "a full guard's profile says that she's going, and takes no more pay" {
  var world = World()
  is_walking = each(false, true)
  for _ in 0..120 * 60 {
    world.step()
    for ant, worker in world.market.workers {
      if worker.crop < 18 or worker.is_walking_away() != is_walking { continue }
      host = name_of_stop(:leaf(worker.post else continue), world)
      profile = of_ant(world.ants[ant], world)
      expect profile.facts[..2].map(fact => fact.value) == ["18 of 18 drops", "no more"]
      expect profile.doing
        == if is_walking {
          "Full, and slowly walking away from {host}."
        } else {
          "Guarding {host}, but full and about to go."
        }

      return
    }
  }

  panic("no such guard came within two minutes")
}
