import ../rules/terms { leaf_count }
import ./fixtures { fill }

// Only leaf 3 has a caterpillar, with a reserve of 50 and this many guards.
data Hunt { wasp: Wasp, brood: List<Caterpillar>, market: Market, events: List<Event> = [] }

fn Hunt.new(guards: Size, stage: caterpillars.Stage = :feeding) -> Hunt {
  brood = List.filled_by(leaf_count, leaf => Caterpillar {
    leaf,
    number: leaf,
    temper: :steady,
    stage: if leaf == 3 { stage } else { :gone },
  })

  var market = Market()
  for _ in 0..50 { market.apply(:graze(3)) }
  market.apply(:offer(3, 1))
  for ant in 0..guards { market.apply(:approach(ant, 3)) }
  Hunt { wasp: Wasp(brood[3].at(), brood), brood, market }
}

fn Hunt.run(edit self, seconds: Size, seed: Int = 1) {
  var dice = random.new(seed)
  for _ in 0..seconds * tick.per_second {
    if @wasp.step(edit @brood, edit @market, edit dice) is some(event) { @events.push(event) }
  }
}

test "a wasp gives seven seconds' warning, and then carries off an unguarded caterpillar" {
  var hunt = Hunt(0)
  hunt.run(7)
  expect hunt.brood[3].is_hunted() and hunt.events.is_empty()
  hunt.run(9)
  expect hunt.events.map(event => event.outcome) == [:taken(0)]
  expect hunt.brood[3].stage == :gone and hunt.market.in_wasps == 50 and hunt.wasp.is_gone()
  expect hunt.events[0].account == caterpillars.Account { grazed: 50, reserve: 50 }
}

test "four guards always drive her off" (seed: u8) {
  var hunt = Hunt(4)
  hunt.run(20, seed: seed)
  expect hunt.events.map(event => event.outcome) == [:defended(4)]
  expect hunt.market.purses[3].reserve == 50 and hunt.wasp.is_gone()
  expect hunt.brood[3].strikes_survived == 1
}

test "guards who are walking away are no defense" {
  var hunt = Hunt(4)
  hunt.market.apply(:offer(3, 0))
  for ant in 0..4 { hunt.market.apply(:reflect(ant)) }
  hunt.run(10)
  expect hunt.events.map(event => event.outcome) == [:taken(0)]
}

test "a chrysalis is safe, even one that was sealed while she circled" {
  var sealed = Hunt(0, stage: :chrysalis), sealing = Hunt(0)
  sealed.run(20)
  sealing.run(6)
  sealing.brood[3].become(:chrysalis)
  sealing.run(20)
  expect sealed.events.is_empty() and sealing.events.is_empty() and sealing.wasp.is_gone()
}

// Of a thousand strikes, how many catch it. Each has to be against this many guards.
fn Hunt.catches(self, guards: Size, edit dice: Rng) -> Int {
  var caught = 0
  for _ in 0..1000 {
    var hunt = copy self
    event = hunt.wasp.strike(edit hunt.brood[3], edit hunt.market, edit dice)
    if event.outcome == :taken(guards) {
      caught += 1
    } else {
      expect event.outcome == :defended(guards)
    }
  }

  caught
}

// Each count is within three standard deviations of what its odds give.
test "of a thousand strikes, one guard lets about 600 through, two 250 and three 80" {
  var dice = random.new(1)
  for (guards, least, most) in [
    (0, 1000, 1000), (1, 554, 646), (2, 209, 291), (3, 55, 105), (4, 0, 0),
  ] {
    expect least <= Hunt(guards).catches(guards, edit dice) <= most
  }
}

test "a guard on notice counts against a strike, and so does her replacement" {
  var hunt = Hunt(1), dice = random.new(1)
  fill(edit hunt.market, 0)
  hunt.market.apply(:reflect(0))
  expect hunt.market.workers[0].standing() == :on_notice
    and 554 <= hunt.catches(1, edit dice) <= 646
  hunt.market.apply(:approach(1, 3))
  expect 209 <= hunt.catches(2, edit dice) <= 291
}

test "a guard who fills while she's walking away is still no defense" {
  var hunt = Hunt(1), dice = random.new(1)
  hunt.market.apply(:offer(3, 0))
  for _ in 0..2 { hunt.market.apply(:reflect(0)) }
  hunt.market.apply(:offer(3, 6))
  fill(edit hunt.market, 0)
  for _ in 0..3 {
    hunt.market.apply(:reflect(0))
    expect hunt.market.guards(3) == 1 and hunt.catches(0, edit dice) == 1000
  }
}

test "a wasp alarms a caterpillar within 16 units, unless she's leaving" {
  for (distance, intent, is_alarmed) in [
    (15, Intent.stalk(3), true),
    (17, Intent.stalk(3), false),
    (1, Intent.leave, false),
  ] {
    var hunt = Hunt(0), dice = random.new(1)
    hunt.wasp = Wasp { at: hunt.brood[3].at() + vec2(F32(distance), 0), intent }
    _ = hunt.wasp.step(edit hunt.brood, edit hunt.market, edit dice)
    expect hunt.brood[3].is_hunted() == is_alarmed
  }
}

test "a wasp leaves after three tries, even if each caterpillar is gone before she can dive" {
  var hunt = Hunt(0), tries = 0
  for edit caterpillar in hunt.brood { caterpillar.become(:feeding) }
  while hunt.wasp.intent is :stalk(leaf) {
    hunt.brood[leaf].become(:gone)
    hunt.run(1)
    tries += 1
  }

  expect tries == 3 and hunt.wasp.intent == :leave
}
