// These let the whole vine run for minutes, to see how it fares.
import shading { vec2 }
import ../rules/haggling { Orders }
import ../rules/terms { leaf_count }
import ./viewer { Tap, beset, run }
import ./vine
import ./world { World }

test "left to themselves, caterpillars are seldom unguarded, and the pay stays low" {
  var world = World(), seen = 0, unguarded = 0, offered = 0
  for _ in 0..600 {
    run(edit world, 1)
    for it in world.caterpillars.filter(it => it.stage == :feeding and it.age > 5) {
      seen += 1
      if world.market.guards(it.leaf) == 0 { unguarded += 1 }
      offered += world.market.purses[it.leaf].rate
    }
  }

  expect unguarded < seen / 10 and seen * 11 / 10 < offered < seen * 5 / 2
}

// A count that only grew would in time get too coarse to change.
test "no creature has a count in an F32 that grows with the world's age" {
  var world = World()
  run(edit world, 20 * 60)
  counts = world.ants.map(ant => ant.body.stride)
    + world.caterpillars.flat_map(it => [it.age, it.body.roamed])
    + world.wasps.flat_map(wasp => [wasp.age, wasp.timer])
    + world.butterflies.flat_map(it => [it.age, it.lifetime, it.perched])
  expect counts.all(count => count < 600)
}

fn expect_recovery(taps: [Tap]) {
  var world = World()
  for tap in taps {
    tap.land_on(edit world)
    for _ in 0..tap.ticks_after / 4 { world.step() }
  }

  run(edit world, 75)
  expect world.wasps.all(wasp => wasp.age < 60)
  expect world.caterpillars.count(it => it.stage != :gone) >= 4
  expect world.ants.all(ant => (ant.body.at - vec2(80, 50)).length() < 80)
}

test "the vine recovers from whatever the viewer does" (taps: List<Tap>) {
  set_time_limit(3m)
  expect_recovery(taps)
}

// A generated input found this. The pack lost prey after prey to its own members, and stayed.
test "the vine recovers from a pack of wasps that all go for the same caterpillar" {
  wasps = [2, 2, 2, 4, 0, 0, 0, 0].map(x => Tap { is_wasp: true, x: i8(x), y: 0, ticks_after: 0 })
  sugar = [35, 0, 0, 0].map(x => Tap { is_wasp: false, x: i8(x), y: 0, ticks_after: 0 })
  expect_recovery(wasps + sugar)
}

// Five minutes of a vine that's beset every ten seconds.
fn after_siege(seed: Int) -> World {
  var world = World(seed: seed)
  for round in 0..30 {
    beset(edit world, round)
    run(edit world, 10)
  }

  world
}

fn after_peace(seed: Int) -> World {
  var world = World(seed: seed)
  run(edit world, 300)
  world
}

// One seed's luck moves the ratio a good deal, so it's taken over several. It comes to about 1.6,
// and would be about 1.3 if a deserted caterpillar grazed as well as a guarded one.
test "caterpillars that are left in peace open into more wings than those beset by wasps and sugar" {
  set_time_limit(6m)
  var calm_wings = 0, beset_wings = 0
  for seed in 1..=8 {
    (calm, besieged) = (after_peace(seed).chronicle, after_siege(seed).chronicle)
    expect calm.wings > besieged.wings > 0
    expect besieged.taken > calm.taken + 10
    calm_wings += calm.wings
    beset_wings += besieged.wings
  }

  expect calm_wings * 2 > beset_wings * 3
}

// The rest are recorded runs. A change that's meant to alter how the vine plays has to take their
// figures afresh.

// Sums up the dice's work, the market, and where every creature is.
fn World.fingerprint(self) -> List<Int> {
  places =
    @ants.map(ant => ant.body.at) + @wasps.map(wasp => wasp.at) + @butterflies.map(it => it.at)
  [
    @chronicle.wings,
    @chronicle.defended,
    @chronicle.taken,
    @market.grazed,
    @market.in_nest,
    @market.in_wasps,
    places.sum(at => ((at.x + at.y * 3) * 100).to_int() else panic("a creature is nowhere")),
  ]
}

test "a vine with no ward plays exactly as recorded, in peace and when it's beset" {
  expect after_peace(1).fingerprint() == [2242, 9, 3, 8981, 3351, 99, 1107472]
  expect after_siege(2).fingerprint() == [1675, 47, 19, 7878, 5441, 662, 1786464]
}

test "a vine with wards and no waves plays exactly as recorded" {
  var world = World(seed: 3)
  for round in 0..30 {
    world.adopt(round % leaf_count)
    world.order(Orders { rate: round * 3 % 7, guards: round % 6 })
    if round % 3 == 0 {
      world.spill_sugar(vine.leaves[round * 5 % leaf_count].center)
    }

    run(edit world, 10)
  }

  expect world.fingerprint() == [2157, 11, 5, 8177, 5163, 277, 2206693]
}

test "a vine that nobody touches has 235 butterflies at 30 seconds, and 721 at a minute" {
  var world = World()
  for ledger in [(235, 0, 0), (721, 2, 0)] {
    run(edit world, 30)
    expect (world.chronicle.wings, world.chronicle.defended, world.chronicle.taken) == ledger
  }
}
