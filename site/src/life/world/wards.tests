import ../audit { Audit, Deed }
import ../caterpillars { Account, Alarm, Wardship }
import ../fixtures { bid, fed_for }
import ../viewer { run }

// Has a free ant ask the caterpillar on leaf 2 for a post, and returns whether she got one.
fn World.does_hire(edit self, ant: Int) -> Bool {
  @ants[ant].body.at = vine.leaves[2].place(vec2(-7, F32(ant % 5) - 2))
  @ants[ant].errand = :inquire(2, 0)
  @step()
  @market.workers[ant].post == 2
}

test "a ward's new rate waits for its beat, and is paid and accounted for from then" {
  var world = World.with_lone(fed_for(20s, temper: :thrifty), reserve: 54, rate: 4, guards: 1)
  world.market.apply(:pay(0))
  world.market.apply(:offer(2, 1))
  expect world.market.purses[2].reserve == 50 and world.market.workers[0].crop == 4
  expect world.adopt(2) and world.adoption.orders_for(2) == Orders { rate: 1, guards: 1 }
  world.order(Orders { rate: 5, guards: 1 })
  expect world.run_until(it => it.market.purses[2].rate != 1) == 46 and world.now.is_turn(2)
  expect world.market.purses[2].rate == 5
  world.run_until(it => it.market.workers[0].crop > 4)
  expect world.market.workers[0].crop == 9 and world.market.purses[2].paid == 4 + 5
}

test "an alarmed ward keeps to its orders, and only hires once it has heeded one for more" {
  var world = World.with_lone(fed_for(20s, temper: :wary), reserve: 60, rate: 2, guards: 1)
  world.adopt(2)
  world.order(Orders { rate: 2, guards: 1 })
  world.release_wasp(vine.leaves[2].center)
  world.step()
  expect world.caterpillars[2].is_hunted()
    and world.caterpillars[2].guards_wanted(world.market) == 3
  world.run_to_beat_of(2)
  expect world.market.purses[2].rate == 2 and not world.does_hire(1)
  world.order(Orders { rate: 2, guards: 3 })
  expect not world.does_hire(2)
  world.run_to_beat_of(2)
  expect world.caterpillars[2].is_hunted() and world.does_hire(3)
}

test "an overdue ward offers the five that it's ordered to" {
  var world = World.with_lone(fed_for(80s, temper: :wary), reserve: 60, rate: 2, guards: 1)
  world.adopt(2)
  world.order(Orders { rate: 5, guards: 3 })
  world.run_to_beat_of(2)
  expect world.caterpillars[2].is_overdue(world.market) and world.market.purses[2].rate == 5
}

// It has three guards, and has been ordered to want none and pay two.
fn with_spare_guards() -> World {
  var world = World.with_lone(fed_for(10s, temper: :wary), reserve: 60, rate: 2, guards: 3)
  world.adopt(2)
  world.order(Orders { rate: 2, guards: 0 })
  run(edit world, 6)
  expect world.market.guards_who_are(2, :steady) == 3
    and world.market.workers[..3].all(ant => ant.crop == 4)
  world
}

test "wanting no guards dismisses none, but paying nothing loses each at her sixth beat" {
  ant = each(0..3)
  var world = with_spare_guards()
  world.order(Orders { rate: 0, guards: 0 })
  world.run_to_beat_of(2)
  expect world.market.purses[2].rate == 0

  // Ant 2 has her beat on the ward's own tick, just after it.
  if ant != 2 { world.run_to_beat_of(ant) }
  for beat in 1..=5 {
    expect world.market.workers[ant].post == 2 and world.market.workers[ant].doubt == beat
    world.run_to_beat_of(ant)
  }

  expect world.market.workers[ant].post is none
}

test "a ward's guards stay if its pay is on offer again before their sixth beats" {
  var world = with_spare_guards()
  world.order(Orders { rate: 0, guards: 0 })
  world.run_until(it => it.market.workers[2].doubt == 5)
  world.order(Orders { rate: 2, guards: 0 })
  run(edit world, 3)
  expect world.market.guards_who_are(2, :steady) == 3
}

test "a ward that's let go haggles for itself from its next beat" {
  var world = World.with_lone(fed_for(59s), reserve: 100, rate: 1, guards: 2)
  world.adopt(2)
  world.order(Orders { rate: 6, guards: 4 })
  run(edit world, 6)
  expect world.caterpillars[2].beats_held == 5 and world.market.guards_who_are(2, :steady) == 2
  world.let_go()
  expect world.market.purses[2].rate == 6 and world.caterpillars[2].guards_wanted(world.market) == 4
  world.run_to_beat_of(2)
  expect world.market.purses[2].rate == 5 and world.caterpillars[2].guards_wanted(world.market) == 2
}

test "orders start at what it pays and wants, alarmed or not, and at a rate of 1 for an egg" {
  (tenant, rate, guards) = each(
    (fed_for(20s, temper: :wary), 3, 3),
    (Caterpillar { ..fed_for(20s, temper: :wary), alarm: Alarm { fright: 1 } }, 3, 5),
    (fed_for(80s, temper: :wary), 3, 1),
    (Caterpillar { ..fed_for(0s), stage: :egg }, 1, 2),
  )
  var world = World.with_lone(tenant, reserve: if tenant.stage == :egg { 0 } else { 9 }, rate: 3)
  world.adopt(2)
  expect world.adoption.orders_for(2) == Orders { rate, guards }
}

test "a leaf that's empty or has a chrysalis gives its next egg, and no other is adopted meanwhile" {
  var world =
    World.with_lone(Caterpillar { ..fed_for(0s, temper: :wary), stage: each(:gone, :chrysalis) })
  expect world.adopt(2) and not world.adopt(3) and not world.adopt(2)
  world.run_until(it => it.adoption.charge != :awaiting(2) or it.caterpillars[2].stage == :egg)
  egg = world.caterpillars[2]
  expect egg.stage == :egg and egg.age == 0 and not world.adopt(3)
  expect world.adoption.orders_for(2) == Orders { rate: 1, guards: egg.temper.usual_guards }
}

test "an awaited ward can be let go, and its egg is then no ward" {
  var world = World.with_lone(Caterpillar { ..fed_for(0s, temper: :wary), stage: :gone })
  world.adopt(2)
  world.let_go()
  world.run_until(it => it.caterpillars[2].stage == :feeding)
  expect world.adoption.leaf() is none
    and world.caterpillars[2].wardship.heeded is none
    and world.adopt(3)
}

test "a ward's chrysalis takes no orders, and passes on its temper" {
  var world = World.with_lone(fed_for(74s, temper: :wary), reserve: 100, rate: 2)
  world.adopt(2)
  world.run_until(it => it.caterpillars[2].stage == :chrysalis)
  world.order(Orders { rate: 6, guards: 5 })
  expect world.adoption.orders_for(2) == Orders { rate: 2, guards: 3 } and not world.adopt(3)
  world.run_until(it => it.caterpillars[2].stage == :gone)
  expect world.butterflies.count(it => it.temper == :wary) >= 50 and world.adopt(3)
}

// It hatches at 96 seconds, so it feeds on into the night, when no wild wasp comes.
fn with_unpaying_egg() -> World {
  var world = World.with_lone(Caterpillar { ..fed_for(0s), stage: :egg })
  world.now.count = 91 * tick.per_second
  world.adopt(2)
  world.order(Orders { rate: 0, guards: 2 })
  world
}

test "a ward's wasp sets out when it has fed for 40 seconds, even at night, and takes it unguarded" {
  var world = with_unpaying_egg()
  world.run_until(it => it.caterpillars[2].stage == :feeding)
  run(edit world, 30)
  expect world.caterpillars[2].account(world.market) == Account { grazed: 60, reserve: 60 }
  expect world.run_until(it => not it.wasps.is_empty()) == 10 * 60
  expect day.is_night(world.now.time()) and world.wasps.size == 1
  world.run_until(it => it.caterpillars[2].stage == :gone)
  :reporting(report) = copy world.adoption.charge else panic("no report")
  (account, lost) = (report.ending.account, world.market.in_wasps)
  expect account == Account { grazed: lost, reserve: lost } and lost == world.market.grazed
  expect report.ending.outcome == :taken(0) and report.ending.wings() == 0 and world.wasps.size == 1
  world.run_until(it => it.caterpillars[2].stage == :egg)
  expect world.adoption.leaf() is none and world.caterpillars[2].wardship.heeded is none
  expect world.caterpillars[2].account(world.market) == Account {}
}

test "each leaf's wasp comes from the farther side, and goes for the ward first" {
  leaf = each(0..leaf_count)
  var world = World()
  world.caterpillars[leaf] = Caterpillar { ..fed_for(39s, temper: :wary), leaf }
  world.adopt(leaf)
  run(edit world, 1)
  expect world.wasps.size == 1 and world.caterpillars[leaf].wardship.own_wasp == :sent
  expect world.wasps[0].at.x == if [0, 1, 4, 5, 6, 7].has(leaf) { 160 } else { 0 }
  expect world.run_until(it => it.wasps[0].intent != :stalk(leaf)) < 15 * 60
  expect world.wasps[0].intent == :dive(leaf)
}

test "one that isn't a ward as its fortieth second ends never gets a wasp" {
  var world = World.with_lone(fed_for(39s))
  if each(false, true) { world.adopt(2) }
  for _ in 0..59 { world.step() }
  world.let_go()
  world.step()
  world.adopt(2)
  run(edit world, 40)
  expect world.wasps.is_empty() and world.caterpillars[2].wardship.own_wasp == :unsent
}

test "a ward that has outlasted its wasp gets no second one when it's adopted again" {
  var world = World.with_lone(Caterpillar { ..fed_for(0s), stage: :egg })
  world.adopt(2)

  // This skips to its last second before the wasp, with guards enough to be sure of beating her.
  world.caterpillars[2] = Caterpillar { ..fed_for(39s), wardship: Wardship { was_ward: true } }
  bid(edit world.market, 2, 1)
  for ant in 0..4 { world.market.apply(:approach(ant, 2)) }
  run(edit world, 26)
  expect world.caterpillars[2].strikes_survived == 1 and world.wasps.is_empty()
  world.let_go()
  run(edit world, 1)
  expect world.adopt(2)
  run(edit world, 15)
  expect world.wasps.is_empty() and world.caterpillars[2].stage == :chrysalis
  world.run_until(it => it.caterpillars[2].stage == :gone)
  expect world.adoption.charge is :reporting(_) and world.adoption.best is none
}

// Ten wasps are about as the ward's own falls due, and one of them is gone two seconds later.
fn with_waiting_wasp() -> World {
  var world = World.with_lone(fed_for(39s))
  world.wasps = List.filled_by(10, k => Wasp { at: Vec2.zero(), timer: if k == 0 { 3 } else { 0 } })
  world.adopt(2)
  run(edit world, 2)
  expect world.wasps.size == 10 and world.caterpillars[2].wardship.own_wasp == :waiting
  world
}

test "a ward's wasp waits for one of ten to go, and takes that place even if it's been let go" {
  var world = with_waiting_wasp()
  if each(false, true) { world.let_go() }
  world.run_until(it => it.wasps.all(wasp => wasp.timer < 4))
  expect world.wasps.size == 10 and world.wasps[9].intent == :stalk(2)
  run(edit world, 4)
  expect world.wasps.size == 1
}

test "a waiting wasp doesn't come for a chrysalis, or for the leaf's next tenant" {
  var world = with_waiting_wasp()
  world.caterpillars[2].become(each(:chrysalis, :gone))
  run(edit world, 5)
  expect world.wasps.is_empty()
  world.run_until(it => it.caterpillars[2].stage == :egg)
  expect world.caterpillars[2].wardship.own_wasp == :unsent
}

// Leaf 5 has the only egg as the page opens.
test "paying one guard one drop loses the ward more often than not" {
  var taken = 0
  for seed in 1..=20 {
    var world = World(seed: seed)
    world.adopt(5)
    world.order(Orders { rate: 1, guards: 1 })
    world.run_until(it => it.caterpillars[5].stage == :feeding)
    world.run_until(it => it.caterpillars[5].stage != :feeding)
    if world.caterpillars[5].stage == :gone { taken += 1 }
  }

  expect taken > 10
}

test "the ants and the accounts treat a ward as any other, whatever the viewer does" (
  deeds: List<Deed>,
) {
  set_time_limit(6m)
  var audit = Audit()
  audit.world.adopt(2)
  audit.play(deeds)
  audit.run(5 * tick.per_second)
}

test "ward after ward is audited from egg to report, under orders that keep changing" {
  set_time_limit(3m)
  var audit = Audit(), dice = random.new(7), fates = Set<Bool>()
  for round in 0..120 {
    if audit.world.adoption.charge is :reporting(report) { fates.add(report.ending.wings() > 0) }
    audit.world.adopt(round % leaf_count)
    audit.world.order(Orders { rate: dice.below(7), guards: dice.below(6) })
    audit.run(3 * tick.per_second)
  }

  expect fates.size == 2
}
