// Wards and waves are tested in world/, which can use the helpers here. The audit is in
// audit.tests, and the runs that take minutes are in long_runs.tests.
import shading { direction }
import ../rules/terms { Rate }
import ../rules/worker { Worker }
import ./caterpillars { Account }
import ./fixtures { bid }
import ./viewer { run }
import ./walking { Walker }

// A vine with one caterpillar, on leaf 2, whose guards are the first ants. Every ant waits in the
// nest until a test sends for her, and the other leaves stay bare for minutes.
fn World.with_lone(
  take tenant: Caterpillar,
  reserve: Size = 0,
  rate: Rate = 0,
  guards: Size = 0,
) -> World {
  var market = Market(), dice = random.new(1)
  for _ in 0..reserve { market.apply(:graze(2)) }
  market.apply(:offer(2, rate))
  for ant in 0..guards { market.apply(:approach(ant, 2)) }
  var brood = fixtures.feeding_brood().map(it => Caterpillar { ..it, stage: :gone, eaten: 99 })
  brood[2] = tenant
  colony = List.filled_by(ant_count, id => Ant { id, body: Walker(0), errand: :rest(9999) })
  World { market, caterpillars: brood, ants: colony, dice }
}

// Returns the ticks that it took.
fn World.run_until(edit self, is_done: fn(World) -> Bool) -> ignorable Int {
  for ticks in 1..=200 * tick.per_second {
    @step()
    if is_done(self) { return ticks }
  }

  panic("it didn't happen within a day")
}

fn World.run_to_beat_of(edit self, creature: Int) { @run_until(it => it.now.is_turn(creature)) }

test "most caterpillars have guards from the start" {
  world = World()
  expect world.caterpillars.count(it => world.market.guards(it.leaf) > 0) >= 10
}

test "the first caterpillars' starting reserves count as grazed" {
  var market = Market()
  expect founder(0, edit market).account(market) == Account { grazed: 120, reserve: 120 }
}

test "a guard stands on her caterpillar's leaf, and every other ant keeps to the vine" {
  var world = World()
  for _ in 0..60 {
    run(edit world, 1)
    for ant in world.ants {
      if world.market.workers[ant.id].post is some(leaf) {
        expect ant.errand == :guard and (ant.body.at - vine.leaves[leaf].center).length() < 11.5
      }

      is_on_leaf = vine.leaves.any(leaf => (leaf.center - ant.body.at).length() < 11.5)
      expect is_on_leaf or (vine.joints[ant.body.joint].at - ant.body.at).length() < 4
    }
  }
}

test "each drop that's paid is seen to fly, and ends up in the nest" {
  var world = World(), seen = 0
  paid_before = world.market.in_nest + world.market.workers.sum(ant => Int(ant.crop))
  for _ in 0..60 * tick.per_second {
    flying = world.droplets.count(drop => drop.progress + tick.seconds / 0.8 < 1)
    world.step()
    seen += world.droplets.size - flying
  }

  paid = world.market.in_nest + world.market.workers.sum(ant => Int(ant.crop))
  expect seen == paid - paid_before and world.market.in_nest > 200
}

test "a caterpillar bids up and gains guards while a wasp circles it, and bids down afterward" {
  var world = World()
  (rate, guards) = (world.market.purses[4].rate, world.market.guards(4))
  world.release_wasp(vine.leaves[4].center)
  run(edit world, 7)
  bid = world.market.purses[4].rate
  expect bid >= rate + 2 and world.market.guards(4) > guards
  run(edit world, 10)
  expect not world.caterpillars[4].is_hunted() and world.caterpillars[4].stage == :feeding
  expect world.market.purses[4].rate < bid
}

// Whether an ant who stands here, and knows nothing, learns of a caterpillar that has no guards.
fn does_hear(at: Vec2, caller: Caterpillar) -> Bool {
  var market = Market()
  bid(edit market, caller.leaf, 3)
  listener = Ant { id: 0, body: Walker { at, joint: 0 }, errand: :guard }
  for count in 0..60 {
    gossip.spread(edit market, [listener], [caller], Tick { count })
  }

  market.workers[0].memory.rate_at(:leaf(caller.leaf)) == 3
}

test "an ant 31 units from the middle of an alarm's ring hears it, and one 33 away doesn't" {
  var world = World()
  world.release_wasp(vine.leaves[3].center)
  run(edit world, 1)
  ring = world.ripples.first_where(it => it.cause == :alarm) else panic("no alarm")
  for turn in 0..16 {
    outward = direction(F32(turn) * 0.39)
    expect does_hear(ring.at + outward * 31, world.caterpillars[3])
    expect not does_hear(ring.at + outward * 33, world.caterpillars[3])
  }
}

test "no more than ten wasps come at once" {
  var world = World()
  expect List.filled_by(11, _ => world.release_wasp(vec2(80, 50))).count(came => came) == 10
}

fn World.walking_away(self) -> Int { @market.workers.count(Worker.is_walking_away) }

fn World.pay_on_the_left(self) -> Int { [1, 4, 6, 7].sum(leaf => Int(@market.purses[leaf].rate)) }

test "spilled sugar tempts guards, drives up the pay nearby, and is carried home" {
  var sweet = World(), plain = World()
  sweet.spill_sugar(vec2(45, 61))
  run(edit sweet, 1)
  run(edit plain, 1)
  expect sweet.walking_away() >= plain.walking_away() + 4
  run(edit sweet, 5)
  run(edit plain, 5)
  expect sweet.pay_on_the_left() >= plain.pay_on_the_left() + 4
  run(edit sweet, 54)
  expect sweet.puddles.is_empty() and sweet.market.puddles.size == 0 and sweet.market.in_nest > 240
}
