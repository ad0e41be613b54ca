import ./vine

fn World.run(edit self, seconds: Size) {
  for _ in 0..seconds * tick.per_second { @step() }
}

test "most caterpillars have guards from the start" {
  world = World()
  expect world.caterpillars.count(it => world.market.guards(it.leaf) > 0) >= 10
}

test "a guard stands on her caterpillar's leaf, and every other ant keeps to the vine" {
  var world = World()
  for _ in 0..60 {
    world.run(1)
    for ant in world.ants {
      if world.market.workers[ant.id].post is some(leaf) {
        expect ant.errand == :guard and (ant.body.at - vine.leaves[leaf].center).length() < 11.5
      }

      is_on_leaf = vine.leaves.any(leaf => (leaf.center - ant.body.at).length() < 11.5)
      expect is_on_leaf or (vine.joints[ant.body.joint].at - ant.body.at).length() < 4
    }
  }
}

test "each drop that's paid is seen to fly, and ends up in the nest" {
  var world = World(), seen = 0
  paid_before = world.market.in_nest + world.market.workers.sum(ant => Int(ant.crop))
  for _ in 0..60 * tick.per_second {
    flying = world.droplets.count(drop => drop.progress + tick.seconds / 0.8 < 1)
    world.step()
    seen += world.droplets.size - flying
  }

  paid = world.market.in_nest + world.market.workers.sum(ant => Int(ant.crop))
  expect seen == paid - paid_before and world.market.in_nest > 200
}

test "left in peace, caterpillars are seldom unguarded, and the pay stays low" {
  var world = World(), seen = 0, unguarded = 0, offered = 0
  for _ in 0..600 {
    world.run(1)
    for it in world.caterpillars.filter(it => it.stage == :feeding and it.age > 5) {
      seen += 1
      if world.market.guards(it.leaf) == 0 { unguarded += 1 }
      offered += world.market.purses[it.leaf].rate
    }
  }

  expect unguarded < seen / 10 and seen * 11 / 10 < offered < seen * 5 / 2
}
