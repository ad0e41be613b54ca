import ./fixtures { bid, feeding_brood }

// One ant, alone on a vine whose caterpillars never change their offers.
data Lone {
  ant: Ant,
  market: Market = Market(),
  brood: List<Caterpillar> = feeding_brood(),
  queues: List<Int> = List.filled(leaf_count, 0),
  count: Int = 0,
  dice: Rng = random.new(1),
}

// She sets out from the end of the stem that bears leaf 2.
fn Lone.new(id: AntId, errand: Errand) -> Lone {
  Lone { ant: Ant { id, body: Walker(vine.leaves[2].joint), errand } }
}

// She guards the caterpillar on leaf 2, for two drops.
fn Lone.on_guard(id: AntId) -> Lone {
  var lone = Lone(id, :guard)
  bid(edit lone.market, 2, 2)
  lone.market.apply(:approach(id, 2))
  lone
}

fn Lone.worker(self) -> Worker { @market.workers[@ant.id] }

fn Lone.step(edit self) {
  @count += 1
  @market.apply(:tick)
  around = Surroundings { now: Tick { count: @count }, brood: @brood, queues: @queues }
  @ant.step(edit @market, around, edit @dice)
}

// Returns the ticks that it took.
fn Lone.run_until(edit self, is_done: fn(Lone) -> Bool) -> ignorable Int {
  for ticks in 1..=60 * 60 {
    @step()
    if is_done(self) { return ticks }
  }

  panic("it didn't happen within a minute")
}

test "a tempted guard wavers within a second, and leaves five seconds after that" (id: AntId) {
  var lone = Lone.on_guard(id)
  bid(edit lone.market, 7, 3)
  lone.market.apply(:hear(id, :leaf(7)))
  expect lone.run_until(it => it.worker().is_wavering()) <= 60
  expect lone.run_until(it => it.worker().post is none) == 5 * 60
  expect lone.ant.errand == :travel(:leaf(7))
}

test "a puddle pays four drops every three seconds, until she's full" (id: AntId) {
  var lone = Lone(id, :drink(vine.leaves[2].joint))
  lone.market.apply(:spill(vine.leaves[2].joint, 100))
  expect lone.run_until(it => it.worker().crop == 4) <= 180
  for crop in [8, 12, 16, 18] { expect lone.run_until(it => it.worker().crop == crop) == 180 }

  expect lone.ant.errand == :go_home
}
