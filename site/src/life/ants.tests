import ../rules/terms { Rate }
import ./fixtures { bid, feeding_brood, fill }

// One ant, alone on a vine whose caterpillars never change their offers.
data Lone {
  ant: Ant,
  market: Market = Market(),
  brood: List<Caterpillar> = feeding_brood(),
  queues: List<Int> = List.filled(leaf_count, 0),
  count: Int = 0,
  dice: Rng = random.new(1),
}

// She sets out from the end of the stem that bears leaf 2.
fn Lone.new(id: AntId, errand: Errand) -> Lone {
  Lone { ant: Ant { id, body: Walker(vine.leaves[2].joint), errand } }
}

// She guards the caterpillar on leaf 2, for two drops.
fn Lone.on_guard(id: AntId) -> Lone {
  var lone = Lone(id, :guard)
  bid(edit lone.market, 2, 2)
  lone.market.apply(:approach(id, 2))
  lone
}

// She drinks from a puddle that has this many drops, and has smelled it.
fn Lone.at_puddle(id: AntId, drops: Size) -> Lone {
  var lone = Lone(id, :drink(vine.leaves[2].joint))
  lone.market.apply(:spill(vine.leaves[2].joint, drops))
  lone.market.apply(:hear(id, :puddle(vine.leaves[2].joint)))
  lone
}

// She hears that the caterpillar on leaf 7 offers this rate.
fn Lone.tempt(edit self, rate: Rate) {
  bid(edit @market, 7, rate)
  @market.apply(:hear(@ant.id, :leaf(7)))
}

fn Lone.worker(self) -> Worker { @market.workers[@ant.id] }

fn Lone.step(edit self) {
  @count += 1
  @market.apply(:tick)
  around = Surroundings { now: Tick { count: @count }, brood: @brood, queues: @queues }
  @ant.step(edit @market, around, edit @dice)
}

// Returns the ticks that it took.
fn Lone.run_until(edit self, is_done: fn(Lone) -> Bool) -> ignorable Int {
  for ticks in 1..=60 * 60 {
    @step()
    if is_done(self) { return ticks }
  }

  panic("it didn't happen within a minute")
}

test "a tempted guard starts to walk within a second, and leaves five seconds after that" (
  id: AntId,
) {
  var lone = Lone.on_guard(id)
  bid(edit lone.market, 7, 3)
  lone.market.apply(:hear(id, :leaf(7)))
  expect lone.run_until(it => it.worker().is_walking_away()) <= 60
  expect lone.run_until(it => it.worker().post is none) == 5 * 60
  expect lone.ant.errand == :travel(:leaf(7))
}

test "a puddle pays four drops every three seconds, until she's full" (id: AntId) {
  var lone = Lone(id, :drink(vine.leaves[2].joint))
  lone.market.apply(:spill(vine.leaves[2].joint, 100))
  expect lone.run_until(it => it.worker().crop == 4) <= 180
  for crop in [8, 12, 16, 18] { expect lone.run_until(it => it.worker().crop == crop) == 180 }

  expect lone.ant.errand == :go_home
}

// She walks up to the caterpillar on leaf 2, and has its answer.
fn Lone.ask(edit self) {
  @run_until(it => it.ant.errand is :inquire(2, _))
  @run_until(it => it.ant.errand is not :inquire(_, _))
}

test "a passing ant is hired until the caterpillar has the guards that it wants" {
  for guards in 0..=2 {
    var lone = Lone(0, :travel(:leaf(2)))
    bid(edit lone.market, 2, 2)
    for other in 1..=guards { lone.market.apply(:approach(other, 2)) }
    lone.ask()
    is_hired = guards < 2
    expect (lone.worker().post == 2) == is_hired and (lone.ant.errand == :guard) == is_hired
    expect lone.worker().memory.rate_at(:leaf(2)) == if is_hired { 2 } else { 0 }
  }
}

test "a passing ant is hired in the place of a guard who is on notice" {
  var lone = Lone(0, :travel(:leaf(2)))
  lone.brood[2].temper = :thrifty
  bid(edit lone.market, 2, 2)
  lone.market.apply(:approach(1, 2))
  fill(edit lone.market, 1)
  lone.ask()
  expect lone.ant.errand == :guard and lone.market.defenders(2) == 2
  expect lone.brood[2].asking_rate(lone.market) == 0
}

test "she turns down less than she remembers, and sets out for the better offer" {
  var lone = Lone(0, :inquire(2, 0.6))
  bid(edit lone.market, 2, 2)
  bid(edit lone.market, 7, 3)
  lone.market.apply(:hear(0, :leaf(7)))
  lone.ask()
  expect lone.worker().post is none and lone.ant.errand == :travel(:leaf(7))
}

test "on her way, she changes course for better pay, but not for the same" {
  for (rate, goal) in [(2, 0), (3, 7)] {
    var lone = Lone(0, :travel(:leaf(0)))
    bid(edit lone.market, 7, rate)
    bid(edit lone.market, 0, 2)
    lone.market.apply(:hear(0, :leaf(7)))
    lone.market.apply(:hear(0, :leaf(0)))
    lone.run_until(it => it.count == 60)
    expect lone.ant.errand == :travel(:leaf(goal))
  }
}

test "a guard isn't tempted by a leaf that three others are on their way to" {
  for queue in [2, 3] {
    var lone = Lone.on_guard(0)
    bid(edit lone.market, 7, 3)
    lone.market.apply(:hear(0, :leaf(7)))
    lone.queues[7] = queue
    lone.run_until(it => it.count == 60)
    expect lone.worker().is_walking_away() == (queue == 2)
  }
}

test "a waved guard who gets free goes to a crowded ward, unless she knows of better pay" {
  (rival, goal) = each((3, 7), (4, 7), (5, 0))
  var lone = Lone.on_guard(0)
  lone.tempt(4)
  (lone.ant.waved_to, lone.queues[7]) = (7, 9)
  lone.run_until(it => it.worker().doubt == 5)
  bid(edit lone.market, 0, rival)
  lone.market.apply(:hear(0, :leaf(0)))
  lone.run_until(it => it.worker().post is none)
  expect lone.ant.errand == :travel(:leaf(goal)) and (lone.ant.waved_to == 7) == (goal == 7)
}

test "a waved guard stays if she hears that there's no place, and goes home if she fills" {
  is_full = each(false, true)
  var lone = Lone.on_guard(0)
  lone.tempt(4)
  (lone.ant.waved_to, lone.queues[7]) = (7, 9)
  lone.run_until(it => it.worker().is_walking_away())
  if is_full { fill(edit lone.market, 0) } else { lone.market.apply(:write_off(0, :leaf(7))) }
  lone.run_until(it => not it.worker().is_walking_away())
  expect lone.ant.errand == (if is_full { :go_home } else { :guard }) and lone.ant.waved_to is none
}

test "a waved ant forgets the offer after eight seconds" {
  var lone = Lone(0, :travel(:leaf(7)))
  lone.tempt(4)
  (lone.ant.waved_to, lone.queues[7]) = (7, 9)
  expect lone.run_until(it => it.worker().memory.rate_at(:leaf(7)) == 0) == 8 * 60
  expect lone.ant.waved_to == 7
}

test "a full guard keeps her station until her sixth beat, and unloads at the nest" (id: AntId) {
  var lone = Lone.on_guard(id)
  for _ in 0..9 { lone.market.apply(:pay(id)) }
  expect lone.run_until(it => it.worker().notice == 1) <= 60
  expect lone.run_until(it => it.worker().post is none) == 5 * 60
  expect (lone.ant.body.at - lone.brood[2].at()).length() < 5
  lone.run_until(it => it.market.in_nest > 0)
  expect lone.market.in_nest == 18 and (lone.ant.body.at - vine.nest).length() < 2
}

test "an ant leaves a puddle for a caterpillar that outbids it, but not for one that matches it" {
  for rate in [4, 5] {
    var lone = Lone(0, :drink(vine.leaves[2].joint))
    lone.market.apply(:spill(vine.leaves[2].joint, 100))
    bid(edit lone.market, 7, rate)
    lone.market.apply(:hear(0, :leaf(7)))
    lone.step()
    expect (lone.ant.errand == :travel(:leaf(7))) == (rate == 5)
  }
}

test "an ant leaves a puddle's last drop for a caterpillar that pays three" {
  var lone = Lone.at_puddle(0, 1)
  lone.tempt(3)
  lone.step()
  expect lone.ant.errand == :travel(:leaf(7))
}

test "an ant at a puddle misses no sip for a leaf that three others are on their way to" {
  var lone = Lone.at_puddle(0, 100)
  lone.queues[7] = 3
  lone.count = 178
  lone.tempt(5)
  lone.run_until(it => it.count == 180)
  expect lone.worker().crop == 4
}

// Another ant may have had a sip since she last smelled it.
test "an ant leaves a puddle just when she knows of an open place that pays more than it does" {
  joint = vine.leaves[2].joint
  (drops, rate, queue) = (each(1..=5), each(0..=6), each(2, 3))
  is_shared = each(false, true)
  var lone = Lone.at_puddle(0, if is_shared { drops + 4 } else { drops })
  if is_shared { lone.market.apply(:sip(1, joint)) }
  lone.tempt(rate)
  lone.queues[7] = queue
  lone.step()
  is_outbid = rate > min(drops, 4) and queue < 3
  expect lone.ant.errand == if is_outbid { :travel(:leaf(7)) } else { :drink(joint) }
}

test "a guard with room to spare who leaves for better pay goes to get it" {
  var lone = Lone.on_guard(0)
  for _ in 0..6 { lone.market.apply(:pay(0)) }
  lone.tempt(3)
  lone.run_until(it => it.worker().post is none)
  expect lone.worker().crop == 12 and lone.ant.errand == :travel(:leaf(7))
}

test "an ant who knows of no pay goes home with twelve drops, and mostly searches with fewer" {
  for (crop, least, most) in [(11, 5, 25), (12, 100, 100)] {
    var lone = Lone(0, :guard)
    around = Surroundings { now: Tick {}, brood: lone.brood, queues: lone.queues }
    errands =
      List.filled_by(100, _ => lone.ant.next_errand(Worker { crop }, around, edit lone.dice))
    expect least <= errands.count(errand => errand == :go_home) <= most
  }
}
