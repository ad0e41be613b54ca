import shading { direction }
import ../rules/memory { Note }
import ../rules/terms { Rate, Stop }
import ../rules/worker { Worker }
import ./ants { Errand }
import ./caterpillars { Account, Stage }
import ./fixtures { bid }
import ./viewer { Tap, beset, run }
import ./walking { Walker }
import ./waving { Refusal }

test "most caterpillars have guards from the start" {
  world = World()
  expect world.caterpillars.count(it => world.market.guards(it.leaf) > 0) >= 10
}

test "the first caterpillars' starting reserves count as grazed" {
  var market = Market()
  expect founder(0, edit market).account(market) == Account { grazed: 120, reserve: 120 }
}

test "a guard stands on her caterpillar's leaf, and every other ant keeps to the vine" {
  var world = World()
  for _ in 0..60 {
    run(edit world, 1)
    for ant in world.ants {
      if world.market.workers[ant.id].post is some(leaf) {
        expect ant.errand == :guard and (ant.body.at - vine.leaves[leaf].center).length() < 11.5
      }

      is_on_leaf = vine.leaves.any(leaf => (leaf.center - ant.body.at).length() < 11.5)
      expect is_on_leaf or (vine.joints[ant.body.joint].at - ant.body.at).length() < 4
    }
  }
}

test "each drop that's paid is seen to fly, and ends up in the nest" {
  var world = World(), seen = 0
  paid_before = world.market.in_nest + world.market.workers.sum(ant => Int(ant.crop))
  for _ in 0..60 * tick.per_second {
    flying = world.droplets.count(drop => drop.progress + tick.seconds / 0.8 < 1)
    world.step()
    seen += world.droplets.size - flying
  }

  paid = world.market.in_nest + world.market.workers.sum(ant => Int(ant.crop))
  expect seen == paid - paid_before and world.market.in_nest > 200
}

test "a caterpillar bids up and gains guards while a wasp circles it, and bids down afterward" {
  var world = World()
  (rate, guards) = (world.market.purses[4].rate, world.market.guards(4))
  world.release_wasp(vine.leaves[4].center)
  run(edit world, 7)
  bid = world.market.purses[4].rate
  expect bid >= rate + 2 and world.market.guards(4) > guards
  run(edit world, 10)
  expect not world.caterpillars[4].is_hunted() and world.caterpillars[4].stage == :feeding
  expect world.market.purses[4].rate < bid
}

// Whether an ant who stands here, and knows nothing, learns of a caterpillar that has no guards.
fn does_hear(at: Vec2, caller: Caterpillar) -> Bool {
  var market = Market()
  bid(edit market, caller.leaf, 3)
  listener = Ant { id: 0, body: Walker { at, joint: 0 }, errand: :guard }
  for count in 0..60 {
    gossip.spread(edit market, [listener], [caller], Tick { count })
  }

  market.workers[0].memory.rate_at(:leaf(caller.leaf)) == 3
}

test "an ant 31 units from the middle of an alarm's ring hears it, and one 33 away doesn't" {
  var world = World()
  world.release_wasp(vine.leaves[3].center)
  run(edit world, 1)
  ring = world.ripples.first_where(it => it.cause == :alarm) else panic("no alarm")
  for turn in 0..16 {
    outward = direction(F32(turn) * 0.39)
    expect does_hear(ring.at + outward * 31, world.caterpillars[3])
    expect not does_hear(ring.at + outward * 33, world.caterpillars[3])
  }
}

test "no more than ten wasps come at once" {
  var world = World()
  expect List.filled_by(11, _ => world.release_wasp(vec2(80, 50))).count(came => came) == 10
}

fn World.wavering(self) -> Int { @market.workers.count(Worker.is_wavering) }

fn World.pay_on_the_left(self) -> Int { [1, 4, 6, 7].sum(leaf => Int(@market.purses[leaf].rate)) }

test "spilled sugar tempts guards, drives up the pay nearby, and is carried home" {
  var sweet = World(), plain = World()
  sweet.spill_sugar(vec2(45, 61))
  run(edit sweet, 1)
  run(edit plain, 1)
  expect sweet.wavering() >= plain.wavering() + 4
  run(edit sweet, 5)
  run(edit plain, 5)
  expect sweet.pay_on_the_left() >= plain.pay_on_the_left() + 4
  run(edit sweet, 54)
  expect sweet.puddles.is_empty() and sweet.market.puddles.size == 0 and sweet.market.in_nest > 240
}

// This keeps its own count of the ticks for which each guard has been full or walking away.
test "no guard leaves without five seconds of warning, under wasps and sugar" {
  var world = World(), warned = List.filled(ant_count, 0), left_full = 0, left_with_room = 0
  has_wards = each(false, true)
  for round in 0..12 {
    if has_wards {
      world.adopt(round)
      world.order(Orders { rate: round * 6 % 7, guards: 5 - round % 6 })
    }

    beset(edit world, round)
    for _ in 0..10 * tick.per_second {
      was = copy world.market.workers
      world.step()
      for ant, now in world.market.workers {
        // The first round's guards may have begun their warnings before the count did.
        if round > 0 and was[ant].post is not none and now.post != was[ant].post {
          expect 5 * 60 <= warned[ant] <= 6 * 60
          if now.crop == 18 { left_full += 1 } else { left_with_room += 1 }
        }

        // One who is talked round may be filled on the same tick, and her warning starts over.
        if was[ant].doubt > 0 and now.doubt == 0 { warned[ant] = 0 }
        is_going = now.post is not none and (now.crop == 18 or now.doubt > 0)
        warned[ant] = if is_going { warned[ant] + 1 } else { 0 }
      }
    }
  }

  expect left_full > 20 and left_with_room > 20
}

// This keeps its own record of the rates that each leaf offered during each tick.
test "every rate that an ant remembers was on offer just as long ago as she thinks" {
  var world = World(), offers = Set<(Int, LeafId, Int)>(), checked = 0
  start = world.now.count
  for _ in 0..60 * tick.per_second {
    before = world.market.purses.map(purse => Int(purse.rate))
    world.step()
    for leaf, purse in world.market.purses {
      offers.add((world.now.count, leaf, before[leaf]))
      offers.add((world.now.count, leaf, purse.rate))
    }

    for worker in world.market.workers {
      for note in worker.memory.notes {
        :leaf(leaf) = note.stop else continue
        learned = world.now.count - note.age
        if note.rate == 0 or learned <= start { continue }
        expect offers.has((learned, leaf, note.rate))
        checked += 1
      }
    }
  }

  expect checked > 10_000
}

fn distance_to_stop(ant: Ant, stop: Stop) -> F32 {
  (ant.body.at - vine.joints[vine.joint_of(stop)].at).length()
}

// The market takes an ant's word for where she is, so this looks at where she stood.
fn World.audit_places(self, was: Market) {
  for ant in @ants {
    (before, after) = (was.workers[ant.id], @market.workers[ant.id])
    if before.post is none and after.post is some(leaf) {
      expect (ant.body.at - vine.leaves[leaf].center).length() < 8
    }

    if after.post is none and after.crop > before.crop {
      expect was.puddles.any((joint, _) => distance_to_stop(ant, :puddle(joint)) < 6)
    }

    if after.crop < before.crop { expect (ant.body.at - vine.nest).length() < 2 }
  }
}

// It also takes her word for what she has just heard or written off. `colony` is the ants as they
// were before this tick.
fn World.audit_news(self, was: Market, colony: [Ant]) {
  for ant in @ants {
    for note in @market.workers[ant.id].memory.notes {
      if note.age > 0 { continue }
      is_heard = distance_to_stop(ant, note.stop) < if note.stop is :leaf(_) { 32 } else { 34 }
      if note.rate > 0 {
        expect is_heard or @is_touching_one_who_knows(ant, note)
      } else {
        queue = colony.count(other => other.id != ant.id and other.errand == :travel(note.stop))
        is_crowded = note.stop is :leaf(_) and queue >= 3
        expect is_crowded or (is_heard and @has_no_place_at(note.stop, was))
      }
    }
  }
}

// A ring that has just begun takes in the ants who got its news, and no others but by a tip. An ant
// with three notes on other stops may have had no room for it.
fn World.audit_rings(self) {
  for ring in @ripples {
    if ring.progress > 0 { continue }
    stop = @subject_of(ring) else continue
    for ant in @ants {
      memory = @market.workers[ant.id].memory
      news = memory.notes.first_where(note => note.stop == stop and note.age == 0 and note.rate > 0)
      if (ant.body.at - ring.at).length() < ring.cause.reach {
        expect news is not none or (memory.notes.size == 3 and memory.note_on(stop) is none)
      } else if news is some(note) {
        expect @is_touching_one_who_knows(ant, note)
      }
    }
  }
}

// No two leaves have the same beat. A puddle that has just been drained has no news.
fn World.subject_of(self, ring: Ripple) -> Stop? {
  match ring.cause {
    :alarm => :leaf(@caterpillars.filter(it => @now.is_turn(it.leaf))[0].leaf)
    :scent => {
      puddle = @puddles.min_by(it => (it.at() - ring.at).length()) else panic("no puddle")
      if @market.puddles.has(puddle.joint) { :puddle(puddle.joint) } else { none }
    }
    :clash | :snatch | :opening => none
  }
}

fn World.is_touching_one_who_knows(self, ant: Ant, note: Note) -> Bool {
  @ants.any(other => {
    other.id != ant.id
      and (other.body.at - ant.body.at).length() < 4
      and @market.workers[other.id].memory.notes.has(note)
  })
}

// Guards come and go within a tick, so this counts all who were there with room for any of it.
fn World.has_no_place_at(self, stop: Stop, was: Market) -> Bool {
  match stop {
    :puddle(joint) => not @market.puddles.has(joint)
    :leaf(leaf) => {
      guards = @ants.count(ant => {
        (before, after) = (was.workers[ant.id], @market.workers[ant.id])
        (before.post == leaf or after.post == leaf) and before.crop < 18
      })

      (tenant, purse) = (@caterpillars[leaf], @market.purses[leaf])
      is_overdue = tenant.age > 75 and purse.reserve < 90
      usual = if is_overdue { 1 } else { tenant.temper.usual_guards }
      purse.rate == 0 or guards >= (tenant.heeded?.guards else usual)
    }
  }
}

// Takes some ticks, and checks from outside that the creatures and the market tell the same story.
fn World.audit(edit self, ticks: Size) {
  for _ in 0..ticks {
    (was, colony, stages) = (copy @market, copy @ants, @caterpillars.map(it => it.stage))
    (accounts, defended) = (@caterpillars.map(it => it.account(was)), @chronicle.defended)
    @step()
    @audit_places(was)
    @audit_news(was, colony)
    @audit_rings()
    var (opened, taken, survived) = (0, 0, 0)
    for leaf, purse in @market.purses {
      stage = @caterpillars[leaf].stage
      var (grazed, paid) = (accounts[leaf].grazed, accounts[leaf].paid)
      mouthfuls: List<Int> = if was.guards(leaf) > 0 { [0, 20, 40] } else { [20, 40] }
      if stages[leaf] == :feeding and mouthfuls.has((@now.count + leaf * 37) % 60) { grazed += 1 }
      for ant, worker in @market.workers {
        if worker.post == leaf { paid += worker.crop - was.workers[ant].crop }
      }

      kept = grazed - paid
      account = @caterpillars[leaf].account(@market)
      if stages[leaf] == :feeding {
        survived += account.strikes_survived - accounts[leaf].strikes_survived
      }

      if stage == :gone and stages[leaf] == :chrysalis {
        opened += kept
        expect @butterflies.count(it => it.birthplace == @caterpillars[leaf].at()) == kept / 2
      } else if stage == :gone and stages[leaf] == :feeding {
        taken += kept
      } else {
        expect (account.grazed, account.paid, purse.reserve) == (grazed, paid, kept)
      }

      if stage == :egg { expect account == Account {} }
      if stage != :feeding { expect purse.rate == 0 }
      if stage is :egg | :gone { expect purse.reserve == 0 }

      // No guard is left over from the leaf's last tenant.
      if stage == :feeding and stages[leaf] == :egg { expect @market.guards(leaf) == 0 }
    }

    expect @market.in_wings == was.in_wings + opened and @market.in_wasps == was.in_wasps + taken
    expect survived == @chronicle.defended - defended
  }
}

test "a reserve only goes to its guards, to its wings, or to the wasp that takes it" {
  var world = World()
  for leaf in 0..leaf_count {
    world.release_wasp(vine.leaves[leaf].center)
    world.spill_sugar(vine.leaves[leaf].center)
    world.audit(5 * tick.per_second)
  }

  expect world.market.in_wings > 0 and world.market.in_wasps > 0
}

test "the rings show who hears, on whichever tick a wasp comes" {
  start = World()
  for ticks in 0..60 {
    var world = copy start
    for _ in 0..ticks { world.step() }
    world.release_wasp(vine.leaves[3].center)
    world.audit(61)
    expect world.ripples.any(it => it.cause == :alarm)
  }
}

test "the creatures and the market agree, whatever the viewer does" (taps: List<Tap>) {
  set_time_limit(3m)
  var world = World()
  for tap in taps {
    tap.land_on(edit world)
    world.audit(tap.ticks_after / 4)
  }

  world.audit(15 * tick.per_second)
}

// A vine with one caterpillar, on leaf 2, whose guards are the first ants. Every ant waits in the
// nest until a test sends for her, and the other leaves stay bare for minutes.
fn World.with_lone(
  take tenant: Caterpillar,
  reserve: Size = 0,
  rate: Rate = 0,
  guards: Size = 0,
) -> World {
  var market = Market(), dice = random.new(1)
  for _ in 0..reserve { market.apply(:graze(2)) }
  market.apply(:offer(2, rate))
  for ant in 0..guards { market.apply(:approach(ant, 2)) }
  var brood = fixtures.feeding_brood().map(it => Caterpillar { ..it, stage: :gone, eaten: 99 })
  brood[2] = tenant
  colony = List.filled_by(ant_count, id => Ant { id, body: Walker(0), errand: :rest(9999) })
  World { market, caterpillars: brood, ants: colony, dice }
}

fn fed_for(seconds: Size, temper: Temper) -> Caterpillar {
  Caterpillar {
    leaf: 2,
    number: 2,
    temper,
    stage: :feeding,
    age: F32(seconds),
    ticks_fed: seconds * 60,
  }
}

// Returns the ticks that it took.
fn World.run_until(edit self, is_done: fn(World) -> Bool) -> ignorable Int {
  for ticks in 1..=200 * tick.per_second {
    @step()
    if is_done(self) { return ticks }
  }

  panic("it didn't happen within a day")
}

fn World.run_to_beat_of(edit self, creature: Int) { @run_until(it => it.now.is_turn(creature)) }

// Has a free ant ask the caterpillar on leaf 2 for a post, and returns whether she got one.
fn World.does_hire(edit self, ant: Int) -> Bool {
  @ants[ant].body.at = vine.leaves[2].place(vec2(-7, F32(ant % 5) - 2))
  @ants[ant].errand = :inquire(2, 0)
  @step()
  @market.workers[ant].post == 2
}

test "a ward's new rate waits for its beat, and is paid and accounted for from then" {
  var world = World.with_lone(fed_for(20, :thrifty), reserve: 54, rate: 4, guards: 1)
  world.market.apply(:pay(0))
  world.market.apply(:offer(2, 1))
  expect world.market.purses[2].reserve == 50 and world.market.workers[0].crop == 4
  expect world.adopt(2) and world.adoption.orders_for(2) == Orders { rate: 1, guards: 1 }
  world.order(Orders { rate: 5, guards: 1 })
  expect world.run_until(it => it.market.purses[2].rate != 1) == 46 and world.now.is_turn(2)
  expect world.market.purses[2].rate == 5
  world.run_until(it => it.market.workers[0].crop > 4)
  expect world.market.workers[0].crop == 9 and world.market.purses[2].paid == 4 + 5
}

test "an alarmed ward keeps to its orders, and only hires once it has heeded one for more" {
  var world = World.with_lone(fed_for(20, :wary), reserve: 60, rate: 2, guards: 1)
  world.adopt(2)
  world.order(Orders { rate: 2, guards: 1 })
  world.release_wasp(vine.leaves[2].center)
  world.step()
  expect world.caterpillars[2].is_hunted()
    and world.caterpillars[2].guards_wanted(world.market) == 3
  world.run_to_beat_of(2)
  expect world.market.purses[2].rate == 2 and not world.does_hire(1)
  world.order(Orders { rate: 2, guards: 3 })
  expect not world.does_hire(2)
  world.run_to_beat_of(2)
  expect world.caterpillars[2].is_hunted() and world.does_hire(3)
}

test "an overdue ward offers the five that it's ordered to" {
  var world = World.with_lone(fed_for(80, :wary), reserve: 60, rate: 2, guards: 1)
  world.adopt(2)
  world.order(Orders { rate: 5, guards: 3 })
  world.run_to_beat_of(2)
  expect world.caterpillars[2].is_overdue(world.market) and world.market.purses[2].rate == 5
}

// It has three guards, and has been ordered to want none and pay two.
fn with_spare_guards() -> World {
  var world = World.with_lone(fed_for(10, :wary), reserve: 60, rate: 2, guards: 3)
  world.adopt(2)
  world.order(Orders { rate: 2, guards: 0 })
  run(edit world, 6)
  expect world.market.steady_guards(2) == 3 and world.market.workers[..3].all(ant => ant.crop == 4)
  world
}

test "wanting no guards dismisses none, but paying nothing loses each at her sixth beat" {
  ant = each(0..3)
  var world = with_spare_guards()
  world.order(Orders { rate: 0, guards: 0 })
  world.run_to_beat_of(2)
  expect world.market.purses[2].rate == 0

  // Ant 2 has her beat on the ward's own tick, just after it.
  if ant != 2 { world.run_to_beat_of(ant) }
  for beat in 1..=5 {
    expect world.market.workers[ant].post == 2 and world.market.workers[ant].doubt == beat
    world.run_to_beat_of(ant)
  }

  expect world.market.workers[ant].post is none
}

test "a ward's guards stay if its pay is on offer again before their sixth beats" {
  var world = with_spare_guards()
  world.order(Orders { rate: 0, guards: 0 })
  world.run_until(it => it.market.workers[2].doubt == 5)
  world.order(Orders { rate: 2, guards: 0 })
  run(edit world, 3)
  expect world.market.steady_guards(2) == 3
}

test "a ward that's let go haggles for itself from its next beat" {
  var world = World.with_lone(fed_for(59, :steady), reserve: 100, rate: 1, guards: 2)
  world.adopt(2)
  world.order(Orders { rate: 6, guards: 4 })
  run(edit world, 6)
  expect world.caterpillars[2].beats_held == 5 and world.market.steady_guards(2) == 2
  world.let_go()
  expect world.market.purses[2].rate == 6 and world.caterpillars[2].guards_wanted(world.market) == 4
  world.run_to_beat_of(2)
  expect world.market.purses[2].rate == 5 and world.caterpillars[2].guards_wanted(world.market) == 2
}

test "orders start at what it pays and wants, alarmed or not, and at a rate of 1 for an egg" {
  (tenant, rate, guards) = each(
    (fed_for(20, :wary), 3, 3),
    (Caterpillar { ..fed_for(20, :wary), fright: 1 }, 3, 5),
    (fed_for(80, :wary), 3, 1),
    (Caterpillar { ..fed_for(0, :steady), stage: :egg }, 1, 2),
  )
  var world = World.with_lone(tenant, reserve: if tenant.stage == :egg { 0 } else { 9 }, rate: 3)
  world.adopt(2)
  expect world.adoption.orders_for(2) == Orders { rate, guards }
}

test "a leaf that's empty or has a chrysalis gives its next egg, and no other is adopted meanwhile" {
  var world = World.with_lone(Caterpillar { ..fed_for(0, :wary), stage: each(:gone, :chrysalis) })
  expect world.adopt(2) and not world.adopt(3) and not world.adopt(2)
  world.run_until(it => it.adoption.charge != :awaiting(2) or it.caterpillars[2].stage == :egg)
  egg = world.caterpillars[2]
  expect egg.stage == :egg and egg.age == 0 and not world.adopt(3)
  expect world.adoption.orders_for(2) == Orders { rate: 1, guards: egg.temper.usual_guards }
}

test "an awaited ward can be let go, and its egg is then no ward" {
  var world = World.with_lone(Caterpillar { ..fed_for(0, :wary), stage: :gone })
  world.adopt(2)
  world.let_go()
  world.run_until(it => it.caterpillars[2].stage == :feeding)
  expect world.adoption.leaf() is none and world.caterpillars[2].heeded is none and world.adopt(3)
}

test "a ward's chrysalis takes no orders, and passes on its temper" {
  var world = World.with_lone(fed_for(74, :wary), reserve: 100, rate: 2)
  world.adopt(2)
  world.run_until(it => it.caterpillars[2].stage == :chrysalis)
  world.order(Orders { rate: 6, guards: 5 })
  expect world.adoption.orders_for(2) == Orders { rate: 2, guards: 3 } and not world.adopt(3)
  world.run_until(it => it.caterpillars[2].stage == :gone)
  expect world.butterflies.count(it => it.temper == :wary) >= 50 and world.adopt(3)
}

// It hatches at 96 seconds, so it feeds on into the night, when no wild wasp comes.
fn with_unpaying_egg() -> World {
  var world = World.with_lone(Caterpillar { ..fed_for(0, :steady), stage: :egg })
  world.now.count = 91 * tick.per_second
  world.adopt(2)
  world.order(Orders { rate: 0, guards: 2 })
  world
}

test "a ward's wasp sets out when it has fed for 40 seconds, even at night, and takes it unguarded" {
  var world = with_unpaying_egg()
  world.run_until(it => it.caterpillars[2].stage == :feeding)
  run(edit world, 30)
  expect world.caterpillars[2].account(world.market) == Account { grazed: 60, reserve: 60 }
  expect world.run_until(it => not it.wasps.is_empty()) == 10 * 60
  expect day.is_night(world.now.time()) and world.wasps.size == 1
  world.run_until(it => it.caterpillars[2].stage == :gone)
  :reporting(report) = copy world.adoption.charge else panic("no report")
  (account, lost) = (report.ending.account, world.market.in_wasps)
  expect account == Account { grazed: lost, reserve: lost } and lost == world.market.grazed
  expect report.ending.outcome == :taken(0) and report.ending.wings() == 0 and world.wasps.size == 1
  world.run_until(it => it.caterpillars[2].stage == :egg)
  expect world.adoption.leaf() is none and world.caterpillars[2].heeded is none
  expect world.caterpillars[2].account(world.market) == Account {}
}

test "each leaf's wasp comes from the farther side, and goes for the ward first" {
  leaf = each(0..leaf_count)
  var world = World()
  world.caterpillars[leaf] = Caterpillar { ..fed_for(39, :wary), leaf }
  world.adopt(leaf)
  run(edit world, 1)
  expect world.wasps.size == 1 and world.caterpillars[leaf].own_wasp == :sent
  expect world.wasps[0].at.x == if [0, 1, 4, 5, 6, 7].has(leaf) { 160 } else { 0 }
  expect world.run_until(it => it.wasps[0].intent != :stalk(leaf)) < 15 * 60
  expect world.wasps[0].intent == :dive(leaf)
}

test "one that isn't a ward as its fortieth second ends never gets a wasp" {
  var world = World.with_lone(fed_for(39, :steady))
  if each(false, true) { world.adopt(2) }
  for _ in 0..59 { world.step() }
  world.let_go()
  world.step()
  world.adopt(2)
  run(edit world, 40)
  expect world.wasps.is_empty() and world.caterpillars[2].own_wasp == :unsent
}

test "a ward that has outlasted its wasp gets no second one when it's adopted again" {
  var world = World.with_lone(Caterpillar { ..fed_for(0, :steady), stage: :egg })
  world.adopt(2)

  // This skips to its last second before the wasp, with guards enough to be sure of beating her.
  world.caterpillars[2] = Caterpillar { ..fed_for(39, :steady), was_ward: true }
  bid(edit world.market, 2, 1)
  for ant in 0..4 { world.market.apply(:approach(ant, 2)) }
  run(edit world, 26)
  expect world.caterpillars[2].strikes_survived == 1 and world.wasps.is_empty()
  world.let_go()
  run(edit world, 1)
  expect world.adopt(2)
  run(edit world, 15)
  expect world.wasps.is_empty() and world.caterpillars[2].stage == :chrysalis
  world.run_until(it => it.caterpillars[2].stage == :gone)
  expect world.adoption.charge is :reporting(_) and world.adoption.best is none
}

// Ten wasps are about as the ward's own falls due, and one of them is gone two seconds later.
fn with_waiting_wasp() -> World {
  var world = World.with_lone(fed_for(39, :steady))
  world.wasps = List.filled_by(10, k => Wasp { at: Vec2.zero(), timer: if k == 0 { 3 } else { 0 } })
  world.adopt(2)
  run(edit world, 2)
  expect world.wasps.size == 10 and world.caterpillars[2].own_wasp == :waiting
  world
}

test "a ward's wasp waits for one of ten to go, and takes that place even if it's been let go" {
  var world = with_waiting_wasp()
  if each(false, true) { world.let_go() }
  world.run_until(it => it.wasps.all(wasp => wasp.timer < 4))
  expect world.wasps.size == 10 and world.wasps[9].intent == :stalk(2)
  run(edit world, 4)
  expect world.wasps.size == 1
}

test "a waiting wasp doesn't come for a chrysalis, or for the leaf's next tenant" {
  var world = with_waiting_wasp()
  world.caterpillars[2].become(each(:chrysalis, :gone))
  run(edit world, 5)
  expect world.wasps.is_empty()
  world.run_until(it => it.caterpillars[2].stage == :egg)
  expect world.caterpillars[2].own_wasp == :unsent
}

// Leaf 5 has the only egg as the page opens.
test "paying one guard one drop loses the ward more often than not" {
  var taken = 0
  for seed in 1..=20 {
    var world = World(seed: seed)
    world.adopt(5)
    world.order(Orders { rate: 1, guards: 1 })
    world.run_until(it => it.caterpillars[5].stage == :feeding)
    world.run_until(it => it.caterpillars[5].stage != :feeding)
    if world.caterpillars[5].stage == :gone { taken += 1 }
  }

  expect taken > 10
}

// The ward is on leaf 2, offers this rate, and has the first ants as its guards.
fn with_ward(rate: Rate, wanted: Int, guards: Size = 0) -> World {
  var world = World.with_lone(fed_for(5, :steady), reserve: 60, rate: rate, guards: guards)
  world.adopt(2)
  world.order(Orders { rate, guards: wanted })
  world.run_to_beat_of(2)
  world
}

// This is 60 units from the ward's stalk, and far out of its earshot.
const far_joint = vine.nearest_joint(vec2(73, 52))

// Stands a free ant at the far joint, with a puddle's pay in her crop and no note of it.
fn World.send_out(edit self, ant: AntId, errand: Errand, crop: Size = 0) {
  @ants[ant] = Ant { id: ant, body: Walker(far_joint), errand }
  if crop > 0 { @market.apply(:spill(0, crop)) }
  while @market.puddles.has(0) { @market.apply(:sip(ant, 0)) }
}

fn World.notes_of(self, ant: AntId) -> List<Note> { @market.workers[ant].memory.notes }

// One who has been walking also has notes on the bare leaves that she has passed.
fn World.has_just_heard(self, ant: AntId, rate: Rate) -> Bool {
  @notes_of(ant).filter(note => note.rate > 0) == [Note { stop: :leaf(2), rate }]
}

fn World.expect_refusal(edit self, ant: AntId, why: Refusal) {
  was = copy self
  expect @wave(ant) == Answer.refused(why)
  expect @market == was.market and @ants == was.ants and @caterpillars == was.caterpillars
}

const to_ward = Errand.travel(:leaf(2))

test "a far ant who's waved over hears the offer alone, and is taken on and paid when she gets there" {
  var world = with_ward(3, 2)
  world.send_out(9, :travel(:leaf(0)))
  world.send_out(10, :travel(:leaf(0)))
  expect 59 < distance_to_stop(world.ants[9], :leaf(2)) < 61
  was = copy world
  expect world.wave(9) == Answer.coming
  expect world.notes_of(9) == [Note { stop: :leaf(2), rate: 3 }]
  expect world.ants[9] == Ant { ..was.ants[9], errand: to_ward, waved_to: 2 }
  expect world.market.purses == was.market.purses and world.caterpillars == was.caterpillars
  for other in 0..ant_count {
    if other != 9 {
      expect world.notes_of(other).is_empty() and world.ants[other] == was.ants[other]
    }
  }

  world.run_until(it => it.market.workers[9].post is not none)
  expect world.market.workers[9].post == 2
  expect world.run_until(it => it.market.workers[9].crop > 0) <= 180
  expect world.market.workers[9].crop == 3
}

test "whatever she was doing, she walks as one who had chosen the ward herself" {
  var waved = with_ward(3, 2)
  waved.send_out(
    9,
    each(:travel(:leaf(0)), :inquire(0, 0.3), :drink(far_joint), :go_home, :rest(2)),
  )
  var willing = copy waved
  willing.ants[9].errand = to_ward
  expect waved.wave(9) == Answer.coming
  while willing.market.workers[9].post is none {
    waved.step()
    willing.step()
    expect Ant { ..waved.ants[9], waved_to: none } == willing.ants[9]
  }
}

test "one who's going home with 12 drops brings them to the ward, and one with 18 carries on" {
  var world = with_ward(3, 2)
  world.send_out(9, :go_home, crop: 12)
  expect world.wave(9) == Answer.coming and world.ants[9].errand == to_ward
  world.run_until(it => it.market.workers[9].post == 2)
  expect world.market.workers[9].crop == 12 and world.market.in_nest == 0
  world.run_until(it => it.market.workers[9].crop > 12)
  expect world.market.workers[9].crop == 15
  expect world.run_until(it => it.market.workers[9].is_full()) == 180

  world.send_out(10, :go_home, crop: 18)
  world.expect_refusal(10, :full)
  world.run_until(it => it.ants[10].errand != :go_home)
  expect world.market.in_nest == 18
}

test "one who's waved from a puddle turns back at her next beat for an offer of 1, but not of 5" {
  (rate, goal) = each((1, Stop.puddle(far_joint)), (5, Stop.leaf(2)))
  var world = with_ward(rate, 2)
  world.send_out(9, :drink(far_joint), crop: 4)
  world.market.apply(:spill(far_joint, 40))
  world.step()
  expect world.wave(9) == Answer.coming and world.ants[9].errand == to_ward
  world.run_until(it => it.ants[9].errand != to_ward or it.now.is_turn(9))
  expect world.now.is_turn(9) and world.ants[9].errand == :travel(goal)
}

test "a ward that has the guards it wants takes no wave until it has heeded an order for more" {
  var world = with_ward(2, 1, guards: 1)
  world.send_out(9, :travel(:leaf(0)))
  world.expect_refusal(9, :no_place)
  world.expect_refusal(0, :own_guard)
  world.order(Orders { rate: 2, guards: 2 })
  world.run_until(it => (Tick { count: it.now.count + 1 }).is_turn(2))
  world.expect_refusal(9, :no_place)
  world.step()
  expect world.wave(9) == Answer.coming and world.ants[9].errand == to_ward
  world.expect_refusal(0, :own_guard)
}

test "a guard who's on notice or walking away leaves a place to wave another to, but can't be waved" {
  var world = with_ward(2, 1, guards: 1)
  if each(false, true) {
    fixtures.fill(edit world.market, 0)
  } else {
    world.market.apply(:spill(far_joint, 40))
    world.market.apply(:hear(0, :puddle(far_joint)))
    world.market.apply(:reflect(0))
  }

  world.expect_refusal(0, :own_guard)
  expect world.wave(9) == Answer.coming
}

test "a wave tells the rate that's on offer, and not one that has only been ordered" {
  var world = with_ward(2, 2)
  world.send_out(9, :travel(:leaf(0)))
  world.order(Orders { rate: 5, guards: 2 })
  expect world.wave(9) == Answer.coming and world.notes_of(9) == [Note { stop: :leaf(2), rate: 2 }]
  world.run_to_beat_of(2)
  on_her_way = copy world.ants[9]
  expect world.wave(9) == Answer.coming and world.has_just_heard(9, 5)
  expect world.ants[9] == on_her_way and on_her_way.errand == to_ward

  world.order(Orders { rate: 0, guards: 2 })
  world.run_to_beat_of(2)
  world.send_out(10, :travel(:leaf(0)))
  world.expect_refusal(10, :no_offer)
}

test "one who's already asking the ward for a post isn't sent back to its stalk" {
  var world = with_ward(3, 2)
  _ = world.wave(9)
  world.run_until(it => it.ants[9].errand is :inquire(2, wait) and wait < 0.3)
  asking = copy world.ants[9]
  expect world.wave(9) == Answer.coming and world.ants[9] == asking and world.has_just_heard(9, 3)
}

test "every ant can be waved over at once, and the ward only takes on those that it wants" {
  var world = with_ward(3, 5)
  for ant in 0..ant_count { expect world.wave(ant) == Answer.coming }
  run(edit world, 3)
  expect world.ants.all(ant => ant.errand == to_ward)
  run(edit world, 9)
  expect world.market.guards(2) == 5
}

test "another's guard hears a wave but keeps her post, and only comes for better pay after five beats" {
  (pay, does_come) = each((2, true), (3, false), (4, false))
  var world = with_ward(3, 2)

  // A chrysalis doesn't haggle, so her pay stands.
  world.caterpillars[7] = Caterpillar { leaf: 7, number: 7, temper: :steady, stage: :chrysalis }
  bid(edit world.market, 7, pay)
  world.market.apply(:approach(9, 7))
  world.ants[9] = Ant { id: 9, body: Walker(vine.leaves[7].joint), errand: :guard }
  expect world.wave(9) == Answer.on_guard
    and world.notes_of(9) == [Note { stop: :leaf(2), rate: 3 }]
  for _ in 1..=6 {
    expect world.market.workers[9].post == 7 and world.ants[9].errand == :guard
    world.run_to_beat_of(9)
  }

  expect world.ants[9].errand == if does_come { to_ward } else { :guard }
}

// Runs on to this many seconds after the page opens.
fn World.run_to(edit self, seconds: F64) {
  while @now.time() < F64(settling_seconds) + seconds { @step() }
}

// Ant 34 guards Vetch, on leaf 1, for one drop. She's waved to Sorrel after three free ants.
fn with_waved_guard(rate: Rate) -> World {
  var world = World()
  world.run_to(0.25)
  world.adopt(2)
  world.order(Orders { rate, guards: 5 })
  world.run_to(1.25)
  for ant in [42, 40, 25] { expect world.wave(ant) == Answer.coming }
  expect world.market.workers[33].post == 1 and world.market.purses[1].rate == 1
  expect world.wave(33) == Answer.on_guard
  world
}

test "a waved guard walks away for better pay and sets off at her sixth beat, past a queue" {
  var world = with_waved_guard(6), top_bid = 0
  world.run_to(2.25)
  expect world.market.workers[33].doubt == 1
  expect world.market.workers[33].memory.rate_at(:leaf(2)) == 6
  while world.market.workers[33].doubt > 0 {
    top_bid = max(top_bid, world.market.purses[1].rate)
    world.step()
  }

  expect top_bid == 4 and 6.0 < world.now.time() - F64(settling_seconds) < 7.0
  expect world.market.workers[33].post is none and world.ants[33].errand == to_ward
  expect world.ants.count(ant => ant.id != 33 and ant.errand == to_ward) > 3
}

test "a waved guard stays for a matching bid, and the queue then counts with her as with any ant" {
  var world = with_waved_guard(3)
  world.run_to(2.25)
  expect world.market.workers[33].doubt == 1
  world.run_to(4.0)
  expect world.market.purses[1].rate == 3
  expect world.market.workers[33].post == 1 and world.market.workers[33].doubt == 0
  expect world.market.workers[33].memory.rate_at(:leaf(2)) == 3 and world.ants[33].waved_to is none

  for ant in 0..3 { world.send_out(ant, to_ward) }
  world.run_to_beat_of(33)
  expect world.market.workers[33].memory.note_on(:leaf(2)) == Note { stop: :leaf(2), rate: 0 }
}

test "a waved guard never starts to walk away for the pay that she has" {
  var world = with_waved_guard(1)
  for _ in 0..8 {
    world.run_to_beat_of(33)
    expect world.market.workers[33].post == 1 and world.market.workers[33].doubt == 0
  }
}

test "waving three far ants doesn't keep the near ones from Lupin" {
  var world = World()
  world.run_to(2.25)
  world.adopt(7)
  world.order(Orders { rate: 3, guards: 5 })
  world.run_to(3.25)
  if each(false, true) {
    for ant in [26, 4, 25] { expect world.wave(ant) == Answer.coming }
  }

  world.run_to(5.25)
  expect world.market.steady_guards(7) >= 4
}

test "an ant writes off a ward that three are on their way to, unless one of them is waved" {
  is_waved = each(false, true)
  var world = with_ward(3, 5)
  for ant in 0..3 { world.send_out(ant, to_ward) }
  if is_waved { expect world.wave(1) == Answer.coming }
  world.market.apply(:hear(9, :leaf(2)))
  world.run_to_beat_of(9)
  expect world.market.workers[9].memory.rate_at(:leaf(2)) == if is_waved { 3 } else { 0 }
}

test "there's no waving to a ward that's an egg, a chrysalis, awaited or let go" {
  stage = each<Stage>(:egg, :chrysalis, :gone, :feeding)
  var world = World.with_lone(Caterpillar { ..fed_for(0, :steady), stage }, reserve: 9, rate: 3)
  world.adopt(2)
  if stage == :feeding { world.let_go() }
  was = copy world
  expect world.wave(9) is none and world.market == was.market and world.ants == was.ants
}

type Deed = wave(AntId) | tap(Tap) | adopt(LeafId) | order(Orders) | let_go | wait(seconds: Rate)

// Audits some ticks. A ward has to heed the latest orders at each beat, and a report has to agree
// with the account and with where the reserve went.
fn World.audit_ward(edit self, ticks: Size) {
  for _ in 0..ticks {
    (charge, was) = (copy @adoption.charge, copy @market)
    @audit(1)
    expect @wasps.size <= 10
    :raising(ward) = charge else continue
    (tenant, before) = (@caterpillars[ward.leaf], was.purses[ward.leaf])
    expect tenant.was_ward and (tenant.stage == :gone) == (@adoption.charge is :reporting(_))
    if @adoption.charge is :reporting(report) {
      account = report.ending.account
      expect 0 <= account.grazed - before.grazed <= 1 and 0 <= account.paid - before.paid <= 6
      expect account.reserve <= @market.in_wings + @market.in_wasps - was.in_wings - was.in_wasps
      if report.ending.outcome is :opened(wings) { expect wings == before.reserve / 2 }
    } else if tenant.stage == :feeding and tenant.ticks_fed > 0 and @now.is_turn(ward.leaf) {
      purse = @market.purses[ward.leaf]
      expect purse.rate == min(ward.orders.rate, purse.reserve)
      expect tenant.guards_wanted(@market) == ward.orders.guards
    }
  }
}

test "the ants and the accounts treat a ward as any other, whatever the viewer does" (
  deeds: List<Deed>,
) {
  set_time_limit(6m)
  var world = World()
  world.adopt(2)
  for deed in deeds {
    match deed {
      :wave(ant) => _ = world.wave(ant)
      :tap(tap) => tap.land_on(edit world)
      :adopt(leaf) => _ = world.adopt(leaf)
      :order(orders) => world.order(orders)
      :let_go => world.let_go()
      :wait(seconds) => world.audit_ward(seconds * 25)
    }
  }

  world.audit_ward(5 * tick.per_second)
}

test "ward after ward is audited from egg to report, under orders that keep changing" {
  set_time_limit(3m)
  var world = World(), dice = random.new(7), fates = Set<Bool>()
  for round in 0..120 {
    if world.adoption.charge is :reporting(report) { fates.add(report.ending.wings() > 0) }
    world.adopt(round % leaf_count)
    world.order(Orders { rate: dice.below(7), guards: dice.below(6) })
    world.audit_ward(3 * tick.per_second)
  }

  expect fates.size == 2
}

test "the audit holds while ant after ant is waved to ward after ward, and each answer is given" {
  set_time_limit(3m)
  var world = World(), dice = random.new(7), answers = Set<Answer?>()
  for round in 0..40 {
    world.adopt(round % leaf_count)
    world.order(Orders { rate: dice.below(7), guards: dice.below(6) })
    if round % 5 == 0 { world.spill_sugar(vine.leaves[round % leaf_count].center) }
    for _ in 0..20 {
      answers.add(world.wave(dice.below(ant_count)))
      world.audit_ward(9)
      for ant in world.ants {
        expect (ant.errand == :guard) == (world.market.workers[ant.id].post is not none)
      }
    }
  }

  expect answers.size == 7
}

// A world, and a record of its own of the waves that aren't spent, with the leaf that each was to.
// The counts say how much the audit has seen.
data Watched {
  world: World,
  waves: Map<AntId, LeafId> = Map(),
  walked_off: Int = 0,
  set_off: Int = 0,
}

fn Watched.wave(edit self, ant: AntId) {
  ward = @world.feeding_ward() else return
  if @world.wave(ant) is some(:coming | :on_guard) { @waves[ant] = ward.leaf }
}

fn Watched.audit(edit self, ticks: Size) {
  for _ in 0..ticks {
    (was, colony) = (copy @world.market, copy @world.ants)
    @world.step()
    @audit_queues(was, colony)
    for ant, leaf in copy @waves {
      @audit_wave(ant, leaf, was)
      if @is_spent(colony[ant], leaf, was) { _ = @waves.swap_remove(ant) }
    }

    expect @world.ants.all(ant => ant.waved_to == @waves.get(ant.id))
  }
}

// Only ants who aren't waved to a leaf make its queue, and only they are put off by it.
fn Watched.audit_queues(self, was: Market, colony: [Ant]) {
  for ant in colony {
    if not @world.now.is_turn(ant.id) { continue }
    memory = @world.market.workers[ant.id].memory
    for note in was.workers[ant.id].memory.notes {
      :leaf(leaf) = note.stop else continue
      queue = colony.filter(it => it.errand == :travel(note.stop) and @waves.get(it.id) != leaf)
      if queue.size >= 3 and ant.errand != :travel(note.stop) and @waves.get(ant.id) != leaf {
        // She may have heard of it again since, or made room for other news and then had a tip.
        expect memory.note_on(note.stop)?.age is none | some(0) or memory.notes.size == 3
      } else if memory.notes.has(Note { stop: note.stop, rate: 0 }) {
        expect @world.has_no_place_at(note.stop, was)
          and distance_to_stop(@world.ants[ant.id], note.stop) < 32
      }
    }
  }
}

fn Watched.audit_wave(edit self, ant: AntId, leaf: LeafId, was: Market) {
  (ward, before, after) = (Stop.leaf(leaf), was.workers[ant], @world.market.workers[ant])

  // She only gives up if she hears that there's no place.
  if after.memory.notes.has(Note { stop: ward, rate: 0 }) {
    expect distance_to_stop(@world.ants[ant], ward) < 32 and @world.has_no_place_at(ward, was)
  }

  host = before.post else return
  offer = before.memory.note_on(ward) else return
  if not @world.now.is_turn(ant) or before.crop == 18 or offer.age + 1 == 8 * 60 { return }

  // A caterpillar that shares her beat may have just bid to keep her.
  if offer.rate > was.purses[host].rate and not @world.now.is_turn(host) {
    expect if before.doubt < 5 { after.doubt == before.doubt + 1 } else { after.post is none }
    if before.doubt == 0 { @walked_off += 1 }
  }

  is_best = offer.rate > 0 and before.memory.notes.all(note => note.rate <= offer.rate)
  if after.post is none and is_best {
    expect @world.ants[ant].errand == :travel(ward)
    @set_off += 1
  }
}

// `ant` is as she was before this tick.
fn Watched.is_spent(self, ant: Ant, leaf: LeafId, was: Market) -> Bool {
  (errand, worker) = (@world.ants[ant.id].errand, @world.market.workers[ant.id])
  if ant.errand is :inquire(_, _) { return errand is not :inquire(_, _) }
  if worker.post is none {
    return errand != :travel(:leaf(leaf)) and errand is not :inquire(_, _)
  }

  @world.now.is_turn(ant.id) and worker.doubt == 0 and was.workers[ant.id].crop < 18
}

test "a wave holds until it's spent, whatever the viewer does" (deeds: List<Deed>) {
  set_time_limit(3m)
  var watched = Watched { world: World() }
  watched.world.adopt(2)
  watched.world.order(Orders { rate: 4, guards: 5 })
  watched.audit(tick.per_second)
  for deed in deeds {
    match deed {
      :wave(ant) => watched.wave(ant)
      :tap(tap) => tap.land_on(edit watched.world)
      :adopt(leaf) => _ = watched.world.adopt(leaf)
      :order(orders) => watched.world.order(orders)
      :let_go => watched.world.let_go()
      :wait(seconds) => watched.audit(seconds * 25)
    }
  }

  watched.audit(7 * tick.per_second)
}

test "a wave holds until it's spent, for crowds that are waved to each leaf at each rate" {
  set_time_limit(3m)
  var watched = Watched { world: World() }, dice = random.new(7)
  for round in 0..leaf_count * 6 {
    watched.world.let_go()
    watched.world.adopt(round % leaf_count)
    watched.world.order(Orders { rate: round % 6 + 1, guards: 5 })
    watched.audit(tick.per_second)
    for _ in 0..20 { watched.wave(dice.below(ant_count)) }
    watched.audit(6 * tick.per_second)
  }

  expect watched.walked_off > 100 and watched.set_off > 30
}
