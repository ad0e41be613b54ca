import ../../rules/terms { Rate, Stop }
import ../ants { Errand }
import ../audit { Audit, Deed, distance_to_stop }
import ../caterpillars { Account, Stage }
import ../fixtures { bid, fed_for }
import ../viewer { run }
import ../walking { Walker }
import ../waving { Refusal }

// The ward is on leaf 2, offers this rate, and has the first ants as its guards.
fn with_ward(rate: Rate, wanted: Int, guards: Size = 0) -> World {
  var world = World.with_lone(fed_for(5s), reserve: 60, rate: rate, guards: guards)
  world.adopt(2)
  world.order(Orders { rate, guards: wanted })
  world.run_to_beat_of(2)
  world
}

// This is 60 units from the ward's stalk, and far out of its earshot.
const far_joint = vine.nearest_joint(vec2(73, 52))

// Stands a free ant at the far joint, with a puddle's pay in her crop and no note of it.
fn World.send_out(edit self, ant: AntId, errand: Errand, crop: Size = 0) {
  @ants[ant] = Ant { id: ant, body: Walker(far_joint), errand }
  if crop > 0 { @market.apply(:spill(0, crop)) }
  while @market.puddles.has(0) { @market.apply(:sip(ant, 0)) }
}

fn World.notes_of(self, ant: AntId) -> List<Note> { @market.workers[ant].memory.notes }

// One who has been walking also has notes on the bare leaves that she has passed.
fn World.has_just_heard(self, ant: AntId, rate: Rate) -> Bool {
  @notes_of(ant).filter(note => note.rate > 0) == [Note { stop: :leaf(2), rate }]
}

fn World.expect_refusal(edit self, ant: AntId, why: Refusal) {
  was = copy self
  expect @wave(ant) == Answer.refused(why)
  expect @market == was.market and @ants == was.ants and @caterpillars == was.caterpillars
}

const to_ward = Errand.travel(:leaf(2))

test "a far ant who's waved over hears the offer alone, and is taken on and paid when she gets there" {
  var world = with_ward(3, 2)
  world.send_out(9, :travel(:leaf(0)))
  world.send_out(10, :travel(:leaf(0)))
  expect 59 < distance_to_stop(world.ants[9], :leaf(2)) < 61
  was = copy world
  expect world.wave(9) == Answer.coming
  expect world.notes_of(9) == [Note { stop: :leaf(2), rate: 3 }]
  expect world.ants[9] == Ant { ..was.ants[9], errand: to_ward, waved_to: 2 }
  expect world.market.purses == was.market.purses and world.caterpillars == was.caterpillars
  for other in 0..ant_count {
    if other != 9 {
      expect world.notes_of(other).is_empty() and world.ants[other] == was.ants[other]
    }
  }

  world.run_until(it => it.market.workers[9].post is not none)
  expect world.market.workers[9].post == 2
  expect world.run_until(it => it.market.workers[9].crop > 0) <= 180
  expect world.market.workers[9].crop == 3
}

test "whatever she was doing, she walks as one who had chosen the ward herself" {
  var waved = with_ward(3, 2)
  waved.send_out(
    9,
    each(:travel(:leaf(0)), :inquire(0, 0.3), :drink(far_joint), :go_home, :rest(2)),
  )
  var willing = copy waved
  willing.ants[9].errand = to_ward
  expect waved.wave(9) == Answer.coming
  while willing.market.workers[9].post is none {
    waved.step()
    willing.step()
    expect Ant { ..waved.ants[9], waved_to: none } == willing.ants[9]
  }
}

test "one who's going home with 12 drops brings them to the ward, and one with 18 carries on" {
  var world = with_ward(3, 2)
  world.send_out(9, :go_home, crop: 12)
  expect world.wave(9) == Answer.coming and world.ants[9].errand == to_ward
  world.run_until(it => it.market.workers[9].post == 2)
  expect world.market.workers[9].crop == 12 and world.market.in_nest == 0
  world.run_until(it => it.market.workers[9].crop > 12)
  expect world.market.workers[9].crop == 15
  expect world.run_until(it => it.market.workers[9].is_full()) == 180

  world.send_out(10, :go_home, crop: 18)
  world.expect_refusal(10, :full)
  world.run_until(it => it.ants[10].errand != :go_home)
  expect world.market.in_nest == 18
}

test "one who's waved from a puddle turns back at her next beat for an offer of 1, but not of 5" {
  (rate, goal) = each((1, Stop.puddle(far_joint)), (5, Stop.leaf(2)))
  var world = with_ward(rate, 2)
  world.send_out(9, :drink(far_joint), crop: 4)
  world.market.apply(:spill(far_joint, 40))
  world.step()
  expect world.wave(9) == Answer.coming and world.ants[9].errand == to_ward
  world.run_until(it => it.ants[9].errand != to_ward or it.now.is_turn(9))
  expect world.now.is_turn(9) and world.ants[9].errand == :travel(goal)
}

test "a ward that has the guards it wants takes no wave until it has heeded an order for more" {
  var world = with_ward(2, 1, guards: 1)
  world.send_out(9, :travel(:leaf(0)))
  world.expect_refusal(9, :no_place)
  world.expect_refusal(0, :own_guard)
  world.order(Orders { rate: 2, guards: 2 })
  world.run_until(it => (Tick { count: it.now.count + 1 }).is_turn(2))
  world.expect_refusal(9, :no_place)
  world.step()
  expect world.wave(9) == Answer.coming and world.ants[9].errand == to_ward
  world.expect_refusal(0, :own_guard)
}

test "a guard who's on notice or walking away leaves a place to wave another to, but can't be waved" {
  var world = with_ward(2, 1, guards: 1)
  if each(false, true) {
    fixtures.fill(edit world.market, 0)
  } else {
    world.market.apply(:spill(far_joint, 40))
    world.market.apply(:hear(0, :puddle(far_joint)))
    world.market.apply(:reflect(0))
  }

  world.expect_refusal(0, :own_guard)
  expect world.wave(9) == Answer.coming
}

test "a wave tells the rate that's on offer, and not one that has only been ordered" {
  var world = with_ward(2, 2)
  world.send_out(9, :travel(:leaf(0)))
  world.order(Orders { rate: 5, guards: 2 })
  expect world.wave(9) == Answer.coming and world.notes_of(9) == [Note { stop: :leaf(2), rate: 2 }]
  world.run_to_beat_of(2)
  on_her_way = copy world.ants[9]
  expect world.wave(9) == Answer.coming and world.has_just_heard(9, 5)
  expect world.ants[9] == on_her_way and on_her_way.errand == to_ward

  world.order(Orders { rate: 0, guards: 2 })
  world.run_to_beat_of(2)
  world.send_out(10, :travel(:leaf(0)))
  world.expect_refusal(10, :no_offer)
}

test "one who's already asking the ward for a post isn't sent back to its stalk" {
  var world = with_ward(3, 2)
  _ = world.wave(9)
  world.run_until(it => it.ants[9].errand is :inquire(2, wait) and wait < 0.3)
  asking = copy world.ants[9]
  expect world.wave(9) == Answer.coming and world.ants[9] == asking and world.has_just_heard(9, 3)
}

test "every ant can be waved over at once, and the ward only takes on those that it wants" {
  var world = with_ward(3, 5)
  for ant in 0..ant_count { expect world.wave(ant) == Answer.coming }
  run(edit world, 3)
  expect world.ants.all(ant => ant.errand == to_ward)
  run(edit world, 9)
  expect world.market.guards(2) == 5
}

test "another's guard hears a wave but keeps her post, and only comes for better pay after five beats" {
  (pay, does_come) = each((2, true), (3, false), (4, false))
  var world = with_ward(3, 2)

  // A chrysalis doesn't haggle, so her pay stands.
  world.caterpillars[7] = Caterpillar { leaf: 7, number: 7, temper: :steady, stage: :chrysalis }
  bid(edit world.market, 7, pay)
  world.market.apply(:approach(9, 7))
  world.ants[9] = Ant { id: 9, body: Walker(vine.leaves[7].joint), errand: :guard }
  expect world.wave(9) == Answer.on_guard
    and world.notes_of(9) == [Note { stop: :leaf(2), rate: 3 }]
  for _ in 1..=6 {
    expect world.market.workers[9].post == 7 and world.ants[9].errand == :guard
    world.run_to_beat_of(9)
  }

  expect world.ants[9].errand == if does_come { to_ward } else { :guard }
}

// Runs on to this many seconds after the page opens.
fn World.run_to(edit self, seconds: F64) {
  while @now.time() < F64(settling_seconds) + seconds { @step() }
}

// Ant 34 guards Vetch, on leaf 1, for one drop. She's waved to Sorrel after three free ants.
fn with_waved_guard(rate: Rate) -> World {
  var world = World()
  world.run_to(0.25)
  world.adopt(2)
  world.order(Orders { rate, guards: 5 })
  world.run_to(1.25)
  for ant in [42, 40, 25] { expect world.wave(ant) == Answer.coming }
  expect world.market.workers[33].post == 1 and world.market.purses[1].rate == 1
  expect world.wave(33) == Answer.on_guard
  world
}

test "a waved guard walks away for better pay and sets off at her sixth beat, past a queue" {
  var world = with_waved_guard(6), top_bid = 0
  world.run_to(2.25)
  expect world.market.workers[33].doubt == 1
  expect world.market.workers[33].memory.rate_at(:leaf(2)) == 6
  while world.market.workers[33].doubt > 0 {
    top_bid = max(top_bid, world.market.purses[1].rate)
    world.step()
  }

  expect top_bid == 4 and 6.0 < world.now.time() - F64(settling_seconds) < 7.0
  expect world.market.workers[33].post is none and world.ants[33].errand == to_ward
  expect world.ants.count(ant => ant.id != 33 and ant.errand == to_ward) > 3
}

test "a waved guard stays for a matching bid, and the queue then counts with her as with any ant" {
  var world = with_waved_guard(3)
  world.run_to(2.25)
  expect world.market.workers[33].doubt == 1
  world.run_to(4.0)
  expect world.market.purses[1].rate == 3
  expect world.market.workers[33].post == 1 and world.market.workers[33].doubt == 0
  expect world.market.workers[33].memory.rate_at(:leaf(2)) == 3 and world.ants[33].waved_to is none

  for ant in 0..3 { world.send_out(ant, to_ward) }
  world.run_to_beat_of(33)
  expect world.market.workers[33].memory.note_on(:leaf(2)) == Note { stop: :leaf(2), rate: 0 }
}

test "a waved guard never starts to walk away for the pay that she has" {
  var world = with_waved_guard(1)
  for _ in 0..8 {
    world.run_to_beat_of(33)
    expect world.market.workers[33].post == 1 and world.market.workers[33].doubt == 0
  }
}

test "waving three far ants doesn't keep the near ones from Lupin" {
  var world = World()
  world.run_to(2.25)
  world.adopt(7)
  world.order(Orders { rate: 3, guards: 5 })
  world.run_to(3.25)
  if each(false, true) {
    for ant in [26, 4, 25] { expect world.wave(ant) == Answer.coming }
  }

  world.run_to(5.25)
  expect world.market.guards_who_are(7, :steady) >= 4
}

test "an ant writes off a ward that three are on their way to, unless one of them is waved" {
  is_waved = each(false, true)
  var world = with_ward(3, 5)
  for ant in 0..3 { world.send_out(ant, to_ward) }
  if is_waved { expect world.wave(1) == Answer.coming }
  world.market.apply(:hear(9, :leaf(2)))
  world.run_to_beat_of(9)
  expect world.market.workers[9].memory.rate_at(:leaf(2)) == if is_waved { 3 } else { 0 }
}

test "there's no waving to a ward that's an egg, a chrysalis, awaited or let go" {
  stage = each<Stage>(:egg, :chrysalis, :gone, :feeding)
  var world = World.with_lone(Caterpillar { ..fed_for(0s), stage }, reserve: 9, rate: 3)
  world.adopt(2)
  if stage == :feeding { world.let_go() }
  was = copy world
  expect world.wave(9) is none and world.market == was.market and world.ants == was.ants
}

// This is a recorded run, like those in long_runs.tests.
test "Sorrel waves to 41 ants, one each second, and is taken all the same" {
  var world = World(), answers = List<Answer>()
  world.run_to(0.25)
  world.adopt(2)
  world.order(Orders { rate: 3, guards: 5 })
  for ant in 0..41 {
    world.run_to(1.25 + F64(ant))
    answers.push(world.wave(ant) else panic("no feeding ward"))
  }

  expect answers.count(it => it == :coming) == 11 and answers.count(it => it == :on_guard) == 13
  expect answers.count(it => it is :refused(_)) == 17
  world.run_to(120.0)
  :reporting(report) = world.adoption.charge else panic("no report")
  expect report.ending.outcome is :taken(_) and report.wild_mean == 73
  expect report.ending.account
    == Account { grazed: 179, paid: 159, reserve: 20, strikes_survived: 1 }
  expect (world.chronicle.wings, world.chronicle.defended, world.chronicle.taken) == (741, 7, 1)
}

test "the audit holds while ant after ant is waved to ward after ward, and each answer is given" {
  set_time_limit(3m)
  var audit = Audit(), dice = random.new(7), answers = Set<Answer?>()
  for round in 0..40 {
    audit.world.adopt(round % leaf_count)
    audit.world.order(Orders { rate: dice.below(7), guards: dice.below(6) })
    if round % 5 == 0 {
      audit.world.spill_sugar(vine.leaves[round % leaf_count].center)
    }

    for _ in 0..20 {
      answers.add(audit.wave(dice.below(ant_count)))
      audit.run(9)
    }
  }

  expect answers.size == 7
}

test "a wave holds until it's spent, whatever the viewer does" (deeds: List<Deed>) {
  set_time_limit(3m)
  var audit = Audit()
  audit.world.adopt(2)
  audit.world.order(Orders { rate: 4, guards: 5 })
  audit.run(tick.per_second)
  audit.play(deeds)
  audit.run(7 * tick.per_second)
}

test "a wave holds until it's spent, for crowds that are waved to each leaf at each rate" {
  set_time_limit(3m)
  var audit = Audit(), dice = random.new(7)
  for round in 0..leaf_count * 6 {
    audit.world.let_go()
    audit.world.adopt(round % leaf_count)
    audit.world.order(Orders { rate: round % 6 + 1, guards: 5 })
    audit.run(tick.per_second)
    for _ in 0..20 { audit.wave(dice.below(ant_count)) }
    audit.run(6 * tick.per_second)
  }

  expect audit.walked_off > 100 and audit.set_off > 30
}
