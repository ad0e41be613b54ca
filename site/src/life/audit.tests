// The audit steps a world, and checks from outside after every tick that the creatures and the
// market tell the same story. It spells each rule out for itself.
import ../rules/haggling { Orders }
import ../rules/memory { Note }
import ../rules/terms { AntId, LeafId, Rate, Stop, ant_count, leaf_count }
import ./ants { Ant }
import ./caterpillars { Account }
import ./ripples { Ripple }
import ./tick
import ./viewer { Tap, beset }
import ./vine
import ./waving { Answer }
import ./world { World }

// `waves` is its own record of the waves that aren't spent, with the leaf that each was to. The
// counts say how many waved guards it has seen start to walk, and set off for the ward.
pub data Audit {
  world: World,
  waves: Map<AntId, LeafId> = Map(),
  walked_off: Int = 0,
  set_off: Int = 0,
}

pub fn Audit.new() -> Audit { Audit { world: World() } }

pub fn Audit.run(edit self, ticks: Size) {
  for _ in 0..ticks {
    was = copy @world
    @world.step()
    @check_places(was)
    @check_news(was)
    @check_rings()
    @check_queues(was)
    @check_reserves(was)
    @check_ward(was)
    @check_waves(was)
  }
}

pub fn Audit.wave(edit self, ant: AntId) -> ignorable Answer? {
  answer = @world.wave(ant)
  if answer is some(:coming | :on_guard) {
    @waves[ant] = @world.adoption.leaf() else panic("no ward")
  }

  answer
}

pub type Deed = wave(AntId) | tap(Tap) | adopt(LeafId) | order(Orders) | let_go | wait(Rate)

pub fn Audit.play(edit self, deeds: [Deed]) {
  for deed in deeds {
    match deed {
      :wave(ant) => _ = @wave(ant)
      :tap(tap) => tap.land_on(edit @world)
      :adopt(leaf) => _ = @world.adopt(leaf)
      :order(orders) => @world.order(orders)
      :let_go => @world.let_go()
      :wait(spells) => @run(spells * 25)
    }
  }
}

pub fn distance_to_stop(ant: Ant, stop: Stop) -> F32 {
  (ant.body.at - vine.joints[vine.joint_of(stop)].at).length()
}

// In each check, `was` is the world as it stood before this tick.

// The market takes an ant's word for where she is, so this looks at where she stood.
fn Audit.check_places(self, was: World) {
  for ant in @world.ants {
    (before, after) = (was.market.workers[ant.id], @world.market.workers[ant.id])
    expect (ant.errand == :guard) == (after.post is not none)
    if before.post is none and after.post is some(leaf) {
      expect (ant.body.at - vine.leaves[leaf].center).length() < 8
    }

    if after.post is none and after.crop > before.crop {
      expect was.market.puddles.any((joint, _) => distance_to_stop(ant, :puddle(joint)) < 6)
    }

    if after.crop < before.crop { expect (ant.body.at - vine.nest).length() < 2 }
  }
}

// It also takes her word for what she has just heard or written off.
fn Audit.check_news(self, was: World) {
  for ant in @world.ants {
    for note in @world.market.workers[ant.id].memory.notes {
      if note.age > 0 { continue }
      is_heard = distance_to_stop(ant, note.stop) < if note.stop is :leaf(_) { 32 } else { 34 }
      if note.rate > 0 {
        expect is_heard or @is_touching_one_who_knows(ant, note)
      } else {
        expect @is_put_off(ant.id, note.stop, was)
          or (is_heard and @has_no_place_at(note.stop, was))
      }
    }
  }
}

// A ring that has just begun takes in the ants who got its news, and no others but by a tip. An ant
// with three notes on other stops may have had no room for it, and then had older news as a tip.
fn Audit.check_rings(self) {
  for ring in @world.ripples {
    if ring.progress > 0 { continue }
    stop = @subject_of(ring) else continue
    for ant in @world.ants {
      memory = @world.market.workers[ant.id].memory
      news = memory.notes.first_where(note => note.stop == stop and note.age == 0 and note.rate > 0)
      if (ant.body.at - ring.at).length() < ring.cause.reach {
        has_only_a_tip =
          memory.note_on(stop) is not some(older) or @is_touching_one_who_knows(ant, older)
        expect news is not none or (memory.notes.size == 3 and has_only_a_tip)
      } else if news is some(note) {
        expect @is_touching_one_who_knows(ant, note)
      }
    }
  }
}

// At her beat, an ant does write off each leaf whose queue puts her off.
fn Audit.check_queues(self, was: World) {
  for ant in 0..ant_count {
    if not @world.now.is_turn(ant) { continue }
    memory = @world.market.workers[ant].memory
    for note in was.market.workers[ant].memory.notes {
      // She may have heard of it again since, or made room for other news and then had a tip.
      if @is_put_off(ant, note.stop, was) {
        expect memory.note_on(note.stop)?.age is none | some(0) or memory.notes.size == 3
      }
    }
  }
}

// Only ants who aren't waved to a leaf make its queue, and only they are put off by it.
fn Audit.is_put_off(self, ant: AntId, stop: Stop, was: World) -> Bool {
  :leaf(leaf) = stop else return false
  queue = was.ants.count(it => it.errand == :travel(stop) and @waves.get(it.id) != leaf)
  queue >= 3 and was.ants[ant].errand != :travel(stop) and @waves.get(ant) != leaf
}

// No two leaves have the same beat. A puddle that has just been drained has no news.
fn Audit.subject_of(self, ring: Ripple) -> Stop? {
  match ring.cause {
    :alarm => :leaf(@world.caterpillars.filter(it => @world.now.is_turn(it.leaf))[0].leaf)
    :scent => {
      puddle = @world.puddles.min_by(it => (it.at() - ring.at).length()) else panic("no puddle")
      if @world.market.puddles.has(puddle.joint) { :puddle(puddle.joint) } else { none }
    }
    :clash | :snatch | :opening => none
  }
}

fn Audit.is_touching_one_who_knows(self, ant: Ant, note: Note) -> Bool {
  @world.ants.any(other => {
    other.id != ant.id
      and (other.body.at - ant.body.at).length() < 4
      and @world.market.workers[other.id].memory.notes.has(note)
  })
}

// Guards come and go within a tick, so this counts all who were there with room for any of it.
fn Audit.has_no_place_at(self, stop: Stop, was: World) -> Bool {
  match stop {
    :puddle(joint) => not @world.market.puddles.has(joint)
    :leaf(leaf) => {
      guards = was.ants.count(ant => {
        (before, after) = (was.market.workers[ant.id], @world.market.workers[ant.id])
        (before.post == leaf or after.post == leaf) and before.crop < 18
      })

      (tenant, purse) = (@world.caterpillars[leaf], @world.market.purses[leaf])
      is_overdue = tenant.age > 75 and purse.reserve < 90
      usual = if is_overdue { 1 } else { tenant.temper.usual_guards }
      purse.rate == 0 or guards >= (tenant.wardship.heeded?.guards else usual)
    }
  }
}

// Each account has just what was grazed and paid, and a reserve only ends in wings or a wasp.
fn Audit.check_reserves(self, was: World) {
  market = @world.market
  var (opened, taken, survived) = (0, 0, 0)
  for leaf, purse in market.purses {
    (before, after) = (was.caterpillars[leaf], @world.caterpillars[leaf])
    (earlier, account) = (before.account(was.market), after.account(market))
    var (grazed, paid) = (earlier.grazed, earlier.paid)
    is_guarded = was.market.workers.any(worker => worker.post == leaf)
    mouthfuls: List<Int> = if is_guarded { [0, 20, 40] } else { [20, 40] }
    if before.stage == :feeding {
      if mouthfuls.has((@world.now.count + leaf * 37) % 60) { grazed += 1 }
      survived += account.strikes_survived - earlier.strikes_survived
    }

    for ant, worker in market.workers {
      if worker.post == leaf { paid += worker.crop - was.market.workers[ant].crop }
    }

    kept = grazed - paid
    if after.stage == :gone and before.stage == :chrysalis {
      opened += kept
      expect @world.butterflies.count(it => it.birthplace == after.at()) == kept / 2
    } else if after.stage == :gone and before.stage == :feeding {
      taken += kept
    } else {
      expect (account.grazed, account.paid, purse.reserve) == (grazed, paid, kept)
    }

    if after.stage == :egg { expect account == Account {} }
    if after.stage != :feeding { expect purse.rate == 0 }
    if after.stage is :egg | :gone { expect purse.reserve == 0 }

    // No guard is left over from the leaf's last tenant.
    if after.stage == :feeding and before.stage == :egg { expect market.guards(leaf) == 0 }
  }

  expect market.in_wings == was.market.in_wings + opened
  expect market.in_wasps == was.market.in_wasps + taken
  expect survived == @world.chronicle.defended - was.chronicle.defended
}

// A ward has to heed the latest orders at each beat, and a report has to agree with the account and
// with where the reserve went.
fn Audit.check_ward(self, was: World) {
  expect @world.wasps.size <= 10
  :raising(ward) = was.adoption.charge else return
  (market, charge) = (@world.market, @world.adoption.charge)
  (tenant, before) = (@world.caterpillars[ward.leaf], was.market.purses[ward.leaf])
  expect tenant.wardship.was_ward and (tenant.stage == :gone) == (charge is :reporting(_))
  if charge is :reporting(report) {
    account = report.ending.account
    ended = market.in_wings + market.in_wasps - was.market.in_wings - was.market.in_wasps
    expect 0 <= account.grazed - before.grazed <= 1 and 0 <= account.paid - before.paid <= 6
    expect account.reserve <= ended
    if report.ending.outcome is :opened(wings) { expect wings == before.reserve / 2 }
  } else if tenant.stage == :feeding and tenant.ticks_fed > 0 and @world.now.is_turn(ward.leaf) {
    purse = market.purses[ward.leaf]
    expect purse.rate == min(ward.orders.rate, purse.reserve)
    expect tenant.guards_wanted(market) == ward.orders.guards
  }
}

// This strikes the spent waves from the record, so it comes after the checks that read that.
fn Audit.check_waves(edit self, was: World) {
  for ant, leaf in copy @waves {
    @check_waved_guard(ant, :leaf(leaf), was)
    if @is_spent(ant, leaf, was) { _ = @waves.swap_remove(ant) }
  }

  expect @world.ants.all(ant => ant.waved_to == @waves.get(ant.id))
}

// She walks away if the ward pays better, and sets off for it once she's free.
fn Audit.check_waved_guard(edit self, ant: AntId, ward: Stop, was: World) {
  (before, after) = (was.market.workers[ant], @world.market.workers[ant])
  host = before.post else return
  offer = before.memory.note_on(ward) else return
  if not @world.now.is_turn(ant) or before.crop == 18 or offer.age + 1 == 8 * 60 { return }

  // A caterpillar that shares her beat may have just bid to keep her.
  if offer.rate > was.market.purses[host].rate and not @world.now.is_turn(host) {
    expect if before.doubt < 5 { after.doubt == before.doubt + 1 } else { after.post is none }
    if before.doubt == 0 { @walked_off += 1 }
  }

  is_best = offer.rate > 0 and before.memory.notes.all(note => note.rate <= offer.rate)
  if after.post is none and is_best {
    expect @world.ants[ant].errand == :travel(ward)
    @set_off += 1
  }
}

fn Audit.is_spent(self, ant: AntId, leaf: LeafId, was: World) -> Bool {
  (errand, worker) = (@world.ants[ant].errand, @world.market.workers[ant])
  if was.ants[ant].errand is :inquire(_, _) { return errand is not :inquire(_, _) }
  if worker.post is none {
    return errand != :travel(:leaf(leaf)) and errand is not :inquire(_, _)
  }

  @world.now.is_turn(ant) and worker.doubt == 0 and was.market.workers[ant].crop < 18
}

// These audit a vine that has no ward. The audits of wards and of waves are with their other tests.

test "a reserve only goes to its guards, to its wings, or to the wasp that takes it" {
  var audit = Audit()
  for leaf in 0..leaf_count {
    audit.world.release_wasp(vine.leaves[leaf].center)
    audit.world.spill_sugar(vine.leaves[leaf].center)
    audit.run(5 * tick.per_second)
  }

  expect audit.world.market.in_wings > 0 and audit.world.market.in_wasps > 0
}

test "the rings show who hears, on whichever tick a wasp comes" {
  start = World()
  for ticks in 0..60 {
    var audit = Audit { world: start }
    for _ in 0..ticks { audit.world.step() }
    audit.world.release_wasp(vine.leaves[3].center)
    audit.run(61)
    expect audit.world.ripples.any(it => it.cause == :alarm)
  }
}

fn audit_taps(taps: [Tap]) {
  var audit = Audit()
  for tap in taps {
    tap.land_on(edit audit.world)
    audit.run(tap.ticks_after / 4)
  }

  audit.run(15 * tick.per_second)
}

test "the creatures and the market agree, whatever the viewer does" (taps: List<Tap>) {
  set_time_limit(3m)
  audit_taps(taps)
}

// A generated input found this. In one tick Ant 37 hears an alarm, a scent crowds that out of her
// memory, and a neighbor tells her the same leaf's older rate.
test "they agree when an ant loses a ring's news in the tick that she hears it" {
  taps: List<(Bool, i8, i8, u8)> = [
    (false, -34, 0, 28), (true, -87, -74, 248), (false, 0, 34, 60), (true, -57, 45, 240),
    (true, 0, -29, 132), (true, 100, -31, 132), (false, -23, -21, 68), (true, 103, 59, 24),
    (false, 25, -4, 32), (true, 0, -39, 236), (true, 114, 26, 128), (true, 0, 94, 24),
    (false, -22, 6, 140), (false, 0, -19, 88), (true, -12, -38, 52), (true, -30, 87, 40),
    (false, -22, -6, 144), (false, -29, 0, 116), (false, 0, -11, 80), (false, 0, -11, 212),
    (false, 35, 0, 236), (false, 0, 0, 80), (false, 0, 0, 76), (false, 0, 0, 164),
    (false, 0, 0, 36), (false, 0, 0, 112), (false, 0, 0, 64), (false, 0, 0, 220),
    (false, 0, 0, 240), (false, 0, 0, 76), (false, 0, 0, 120), (false, 0, 0, 68),
    (false, 0, 0, 248), (false, 0, 0, 164), (false, 0, 0, 180), (true, 2, 0, 180),
    (false, 0, 0, 148), (false, 0, 0, 48), (false, 0, 0, 232), (false, 0, 0, 148),
    (false, 0, 0, 36), (false, 0, 0, 196), (false, 0, 0, 204),
  ]
  audit_taps(taps.map(((is_wasp, x, y, ticks_after)) => Tap { is_wasp, x, y, ticks_after }))
}

// This keeps its own count of the ticks for which each guard has been full or walking away.
test "no guard leaves without five seconds of warning, under wasps and sugar" {
  var world = World(), warned = List.filled(ant_count, 0), left_full = 0, left_with_room = 0
  has_wards = each(false, true)
  for round in 0..12 {
    if has_wards {
      world.adopt(round)
      world.order(Orders { rate: round * 6 % 7, guards: 5 - round % 6 })
    }

    beset(edit world, round)
    for _ in 0..10 * tick.per_second {
      was = copy world.market.workers
      world.step()
      for ant, now in world.market.workers {
        // The first round's guards may have begun their warnings before the count did.
        if round > 0 and was[ant].post is not none and now.post != was[ant].post {
          expect 5 * 60 <= warned[ant] <= 6 * 60
          if now.crop == 18 { left_full += 1 } else { left_with_room += 1 }
        }

        // One who is talked round may be filled on the same tick, and her warning starts over.
        if was[ant].doubt > 0 and now.doubt == 0 { warned[ant] = 0 }
        is_going = now.post is not none and (now.crop == 18 or now.doubt > 0)
        warned[ant] = if is_going { warned[ant] + 1 } else { 0 }
      }
    }
  }

  expect left_full > 20 and left_with_room > 20
}

// This keeps its own record of the rates that each leaf offered during each tick.
test "every rate that an ant remembers was on offer just as long ago as she thinks" {
  var world = World(), offers = Set<(Int, LeafId, Int)>(), checked = 0
  start = world.now.count
  for _ in 0..60 * tick.per_second {
    before = world.market.purses.map(purse => Int(purse.rate))
    world.step()
    for leaf, purse in world.market.purses {
      offers.add((world.now.count, leaf, before[leaf]))
      offers.add((world.now.count, leaf, purse.rate))
    }

    for worker in world.market.workers {
      for note in worker.memory.notes {
        :leaf(leaf) = note.stop else continue
        learned = world.now.count - note.age
        if note.rate == 0 or learned <= start { continue }
        expect offers.has((learned, leaf, note.rate))
        checked += 1
      }
    }
  }

  expect checked > 10_000
}
