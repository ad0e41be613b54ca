// Everything that lives on the vine. It has nothing on the GPU, so it outlasts the loss of one.
import random { Rng }
import shading { Vec2, vec2 }
import ../rules/haggling { Orders, Temper }
import ../rules/market { Market }
import ../rules/memory { Note }
import ../rules/terms { AntId, LeafId, ant_count, leaf_count }
import ./adoption { Adoption }
import ./ants { Ant, Surroundings }
import ./butterflies { Butterfly }
import ./caterpillars { Caterpillar }
import ./chronicle { Chronicle }
import ./day
import ./events { Event }
import ./generations
import ./gossip
import ./ripples { Cause, Ripple }
import ./spacing
import ./spills { Puddle }
import ./tick { Tick }
import ./timetable
import ./trends { Trend }
import ./vine
import ./wages { Droplet }
import ./wasps { Wasp }
import ./waving { Answer }

part world/wards, world/waves

// The world runs for this long before it's shown, so that the first guards are at their posts.
const settling_seconds = 12
const ticks_between_wild_wasps = 45 * tick.per_second

pub type World {
  pub readonly now: Tick = Tick {},
  pub readonly market: Market,
  pub readonly caterpillars: List<Caterpillar>,
  pub readonly ants: List<Ant>,
  pub readonly droplets: List<Droplet> = [],
  pub readonly butterflies: List<Butterfly> = [],
  pub readonly wasps: List<Wasp> = [],
  pub readonly puddles: List<Puddle> = [],
  pub readonly ripples: List<Ripple> = [],
  pub readonly trends: List<Trend> = List.filled(leaf_count, Trend {}),
  pub readonly chronicle: Chronicle = Chronicle(),
  pub readonly adoption: Adoption = Adoption(),
  dice: Rng,
}
  claim @ants.size == ant_count and every id, ant in @ants { ant.id == id }
  claim @wasps.size <= 10
  claim @trends.size == leaf_count
  // The trends start up to date, and only fall behind the market partway through a tick.
  claim every pub method {
    if trends.are_up_to_date(old @trends, old @market) { trends.are_up_to_date(@trends, @market) }
  }

pub fn World.new(seed: Int = 1) -> World {
  claim trends.are_up_to_date(result.trends, result.market)

  var market = Market(), dice = random.new(seed)
  brood = List.filled_by(leaf_count, leaf => founder(leaf, edit market))
  colony = List.filled_by(ant_count, id => Ant.new(id, edit dice))
  var world = World { market, caterpillars: brood, ants: colony, dice }
  for _ in 0..settling_seconds * tick.per_second { world.step() }

  world
}

// The first caterpillars are of all ages, so that the viewer doesn't wait long for wings.
fn founder(leaf: LeafId, edit market: Market) -> Caterpillar {
  age = 60 - leaf * 5 % leaf_count * 5
  for _ in 0..age * 2 { market.apply(:graze(leaf)) }
  Caterpillar {
    leaf,
    number: leaf,
    temper: Temper.all[leaf % 3],
    stage: if age == 0 { :gone } else { :feeding },
    age: F32(age),
    ticks_fed: age * tick.per_second,
    eaten: 0.5,
  }
}

// Returns false if there are too many about already.
pub fn World.release_wasp(edit self, at: Vec2) -> ignorable Bool {
  wasps.admit(edit @wasps, Wasp(at, @caterpillars))
}

// Returns false if the vine can hold no more.
pub fn World.spill_sugar(edit self, at: Vec2) -> ignorable Bool {
  spills.pour(edit @puddles, edit @market, at)
}

pub fn World.step(edit self) {
  spec count = old @now.count + 1
  claim @now.count == count
  claim never uses Market.new

  // Each of these says what it may do to the market, and nothing else touches it.
  claim never uses Market.apply except [
    World.pass_time,
    Caterpillar.step,
    generations.open,
    World.step_ants,
    Wasp.step,
  ]

  // Only a ripe chrysalis opens, and only by day.
  claim before generations.open(tenant, _, _) {
    tenant.stage == :chrysalis and tenant.age > 14 and not day.is_night(F64(count) / 60.0)
  }

  // The market's time is the world's. No move comes early, and none is missed or doubled.
  claim before Market.apply(_, move) { timetable.is_due(count, move) }
  claim if succeeds { Market.apply(move: :tick).calls.size == 1 }
  claim if succeeds {
    timetable.has_each_beat(count, ant_count) and timetable.has_each_payday(count, ant_count)
  }

  // Whatever moves a rate, its leaf's trend has the way that it went by the end of the tick.
  claim if succeeds and trends.are_up_to_date(old @trends, old @market) {
    every leaf: LeafId {
      (was, now) = ((old @market).purses[leaf].rate, @market.purses[leaf].rate)
      if now == was {
        @trends[leaf].ticks_since_change > 0
      } else {
        @trends[leaf] == Trend { rate: now, direction: if now > was { 1 } else { -1 } }
      }
    }
  }

  @pass_time()
  @step_caterpillars()
  alarms = @step_ants()
  spacing.step(edit @ants)
  @step_wasps()
  spills.step(edit @puddles, @market)
  generations.step(edit @butterflies, edit @caterpillars, edit @dice)
  @adoption.step(edit @caterpillars, @market)
  @step_ripples(alarms)
  @chronicle.step(@caterpillars, @market, @now)
  trends.step(edit @trends, @market)
}

fn World.pass_time(edit self) {
  claim before Market.apply(_, move) { move == :tick }

  @now.count += 1
  @market.apply(:tick)
}

fn World.step_caterpillars(edit self) {
  claim timetable.passes_no_time()

  for leaf in 0..leaf_count {
    @caterpillars[leaf].step(edit @market, @now, orders: @adoption.orders_for(leaf))
    if generations.is_ready_to_open(@caterpillars[leaf], @now) {
      account = @caterpillars[leaf].account(@market)
      cloud = generations.open(edit @caterpillars[leaf], edit @market, edit @dice)
      @record(Event { who: @caterpillars[leaf], outcome: :opened(cloud.size), account })
      @butterflies.append(cloud)
    }
  }
}

// Returns the places that alarms went out from.
fn World.step_ants(edit self) -> List<Vec2> {
  spec count = old @now.count

  // No ant can graze for a caterpillar, set its rate or end it.
  claim before Market.apply(_, move) { move is not :graze(_) | :offer(_, _) | :end(_, _) }
  claim Market.apply(move: :tick).calls.size == 0
  claim if succeeds {
    timetable.has_each_beat(count, ant_count) and timetable.has_each_payday(count, ant_count)
  }

  queues = ants.queues(@ants)
  around = Surroundings { now: @now, brood: @caterpillars, queues }
  for id, edit ant in @ants {
    invariant timetable.has_each_beat(@now.count, id) and timetable.has_each_payday(@now.count, 0)

    ant.step(edit @market, around, edit @dice)
  }

  alarms = gossip.spread(edit @market, @ants, @caterpillars, @now)
  wages.pay(edit @market, edit @droplets, @now)
  alarms
}

// A few wasps come by themselves, by day, so that guards are always worth something.
fn World.step_wasps(edit self) {
  claim timetable.passes_no_time()

  if @now.is_turn(0, ticks_between_wild_wasps) and not day.is_night(@now.time()) {
    side = F32(@dice.below(2))
    @release_wasp(vec2(side * vine.garden_size.x, F32(@dice.below(70))))
  }

  for k in 0..@wasps.size {
    if @wasps[k].step(edit @caterpillars, edit @market, edit @dice) is some(event) {
      @record(event)
    }
  }

  @wasps.retain(wasp => not wasp.is_gone())

  // This comes last, so that one who's waiting gets a place before the viewer can fill it.
  for edit prey in @caterpillars { send_own_wasp(edit prey, edit @wasps) }
}

fn World.step_ripples(edit self, alarms: [Vec2]) {
  ripples.step(edit @ripples)
  for at in alarms { @ripples.push(Ripple { at, cause: :alarm }) }

  for puddle in @puddles {
    if @now.is_turn(puddle.joint, 2 * tick.per_second) {
      @ripples.push(Ripple { at: puddle.at(), cause: :scent })
    }
  }
}

fn World.record(edit self, event: Event) {
  cause: Cause = match event.outcome {
    :opened(_) => :opening
    :defended(_) => :clash
    :taken(_) => :snatch
  }

  @ripples.push(Ripple { at: event.who.at(), cause })
  @chronicle.record(event, @now)
  @adoption.record(event)
}
