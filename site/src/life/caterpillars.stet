// A caterpillar's life: it hatches, grazes, haggles, and seals itself into a chrysalis.
import shading { Vec2, direction, mix, sin, vec2 }
import ../rules/haggling { GuardsWanted, Orders, Outlook, Temper }
import ../rules/market { Market }
import ../rules/terms { LeafId, Rate }
import ./tick { Tick }
import ./timetable
import ./vine

const ticks_per_mouthful = 20
const egg_seconds: F32 = 5
pub const feeding_seconds: F32 = 75
pub const ripening_seconds: F32 = 14
const calming_seconds: F32 = 2
const regrowing_seconds: F32 = 8

// One that has kept less than this has to go on feeding.
pub const least_reserve = 90

// A wasp sets out for a ward when it has fed for this long.
pub const ticks_until_its_wasp = 40 * tick.per_second

// The wasp that each ward gets is `waiting` from when she's due until there's room for her.
pub type OwnWasp = unsent | waiting | sent

pub type Stage = egg | feeding | chrysalis | gone

// `fright` is the seconds until it calms down, and `threat` is where it last saw a wasp.
pub data Alarm { fright: F32 = 0, threat: Vec2 = Vec2.zero() }

// Its size and its place on its leaf. These are more than show, since guards and wasps steer by
// them.
pub data Body { length: F32 = 3, roamed: F32 = 0 }

// What being a ward has left with it, which outlasts being let go. `heeded` has the orders that it
// goes by until its next beat.
pub data Wardship { was_ward: Bool = false, heeded: Orders? = none, own_wasp: OwnWasp = :unsent }

// There's always one of these for each leaf, and it's `gone` while the leaf is empty.
//
// Three counts run together while it feeds, and none can stand in for another. `age` starts over at
// each stage. `ticks_fed` is kept in the chrysalis, and is exact, so that a ward's wasp falls due
// on the very tick. `body.roamed` starts from nothing even in the first caterpillars, who are given
// an age, so going by another count would move them.
pub data Caterpillar {
  leaf: LeafId,
  number: Size,  // This tells it from the others that have lived on its leaf.
  temper: Temper,
  stage: Stage = :egg,
  age: F32 = 0,  // The seconds spent in this stage.
  ticks_fed: Size = 0,
  eaten: F32 = 0,  // The share of its leaf that's bitten away. No egg is laid until that regrows.
  strikes_survived: Size = 0,

  // The beats for which its own haggling has left the rate alone. A payday that cuts the rate
  // starts its leaf's Trend over, but not this, or being short of drops would delay its next bid.
  beats_held: Size = 0,
  alarm: Alarm = Alarm {},
  body: Body = Body {},
  wardship: Wardship = Wardship {},
}

// The story of one life so far. When that ends, `reserve` is what goes into wings or to the wasp.
pub data Account { grazed: Size = 0, paid: Size = 0, reserve: Size = 0, strikes_survived: Size = 0 }
  where grazed == paid + reserve

pub fn Caterpillar.account(self, market: Market) -> Account {
  claim result.grazed == market.purses[@leaf].grazed and result.paid == market.purses[@leaf].paid
  claim result.reserve == market.purses[@leaf].reserve
  claim result.strikes_survived == @strikes_survived

  purse = market.purses[@leaf]
  Account {
    grazed: purse.grazed,
    paid: purse.paid,
    reserve: purse.reserve,
    strikes_survived: @strikes_survived,
  }
}

// `orders` are the viewer's latest, if it's their ward.
pub fn Caterpillar.step(edit self, edit market: Market, now: Tick, orders: Orders? = none) {
  spec home = old @leaf
  spec was = (old market).purses[home]
  spec is_time = old @stage == :feeding and timetable.is_beat(now.count, home)
  spec is_guarded = (old market).workers.any(ant => ant.post == home)
  spec is_grazing = old @stage == :feeding and timetable.is_mouthful(now.count, home, is_guarded)
  claim if succeeds {
    Caterpillar.haggle.calls.size == if is_time { 1 } else { 0 }
  }

  // It touches no purse but its own, which gains a drop at each mouthful and loses nothing.
  claim before Market.apply(_, move) { move is :graze(leaf) | :offer(leaf, _) and leaf == home }
  claim market.purses[home].reserve == was.reserve + if is_grazing { 1 } else { 0 }

  // Its temper stays its own, however it haggles.
  claim @temper == old @temper

  // New orders, or the end of them, take effect on its beat and at no other time.
  claim @wardship.heeded == if is_time { orders } else { old @wardship.heeded }

  // Its wasp falls due if it's a ward on the tick that ends its fortieth second of feeding, and at
  // no other time.
  claim @ticks_fed == old @ticks_fed + if old @stage == :feeding { 1 } else { 0 }
  claim @wardship.own_wasp
    == if old @stage == :feeding and @ticks_fed == 40 * 60 and orders is not none {
      OwnWasp.waiting
    } else {
      old @wardship.own_wasp
    }

  // What it asks on its beat stands until the next, or until it seals itself in.
  claim if old @stage == :feeding and @stage == :chrysalis {
    market.purses[home].rate == 0
  } else if is_time and orders is some(given) {
    market.purses[home].rate == min(given.rate, market.purses[home].reserve)
  } else if is_time {
    temper = if @age > 75 and market.purses[home].reserve < 90 {
      Temper.thrifty
    } else {
      old @temper
    }

    outlook = Outlook { ..(old self).outlook(old market), temper, is_hunted: @alarm.fright > 0 }
    asked = haggling.next_rate(was.rate, outlook)
    market.purses[home].rate == min(asked, market.purses[home].reserve)
  } else {
    market.purses[home].rate == was.rate
  }

  @age += tick.seconds
  @alarm.fright = max(@alarm.fright - tick.seconds, 0)
  match @stage {
    :egg => if @age > egg_seconds { @become(:feeding) }
    :feeding => @feed(edit market, now, orders)
    :chrysalis => {}
    :gone => @eaten = max(@eaten - tick.seconds / regrowing_seconds, 0)
  }
}

pub fn Caterpillar.become(edit self, stage: Stage) { (@stage, @age) = (stage, 0) }

pub fn Caterpillar.frighten(edit self, wasp: Vec2) {
  @alarm = Alarm { fright: calming_seconds, threat: wasp }
}

pub fn Caterpillar.is_hunted(self) -> Bool { @stage == :feeding and @alarm.fright > 0 }

pub fn Caterpillar.is_overdue(self, market: Market) -> Bool {
  @stage == :feeding and @age > feeding_seconds and market.purses[@leaf].reserve < least_reserve
}

pub fn Caterpillar.is_nervous(self, market: Market) -> Bool {
  @stage == :feeding and market.guards(@leaf) == 0
}

fn Caterpillar.feed(edit self, edit market: Market, now: Tick, orders: Orders?) {
  // A nervous one misses a mouthful in each beat. With a slower pace of its own, it could gain or
  // lose an extra drop whenever a guard came or went.
  is_missed = now.is_turn(@leaf) and @is_nervous(market)
  if now.is_turn(@leaf, ticks_per_mouthful) and not is_missed { market.apply(:graze(@leaf)) }
  if now.is_turn(@leaf) { @haggle(edit market, orders) }

  @ticks_fed += 1
  if @ticks_fed == ticks_until_its_wasp and orders is not none { @wardship.own_wasp = :waiting }

  reserve = market.purses[@leaf].reserve
  @body.length = mix(@body.length, length_for(reserve), tick.seconds * 3)
  @body.roamed += tick.seconds
  @eaten = min(@age / feeding_seconds, 1)

  // A chrysalis is too hard for a wasp, so it has no more need of guards.
  if @age > feeding_seconds and reserve >= least_reserve {
    market.apply(:offer(@leaf, 0))
    @become(:chrysalis)
  }
}

// Its body is its reserve, so a caterpillar that pays more than it grazes visibly shrinks.
fn length_for(reserve: Size) -> F32 { 4 + (F32(min(reserve, 225)) / 225).sqrt() * 7.5 }

pub fn Caterpillar.outlook(self, market: Market) -> Outlook {
  claim result.steady
    == market.workers.count(ant => ant.post == @leaf and ant.doubt == 0 and ant.crop < 18)
  claim result.tempted
    == market.workers.count(ant => ant.post == @leaf and ant.doubt > 0 and ant.crop < 18)
  claim result.is_hunted == (@stage == :feeding and @alarm.fright > 0)
  claim result.beats_held == @beats_held

  // One that's overdue haggles as a thrifty one does.
  spec is_overdue = @stage == :feeding and @age > 75 and market.purses[@leaf].reserve < 90
  claim result.temper == if is_overdue { Temper.thrifty } else { @temper }

  Outlook {
    temper: if @is_overdue(market) { :thrifty } else { @temper },
    steady: market.guards_who_are(@leaf, :steady),
    tempted: market.guards_who_are(@leaf, :tempted),
    is_hunted: @is_hunted(),
    beats_held: @beats_held,
  }
}

pub fn Caterpillar.guards_wanted(self, market: Market) -> GuardsWanted {
  // Neither an alarm nor being overdue changes what a ward wants.
  claim if @wardship.heeded is some(orders) {
    result == orders.guards
  } else {
    result == haggling.guards_wanted(@outlook(market).temper, @is_hunted())
  }

  if @wardship.heeded is some(orders) { return orders.guards }
  outlook = @outlook(market)
  haggling.guards_wanted(outlook.temper, outlook.is_hunted)
}

// What a newcomer is offered, which is nothing unless it's short of guards.
pub fn Caterpillar.asking_rate(self, market: Market) -> Rate {
  spec steady = market.workers.count(ant => ant.post == @leaf and ant.doubt == 0 and ant.crop < 18)
  claim result == if steady < @guards_wanted(market) { market.purses[@leaf].rate } else { 0 }

  has_a_place = market.guards_who_are(@leaf, :steady) < @guards_wanted(market)
  if has_a_place { market.purses[@leaf].rate } else { 0 }
}

fn Caterpillar.haggle(edit self, edit market: Market, orders: Orders?) {
  spec was = (old market).purses[old @leaf]
  spec asked = orders?.rate else haggling.next_rate(was.rate, (old self).outlook(old market))
  claim market.purses[@leaf].rate == min(asked, was.reserve)
  claim @beats_held == if market.purses[@leaf].rate == was.rate { old @beats_held + 1 } else { 0 }

  @wardship.heeded = orders
  before = market.purses[@leaf].rate
  market.apply(:offer(@leaf, orders?.rate else haggling.next_rate(before, @outlook(market))))
  @beats_held = if market.purses[@leaf].rate == before { @beats_held + 1 } else { 0 }
}

// It wanders slowly about the middle of its leaf.
pub fn Caterpillar.at(self) -> Vec2 {
  drift = @body.roamed * 0.11 + F32(@number % 100)
  vine.leaves[@leaf].place(vec2(sin(drift) * 1.2 - 1, sin(drift * 1.7) * 0.9))
}

pub fn Caterpillar.facing(self) -> Vec2 {
  turn = sin(@body.roamed * 0.13 + F32(@number % 100) * 2.1) * 0.75
  vine.leaves[@leaf].facing.rotate(direction(turn))
}
