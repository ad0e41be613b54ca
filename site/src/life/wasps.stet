// Wasps, which circle a caterpillar for long enough that it can hire help, and then dive at it.
import random { Rng }
import shading { Vec2, direction, sign, sin, vec2 }
import ../rules/market { Market }
import ../rules/terms { LeafId }
import ./caterpillars { Caterpillar }
import ./events { Event }
import ./tick
import ./vine

const most_wasps = 10
const alarming_distance: F32 = 16
const circle_radius: F32 = 9.5
const circling_seconds: F32 = 7
const reeling_seconds: F32 = 1.4

// Guards who have begun to walk away don't count, but those on notice do.
pub table chance_of_catch(defenders: Size) -> F64 {
  0    => 1.0
  1    => 0.6
  2    => 0.25
  3    => 0.08
  else => 0.0
}

// An unguarded caterpillar is always caught, and each guard makes it safer, until four make it
// safe.
pub proof fn every_guard_helps(guards: Size, more: Size) {
  claim chance_of_catch(0) == 1.0
  claim (chance_of_catch(guards) == 0.0) == (guards >= 4)
  claim if guards < more and guards < 4 { chance_of_catch(more) < chance_of_catch(guards) }
}

pub type Intent = stalk(LeafId) | dive(LeafId) | reel(LeafId) | leave

// `timer` counts the seconds spent on her intent, and `prize` is what she's carrying off.
pub data Wasp {
  at: Vec2,
  velocity: Vec2 = Vec2.zero(),
  facing: Vec2 = vec2(0, 1),
  intent: Intent = :leave,
  timer: F32 = 0,
  age: F32 = 0,
  tries_left: Int = 3,
  prize: Caterpillar? = none,
}

// She begins with the nearest caterpillar, however well it's guarded.
pub fn Wasp.new(at: Vec2, brood: [Caterpillar]) -> Wasp {
  nearest = brood.filter(it => it.stage == :feeding).min_by(it => (it.at() - at).length())
  Wasp { at, intent: if nearest is some(prey) { :stalk(prey.leaf) } else { :leave } }
}

// A ward's own wasp comes from the farther side of the garden, and passes the others by.
pub fn Wasp.sent_for(ward: Caterpillar) -> Wasp {
  (place, width) = (ward.at(), vine.garden_size.x)
  Wasp { at: vec2(if place.x < width / 2 { width } else { 0 }, place.y), intent: :stalk(ward.leaf) }
}

// Every wasp comes in this way. Returns false if there are too many about already.
pub fn admit(edit about: List<Wasp>, take newcomer: Wasp) -> Bool {
  if about.size >= most_wasps { return false }
  about.push(newcomer)
  true
}

pub fn Wasp.is_gone(self) -> Bool { @intent == :leave and @timer > 6 }

pub fn Wasp.step(
  edit self,
  edit brood: [Caterpillar],
  edit market: Market,
  edit dice: Rng,
) -> Event? {
  // She only strikes at a caterpillar that's feeding, and has no other way to touch the market.
  claim before Wasp.strike(_, prey, _, _) { prey.stage == :feeding }
  claim never uses Market.apply except [Wasp.strike]

  (@timer, @age) = (@timer + tick.seconds, @age + tick.seconds)
  if @intent != :leave { @frighten(edit brood) }

  match @intent {
    :stalk(leaf) | :dive(leaf) if brood[leaf].stage != :feeding => @move_on(leaf, brood, market)
    :stalk(leaf) => @stalk(brood[leaf])
    :dive(leaf) => {
      @fly_to(brood[leaf].at(), 45)
      if (brood[leaf].at() - @at).length() < 2.5 {
        return @strike(edit brood[leaf], edit market, edit dice)
      }
    }
    :reel(leaf) => {
      @fly_to(@at, 0)
      @facing = @facing.rotate(direction(0.3 * (1 - @timer / reeling_seconds)))
      if @timer > reeling_seconds { @move_on(leaf, brood, market) }
    }
    :leave => @fly_to(vec2(@at.x + sign(@at.x - 80) * 30, @at.y - 50), 20)
  }

  none
}

fn Wasp.decide(edit self, intent: Intent) { (@intent, @timer) = (intent, 0) }

fn Wasp.frighten(self, edit brood: [Caterpillar]) {
  for edit caterpillar in brood {
    if (caterpillar.at() - @at).length() < alarming_distance { caterpillar.frighten(@at) }
  }
}

fn Wasp.stalk(edit self, prey: Caterpillar) {
  from_prey = @at - prey.at()

  // The count only starts once the caterpillar has had the chance to notice her.
  if from_prey.length() > alarming_distance { @timer = 0 }
  outward = from_prey.normalize() else vec2(0, -1)
  radius = circle_radius + sin(@age * 2.3) * 2
  @fly_to(prey.at() + outward.rotate(direction(0.5)) * radius, 26)
  if @timer > circling_seconds { @decide(:dive(prey.leaf)) }
}

fn Wasp.strike(edit self, edit prey: Caterpillar, edit market: Market, edit dice: Rng) -> Event {
  spec leaf = old prey.leaf
  spec standing = old market.workers.count(ant => ant.post == leaf and ant.doubt == 0)

  // The dice are thrown once, against the guards who stand their ground, and decide it.
  claim before Rng.chance(_, odds) { odds == chance_of_catch(standing) }
  claim if succeeds { Rng.chance.calls.size == 1 }
  claim every Rng.chance(_, _) returned is_caught { is_caught == (result.outcome is :taken(_)) }

  // She takes the caterpillar and its whole reserve, or it has survived one more strike and
  // nothing else changes.
  claim before Market.apply(_, move) { move == :end(leaf, :taken) }
  claim if result.outcome is :taken(_) {
    prey.stage == :gone
      and market.purses[leaf].reserve == 0
      and market.in_wasps == old market.in_wasps + old market.purses[leaf].reserve
      and market.in_wasps == old market.in_wasps + result.account.reserve
      and prey.strikes_survived == old prey.strikes_survived
  } else {
    identical(prey, Caterpillar { ..old prey, strikes_survived: prey.strikes_survived })
      and prey.strikes_survived == old prey.strikes_survived + 1
      and identical(market, old market)
  }

  guards = market.defenders(prey.leaf)
  if not dice.chance(chance_of_catch(guards)) {
    @velocity = @velocity.normalize_or_zero() * -42
    @decide(:reel(prey.leaf))
    prey.strikes_survived += 1
    return Event { who: prey, outcome: :defended(guards), account: prey.account(market) }
  }

  account = prey.account(market)
  @prize = prey
  @decide(:leave)
  market.apply(:end(prey.leaf, :taken))
  prey.become(:gone)
  Event { who: prey, outcome: :taken(guards), account }
}

// She has learned something, so now she'll fly farther for a caterpillar with fewer guards. Losing
// her prey to a chrysalis or another wasp uses up a try too, or a pack could stay for minutes.
fn Wasp.move_on(edit self, tried: LeafId, brood: [Caterpillar], market: Market) {
  @tries_left -= 1
  easiest = brood
    .filter(it => it.stage == :feeding and it.leaf != tried)
    .min_by(it => (it.at() - @at).length() + F32(market.defenders(it.leaf)) * 25)
  @decide(if easiest is some(prey) and @tries_left > 0 { :stalk(prey.leaf) } else { :leave })
}

fn Wasp.fly_to(edit self, goal: Vec2, top_speed: F32) {
  gap = goal - @at
  wanted =
    gap.normalize_or_zero() * min(gap.length() * top_speed * 0.13 + top_speed * 0.1, top_speed)
  @velocity = @velocity.mix(wanted, tick.seconds * 5)
  @at += @velocity * tick.seconds
  if top_speed > 0 {
    @facing = (@facing + @velocity * 0.02).normalize() else @facing
  }
}
