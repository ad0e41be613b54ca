// The clouds of blue wings that chrysalises open into, and the eggs that they lay.
import math { tau }
import random { Rng }
import shading { Vec2, direction, fract, sin, smoothstep, vec2 }
import ../rules/haggling { Temper }
import ../rules/terms { LeafId }
import ./tick
import ./vine

// A chrysalis opens into one butterfly for this many of the drops that it kept.
pub const drops_per_butterfly = 2
const laying_seconds: F32 = 1.5

// `chance` runs from 0 to 1, and sets its place in the cloud that rose from `birthplace`. `nursery`
// is the leaf that it's going to lay on, and `perched` is how long it has sat there.
pub data Butterfly {
  at: Vec2,
  velocity: Vec2,
  birthplace: Vec2,
  temper: Temper,
  chance: F32,
  lifetime: F32,
  age: F32 = 0,
  nursery: LeafId? = none,
  perched: F32 = 0,
}

// They come out one after another, over a second or two. A negative age is the wait.
pub fn cloud(at: Vec2, temper: Temper, reserve: Size, edit dice: Rng) -> List<Butterfly> {
  List.filled_by(reserve / drops_per_butterfly, k => Butterfly {
    at,
    velocity: direction(F32(k) * 2.4) * F32(10.0 + dice.float() * 16.0),
    birthplace: at,
    temper,
    chance: F32(dice.float()),
    lifetime: F32(15.0 + dice.float() * 8.0),
    age: F32(k) * -0.025,
  })
}

// One that wanders in from the meadow when there are no others, so the vine never stays empty.
pub fn stray(edit dice: Rng) -> Butterfly {
  at = vec2(F32(dice.float()) * vine.garden_size.x, -6)
  temper = Temper.all[dice.below(Temper.all.size)]
  Butterfly { at, velocity: vec2(0, 5), birthplace: at, temper, chance: 0.9, lifetime: 8 }
}

// Returns the leaf that it has just laid an egg on, if it has.
pub fn Butterfly.step(edit self) -> LeafId? {
  @age += tick.seconds
  if @age < 0 { return none }
  leaf = @nursery else {
    @fly_to(@place_in_cloud())
    return none
  }

  // It doesn't leave with the others until its egg is laid.
  @lifetime = max(@lifetime, @age + 9)
  spot = vine.leaves[leaf].center
  if (spot - @at).length() > 2 {
    @fly_to(spot)
    return none
  }

  @at = @at.mix(spot, tick.seconds * 2)
  @perched += tick.seconds
  if @perched < laying_seconds { return none }
  (@nursery, @perched) = (none, 0)
  leaf
}

pub fn Butterfly.is_gone(self) -> Bool { @age > @lifetime }

// A cloud whirls over its leaf, and then streams up into the sky with its slowest trailing behind.
fn Butterfly.place_in_cloud(self) -> Vec2 {
  journey = @age - @chance * 3.5
  tour = journey * 0.3 + @birthplace.x * 0.7
  aloft = vec2(80 + sin(tour) * 58, 12 + sin(tour * 2) * 7)
  whirl = direction(@chance * 37 * tau + @age * (1.5 - @chance * 0.7))
  @birthplace.mix(aloft, smoothstep(1, 9, journey)) + whirl * (5 + fract(@chance * 13) * 11)
}

fn Butterfly.fly_to(edit self, goal: Vec2) {
  gap = goal - @at
  flutter = direction(@age * (5 + @chance * 4) + @chance * 90) * min(gap.length(), 9)
  wanted = gap.normalize_or_zero() * min(4 + gap.length() * 1.6, 21) + flutter
  @velocity = @velocity.mix(wanted, tick.seconds * 2.5)
  @at += @velocity * tick.seconds
}
