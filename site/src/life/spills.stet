// The sugar that the viewer spills, which competes with the caterpillars for the ants.
import shading { Vec2, mix }
import ../rules/market { Market }
import ./tick
import ./vine

const drops_per_spill = 240
const most_in_a_puddle = 600
const most_puddles = 8
const merging_distance: F32 = 7

// Nothing lands this many joints from the nest, where it would block the door.
const doorstep = 5

// The market counts a puddle's drops, and `radius` follows them smoothly, from a size that shows
// even if the world is paused. `age` is the seconds since some were last poured in, from `source`.
pub data Puddle { joint: Int, source: Vec2, age: F32 = 0, radius: F32 = 1.5 }

pub fn Puddle.at(self) -> Vec2 { vine.joints[@joint].at }

// Sugar runs to the nearest stem. Returns false if there's no room for more.
pub fn pour(edit puddles: List<Puddle>, edit market: Market, source: Vec2) -> Bool {
  joint = max(vine.nearest_joint(source), doorstep)
  place = vine.joints[joint].at
  index = puddles.find_where(puddle => (puddle.at() - place).length() < merging_distance) else {
    if puddles.size >= most_puddles { return false }
    puddles.push(Puddle { joint, source })
    market.apply(:spill(joint, drops_per_spill))
    return true
  }

  edit puddle = puddles[index]
  room = most_in_a_puddle - (market.puddles.get(puddle.joint) else 0)
  if room == 0 { return false }
  (puddle.source, puddle.age) = (source, 0)
  market.apply(:spill(puddle.joint, min(room, drops_per_spill)))
  true
}

pub fn step(edit puddles: List<Puddle>, market: Market) {
  for edit puddle in puddles {
    puddle.age += tick.seconds
    radius = radius_for(market.puddles.get(puddle.joint) else 0)
    puddle.radius = mix(puddle.radius, radius, tick.seconds * 3)
  }

  puddles.retain(puddle => market.puddles.has(puddle.joint) or puddle.radius > 0.1)
}

pub fn radius_for(drops: Size) -> F32 { F32(drops).pow(0.33) * 0.56 }
