// How word of the pay gets about: caterpillars call through the stems, sugar smells, and ants
// touch feelers.
import shading { Vec2 }
import ../rules/market { Market, puddle_rate }
import ../rules/memory { Note }
import ./ants { Ant }
import ./caterpillars { Caterpillar }
import ./tick { Tick }
import ./vine

const earshot: F32 = 20
pub const alarm_earshot: F32 = 32
pub const scent_reach: F32 = 34
const feeler_reach: F32 = 4
const ticks_between_touches = 20

// Older news than this isn't worth passing on.
const fresh_beats = 3

pub fn spread(edit market: Market, colony: [Ant], brood: [Caterpillar], now: Tick) {
  for caterpillar in brood {
    if now.is_turn(caterpillar.leaf) { call(edit market, colony, caterpillar) }
  }

  for joint in market.puddles.keys() {
    scent = Note { stop: :puddle(joint), rate: puddle_rate }
    if now.is_turn(joint) {
      announce(edit market, colony, scent, vine.joints[joint].at, scent_reach)
    }
  }

  for ant in colony {
    if now.is_turn(ant.id, ticks_between_touches) { pass_on_tip(edit market, colony, ant) }
  }
}

fn call(edit market: Market, colony: [Ant], caller: Caterpillar) {
  offer = Note { stop: :leaf(caller.leaf), rate: caller.asking_rate(market) }
  reach = if caller.is_hunted() { alarm_earshot } else { earshot }
  announce(edit market, colony, offer, vine.joints[vine.joint_of(offer.stop)].at, reach)
}

fn pass_on_tip(edit market: Market, colony: [Ant], teller: Ant) {
  tip = market.workers[teller.id].memory.favorite() else return
  if tip.age < fresh_beats {
    announce(edit market, colony, tip, teller.body.at, feeler_reach)
  }
}

fn announce(edit market: Market, colony: [Ant], news: Note, from: Vec2, reach: F32) {
  for ant in colony {
    if (ant.body.at - from).length() < reach { market.apply(:hear(ant.id, news)) }
  }
}
