// How word of the pay gets about: caterpillars call through the stems, and ants touch feelers.
import shading { Vec2 }
import ../rules/market { Market }
import ../rules/memory { Note }
import ./ants { Ant }
import ./caterpillars { Caterpillar }
import ./tick { Tick }
import ./vine

const earshot: F32 = 20
pub const alarm_earshot: F32 = 32
const feeler_reach: F32 = 4
const ticks_between_touches = 20

// Older news than this isn't worth passing on.
const fresh_beats = 3

pub fn spread(edit market: Market, colony: [Ant], brood: [Caterpillar], now: Tick) {
  for caterpillar in brood {
    if not now.is_turn(caterpillar.leaf) { continue }
    offer = Note { stop: :leaf(caterpillar.leaf), rate: caterpillar.asking_rate(market) }
    reach = if caterpillar.is_hunted() { alarm_earshot } else { earshot }
    announce(edit market, colony, offer, vine.joints[vine.joint_of(offer.stop)].at, reach)
  }

  for ant in colony {
    if not now.is_turn(ant.id, ticks_between_touches) { continue }
    tip = market.workers[ant.id].memory.favorite() else continue
    if tip.age < fresh_beats {
      announce(edit market, colony, tip, ant.body.at, feeler_reach)
    }
  }
}

fn announce(edit market: Market, colony: [Ant], news: Note, from: Vec2, reach: F32) {
  for ant in colony {
    if (ant.body.at - from).length() < reach { market.apply(:hear(ant.id, news)) }
  }
}
