// How word of the pay gets about: caterpillars call through the stems, sugar smells, and ants
// touch feelers.
import shading { Vec2 }
import ../rules/market { Market, Move }
import ../rules/terms { AntId, Stop }
import ./ants { Ant }
import ./caterpillars { Caterpillar }
import ./tick { Tick }
import ./timetable
import ./vine

const earshot: F32 = 20
pub const alarm_earshot: F32 = 32
pub const scent_reach: F32 = 34
const feeler_reach: F32 = 4
const ticks_between_touches = 20

// Older news than this isn't worth passing on.
const fresh_ticks = 3 * tick.per_second

// Returns the places that alarms went out from.
pub fn spread(
  edit market: Market,
  colony: [Ant],
  brood: [Caterpillar],
  now: Tick,
) -> ignorable List<Vec2> {
  claim timetable.passes_no_time()

  var alarms = List<Vec2>()
  for caterpillar in brood {
    if not now.is_turn(caterpillar.leaf) { continue }
    if call(edit market, colony, caterpillar) is some(start) { alarms.push(start) }
  }

  for joint in market.puddles.keys() {
    if now.is_turn(joint) {
      announce(
        edit market,
        colony,
        vine.joints[joint].at,
        scent_reach,
        ant => :hear(ant, :puddle(joint)),
      )
    }
  }

  for ant in colony {
    if now.is_turn(ant.id, ticks_between_touches) { pass_on_tip(edit market, colony, ant) }
  }

  alarms
}

// One that has all the guards it wants says so, and the ants who hear it write it off. A call
// starts at the leaf's stalk, which is returned if it was an alarm for more guards.
fn call(edit market: Market, colony: [Ant], caller: Caterpillar) -> Vec2? {
  (stop, is_hiring) = (Stop.leaf(caller.leaf), caller.asking_rate(market) > 0)
  reach = if caller.is_hunted() { alarm_earshot } else { earshot }
  stalk = vine.joints[vine.joint_of(stop)].at
  announce(edit market, colony, stalk, reach, ant => {
    if is_hiring { :hear(ant, stop) } else { :write_off(ant, stop) }
  })

  if is_hiring and caller.is_hunted() { stalk } else { none }
}

fn pass_on_tip(edit market: Market, colony: [Ant], teller: Ant) {
  tip = market.workers[teller.id].memory.favorite() else return
  if tip.age < fresh_ticks {
    announce(
      edit market,
      colony,
      teller.body.at,
      feeler_reach,
      ant => :tip(teller.id, ant, tip.stop),
    )
  }
}

fn announce(edit market: Market, colony: [Ant], from: Vec2, reach: F32, news: fn(AntId) -> Move) {
  for ant in colony {
    if (ant.body.at - from).length() < reach { market.apply(news(ant.id)) }
  }
}
