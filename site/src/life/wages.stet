// Paydays, and the drops that are seen to fly on them.
import ../rules/market { Market }
import ../rules/terms { AntId, LeafId, ant_count }
import ./tick { Tick }
import ./timetable

const ticks_between_paydays = 3 * tick.per_second
const flight_seconds: F32 = 0.8

// One drop on its way from a caterpillar to a guard. The market has already moved it. `progress`
// runs from 0 to 1, and is negative while it waits behind the drops before it.
pub data Droplet { from: LeafId, to: AntId, progress: F32 }

pub fn is_payday(ant: AntId, now: Tick) -> Bool { now.is_turn(ant, ticks_between_paydays) }

pub fn pay(edit market: Market, edit droplets: List<Droplet>, now: Tick) {
  claim if succeeds { timetable.has_each_payday(now.count, ant_count) }

  for edit droplet in droplets { droplet.progress += tick.seconds / flight_seconds }

  droplets.retain(droplet => droplet.progress < 1)
  for ant in 0..ant_count {
    invariant timetable.has_each_payday(now.count, ant)

    if not is_payday(ant, now) { continue }
    before = market.workers[ant].crop
    market.apply(:pay(ant))
    leaf = market.workers[ant].post else continue
    for k in 0..market.workers[ant].crop - before {
      droplets.push(Droplet { from: leaf, to: ant, progress: F32(k) * -0.3 })
    }
  }
}
