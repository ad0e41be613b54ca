// Ants walk through one another, so this nudges apart the places where they're drawn. It changes
// nothing that they do.
import shading { Vec2, clamp, direction }
import ./ants { Ant }
import ./vine

// Her body is taken as a line from her head to her belly, and two lines are kept this far apart.
const head_ahead: F32 = 1
const belly_behind: F32 = 1.5
const elbow_room: F32 = 2.8

const farthest_aside: F32 = 8

// These are shares for each tick. She drifts back sideways faster than she makes up ground, so a
// crowd strings out along its stem.
const sideways_return: F32 = 0.08
const lengthways_return: F32 = 0.02
const push: F32 = 0.35

// The most that she's moved in a tick, so that she's never seen to jump.
const longest_nudge: F32 = 0.4

pub fn step(edit colony: [Ant]) {
  claim every k, ant in colony { identical(ant, Ant { ..(old colony)[k], aside: ant.aside }) }

  nudges = nudges_for(colony)
  for k, edit ant in colony {
    lengthways = ant.body.facing * ant.aside.dot(ant.body.facing)
    back = lengthways * lengthways_return + (ant.aside - lengthways) * sideways_return
    aside = ant.aside + at_most(nudges[k] - back, longest_nudge)

    // She has to be seen to go in at the nest's door.
    ant.aside = at_most(aside, min((ant.body.at - vine.nest).length(), farthest_aside))
  }
}

fn nudges_for(colony: [Ant]) -> List<Vec2> {
  var nudges = List.filled(colony.size, Vec2.zero())
  places = colony.map(Ant.seen_at)
  for k, ant in colony {
    if is_indoors(ant) { continue }
    for j in 0..k {
      if (places[k] - places[j]).length_squared() > (2 * belly_behind + elbow_room).powi(2) {
        continue
      }

      if is_indoors(colony[j]) { continue }
      gap = gap_between(ant, colony[j])
      overlap = elbow_room - gap.length()
      if overlap <= 0 { continue }

      // Bodies that cross have no gap to widen, so they part from their middles.
      away = (gap + (places[k] - places[j]) * 0.2).normalize() else direction(F32(k))
      nudges[k] += away * (overlap * push)
      nudges[j] -= away * (overlap * push)
    }
  }

  nudges
}

fn is_indoors(ant: Ant) -> Bool { (ant.body.at - vine.nest).length() < 2 }

// From the other's body to hers, about where they're closest.
fn gap_between(ant: Ant, other: Ant) -> Vec2 {
  hers = nearest_part(ant, nearest_part(other, ant.seen_at()))
  hers - nearest_part(other, hers)
}

fn nearest_part(ant: Ant, to: Vec2) -> Vec2 {
  along = clamp((to - ant.seen_at()).dot(ant.body.facing), -belly_behind, head_ahead)
  ant.seen_at() + ant.body.facing * along
}

fn at_most(offset: Vec2, length: F32) -> Vec2 {
  if offset.length() > length { offset * (length / offset.length()) } else { offset }
}
