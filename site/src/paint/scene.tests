import shading { Vec2, vec2 }
import ../rules/terms { leaf_count }
import ./shapes

data Tap { is_wasp: Bool, x: i8, y: i8 }

// No time passes, as when the page is paused. An ant is about 3 units long.
test "whatever a tap adds to the world is big enough to see at once" (taps: List<Tap>) {
  var world = World()
  for tap in taps {
    at = vec2(80 + F32(tap.x), 50 + F32(tap.y))
    if tap.is_wasp { world.release_wasp(at) } else { world.spill_sugar(at) }
    expect world.wasps.map(WaspFigure.of).all(wasp => wasp.scale >= 0.5)
    expect world.puddles.map(Glob.of).all(glob => glob.radius >= 1)
  }
}

// A rough body, which shares nothing with the shaders. It's a spine that has swayed with the vine.
// All within `least` of that is surely its body, and all beyond `most` surely isn't.
data Blob { subject: Subject, tail: Vec2, head: Vec2, least: F32, most: F32 }

fn Blob.distance_to(self, at: Vec2) -> F32 { shapes.limb(at, @tail, @head, 0, 0) }

// From the bottom up. An ant who's going down into the nest is too small to be sure of.
fn blobs_of(world: World) -> List<Blob> {
  breeze = Breeze.at(world.now.time())
  brood = world.caterpillars.filter(it => it.stage != :gone).map(it => {
    (at, spine) =
      (breeze.sway(it.at()), it.facing() * if it.stage == :egg { 0 } else { it.body.length * 0.25 })
    least = if it.stage == :egg { 0.29 } else { it.body.length * 0.06 }
    Blob {
      subject: :caterpillar(it.leaf),
      tail: at - spine,
      head: at + spine,
      least,
      most: it.body.length * 0.41,
    }
  })

  brood + world.ants.map(ant => {
    (at, facing) = (breeze.sway(ant.seen_at()), ant.body.facing)
    least: F32 = if (ant.body.at - vine.nest).length() > 3.2 { 0.12 } else { 0 }
    Blob {
      subject: :ant(ant.id),
      tail: at - facing * 1.7,
      head: at + facing * 1.3,
      least,
      most: 1.1,
    }
  })
}

// Nothing under a body is picked, nor anything beside it. With no body near, the nearest is.
fn expect_top_body_at(at: Vec2, world: World, blobs: [Blob]) {
  picked = subject_at(at, world)
  near = blobs.filter(blob => blob.distance_to(at) < blob.most)
  if near.is_empty() { expect picked == subjects.nearest(at, world) }
  top = near.find_last_where(blob => blob.distance_to(at) < blob.least) else return
  expect near[top..].any(blob => blob.subject == picked)
}

test "a tap picks the top body, all along every creature, in a vine that's beset for two minutes" {
  set_time_limit(3m)
  var world = World(seed: each(1, 2))
  for round in 0..40 {
    world.release_wasp(vine.leaves[round * 3 % leaf_count].center)
    if round % 4 == 0 { world.spill_sugar(vine.leaves[round % leaf_count].center) }
    for _ in 0..180 { world.step() }
    blobs = blobs_of(world)
    for blob in blobs {
      for k in 0..=6 {
        spine = blob.tail.mix(blob.head, F32(k) / 6)
        for aside in [0, blob.least * 0.9, blob.most + 0.1, 5] {
          expect_top_body_at(spine + shading.direction(F32(round + k)) * aside, world, blobs)
        }
      }
    }
  }
}
