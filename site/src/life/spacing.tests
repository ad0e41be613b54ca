import ./viewer { beset }
import ./walking { Walker }
import ./world { World }

// Her head, chest and belly, as paint/ants.stet draws them: the middle and radius of each.
fn parts_of(ant: Ant, at: Vec2) -> List<(Vec2, F32)> {
  belly = 0.54 + ant.belly / 18 * 0.45
  [(at + ant.body.facing * 1.06, 0.5), (at, 0.34), (at - ant.body.facing * (0.7 + belly), belly)]
}

// How many of the ants who are out of the nest are drawn touching another.
fn touching(colony: [Ant], place_of: fn(Ant) -> Vec2) -> Int {
  bodies = colony
    .filter(ant => (ant.body.at - vine.nest).length() > 3.2)
    .map(ant => parts_of(ant, place_of(ant)))
  bodies.count(body => bodies.count(other => do_touch(body, other)) > 1)
}

fn do_touch(body: [(Vec2, F32)], other: [(Vec2, F32)]) -> Bool {
  body.any(((at, radius)) => other.any(part => (part.0 - at).length() < radius + part.1))
}

// Drawn where they are, a fifth of the ants would touch another in peace, and two fifths with
// sugar.
test "ants are drawn apart, and near where they are, without jumping" {
  set_time_limit(3m)
  is_beset = each(false, true)
  var world = World(), heaped = 0, drawn = 0, astray = 0
  for count in 0..120 * 60 {
    if is_beset and count % 600 == 0 { beset(edit world, count / 600) }
    was = world.ants.map(Ant.seen_at)
    world.step()
    expect world.ants.all(ant => (ant.seen_at() - was[ant.id]).length() < 1)
    if count % 15 != 0 { continue }
    heaped += touching(world.ants, ant => ant.body.at)
    drawn += touching(world.ants, Ant.seen_at)
    astray += world.ants.count(ant => ant.aside.cross(ant.body.facing).abs() > 2.5)
  }

  sightings = 480 * world.ants.size
  expect heaped > sightings / 6 and drawn < sightings / 200
  expect astray < sightings / if is_beset { 15 } else { 100 }
}

test "a dozen ants on one spot are drawn apart within a second, and one alone comes back to it" {
  var colony = List.filled_by(12, id => Ant { id, body: Walker(40), errand: :guard })
  for _ in 0..60 { step(edit colony) }
  expect touching(colony, Ant.seen_at) == 0 and colony.all(ant => ant.body == Walker(40))
  colony.truncate(1)
  for _ in 0..5 * 60 { step(edit colony) }
  expect colony[0].aside.length() < 0.05
}
