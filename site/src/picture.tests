// These look in the picture for each kind of thing that the viewer watches.
import shading { Vec2, direction, vec2 }
import test_tabs { TestColor }
import ./life/ants { Ant }
import ./life/vine
import ./life/world { World }
import ./paint/creepers
import ./paint/motes
import ./paint/rings { Ring }
import ./paint/syrup { Bead }
import ./paint/tags
import ./paint/wasps
import ./paint/wings { Wings }
import ./rules/haggling { Temper }
import ./tabs { Visit, is_blue, is_gold, is_green, is_russet }

with test_tabs

fn flank(visit: Visit, leaf: Int) -> TestColor {
  it = visit.twin.caterpillars[leaf]
  visit.color_on_vine(it.at() + vec2(0.03, -0.06).rotate(it.facing()) * it.body.length)
}

// Thrifty caterpillars are lime, steady ones cream, and wary ones lilac.
fn is_color_of(temper: Temper, seen: TestColor) -> Bool {
  match temper {
    :thrifty => seen.g > seen.r > 170 and seen.b < 150
    :steady => seen.r > seen.g > seen.b > 150
    :wary => seen.b > seen.r > seen.g
  }
}

fn on_forewing(wings: Wings) -> Vec2 {
  wings.at + vec2(0.25, 0.45 * wings.spread).rotate(wings.facing) * wings.scale
}

fn is_near(a: Vec2, b: Vec2, distance: F32) -> Bool { (a - b).length() < distance }

fn head_of(ant: Ant) -> Vec2 { ant.seen_at() + ant.body.facing }

fn belly_of(ant: Ant) -> Vec2 { ant.seen_at() - ant.body.facing * 1.65 }

// This part of her is out of the nest, and isn't under another ant, a bubble, a drop or a tag.
fn is_in_full_view(ant: Ant, part: Vec2, twin: World) -> Bool {
  beads = twin.droplets.filter_map(droplet => Bead.in_flight(droplet, twin))
  not is_near(part, vine.nest, 5)
    and not twin.market.workers[ant.id].is_walking_away()
    and not twin.ants.any(other => other.id != ant.id and is_near(other.seen_at(), part, 4))
    and not beads.any(bead => is_near(bead.at, part, 2))
    and not vine.leaves.any(leaf => is_near(tags.place_on(leaf), part, 3.5))
}

// Those who are out on the stems, right on top of another, and are drawn well away from there.
fn heaped_ants(twin: World) -> List<Ant> {
  twin.ants.filter(ant => {
    twin.ants.any(other => other.id != ant.id and is_near(other.body.at, ant.body.at, 1.5))
      and ant.errand is :travel(_) | :go_home
      and ant.aside.length() > 1.5
      and not is_near(ant.body.at, vine.nest, 5)
  })
}

fn shown_tags(twin: World) -> List<tags.PriceTag> {
  twin.caterpillars
    .filter(it => it.stage == :feeding)
    .map(it => tags.PriceTag.of(it, twin.market, twin.trends[it.leaf]))
}

// Bubbles and wasps are drawn over the tags.
fn tags_in_full_view(twin: World) -> List<tags.PriceTag> {
  walking_away = twin.ants.filter(ant => twin.market.workers[ant.id].is_walking_away())
  shown_tags(twin).filter(tag => {
    not walking_away.any(ant => is_near(tags.Query.over(ant).at, tag.at, 5))
      and not twin.wasps.any(wasp => is_near(wasp.at, tag.at, 9))
  })
}

fn changed_tags(twin: World) -> List<tags.PriceTag> {
  shown_tags(twin).filter(tag => tag.trend != 0)
}

fn laden_ants(twin: World) -> List<Ant> {
  twin.ants.filter(ant => ant.belly > 11 and is_in_full_view(ant, belly_of(ant), twin))
}

// Counts the leaf green at twenty places just inside the widest part of a leaf's edges.
fn dark_along_edge(visit: Visit, leaf: Int) -> Int {
  List
    .filled_by(20, k => {
      along = F32(k / 2) * 0.9 - 6
      at = vec2(along, (7.9 - max(along + 2, 0) * 0.25) * (F32(k % 2) * 2 - 1))
      visit.color_on_vine(vine.leaves[leaf].place(at))
    })
    .count(seen => is_green(seen) and seen.r < 100)
}

// Counts the separate patches of some color along a price tag's row.
fn runs_along(visit: Visit, middle: Vec2, is_match: fn(TestColor) -> Bool) -> Int {
  matches =
    List.filled_by(33, k => is_match(visit.color_on_vine(middle + vec2(F32(k - 16) / 6, 0))))
  var runs = 0
  for k, is_in in matches {
    if is_in and (k == 0 or not matches[k - 1]) { runs += 1 }
  }

  runs
}

test "the vine's leaves and stems stand against the sky" {
  set_time_limit(3m)
  visit = Visit()
  for leaf in vine.leaves {
    expect is_green(visit.color_on_vine(leaf.place(vec2(10, 0.8))))
  }

  clear = vine.joints[8..].filter(
    joint => visit.twin.ants.all(ant => not is_near(ant.seen_at(), joint.at, 4))
  )
  expect clear.size > 20 and clear[..20].all(joint => is_green(visit.color_on_vine(joint.at)))
  expect visit.color(vec2(112, 3)).b > 180
}

test "an old caterpillar's leaf has a bite out of it, and a new leaf doesn't" {
  set_time_limit(3m)
  visit = Visit()
  (old_leaf, new_leaf) = (dark_along_edge(visit, 0), dark_along_edge(visit, 5))
  expect new_leaf >= 18 and old_leaf <= 13
}

test "the vine flowers, and grows from a nest in the ground" {
  set_time_limit(3m)
  visit = Visit()
  petal = visit.color_on_vine(creepers.grow().blossoms[0].at + vec2(1.6, 0))
  expect petal.r > 200 and petal.r > petal.g
  (soil, door) = (visit.color(vec2(86, 93)), visit.color(vine.nest + vec2(2.6, 0.6)))
  expect soil.r > soil.g > soil.b and Int(door.r) * 2 < soil.r
}

test "caterpillars wear their tempers' colors, and one is still an egg" {
  set_time_limit(3m)
  visit = Visit()
  (lime, cream, lilac) = (flank(visit, 3), flank(visit, 1), flank(visit, 8))
  expect lime.g > lime.r > 150 and lime.b < 150
  expect cream.r > cream.g > cream.b > 150
  expect lilac.b > lilac.r > lilac.g
  egg = visit.twin.caterpillars[5]
  expect egg.stage == :egg and visit.color_on_vine(egg.at()).r > 200
}

test "a chrysalis turns blue as it ripens, and opens into a cloud of wings" {
  set_time_limit(3m)
  var visit = Visit()
  visit.pass(15s)
  expect is_blue(flank(visit, 0))
  visit.pass(7s)
  cloud = visit.twin.butterflies.map(Wings.of).filter(it => it.spread > 0.6 and it.scale > 1)
  expect cloud.size > 25
  expect cloud.count(it => is_blue(visit.color_on_vine(on_forewing(it)))) >= cloud.size * 4 / 5
}

test "each ant is drawn where she stands" {
  set_time_limit(3m)
  var visit = Visit()
  visit.pass(2s)
  in_view = visit.twin.ants.filter(ant => is_in_full_view(ant, head_of(ant), visit.twin))
  expect in_view.size > 10
  for ant in in_view { expect is_russet(visit.color_on_vine(head_of(ant))) }
}

test "ants who stand in a heap are each seen apart" {
  set_time_limit(6m)
  var visit = Visit()
  visit.pass_until(world => heaped_ants(world).size >= 5)
  for ant in heaped_ants(visit.twin) { expect is_russet(visit.color_on_vine(head_of(ant))) }
}

test "drops of syrup fly to the guards" {
  set_time_limit(3m)
  visit = Visit()
  beads = visit.twin.droplets.filter_map(droplet => Bead.in_flight(droplet, visit.twin))
  expect beads.size > 2 and beads.all(bead => is_gold(visit.color_on_vine(bead.at)))
}

test "each price tag has a drop for each that's paid, and a dot for each guard" {
  set_time_limit(3m)
  var visit = Visit()
  visit.pass(1s)
  market = visit.twin.market
  for it in visit.twin.caterpillars.filter(it => it.stage == :feeding) {
    tag = tags.place_on(vine.leaves[it.leaf])
    drops = runs_along(visit, tag - vec2(0, 0.45), is_gold)
    dots = runs_along(visit, tag + vec2(0, 0.95), seen => seen.r > 235 and 110 < seen.g < 145)
    expect drops == market.purses[it.leaf].rate and dots == market.guards_who_are(it.leaf, :steady)
  }
}

test "a guard on notice has a blue dot, and one who's walking away a white one" {
  set_time_limit(6m)
  var visit = Visit()
  visit.pass_until(world => {
    clear = tags_in_full_view(world)
    clear.any(tag => tag.on_notice > 0) and clear.any(tag => tag.walking_away > 0)
  })

  for tag in tags_in_full_view(visit.twin) {
    dots = List.filled_by(tag.places.to_int_clamped(0, 9), k => {
      visit.color_on_vine(tag.at + vec2((F32(k) - (tag.places - 1) / 2) * 1.05, 0.95))
    })

    expect F32(dots.count(is_blue)) == tag.on_notice
    expect F32(dots.count(seen => seen.r > 235 and seen.b > 235)) == tag.walking_away
  }
}

test "a guard who's walking away has a bubble over her" {
  set_time_limit(3m)
  var visit = Visit()
  visit.pass(5s)
  walking_away = visit.twin.ants.filter(ant => visit.twin.market.workers[ant.id].is_walking_away())
  expect not walking_away.is_empty()
  for ant in walking_away {
    expect visit.color_on_vine(ant.seen_at() + vec2(1.9, -2.1)).b > 230
  }
}

test "a wild wasp comes by, in yellow and black" {
  set_time_limit(3m)
  var visit = Visit()
  visit.pass(37s)
  expect visit.shows_wasp(visit.twin.wasps[0])
}

test "a hunted caterpillar's alarm spreads as a red ring" {
  set_time_limit(3m)
  var visit = Visit()
  visit.release_wasp(vine.leaves[3].center)
  visit.pass(1s)
  ring = Ring.of(visit.twin.ripples.first_where(it => it.cause == :alarm) else panic("no alarm"))
  redness = List.filled_by(
    2,
    k => List
      .filled_by(16, turn => {
        seen =
          visit.color_on_vine(ring.at + direction(F32(turn) * 0.39) * (ring.radius + F32(k) * 1.2))
        Int(seen.r) - seen.g
      })
      .sum(),
  )
  expect redness[0] > redness[1] + 16 * 20
}

test "a wasp is seen to carry off the caterpillar that she catches" {
  set_time_limit(12m)
  var visit = Visit()
  for leaf in [0, 1, 4, 7, 9, 12] { visit.release_wasp(vine.leaves[leaf].center) }

  visit.pass_until(world => world.wasps.any(wasp => wasp.prize is not none and wasp.timer > 0.5))
  prize = visit.twin.wasps.filter_map(wasps.prize_of)[0]
  temper = visit.twin.wasps.filter_map(wasp => wasp.prize)[0].temper

  // Its body wriggles, and has spots and highlights, so the test looks all along it.
  along = List.filled_by(12, k => {
    visit.color_on_vine(prize.at + prize.facing * (prize.scale * (F32(k) / 8 - 0.7)))
  })

  expect along.count(seen => is_color_of(temper, seen)) >= 6
}

test "a raise shows as an orange arrow, a cut as a green one, and a full ant is golden" {
  set_time_limit(3m)
  var visit = Visit()
  visit.pass_until(world => {
    trends = changed_tags(world).map(tag => tag.trend)
    trends.has(1) and trends.has(-1) and not laden_ants(world).is_empty()
  })

  for tag in changed_tags(visit.twin) {
    half_width = max(tag.rate * 1.35, tag.places * 1.05) / 2 + 0.6
    point = visit.color_on_vine(tag.at + vec2(half_width + 1.2, -0.35 * tag.trend))
    expect if tag.trend > 0 { point.r > point.g } else { point.g > 220 and point.g > point.r }
  }

  for ant in laden_ants(visit.twin) { expect visit.color_on_vine(belly_of(ant)).g > 160 }
}

test "night falls, and fireflies come out" {
  set_time_limit(12m)
  var visit = Visit()
  visit.pass(140s)
  sky = visit.color(vec2(112, 3))
  expect sky.r < sky.b < 130
  places = motes.scatter().map(mote => mote.at(F32(visit.twin.now.time())))
  in_view = places.filter(at => 1 < at.x < 159 and 70 < at.y < 99)
  expect in_view.count(at => visit.color(at).g > 200) > 5
}
