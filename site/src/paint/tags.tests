import ../life/caterpillars { Alarm }
import ../life/fixtures { bid, feeding_brood, fill }
import ../life/tick { Tick }
import ../life/world { World }
import ../rules/haggling { Orders }
import ../rules/terms { LeafId, ant_count, leaf_count }

// Its orange, blue and white dots, and its rings.
fn dots_of(caterpillar: Caterpillar, market: Market) -> List<F32> {
  tag = PriceTag.of(caterpillar, market, Trend {})
  [
    tag.steady,
    tag.on_notice,
    tag.walking_away,
    tag.places - tag.steady - tag.on_notice - tag.walking_away,
  ]
}

test "a guard on notice has a dot of her own, and her place has a ring until it's taken" {
  caterpillar = feeding_brood()[2]
  var market = Market()
  bid(edit market, 2, 2)
  for ant in 0..2 { market.apply(:approach(ant, 2)) }
  expect dots_of(caterpillar, market) == [2, 0, 0, 0]
  fill(edit market, 0)
  expect dots_of(caterpillar, market) == [1, 1, 0, 1]
  market.apply(:approach(2, 2))
  expect dots_of(caterpillar, market) == [2, 1, 0, 0]

  // One who fills while she's walking away keeps her white dot.
  bid(edit market, 7, 6)
  market.apply(:hear(1, :leaf(7)))
  market.apply(:reflect(1))
  fill(edit market, 1)
  expect dots_of(caterpillar, market) == [1, 1, 1, 0]
}

test "an overdue caterpillar's tag has a ring for each guard that it now wants" {
  overdue = Caterpillar { ..feeding_brood()[2], temper: :wary, age: 80 }
  expect dots_of(Caterpillar { ..overdue, age: 70 }, Market()) == [0, 0, 0, 3]
  expect dots_of(overdue, Market()) == [0, 0, 0, 1]
  expect dots_of(Caterpillar { ..overdue, alarm: Alarm { fright: 1 } }, Market()) == [0, 0, 0, 3]
}

test "a ward's tag has a ring for each guard that's ordered, and a plain arrow for any jump" {
  (rate, trend) = each((0, -1), (6, 1))
  guards = each(0, 5)
  var ward = feeding_brood()[2], market = Market()
  bid(edit market, 2, 3)
  for count in 0..60 {
    ward.step(edit market, Tick { count }, orders: Orders { rate, guards })
  }

  var seen = Trend { rate: 3 }
  seen.watch(market.purses[2].rate)
  expect dots_of(ward, market) == [0, 0, 0, F32(guards)]
  expect PriceTag.of(ward, market, seen).trend == F32(trend)
}

fn tag_on(leaf: Int, world: World) -> PriceTag {
  PriceTag.of(world.caterpillars[leaf], world.market, world.trends[leaf])
}

test "Sorrel's arrow turns green when a payday cuts its rate, and orange when it rises again" {
  (ticks, rate, trend) = each((516, 3, -1), (540, 4, 1), (660, 0, -1), (720, 3, 1))
  var world = World()
  for _ in 0..15 { world.step() }
  world.adopt(2)
  world.order(Orders { rate: 6, guards: 5 })
  for _ in 15..ticks { world.step() }
  expect tag_on(2, world).rate == F32(rate) and tag_on(2, world).trend == F32(trend)
}

// Takes some ticks, and checks each arrow against its own record of the drops that the tag has
// shown. Returns the number of falls that came between a wild caterpillar's beats.
fn audit_arrows(edit world: World, edit shown: [List<F32>], ticks: Size) -> ignorable Int {
  var cuts = 0
  for _ in 0..ticks {
    world.step()
    for leaf, edit rates in shown {
      (tag, it) = (tag_on(leaf, world), world.caterpillars[leaf])
      rates.push(tag.rate)

      // This keeps two seconds of changes, and waits until it has that many.
      if rates.size <= 120 { continue }
      earlier = rates.last_where(rate => rate != tag.rate) else tag.rate
      if it.stage == :feeding {
        expect tag.trend == if tag.rate > earlier { 1 } else if tag.rate < earlier { -1 } else { 0 }
        if tag.rate < rates[119] and it.wardship.heeded is none and not world.now.is_turn(leaf) {
          cuts += 1
        }
      }

      _ = rates.remove(0)
    }
  }

  cuts
}

data Spell { leaf: LeafId, orders: Orders?, has_wasp: Bool, has_sugar: Bool, ticks: u8 }

test "each arrow shows its tag's latest change for two seconds, whatever the viewer does" (
  spells: List<Spell>,
) {
  set_time_limit(3m)
  var world = World(), shown = List.filled(leaf_count, List<F32>())
  audit_arrows(edit world, edit shown, 120)
  for spell in spells {
    world.let_go()
    if spell.orders is some(orders) and world.adopt(spell.leaf) { world.order(orders) }
    if spell.has_wasp { world.release_wasp(vine.leaves[spell.leaf].center) }
    if spell.has_sugar { world.spill_sugar(vine.leaves[spell.leaf].center) }
    audit_arrows(edit world, edit shown, spell.ticks / 2)
  }
}

test "the same holds on a vine with wasps and no ward, where paydays cut the wild rates" {
  var world = World(), shown = List.filled(leaf_count, List<F32>()), cuts = 0
  for round in 0..30 {
    world.release_wasp(vine.leaves[round * 3 % leaf_count].center)
    cuts += audit_arrows(edit world, edit shown, 600)
  }

  expect cuts > 20
}

// The arrow and its outline end 2.2 units beyond the plate.
test "a tag and its arrow fit their quad, at any rate and number of guards" {
  var market = Market()
  bid(edit market, 2, each(1..=6))
  for ant in 0..ant_count {
    market.apply(:approach(ant, 2))
    expect PriceTag.of(feeding_brood()[2], market, Trend {}).half_width() + 2.2 <= reach.x
  }
}
