import shading { vec2 }
import ../rules/haggling { Orders }
import ../rules/memory { Note }
import ./fixtures { bid, feeding_brood }
import ./walking { Walker }

const far_away = vec2(500, 500)

// Some ants who stand still, this far to the right of a place.
fn standing(place: Vec2, distances: [F32]) -> List<Ant> {
  List.filled_by(distances.size, id => Ant {
    id,
    body: Walker { at: place + vec2(distances[id], 0), joint: 0 },
    errand: :guard,
  })
}

fn chat(edit market: Market, colony: [Ant], brood: [Caterpillar], ticks: Size) {
  for count in 0..ticks {
    market.apply(:tick)
    spread(edit market, colony, brood, Tick { count })
  }
}

fn rates_known(market: Market, colony: [Ant], stop: Stop) -> List<Int> {
  colony.map(ant => Int(market.workers[ant.id].memory.rate_at(stop)))
}

// Ant 0 has just heard that leaf 2 pays three drops.
fn with_rumor() -> Market {
  var market = Market()
  bid(edit market, 2, 3)
  market.apply(:hear(0, :leaf(2)))
  market
}

test "a caterpillar's call carries 20 units, and its alarm 32" {
  colony = standing(vine.joints[vine.leaves[2].joint].at, [19, 26, 31, 36.5])
  var caller = feeding_brood()[2], market = Market()
  if each(false, true) { caller.wardship.heeded = Orders { rate: 3, guards: 1 } }
  bid(edit market, 2, 3)
  chat(edit market, colony, [caller], 60)
  expect rates_known(market, colony, :leaf(2)) == [3, 0, 0, 0]
  caller.frighten(far_away)
  chat(edit market, colony, [caller], 60)
  expect rates_known(market, colony, :leaf(2)) == [3, 3, 3, 0]
}

test "once a caterpillar has all the guards it wants, those who hear it write it off" {
  colony = standing(vine.joints[vine.leaves[2].joint].at, [0])
  var market = with_rumor()
  for ant in [5, 6] { market.apply(:approach(ant, 2)) }
  chat(edit market, colony, [feeding_brood()[2]], 60)
  expect market.purses[2].rate == 3 and rates_known(market, colony, :leaf(2)) == [0]
}

test "a puddle smells of four drops, for 34 units" {
  colony = standing(vine.joints[9].at, [33, -35])
  var market = Market()
  market.apply(:spill(9, 240))
  chat(edit market, colony, [], 60)
  expect rates_known(market, colony, :puddle(9)) == [4, 0]
}

test "a tip goes from ant to ant by touch, and keeps its true age" {
  colony = standing(far_away, [0, 3.5, 7, 11.5])
  var market = with_rumor()
  chat(edit market, colony, [], 100)
  for ant in 0..3 {
    expect market.workers[ant].memory.notes == [Note { stop: :leaf(2), rate: 3, age: 100 }]
  }

  expect market.workers[3].memory.notes.is_empty()
}

test "an ant only passes on her best stop, and only for three seconds" {
  for (age, is_told) in [(159, true), (179, false)] {
    var market = with_rumor()
    bid(edit market, 7, 2)
    market.apply(:hear(0, :leaf(7)))
    chat(edit market, [], [], age)
    chat(edit market, standing(far_away, [0, 1]), [], 20)
    heard = market.workers[1].memory.notes.map(note => note.stop)
    expect heard == if is_told { [Stop.leaf(2)] } else { [] }
  }
}

test "ants who tell each other a rumor still forget it after eight seconds" {
  colony = standing(far_away, [0, 1, 2])
  var market = with_rumor()
  chat(edit market, colony, [], 8 * 60 - 1)
  expect rates_known(market, colony, :leaf(2)) == [3, 3, 3]
  chat(edit market, colony, [], 1)
  expect rates_known(market, colony, :leaf(2)) == [0, 0, 0]
}
