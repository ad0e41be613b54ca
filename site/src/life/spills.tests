import shading { vec2 }

test "sugar lands on the nearest stem, but never on the nest's door" {
  var puddles = List<Puddle>(), market = Market()
  expect pour(edit puddles, edit market, vec2(50, 63))
    and pour(edit puddles, edit market, vine.nest)
  expect (puddles[0].at() - vec2(50, 61)).length() < 1.5
  expect (puddles[1].at() - vine.nest).length() > 5
}

test "spills in one place run together, up to 600 drops" {
  var puddles = List<Puddle>(), market = Market()
  poured = List.filled_by(4, k => pour(edit puddles, edit market, vec2(50 + F32(k), 61)))
  expect poured == [true, true, true, false]
  expect puddles.size == 1 and market.spilled == 600
}

test "there are at most eight puddles, and each is in the market" (places: List<(i8, i8)>) {
  var puddles = List<Puddle>(), market = Market()
  for (x, y) in places {
    _ = pour(edit puddles, edit market, vec2(F32(x) + 80, F32(y) + 50))
  }

  expect puddles.size <= 8 and puddles.map(it => it.joint) == market.puddles.keys()
}
