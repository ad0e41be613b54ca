test "a guard is paid her rate every three seconds, and each drop is seen to fly" (ant: AntId) {
  var market = Market(), droplets = List<Droplet>(), paydays = List<Int>()
  for _ in 0..50 { market.apply(:graze(2)) }
  market.apply(:offer(2, 3))
  market.apply(:approach(ant, 2))
  for count in 0..9 * 60 {
    before = market.workers[ant].crop
    pay(edit market, edit droplets, Tick { count })
    if market.workers[ant].crop == before { continue }
    paydays.push(count)
    expect market.workers[ant].crop == before + 3
    expect droplets.size == 3 and droplets.all(drop => drop.from == 2 and drop.to == ant)
  }

  expect paydays.map(count => count - paydays[0]) == [0, 180, 360]
  expect market.purses[2].reserve == 41
}
