// These follow the example in README.md.
import test_tabs { css }
import ./life/viewer { run }
import ./life/world { World }
import ./page/profiles
import ./tabs { Visit }

test "Sorrel haggles under a wasp, as its card and the news show" with test_tabs {
  set_time_limit(3m)
  var visit = Visit.open(960, 600)
  visit.skip(3s)
  sorrel = visit.twin.caterpillars[2].at()
  visit.look_at(sorrel)
  expect visit.tab.texts(css(".inspector h2")) == ["Sorrel the Wary"]
  expect visit.tab.texts(css(".inspector dt"))[1] == "Pays each guard"
  visit.release_wasp(sorrel)
  for pay in ["2 drops", "3 drops", "4 drops"] {
    visit.skip(1s)
    expect visit.tab.texts(css(".inspector p")) == ["A wasp! Bidding for more guards."]
    expect visit.tab.texts(css(".inspector dd"))[1] == pay
  }

  visit.skip(5s)
  expect visit.tab.texts(css(".news")) == ["Sorrel's 4 guards drove off a wasp."]
}

test "it goes much the same way, whenever in the first 20 seconds the wasp is brought" {
  var world = World()
  for _ in 0..each(0..=80) * 15 { world.step() }
  rate = world.market.purses[2].rate
  world.release_wasp(world.caterpillars[2].at())
  run(edit world, 1)
  expect profiles.of(:caterpillar(2), world).doing == "A wasp! Bidding for more guards."

  // Its beat may have come just before it noticed her.
  run(edit world, 1)
  expect world.market.purses[2].rate > rate
  run(edit world, 5)
  var ticks = 0
  while world.chronicle.news is not some(event) or event.who.leaf != 2 {
    world.step()
    ticks += 1
    expect ticks < 60
  }
}
