// These adopt a caterpillar on the page.
import shading { vec2 }
import test_tabs { BrowserTab, css }
import ./life/adoption { Report }
import ./page/names
import ./rules/haggling { Orders }
import ./tabs { Visit, press_often }

with test_tabs

test "the adopted leaf is marked, and a message explains each tap that adopts nothing" {
  set_time_limit(3m)
  var visit = Visit()
  visit.tab.click("Adopt")
  expect visit.tab.is_visible("Tap a leaf to raise its caterpillar yourself.")
  visit.tap(vec2(80, 80))
  expect visit.tab.is_visible("There's nothing to adopt there. Tap one of the big, dark leaves.")
  expect not visit.shows_mark(7)
  visit.adopt(7)
  expect not visit.tab.is_visible("You already have a ward. Let it go to adopt another.")
  visit.adopt(8)
  expect visit.tab.is_visible("You already have a ward. Let it go to adopt another.")
  visit.pass(250ms)
  expect visit.shows_mark(7) and not visit.shows_mark(8)
}

fn orders_on(tab: BrowserTab) -> List<Text> { tab.texts(css(".orders span")) }

test "the panel follows the ward with any tool, and its orders reach it until it's let go" {
  set_time_limit(6m)
  var visit = Visit()
  visit.adopt(5)
  expect visit.tab.texts(css(".ward p")) == ["An egg. Its wasp sets out 40 s after it hatches."]
  expect visit.tab.texts(css(".ward h2")) == [names.full_name_of(visit.twin.caterpillars[5])]
  visit.order(Orders { rate: 5, guards: 4 })
  visit.tab.click("Look")
  visit.pass_until(world => world.caterpillars[5].ticks_fed >= 8 * 60)
  (it, market) = (visit.twin.caterpillars[5], copy visit.twin.market)
  (reserve, steady) = (market.purses[5].reserve, market.guards_who_are(5, :steady))
  going = market.guards(5) - steady
  expect market.purses[5].paid > 0 and going > 0
  expect visit.tab.texts(css(".ward dt")) == ["Reserve", "Guards", "Fed", "Butterflies"]
  expect visit.tab.texts(css(".ward dd"))
    == ["{reserve}", "{steady} + {going} going", "8 s", "{reserve / 2}"]
  expect visit.tab.texts(css(".ward p")) == ["Its wasp sets out in 32 seconds."]
  expect orders_on(visit.tab) == ["Rate 5", "Guards wanted 4"]

  visit.tap(it.at())
  expect visit.tab.has_text(css(".inspector p"), "Going by your orders.")
  visit.let_go()
  visit.pass(1s)
  expect visit.tab.count(css(".ward")) == 0 and not visit.shows_mark(5)
  expect not visit.tab.has_text(css(".inspector p"), "Going by your orders.")
}

test "both orders can be set with a mouse or a finger, while the world is paused" {
  set_time_limit(3m)
  var visit = Visit.open(390, 800, is_touch: each(false, true))
  visit.toggle_pause()
  visit.choose("Adopt")
  visit.tap_pixel(215.0, 350.0)
  visit.tap_on("Rate", 158.0, 12.0)
  visit.tap_on("Guards wanted", 4.0, 12.0)
  expect orders_on(visit.tab) == ["Rate 6", "Guards wanted 0"]
}

test "with the keys alone, a chrysalis's leaf is adopted, and its next egg is given orders" {
  set_time_limit(12m)
  var visit = Visit()
  visit.pass_until(world => world.caterpillars[0].stage == :chrysalis)
  visit.tab.press("a")
  visit.tab.press("tab")
  press_often(visit.tab, "+", 9)
  press_often(visit.tab, "up", 18)
  press_often(visit.tab, "left", 9)
  visit.tab.press("enter")
  visit.twin.adopt(0)
  expect visit.tab.texts(css(".ward p")) == ["Waiting for an egg."]
  press_often(visit.tab, "right", 18)
  visit.tab.press("enter")
  expect visit.tab.is_visible("You're already waiting for an egg. Let go to adopt another.")
  press_often(visit.tab, "-", 9)
  visit.pass(250ms)
  expect visit.shows_mark(0) and not visit.shows_mark(9)

  visit.pass_until(world => world.caterpillars[0].stage == :gone)
  expect visit.tab.texts(css(".ward p")) == ["Waiting for an egg."]
  visit.pass_until(world => world.caterpillars[0].stage == :egg)
  egg = visit.twin.caterpillars[0]
  expect visit.tab.texts(css(".ward h2")) == [names.full_name_of(egg)]
  expect orders_on(visit.tab) == ["Rate 1", "Guards wanted {egg.temper.usual_guards}"]
  press_often(visit.tab, "tab", 2)
  visit.tab.press("p")
  expect visit.tab.attribute("Pause", "aria-pressed") == "true"
  press_often(visit.tab, "right", 3)
  visit.tab.press("tab")
  visit.tab.press("left")
  expect orders_on(visit.tab) == ["Rate 4", "Guards wanted {egg.temper.usual_guards - 1}"]
}

test "a ward that has only just hatched starts with an order of nothing" {
  set_time_limit(3m)
  var visit = Visit.open(960, 600)
  visit.skip(2.25s)
  visit.toggle_pause()
  visit.adopt(5)
  expect visit.tab.texts(css(".ward h2")) == ["Bryony the Wary"]
  expect visit.tab.texts(css(".ward dd"))[..2] == ["1", "0"]
  expect orders_on(visit.tab) == ["Rate 0", "Guards wanted 3"]
}

test "a ward's chrysalis has no orders to give" {
  set_time_limit(3m)
  var visit = Visit()
  visit.adopt(0)
  expect orders_on(visit.tab).size == 2
  visit.pass(4s)
  expect visit.tab.texts(css(".ward p")) == ["Safe in a chrysalis, which takes no orders."]
  expect orders_on(visit.tab).is_empty() and visit.tab.texts(css(".ward dd"))[2] == "75 s"
}

// Adopts the one egg that's there as the page opens, and follows it until its life ends.
fn raise_the_egg(edit visit: Visit, orders: Orders) -> Report {
  visit.adopt(5)
  visit.order(orders)
  visit.pass_until(world => world.caterpillars[5].ticks_fed >= 30 * 60)
  expect visit.tab.texts(css(".ward p")) == ["Its wasp sets out in 10 seconds."]
  if orders.rate == 0 {
    expect visit.tab.texts(css(".ward dd")) == ["60", "0", "30 s", "30"]
  }

  visit.pass_until(world => world.caterpillars[5].stage != :feeding)
  if visit.twin.caterpillars[5].stage == :chrysalis {
    visit.pass_until(world => world.caterpillars[5].stage == :gone)
  }

  :reporting(report) = visit.twin.adoption.charge else panic("no report")
  report
}

test "a ward that pays nothing is taken, and its report stays until it's dismissed" {
  set_time_limit(12m)
  var visit = Visit()
  report = raise_the_egg(edit visit, Orders { rate: 0, guards: 1 })
  (grazed, mean) = (report.ending.account.grazed, report.wild_mean else panic("no wild life"))
  visit.pass(7s)
  expect visit.tab.texts(css(".ward p")) == ["A wasp took Bryony, who had no steady guard."]
  expect visit.tab.texts(css(".ward dt")) == ["Drops lost", "Butterflies", "Mean of wild lives"]
  expect visit.tab.texts(css(".ward dd")) == ["{grazed}", "0", "{mean}"]
  expect visit.tab.texts(css(".ward li")) == ["Grazed {grazed}", "Paid 0", "Strikes survived 0"]
  expect not visit.shows_mark(5)

  visit.tap(vec2(80, 80))
  visit.tab.click(css(".ward button", text: "Dismiss"))
  expect visit.tab.count(css(".ward")) == 0
}

test "a well guarded ward opens and sets the best, and adopting again replaces its report" {
  set_time_limit(12m)
  var visit = Visit()
  report = raise_the_egg(edit visit, Orders { rate: 1, guards: 2 })
  (account, wings) = (report.ending.account, report.ending.account.reserve / 2)
  expect visit.tab.texts(css(".ward p"))
    == ["Bryony opened into {wings} butterflies.", "Your best is Bryony, with {wings} butterflies."]
  expect visit.tab.texts(css(".ward dd"))[..2] == ["{account.reserve}", "{wings}"]
  expect visit.tab.texts(css(".ward li b"))
    == ["{account.grazed}", "{account.paid}", "{account.strikes_survived}"]

  visit.toggle_pause()
  for _ in 0..3 { visit.tap(vec2(80, 80)) }
  for (width, height) in [(390, 800), (1920, 1080), (960, 600)] {
    visit.tab.resize(width, height)
    (panel, last) = (visit.tab.bounding_box(css(".ward")), visit.tab.bounding_box(css(".best")))
    expect last.y + last.height <= panel.y + panel.height
    expect not panel.overlaps(visit.tab.bounding_box(css(".controls")))
    expect not panel.overlaps(visit.tab.bounding_box(css(".toasts")))
  }

  visit.adopt(5)
  expect visit.tab.texts(css(".ward p")) == ["Waiting for an egg."]
}
