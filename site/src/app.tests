import shading { vec2 }
import test_tabs { css, open_blank_tab, open_tab, wait }
import ./life/vine
import ./page/headlines
import ./tabs { Visit, is_gold, is_green, is_soil, press_often }

with test_tabs

test "the picture comes back after the GPU is lost" {
  set_time_limit(3m)
  visit = Visit()
  visit.tab.set_gpu_drawing(true)
  visit.tab.lose_gpu(missing_for: 1s)
  wait(3s)
  expect is_green(visit.color(vine.leaves[0].place(vec2(10, 0.8))))
}

test "a browser without WebGPU is told so" {
  tab = open_tab("/")
  wait(100ms)
  expect tab.is_visible("This page needs WebGPU.")
}

test "a tap brings a wasp, which circles the nearest caterpillar" {
  set_time_limit(3m)
  var visit = Visit()
  expect visit.tab.is_visible("Tap near a caterpillar, and watch its price climb.")
  visit.release_wasp(vec2(110, 30))
  visit.pass(3s)
  expect visit.shows_wasp(visit.twin.wasps[0])
}

test "with the sugar tool, a tap leaves a puddle on the stem" {
  set_time_limit(3m)
  var visit = Visit()
  visit.tab.click("Sugar")
  expect visit.tab.is_visible("Tap a stem to tempt the guards away.")
  beside_stem = vine.joints[vine.nearest_joint(vec2(100, 44))].at + vec2(1.5, 0.5)
  expect not is_gold(visit.color_on_vine(beside_stem))
  visit.spill_sugar(vec2(100, 44))
  visit.pass(1s)
  expect is_gold(visit.color_on_vine(beside_stem))
}

test "the wheel zooms in, and a drag pans" {
  set_time_limit(3m)
  var visit = Visit()
  expect is_soil(visit.color(vec2(80, 98)))
  visit.tab.point_at(css("canvas"), 300.0, 60.0)
  visit.tab.scroll_by(css("canvas"), 0.0, -300.0)
  visit.pass(250ms)
  expect not is_soil(visit.color(vec2(80, 98)))

  visit.tab.point_at(css("canvas"), 600.0, 550.0)
  visit.tab.pointer_down()
  visit.tab.point_at(css("canvas"), 600.0, 20.0)
  visit.tab.pointer_up()
  visit.pass(250ms)
  expect is_soil(visit.color(vec2(80, 98)))
}

test "the keys choose tools, and an eleventh wasp is refused" {
  tab = open_tab("/")
  tab.press("s")
  expect tab.attribute("Sugar", "aria-pressed") == "true"
  tab.press("w")
  for _ in 0..10 { tab.press_in(css("canvas"), "enter") }
  expect not tab.is_visible("That's enough wasps for now.")
  tab.press_in(css("canvas"), "enter")
  expect tab.is_visible("That's enough wasps for now.")
}

test "a fourth spill in one place is refused" {
  set_time_limit(3m)
  var visit = Visit.open(960, 600)
  visit.skip(250ms)
  visit.toggle_pause()
  for _ in 0..3 { visit.spill_sugar(vec2(100, 44)) }
  expect visit.messages().is_empty()
  visit.spill_sugar(vec2(100, 44))
  expect visit.messages() == ["Let the ants drink some of that first."]
}

test "a caterpillar can be picked out with the keys alone, as the guide says" {
  tab = open_blank_tab()
  tab.resize(960, 600)
  tab.visit("/")
  tab.press("l")
  tab.press_in(css("canvas"), "enter")
  expect tab.count(css(".inspector")) == 0
  press_often(tab, "+", 9)
  press_often(tab, "up", 6)
  tab.press_in(css("canvas"), "enter")
  expect tab.texts(css(".inspector h2")) == ["Thyme the Thrifty"]
  tab.click("Guide")
  expect tab.has_text(css(".guide"), "Enter uses your tool in the middle of the window.")
}

test "the world stops while it's paused, and runs three times as fast on request" {
  set_time_limit(3m)
  var visit = Visit()
  visit.release_wasp(vec2(110, 30))
  visit.toggle_pause()
  visit.skip(1s)
  visit.toggle_pause()
  visit.toggle_speed()
  visit.pass(1s)
  expect visit.shows_wasp(visit.twin.wasps[0])
}

test "a wasp or sugar that's brought while the world is paused shows at once" {
  set_time_limit(6m)
  var visit = Visit()
  visit.toggle_pause()
  visit.release_wasp(vec2(110, 30))
  visit.spill_sugar(vec2(100, 44))
  visit.pass(250ms)
  expect visit.shows_wasp(visit.twin.wasps[0])
  expect is_gold(visit.color_on_vine(visit.twin.puddles[0].at() + vec2(0.8, 0.3)))
}

test "the ledger and the news follow the world" {
  set_time_limit(12m)
  var visit = Visit()
  expect visit.tab.texts(css(".ledger dt")) == ["Butterflies", "Defended", "Taken", "Going rate"]
  expect visit.tab.texts(css(".ledger dd"))[..3] == ["0", "0", "0"]
  expect visit.tab.count(css(".news")) == 0

  for leaf in [1, 9, 11] { visit.release_wasp(vine.leaves[leaf].center) }

  visit.pass(21s)
  (story, brood) = (visit.twin.chronicle, visit.twin.caterpillars)
  expect story.wings > 0 and story.defended != story.taken
  expect visit.tab.texts(css(".ledger dd")) == [
    "{story.wings}",
    "{story.defended}",
    "{story.taken}",
    (story.going_rates.last() else 0.0).to_fixed(1),
  ]
  wary = brood.count(it => it.temper == :wary and it.stage != :gone)
  expect visit.tab.texts(css(".tempers li"))[2] == "{wary} wary"
  expect visit.tab.texts(css(".news")) == [headlines.of(story.news else panic("no news"))]
}

test "the look tool rings a caterpillar and shows its card, until that's closed" {
  set_time_limit(3m)
  var visit = Visit()
  visit.look_at(visit.twin.caterpillars[9].at())
  visit.pass(250ms)
  (it, purse) = (visit.twin.caterpillars[9], visit.twin.market.purses[9])
  expect visit.tab.texts(css(".inspector h2")) == ["Teasel the Thrifty"]
  expect visit.tab.texts(css(".inspector dd"))[0] == "{purse.reserve} drops"
  expect visit.tab.texts(css(".account li"))
    == ["Grazed {purse.grazed}", "Paid {purse.paid}", "Strikes survived 0"]
  expect visit.color_on_vine(it.at() + vec2(0, it.body.length / 2 + 1.2)).b > 220
  visit.tab.click("Stop following")
  expect visit.tab.count(css(".inspector")) == 0
}

test "a followed ant has a dotted line to a stop that she remembers" {
  set_time_limit(12m)
  var visit = Visit()
  visit.spill_sugar(vec2(45, 61))
  visit.pass(1s)
  ant = visit.twin.ants.find_where(it => visit.twin.market.workers[it.id].post == 6)
    else panic("none")
  visit.look_at(visit.twin.ants[ant].seen_at())
  visit.pass(250ms)
  expect visit.tab.texts(css(".inspector h2")) == ["Ant {ant + 1}"]
  (from, to) = (visit.twin.ants[ant].seen_at(), visit.twin.puddles[0].at())
  along = List.filled_by(20, k => visit.color_on_vine(from.mix(to, 0.3 + F32(k) * 0.02)))
  expect 3 < along.count(seen => seen.b > 235) < 17
}

test "the guide opens and closes" {
  tab = open_tab("/")
  expect tab.texts(css("h1")) == ["Sugar for Bodyguards"] and not tab.is_visible("What's going on")
  tab.click("Guide")
  expect tab.is_visible("What's going on") and tab.has_text(css(".guide"), "Spill sugar")
  tab.click("Back to the vine")
  expect not tab.is_visible("What's going on")
}

test "the guide explains the tag's marks, notice, being overdue and nervous grazing" {
  tab = open_tab("/")
  tab.click("Guide")
  expect tab.has_text(
    css(".guide"),
    each(
      "For two seconds after that changes, an arrow is orange for a rise, or green for a fall.",
      "A white one is walking away",
      "A blue dot is a full guard who has given notice.",
      "after 75 seconds is overdue, and haggles as a thrifty one does.",
      "too nervous to eat well, and grazes two drops a second instead of three.",
    ),
  )
}

test "the guide explains adopting and waving" {
  tab = open_tab("/")
  tab.click("Guide")
  expect tab.has_text(
    css(".guide"),
    each(
      "Choose Adopt and tap a leaf.",
      "Order the rate that it pays and the guards that it wants",
      "When your ward has fed for 40 seconds, a wasp sets out for it",
      "While it's feeding, tap any ant with Adopt to wave her over",
      "Another caterpillar's guard hears you, but only leaves for better pay",
      "One that you've waved doesn't count toward those three, and isn't put off by them.",
      "a tap picks the one on top",
      "Only one that was yours from egg to opening can be your best.",
      "Adopt a leaf",
    ),
  )
}

test "the guide opens at its beginning, in a window that's too short for it" {
  set_time_limit(3m)
  tab = open_tab("/")
  tab.resize(360, 500)
  tab.click("Guide")
  wait(500ms)
  expect tab.bounding_box(css(".guide h2")).y > tab.bounding_box(css(".guide")).y
}

test "the panels fit a phone, and don't cover each other" {
  set_time_limit(3m)
  tab = open_tab("/")
  tab.resize(360, 700)
  boxes = [".title", ".ledger", ".controls"].map(name => tab.bounding_box(css(name)))
  expect boxes.all(box => box.x >= 0.0 and box.x + box.width <= 360.0)
  expect boxes[0].y + boxes[0].height < boxes[1].y and boxes[1].y + boxes[1].height < boxes[2].y
  expect not tab.overflows_horizontally(css(".controls"))
}

test "the last button can be reached on a narrow phone, and on one that's on its side" {
  set_time_limit(3m)
  tab = open_tab("/")
  tab.resize(each(320, 620), 400)
  (button, ledger) = (tab.bounding_box("Go faster"), tab.bounding_box(css(".ledger")))
  expect not tab.overflows_horizontally(css(".controls"))
  expect button.x + button.width <= ledger.x or button.y >= ledger.y + ledger.height
}
