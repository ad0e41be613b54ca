// These wave ants over on the page.
import shading { Vec2, vec2 }
import test_tabs { css }
import ./life/ants { Ant }
import ./life/caterpillars { Stage }
import ./life/subjects { Subject }
import ./life/vine
import ./life/waving { Answer }
import ./life/world { World }
import ./page/messages
import ./page/names
import ./paint/scene
import ./rules/haggling { Orders }
import ./tabs { Visit, answer_of, is_pink, is_russet, press_often }

with test_tabs

const leaf_hint = "Tap a leaf to raise its caterpillar yourself."
const ant_hint = "Tap an ant to wave her over to your ward."
const has_a_ward = "You already have a ward. Let it go to adopt another."

// The ward is on leaf 2, at the far right. It offers 3, and is short of guards.
fn with_ward(take visit: Visit) -> Visit {
  visit.adopt(2)
  visit.order(Orders { rate: 3, guards: 5 })
  visit.pass(1s)
  visit
}

fn on_her_way(twin: World) -> Text { "On her way to {names.name_of(twin.caterpillars[2])}." }

fn offer_of_three(twin: World) -> Text { "3 from {names.name_of(twin.caterpillars[2])}" }

// Whether the ward's pink is ahead of her, behind her and on both sides, as she's drawn now.
fn is_marked(visit: Visit, id: Int) -> Bool {
  ant = visit.twin.ants[id]
  [vec2(3.4, 0), vec2(-3.4, 0), vec2(0, 2.3), vec2(0, -2.3)].all(offset => {
    is_pink(visit.color_on_vine(ant.seen_at() + offset.rotate(ant.body.facing)))
  })
}

test "a click or a touch waves a far ant over, with no message and at no cost to the ward" {
  set_time_limit(6m)
  var visit = with_ward(Visit(is_touch: each(false, true)))
  ant = visit.clearing().find_ant(visit.twin, answer => answer == :coming) else panic("no free ant")
  figures = visit.tab.texts(css(".ward dd"))
  expect ant.seen_at().x < 70 and ant.errand != :travel(:leaf(2))
  visit.wave(ant.id)
  expect visit.messages().is_empty() and visit.tab.texts(css(".ward dd")) == figures
  visit.look_at(ant.seen_at())
  expect visit.tab.texts(css(".inspector p")) == [on_her_way(visit.twin)]
  expect visit.tab.has_text(css(".inspector dl"), offer_of_three(visit.twin))
}

test "the mark follows her for two seconds by the viewer's clock, though the world goes faster" {
  set_time_limit(6m)
  var visit = with_ward(Visit())
  ant = visit.clearing().find_ant(visit.twin, answer => answer == :coming) else panic("no free ant")
  expect not is_marked(visit, ant.id)
  visit.toggle_speed()
  visit.wave(ant.id)
  for (frames, is_shown) in [(6, true), (3, false)] {
    visit.pass(250ms * frames)
    expect is_marked(visit, ant.id) == is_shown
  }
}

// Zoomed right in, each arrow moves the middle of the window this far.
const arrow_step = vine.garden_size / 70

fn arrows_to(at: Vec2) -> Vec2 {
  ((at - vine.garden_size / 2) / arrow_step).map(it => it.round())
}

// A free ant with an empty crop whom the keys can pick, though another ant is really nearer.
fn find_displaced_ant(twin: World) -> Ant? {
  twin.ants.first_where(ant => {
    aim = vine.garden_size / 2 + arrows_to(ant.seen_at()) * arrow_step
    ant.aside.length() > 2.5
      and aim.y < 82
      and ant.errand != :travel(:leaf(2))
      and twin.market.workers[ant.id].crop == 0
      and answer_of(ant, twin) == Answer.coming
      and scene.subject_at(aim, twin) == Subject.ant(ant.id)
      and twin.ants.min_by(other => (other.body.at - aim).length())?.id != ant.id
  })
}

test "with the keys alone, an ant is waved from a paused crowd, and only moves when the world does" {
  set_time_limit(12m)
  var visit = with_ward(Visit())
  visit.pass_until(world => find_displaced_ant(world) is not none)
  ant = find_displaced_ant(visit.twin) else panic("no crowd")
  visit.tab.press("p")
  visit.is_paused = true
  press_often(visit.tab, "shift+tab", 3)
  expect visit.tab.is_focused(css("canvas"))
  arrows = arrows_to(ant.seen_at())
  (across, down) = (arrows.x.abs().to_int_clamped(0, 99), arrows.y.abs().to_int_clamped(0, 99))
  press_often(visit.tab, "+", 9)
  press_often(visit.tab, if arrows.x < 0 { "left" } else { "right" }, across)
  press_often(visit.tab, if arrows.y < 0 { "up" } else { "down" }, down)
  for key in ["enter", "l", "enter", "0"] { visit.tab.press(key) }
  _ = visit.twin.wave(ant.id)
  expect visit.tab.texts(css(".inspector h2")) == ["Ant {ant.id + 1}"]
  expect visit.tab.texts(css(".inspector p")) == [on_her_way(visit.twin)]
  expect visit.tab.has_text(css(".inspector dl"), offer_of_three(visit.twin))
  visit.tab.click("Stop following")

  // The twin takes no steps here, so she's found where she stood.
  for (time, is_shown) in [(1.5s, true), (750ms, false)] {
    visit.pass(time)
    for other in visit.twin.ants {
      if (other.body.at - ant.body.at).length() > 10 { continue }
      expect is_marked(visit, other.id) == (is_shown and other.id == ant.id)
    }

    expect is_russet(visit.color_on_vine(ant.seen_at() + ant.body.facing))
  }

  visit.tab.press("p")
  visit.is_paused = false
  visit.pass(1s)
  moved = visit.twin.ants[ant.id]
  expect (moved.body.at - ant.body.at).length() > 5
  expect is_russet(visit.color_on_vine(moved.seen_at() + moved.body.facing))
}

test "a message says why a wave didn't set an ant on her way, and she's only marked if she heard" {
  set_time_limit(12m)
  var visit = with_ward(Visit())
  for (answer, orders) in [
    (Answer.on_guard, Orders { rate: 3, guards: 5 }),
    (Answer.refused(:own_guard), Orders { rate: 3, guards: 5 }),
    (Answer.refused(:no_place), Orders { rate: 3, guards: 1 }),
    (Answer.refused(:no_offer), Orders { rate: 0, guards: 5 }),
    (Answer.refused(:full), Orders { rate: 3, guards: 5 }),
  ] {
    visit.order(orders)
    visit.pass(1s)
    clearing = visit.clearing()
    visit.pass_until(world => clearing.find_ant(world, it => it == answer) is not none)
    ant = clearing.find_ant(visit.twin, it => it == answer) else panic("no such ant")
    visit.wave(ant.id)
    expect visit.messages() == [messages.for_wave(ant.id, answer) else panic("no message")]
    visit.tab.click("Dismiss")
    visit.pass(250ms)
    expect is_marked(visit, ant.id) == (answer == :on_guard)
  }
}

test "a guard who's waved after three others has a question mark, and her card keeps the offer" {
  set_time_limit(3m)
  var visit = Visit()
  visit.adopt(2)
  visit.order(Orders { rate: 6, guards: 5 })
  visit.pass(1s)
  for id in [42, 40, 25, 33] { visit.wave(id) }
  visit.look_at(visit.twin.ants[33].seen_at())
  visit.pass(1s)
  expect visit.tab.texts(css(".inspector p")) == ["Slowly walking away from Vetch."]
  expect visit.tab.has_text(css(".inspector dl"), "6 from Sorrel")
  expect visit.color_on_vine(visit.twin.ants[33].seen_at() + vec2(1.9, -2.1)).b > 230
}

test "a waved guard still comes when the ward has been let go, and her card follows her there" {
  set_time_limit(3m)
  var visit = Visit.open(960, 600)
  visit.skip(250ms)
  visit.adopt(2)
  visit.order(Orders { rate: 6, guards: 5 })
  visit.skip(1s)
  visit.toggle_pause()
  visit.wave(33)
  visit.let_go()
  visit.look_at(visit.twin.ants[33].seen_at())
  visit.toggle_pause()
  for (time, doing) in [
    (1s, "Slowly walking away from Vetch."),
    (4.75s, "On her way to Sorrel."),
    (10s, "Guarding Sorrel."),
  ] {
    visit.skip(time)
    expect visit.tab.texts(css(".inspector p")) == [doing]
  }

  expect visit.tab.texts(css(".inspector dt"))[1] == "Her pay"
  expect visit.tab.texts(css(".inspector dd"))[1] == "3 drops"
}

test "with a feeding ward, a tap that picks no ant is a tap on a leaf or on nothing" {
  set_time_limit(3m)
  visit = with_ward(Visit())
  expect visit.twin.market.guards(3) > 0
  visit.tap(visit.twin.caterpillars[3].at())
  visit.tap(vec2(80, 10))
  expect visit.messages()
    == ["There's nothing to adopt there. Tap one of the big, dark leaves.", has_a_ward]
}

// As the page opens, leaf 5 has an egg, and leaf 0 is three seconds from a chrysalis.
test "while the ward is an egg or a chrysalis, a tap on an ant is a tap on her leaf" {
  set_time_limit(6m)
  (leaf, stage) = each<(Int, Stage)>((5, :egg), (0, :chrysalis))
  var visit = Visit()
  visit.adopt(leaf)
  visit.pass_until(world => world.caterpillars[leaf].stage == stage)
  id = visit.twin.market.workers.find_where(worker => worker.post == 3) else panic("no guard")
  at = visit.twin.ants[id].seen_at()
  visit.look_at(at)
  card = visit.tab.texts(css(".inspector"))
  expect visit.tab.texts(css(".inspector h2")) == ["Ant {id + 1}"]
  visit.tab.click("Adopt")
  visit.tap(at)
  expect visit.messages() == [has_a_ward] and visit.tab.texts(css(".inspector")) == card
  visit.let_go()
  visit.tap(at)
  expect visit.tab.texts(css(".ward h2")) == ["Thyme the Thrifty"]
  expect visit.tab.texts(css(".inspector")) == card
}

test "the hint offers a wave just while the ward is feeding" {
  set_time_limit(6m)
  var visit = Visit()
  visit.adopt(5)
  expect visit.tab.texts(css(".hint")) == [leaf_hint]
  visit.pass_until(world => world.caterpillars[5].stage == :feeding)
  expect visit.tab.texts(css(".hint")) == [ant_hint]
  visit.let_go()
  expect visit.tab.texts(css(".hint")) == [leaf_hint]
  visit.adopt(8)
  expect visit.tab.texts(css(".hint")) == [ant_hint]
  visit.tab.click("Sugar")
  expect visit.tab.texts(css(".hint")) == ["Tap a stem to tempt the guards away."]
  visit.tab.click("Adopt")
  visit.pass_until(world => world.caterpillars[8].stage == :chrysalis)
  expect visit.tab.texts(css(".hint")) == [leaf_hint]
}
