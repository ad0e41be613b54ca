// These tap on creatures, to see which one is picked.
import shading { vec2 }
import test_tabs { TestColor, css }
import ./rules/haggling { Orders }
import ./tabs { Visit, is_russet, press_often }

with test_tabs

// The name on the card, after a tap with Look.
fn picked_at(visit: Visit, x: Int, y: Int) -> Text {
  visit.choose("Look")
  visit.tap_pixel(F64(x), F64(y))
  visit.tab.texts(css(".inspector h2")).join("")
}

test "a tap on a guard's head picks her and not her caterpillar, to look at or to wave to" {
  set_time_limit(3m)
  var visit = Visit()
  visit.toggle_pause()
  expect picked_at(visit, 117, 333) == "Ant 34"
  expect picked_at(visit, 98, 308) == "Vetch the Steady"
  expect picked_at(visit, 112, 325) == "Ant 34"
  visit.adopt(2)
  visit.order(Orders { rate: 6, guards: 5 })
  visit.tap_pixel(112.0, 325.0)
  expect visit.tab.is_visible("Ant 34 isn't needed. Your ward has all the guards that it wants.")
}

test "a guard who's walking over her caterpillar is picked there, and it's picked beside her" {
  set_time_limit(3m)
  var visit = Visit()
  visit.pass(1.75s)
  visit.toggle_pause()
  expect picked_at(visit, 175, 151) == "Ant 14"
  expect picked_at(visit, 182, 165) == "Lupin the Steady"
}

test "a tap goes through a wasp, to the caterpillar under her" {
  set_time_limit(3m)
  var visit = Visit()
  visit.toggle_pause()
  visit.release_wasp(vec2(98, 308) / 6)
  visit.pass(250ms)
  expect visit.shows_wasp(visit.twin.wasps[0])
  expect picked_at(visit, 98, 308) == "Vetch the Steady"
}

fn is_cream(seen: TestColor) -> Bool { seen.r > seen.g > seen.b > 150 }

// Whether a patch that's wider than a leg is all of one color.
fn is_patch(visit: Visit, x: Int, y: Int, is_match: fn(TestColor) -> Bool) -> Bool {
  [(0, 0), (-5, 0), (5, 0), (0, -5), (0, 5)].all(((dx, dy)) => {
    is_match(visit.tab.color_at(css("canvas"), F64(x + dx), F64(y + dy)))
  })
}

// The picture is the judge here. At this zoom, the breeze has moved it by about an ant's width.
test "zoomed right in, each patch that shows an ant picks one, and each of Lupin picks Lupin" {
  set_time_limit(6m)
  var visit = Visit()
  visit.pass(1.75s)
  visit.toggle_pause()
  visit.tab.focus(css("canvas"))
  for (key, times) in [("+", 9), ("left", 22), ("up", 15)] { press_often(visit.tab, key, times) }
  visit.pass(250ms)
  var on_ants = 0, on_lupin = 0
  for x in 320..600 by 24 {
    for y in 100..460 by 24 {
      if is_patch(visit, x, y, is_russet) {
        expect picked_at(visit, x, y).starts_with("Ant ")
        on_ants += 1
      } else if is_patch(visit, x, y, is_cream) {
        expect picked_at(visit, x, y) == "Lupin the Steady"
        on_lupin += 1
      }
    }
  }

  expect on_ants > 5 and on_lupin > 5
}
