// These tap on creatures, to see which one is picked.
import shading { vec2 }
import test_tabs { css }
import ./tabs { Visit }

with test_tabs

fn tap_pixel(visit: Visit, x: Int, y: Int) { visit.tap(vec2(F32(x), F32(y)) / F32(tabs.scale)) }

// The name on the card, after a tap with Look.
fn picked_at(visit: Visit, x: Int, y: Int) -> Text {
  tap_pixel(visit, x, y)
  visit.tab.texts(css(".inspector h2")).join("")
}

fn pause_and_look(visit: Visit) {
  visit.tab.set_gpu_drawing(false)
  visit.tab.click("Pause")
  visit.tab.click("Look")
}

test "a tap on a guard's head picks her and not her caterpillar, to look at or to wave to" {
  set_time_limit(3m)
  visit = Visit()
  pause_and_look(visit)
  expect picked_at(visit, 117, 333) == "Ant 34"
  expect picked_at(visit, 98, 308) == "Vetch the Steady"
  expect picked_at(visit, 112, 325) == "Ant 34"
  visit.tab.click("Adopt")
  tap_pixel(visit, 850, 300)
  visit.tab.type("Rate", "6")
  visit.tab.type("Guards wanted", "5")
  tap_pixel(visit, 112, 325)
  expect visit.tab.is_visible("Ant 34 isn't needed. Your ward has all the guards that it wants.")
}

test "a guard who's walking over her caterpillar is picked there, and it's picked beside her" {
  set_time_limit(3m)
  var visit = Visit()
  visit.pass(1.75s)
  pause_and_look(visit)
  expect picked_at(visit, 175, 151) == "Ant 14"
  expect picked_at(visit, 182, 165) == "Lupin the Steady"
}
