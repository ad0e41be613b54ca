// These adopt a caterpillar on the page.
import shading { vec2 }
import test_tabs
import ./life/vine
import ./tabs { Visit }

with test_tabs

test "the adopted leaf is marked, and a message explains each tap that adopts nothing" {
  set_time_limit(3m)
  var visit = Visit()
  visit.tab.click("Adopt")
  expect visit.tab.is_visible("Tap a leaf to raise its caterpillar yourself.")
  visit.tap(vec2(80, 80))
  expect visit.tab.is_visible("There's nothing to adopt there. Tap one of the big, dark leaves.")
  expect not visit.shows_mark(7)
  visit.tap(vine.leaves[7].center)
  visit.twin.adopt(7)
  expect not visit.tab.is_visible("You already have a ward. Let it go to adopt another.")
  visit.tap(vine.leaves[8].center)
  expect visit.tab.is_visible("You already have a ward. Let it go to adopt another.")
  visit.pass(250ms)
  expect visit.shows_mark(7) and not visit.shows_mark(8)
}
