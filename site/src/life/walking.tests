// An ant covers about 30,000 units in an hour.
test "her legs still swing after a week of walking" {
  var walker = Walker { ..Walker(0), stride: 7 * 24 * 30_000 }
  _ = walker.walk_to(vec2(0, 0), 13)
  before = walker.stride
  _ = walker.walk_to(vec2(0, 0), 13)
  expect walker.stride != before
}
