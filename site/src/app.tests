import test_tabs { open_tab, wait }
import ./paint/creepers
import ./tabs { color, is_green, open_garden, skip }

with test_tabs

test "the vine's leaves and stems stand against the sky" {
  tab = open_garden()
  for leaf in vine.leaves { expect is_green(color(tab, leaf.place(vec2(-4, 6.5)))) }
  expect is_green(color(tab, vec2(76.5, 82)))
  expect color(tab, vec2(120, 4)).b > 180
}

test "the vine flowers, and grows from a nest in the ground" {
  tab = open_garden()
  petal = color(tab, creepers.grow().blossoms[0].at + vec2(1.6, 0))
  expect petal.r > 200 and petal.r > petal.g
  (soil, door) = (color(tab, vec2(86, 93)), color(tab, vine.nest + vec2(2, 0.6)))
  expect soil.r > soil.g > soil.b and Int(door.r) * 2 < soil.r
}

test "night falls" {
  set_time_limit(120s)
  tab = open_garden()
  skip(tab, 140s)
  sky = color(tab, vec2(120, 4))
  expect sky.r < sky.b < 130
}

test "the picture comes back after the GPU is lost" {
  tab = open_garden()
  tab.lose_gpu(missing_for: 1s)
  wait(3s)
  expect is_green(color(tab, vine.leaves[0].place(vec2(-4, 6.5))))
}

test "a browser without WebGPU is told so" {
  tab = open_tab("/")
  wait(100ms)
  expect tab.is_visible("This page needs WebGPU.")
}
