import shading { vec2 }
import test_tabs { open_tab, wait }
import ./tabs { Visit, is_green }

with test_tabs

test "the picture comes back after the GPU is lost" {
  set_time_limit(3m)
  visit = Visit()
  visit.tab.lose_gpu(missing_for: 1s)
  wait(3s)
  expect is_green(visit.color(vine.leaves[0].place(vec2(10, 0.8))))
}

test "a browser without WebGPU is told so" {
  tab = open_tab("/")
  wait(100ms)
  expect tab.is_visible("This page needs WebGPU.")
}
