fn is_close(a: Vec2, b: Vec2) -> Bool { (a - b).length() < 0.01 }

test "a wide window shows the whole garden, in the middle and unstretched" {
  view = Camera(2000.0, 1000.0).view()
  expect is_close(view.top_left, vec2(-20, 0)) and is_close(view.size, vec2(200, 100))
}

test "a phone starts closer in" {
  view = Camera(400.0, 800.0).view()
  expect view.size.x < 80 and is_close(view.size, vec2(1, 2) * view.size.x)
}

test "zooming keeps the place under the pointer where it is" {
  var camera = Camera(1600.0, 1000.0)
  camera.follow(Motion { x: 400.0, y: 300.0, scale: 2.0 })
  expect is_close(camera.place_at(400.0, 300.0), vec2(40, 30))
  expect is_close(camera.view().size, vec2(80, 50))
}

test "the garden can't be dragged away" {
  var camera = Camera(1600.0, 1000.0)
  camera.follow(Motion { x: 400.0, y: 300.0, scale: 2.0 })
  camera.follow(Motion { x: 400.0, y: 300.0, dx: 9000.0, dy: 9000.0 })
  expect is_close(camera.view().top_left, Vec2.zero())
}
