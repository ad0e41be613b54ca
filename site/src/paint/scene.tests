import shading { vec2 }

data Tap { is_wasp: Bool, x: i8, y: i8 }

// No time passes, as when the page is paused. An ant is about 3 units long.
test "whatever a tap adds to the world is big enough to see at once" (taps: List<Tap>) {
  var world = World()
  for tap in taps {
    at = vec2(80 + F32(tap.x), 50 + F32(tap.y))
    if tap.is_wasp { world.release_wasp(at) } else { world.spill_sugar(at) }
    expect world.wasps.map(WaspFigure.of).all(wasp => wasp.scale >= 0.5)
    expect world.puddles.map(Glob.of).all(glob => glob.radius >= 1)
  }
}
