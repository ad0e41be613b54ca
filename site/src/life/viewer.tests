// Helpers for the tests that watch a whole world, and disturb it as a viewer would.
import shading { vec2 }
import ../rules/terms { leaf_count }
import ./tick
import ./vine
import ./world { World }

pub fn run(edit world: World, seconds: Size) {
  for _ in 0..seconds * tick.per_second { world.step() }
}

// Brings a spill and a wasp. Over thirteen rounds, each leaf gets one of each.
pub fn beset(edit world: World, round: Size) {
  world.spill_sugar(vine.leaves[round * 5 % leaf_count].center)
  world.release_wasp(vine.leaves[round * 3 % leaf_count].center)
}

// A tap may be well outside the garden, since a window of another shape shows more than that.
pub data Tap { is_wasp: Bool, x: i8, y: i8, ticks_after: u8 }

pub fn Tap.land_on(self, edit world: World) {
  at = vec2(80 + F32(@x) * 1.5, 50 + F32(@y))
  if @is_wasp { world.release_wasp(at) } else { world.spill_sugar(at) }
}
