// Marks the ants who have just heard a wave.
import graphics { Fragment }
import shading { Quad, Rgba, Vec2, smoothstep, transparent, vec2 }
import ../life/ants { Ant }
import ../rules/terms { AntId }
import ./air { Air }
import ./figure { Figure }
import ./foliage
import ./shapes { local, oval }

const seconds_marked: F32 = 2
const seconds_fading: F32 = 0.25

// These go by the viewer's clock and not the world's, which may be paused or fast.
pub type Marks { seconds_left: Map<AntId, F32> }

pub fn Marks.new() -> Marks { Marks { seconds_left: Map() } }

pub fn Marks.add(edit self, ant: AntId) { @seconds_left[ant] = seconds_marked }

pub fn Marks.pass(edit self, seconds: F32) {
  for _, edit left in @seconds_left { left -= seconds }

  @seconds_left.retain((_, left) => left > 0)
}

pub fn Marks.figures(self, colony: [Ant]) -> List<AntMark> {
  @seconds_left.map((ant, left) => AntMark {
    at: colony[ant].seen_at(),
    facing: colony[ant].body.facing,
    strength: smoothstep(0, seconds_fading, left),
  })
}

// An oval that fits her body, since a circle would take in her neighbors in a crowd.
pub data AntMark { at: Vec2, facing: Vec2, strength: F32 }

const radii = vec2(3.4, 2.3)
const reach = radii + vec2(1.3, 1.3)

pub AntMark is Figure {
  fn quad(self, air: Air) -> Quad { air.breeze.quad(@at, @facing, reach) }

  fn color_at(self, pixel: Fragment, air: Air) -> Rgba? {
    transparent.mix(foliage.ward_line(oval(local(pixel, reach), radii).abs(), air), @strength)
  }
}
