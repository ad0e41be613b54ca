// Marks the creature that the viewer is following, and the stops that a followed ant remembers.
import graphics { Fragment }
import shading { Quad, Rgba, Vec2, black, fract, sin, transparent, vec2, white }
import ../life/subjects { Subject }
import ../life/vine
import ../life/world { World }
import ./air { Air }
import ./figure { Figure }
import ./shapes { coat, local, shadow }

pub data Halo { at: Vec2, radius: F32 }

pub fn Halo.round(subject: Subject, world: World) -> Halo {
  Halo { at: subject.at(world), radius: subject.radius(world) }
}

pub Halo is Figure {
  fn quad(self, air: Air) -> Quad { Quad.square(air.breeze.sway(@at), @radius + 1) }

  fn color_at(self, pixel: Fragment, air: Air) -> Rgba? {
    band = (local(pixel, vec2(1, 1) * (@radius + 1)).length() - @radius).abs() - 0.2
    coat(shadow(band, 0.5, 0.5), white * (0.9 + sin(air.time * 4) * 0.1), air.cover(band))
  }
}

// A line of dots that runs from an ant to a stop. They're larger for a better rate.
pub data Thread { from: Vec2, to: Vec2, dot_radius: F32 }

const dot_spacing: F32 = 1.8

pub fn threads(subject: Subject, world: World) -> List<Thread> {
  :ant(id) = subject else return []
  world.market.workers[id].memory.notes.filter(note => note.rate > 0).map(note => Thread {
    from: subject.at(world),
    to: vine.joints[vine.joint_of(note.stop)].at,
    dot_radius: 0.2 + F32(note.rate) * 0.06,
  })
}

pub Thread is Figure {
  fn quad(self, air: Air) -> Quad { Quad.stroke(air.breeze.sway(@from), air.breeze.sway(@to), 1) }

  fn color_at(self, pixel: Fragment, air: Air) -> Rgba? {
    along = (pixel.position_2d() - air.breeze.sway(@to)).length() / dot_spacing + air.time
    dot = vec2((fract(along) - 0.5) * dot_spacing, pixel.uv.y * 2 - 1).length() - @dot_radius
    coat(coat(transparent, black, air.cover(dot - 0.14) * 0.7), white, air.cover(dot))
  }
}
