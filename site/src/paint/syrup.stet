// Syrup, which shines with a light of its own.
import graphics { Fragment }
import math { pi }
import shading { Quad, Rgba, Vec2, rgb, sin, smoothstep, vec2, white }
import ../life/wages { Droplet }
import ../life/world { World }
import ./air { Air }
import ./figure { Figure }
import ./shapes { coat, local }

pub const gold = rgb(1, 0.6, 0.04)

pub data Bead { at: Vec2, radius: F32 }

// A drop wells up from the gland on a caterpillar's tail, and arcs over to the guard's jaws.
pub fn Bead.in_flight(droplet: Droplet, world: World) -> Bead? {
  if droplet.progress < 0 { return none }
  (payer, guard) = (world.caterpillars[droplet.from], world.ants[droplet.to].body)
  gland = payer.at() - payer.facing() * (payer.length * 0.28)
  flown = smoothstep(0.2, 1, droplet.progress)
  Bead {
    at: gland.mix(guard.at + guard.facing * 1.2, flown) - vec2(0, sin(flown * pi) * 2.2),
    radius: 0.3 + smoothstep(0, 0.2, droplet.progress) * 0.4,
  }
}

pub Bead is Figure {
  fn quad(self, air: Air) -> Quad { Quad.square(air.sway(@at), @radius * 3) }

  fn color_at(self, pixel: Fragment, air: Air) -> Rgba? {
    at = local(pixel, vec2(3, 3))
    halo = gold * (smoothstep(3, 0.5, at.length()).powi(2) * (0.25 + air.night * 0.3))

    // Light goes through a drop, and gathers on its far side.
    color = rgb(0.75, 0.26, 0.01)
      .mix(gold * 1.2, smoothstep(1.2, 0.2, (at - vec2(0.15, 0.2)).length()))
      .mix(white, smoothstep(0.3, 0.12, (at + vec2(0.38, 0.45)).length()))
    coat(halo.with_alpha(0), color, air.cover((at.length() - 1) * @radius))
  }
}
