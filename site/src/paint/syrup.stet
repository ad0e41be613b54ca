// Syrup, which shines with a light of its own.
import graphics { Fragment }
import math { pi }
import shading { Quad, Rgba, Vec2, noise, rgb, sin, smoothstep, vec2, white }
import ../life/spills { Puddle }
import ../life/wages { Droplet }
import ../life/world { World }
import ./air { Air }
import ./figure { Figure }
import ./shapes { coat, limb, local, oval }

pub const gold = rgb(1, 0.6, 0.04)

pub data Bead { at: Vec2, radius: F32 }

// A drop wells up from the gland on a caterpillar's tail, and arcs over to the guard's jaws.
pub fn Bead.in_flight(droplet: Droplet, world: World) -> Bead? {
  if droplet.progress < 0 { return none }
  (payer, guard) = (world.caterpillars[droplet.from], world.ants[droplet.to])
  gland = payer.at() - payer.facing() * (payer.body.length * 0.28)
  flown = smoothstep(0.2, 1, droplet.progress)
  Bead {
    at: gland.mix(guard.seen_at() + guard.body.facing * 1.2, flown)
      - vec2(0, sin(flown * pi) * 2.2),
    radius: 0.3 + smoothstep(0, 0.2, droplet.progress) * 0.4,
  }
}

pub Bead is Figure {
  fn quad(self, air: Air) -> Quad { Quad.square(air.breeze.sway(@at), @radius * 3) }

  fn color_at(self, pixel: Fragment, air: Air) -> Rgba? {
    at = local(pixel, vec2(3, 3))
    halo = gold * (smoothstep(3, 0.5, at.length()).powi(2) * (0.25 + air.night * 0.3))

    // Light goes through a drop, and gathers on its far side.
    color = rgb(0.75, 0.26, 0.01)
      .mix(gold * 1.2, smoothstep(1.2, 0.2, (at - vec2(0.15, 0.2)).length()))
      .mix(white, smoothstep(0.3, 0.12, (at + vec2(0.38, 0.45)).length()))
    coat(halo.with_alpha(0), color, air.cover((at.length() - 1) * @radius))
  }
}

// For a moment after a spill, a stream of drops falls from the viewer's hand into the puddle.
pub fn pouring(puddle: Puddle) -> List<Bead> {
  var beads = List<Bead>()
  for k in 0..12 {
    fallen = puddle.age * 2.6 - F32(k) * 0.12
    if fallen < 0 or fallen > 1 { continue }
    start = puddle.source + vec2(sin(F32(k) * 2.4) * 2, -7)
    beads.push(Bead { at: start.mix(puddle.at(), fallen * fallen), radius: 0.75 })
  }

  beads
}

pub data Glob { at: Vec2, radius: F32 }

pub fn Glob.of(puddle: Puddle) -> Glob { Glob { at: puddle.at(), radius: puddle.radius } }

pub Glob is Figure {
  fn quad(self, air: Air) -> Quad { Quad.square(air.breeze.sway(@at), @radius * 2.4) }

  fn color_at(self, pixel: Fragment, air: Air) -> Rgba? {
    at = local(pixel, vec2(2.4, 2.4))
    wobble = sin(at.y.atan2(at.x) * 3 + air.time * 1.3 + @at.x) * 0.05
    body = oval(at, vec2(1.12, 0.9)) + wobble
    sag = 1.55 + sin(air.time * 0.9 + @at.x) * 0.15
    drip = limb(at, vec2(0.15, 0.5), vec2(0.15, sag), 0.05, 0.22)

    // Rounding off the crease where the two meet makes them one body of liquid.
    edge = min(body, drip) - max(0.5 - (body - drip).abs(), 0).powi(2) / 2
    crystals =
      smoothstep(0.78, 0.86, noise(at * @radius * 2.2 + @at)) * smoothstep(-0.1, -0.3, edge)
    color = rgb(0.62, 0.2, 0.01)
      .mix(gold * 1.15, smoothstep(0.04, -0.4, edge) * (0.75 + at.y * 0.25))
      .mix(rgb(1, 0.95, 0.8), crystals * 0.8)
      .mix(white, smoothstep(0.04, -0.04, oval(at + vec2(0.42, 0.45), vec2(0.3, 0.13))) * 0.9)
    halo = gold * (smoothstep(2.4, 0.6, at.length()).powi(2) * (0.15 + air.night * 0.3))
    coat(halo.with_alpha(0), color, air.cover(edge * @radius) * 0.94)
  }
}
