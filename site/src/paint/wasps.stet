// Wasps, seen from above.
import graphics { Fragment }
import shading { Quad, Rgba, Vec2, direction, mix, rgb, sin, smoothstep, transparent, vec2 }
import ../life/wasps { Wasp }
import ./air { Air }
import ./figure { Figure }
import ./larvae { Larva }
import ./shapes { coat, limb, local, mirrored, oval, rounded }

pub data WaspFigure { at: Vec2, facing: Vec2, scale: F32 }

const reach = vec2(5.4, 5)
const yellow = rgb(1, 0.72, 0.02)
const jet = rgb(0.012, 0.01, 0.012)

// She grows as she arrives, and dwindles as she leaves. She starts large enough to be seen, since
// the world may be paused.
fn presence(wasp: Wasp) -> F32 {
  mix(0.6, 1, smoothstep(0, 0.35, wasp.age))
    * (if wasp.intent == :leave { smoothstep(6, 3, wasp.timer) } else { 1 })
}

pub fn WaspFigure.of(wasp: Wasp) -> WaspFigure {
  WaspFigure { at: wasp.at, facing: wasp.facing, scale: presence(wasp) * 1.1 }
}

// The caterpillar that's wriggling in her jaws, if there is one.
pub fn prize_of(wasp: Wasp) -> Larva? {
  larva = Larva.of(try wasp.prize)
  Larva {
    ..larva,
    at: wasp.at + wasp.facing * (3.8 * presence(wasp)),
    facing: wasp.facing.perpendicular(),
    scale: larva.scale * presence(wasp),
    crawl: wasp.age * 40,
  }
}

pub WaspFigure is Figure {
  fn quad(self, air: Air) -> Quad { air.breeze.quad(@at, @facing, reach * @scale) }

  fn color_at(self, pixel: Fragment, air: Air) -> Rgba? {
    at = local(pixel, reach)
    paint = coat(transparent, rgb(0.3, 0.14, 0.01), air.cover(distance_to_legs(mirrored(at))))
    air.lit(coat_wings(@coat_body(paint, at, air), mirrored(at), air), glow: 0.5)
  }
}

fn WaspFigure.coat_body(self, under: Rgba, at: Vec2, air: Air) -> Rgba {
  (belly, chest, head) = (at + vec2(2.1, 0), at - vec2(0.9, 0), at - vec2(2.45, 0))
  abdomen = min(oval(belly, vec2(1.75, 1.08)), limb(belly, vec2(-0.8, 0), vec2(-2.8, 0), 0.8, 0))
  thorax = min(oval(chest, vec2(1.05, 0.88)), limb(at, vec2(-0.6, 0), vec2(0, 0), 0.2, 0.2))
  skull = oval(head, vec2(0.58, 0.85))
  stripes = smoothstep(0.05, 0.35, sin((belly.x + belly.y.abs() * 0.35) * 6.6))
  shoulder = oval(mirrored(chest) - vec2(0.45, 0.42), vec2(0.34, 0.15))
  eye = oval(mirrored(head) - vec2(0.06, 0.52), vec2(0.42, 0.3))

  var paint = coat(under, jet, air.cover(min(min(abdomen, thorax), skull) - 0.09))
  paint = coat(
    paint,
    rounded(yellow.mix(jet, stripes), belly / vec2(2.4, 1.1), @facing),
    air.cover(abdomen),
  )
  paint = coat(paint, rounded(jet, chest, @facing), air.cover(thorax))
  paint = coat(paint, yellow, air.cover(min(shoulder, skull)))
  coat(paint, jet, air.cover(eye))
}

// Her feelers count as legs here.
fn distance_to_legs(at: Vec2) -> F32 {
  var nearest = min(
    limb(at, vec2(2.9, 0.2), vec2(3.6, 0.5), 0.09, 0.09),
    limb(at, vec2(3.6, 0.5), vec2(4.5, 1.4), 0.09, 0.07),
  )
  for k in 0..3 {
    knee = vec2(1.9 - F32(k) * 1.3, 1.5)
    nearest = min(nearest, limb(at, vec2(0.9, 0.4), knee, 0.11, 0.09))
    nearest = min(nearest, limb(at, knee, knee + vec2(0.5 - F32(k) * 1.1, 0.6), 0.09, 0.05))
  }

  nearest
}

// Each wing is drawn three times, faintly, which reads as a blur.
fn coat_wings(under: Rgba, at: Vec2, air: Air) -> Rgba {
  var paint = under
  for k in 0..3 {
    angle = 1.75 + F32(k) * 0.3 + sin(air.time * 47 + F32(k) * 2) * 0.13
    wing = oval((at - vec2(1, 0.5)).rotate(direction(-angle)) - vec2(2.1, 0), vec2(2.1, 0.55))
    color = rgb(0.85, 0.8, 0.7).mix(rgb(0.25, 0.14, 0.04), smoothstep(-0.12, 0, wing))
    paint = coat(paint, color, air.cover(wing) * 0.3)
  }

  paint
}
