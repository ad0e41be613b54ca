// Ants, seen from above. An ant's abdomen swells and turns to amber as she fills with syrup.
import graphics { Fragment }
import shading { Quad, Rgba, Vec2, mix, rgb, sign, sin, smoothstep, vec2 }
import ../life/ants { Ant }
import ../life/vine
import ../rules/terms { crop_size }
import ./air { Air, shadow_offset }
import ./breeze { Breeze }
import ./figure { Figure, Solid }
import ./shapes { coat, limb, local, mirrored, oval, rounded, shadow, unturn }
import ./syrup

pub data AntFigure { at: Vec2, facing: Vec2, stride: F32, fullness: F32, scale: F32 }

const reach = vec2(2.9, 1.9)
const shell = rgb(0.72, 0.13, 0.025)
const dark_shell = rgb(0.13, 0.02, 0.008)

// She dwindles as she goes down into the nest.
pub fn AntFigure.of(ant: Ant) -> AntFigure {
  AntFigure {
    at: ant.seen_at(),
    facing: ant.body.facing,
    stride: ant.body.stride + F32(ant.id),
    fullness: ant.belly / F32(crop_size),
    scale: 1.12 * smoothstep(1.2, 3.2, (ant.body.at - vine.nest).length()),
  }
}

pub AntFigure is Figure {
  fn quad(self, air: Air) -> Quad { @quad_in(air.breeze) }

  fn color_at(self, pixel: Fragment, air: Air) -> Rgba? {
    at = local(pixel, reach)
    (belly, head, chest) = @parts_at(at)
    belly_radii = @belly_radii()
    bands = smoothstep(0.55, 0.9, sin(belly.x / belly_radii.x * 7 + belly.y * belly.y * 3))
    amber = shell.mix(syrup.gold, smoothstep(0, 0.6, @fullness) * (1 - bands * 0.75))

    fall = unturn(shadow_offset, @facing) * 0.6
    var paint = shadow(oval(at - fall + vec2(0.4, 0), vec2(1.8, 0.5)), 0.35, 0.35)
    paint = coat(paint, shell * 0.75, air.cover(@distance_to_legs(at, air)))
    paint = coat(paint, dark_shell, air.cover(@outline(at)))
    paint = coat(paint, shell, air.cover(chest))
    paint =
      coat(paint, rounded(shell, head / 0.46, @facing), air.cover(oval(head, vec2(0.46, 0.42))))
    paint = coat(paint, dark_shell, air.cover((mirrored(head) - vec2(0.14, 0.28)).length() - 0.1))
    paint =
      coat(paint, rounded(amber, belly / belly_radii, @facing), air.cover(oval(belly, belly_radii)))
    air.lit(paint, glow: mix(0.3, 0.9, @fullness * smoothstep(-0.3, -0.6, at.x)))
  }
}

pub AntFigure is Solid {
  fn quad_in(self, breeze: Breeze) -> Quad { breeze.quad(@at, @facing, reach * @scale) }

  fn is_solid_at(self, spot: Vec2) -> Bool { @outline(spot * reach) < 0 }
}

fn AntFigure.belly_radii(self) -> Vec2 { vec2(0.68, 0.48).mix(vec2(0.98, 0.88), @fullness) }

// The offsets from the middles of her belly and her head, and the distance to her chest.
fn AntFigure.parts_at(self, at: Vec2) -> (Vec2, Vec2, F32) {
  chest = limb(at, vec2(-0.5, 0), vec2(0.28, 0), 0.13, 0.3)
  (at + vec2(0.42 + @belly_radii().x, 0), at - vec2(0.95, 0), chest)
}

// This takes in the dark line round her.
fn AntFigure.outline(self, at: Vec2) -> F32 {
  (belly, head, chest) = @parts_at(at)
  min(min(oval(belly, @belly_radii()), oval(head, vec2(0.46, 0.42))), chest) - 0.07
}

// She walks on three legs at a time: the middle one of one side, and the outer two of the other.
fn AntFigure.distance_to_legs(self, at: Vec2, air: Air) -> F32 {
  (side, folded) = (sign(at.y), mirrored(at))
  twitch = sin(air.time * 7 + @stride + side) * 0.18
  elbow = vec2(1.45, 0.62)
  var nearest = min(
    limb(folded, vec2(1.15, 0.2), elbow, 0.05, 0.05),
    limb(folded, elbow, vec2(2.15, 0.5 + twitch), 0.05, 0.04),
  )
  for k in 0..3 {
    place = 1 - F32(k)
    swing = sin(@stride * 2.6 + F32(k) * 3.14) * side * 0.3
    knee = vec2(place * 0.55 + swing * 0.5, 0.78)
    foot = vec2(place * 1.25 - 0.15 + swing, 1.4 - place.abs() * 0.15)
    nearest = min(nearest, limb(folded, vec2(place * 0.2, 0), knee, 0.08, 0.07))
    nearest = min(nearest, limb(folded, knee, foot, 0.07, 0.045))
  }

  nearest
}
